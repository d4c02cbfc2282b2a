// Why the page quotes a sentence of its own accord.
import ../english/unmarked_speech { has_unmarked_speech }
import ../fillers/unclear { has_unclear_pause }
import ../reading/tokens { has_quotation }
import ./context { Context }
import ./frame { breaks_off, carries_on }
import ./several_people { is_put_to_several }
import ./spans { has_span_after_day }
import ./speech { Speech }

// Where several hold, the clerk is told the first, so the order matters:
// - Those that can be overruled come last, so that "Report it instead" is only offered where it
//   would work.
// - `not_simple` says least, and a sentence that's cut short often isn't simple either. So it comes
//   after the others that can't be overruled.
// - Among those, doubt about where the sentence or a quotation ends comes before any about a word.
pub table Ground    | can_be_overruled: Bool | remark: Str {
  broken_off        | false                  | "This breaks off at the end of its turn, so it’s quoted as it was spoken."
  carried_on        | false                  | "This carries on after a dash at the start of its turn, so it’s quoted."
  unclear_quotation | false                  | "It isn’t clear where a quotation here ends, so the sentence is quoted whole."
  span_after_day    | false                  | "A day such as “tomorrow week” can’t safely be dated, so it’s quoted."
  several_people    | false                  | "This seems to be put to several people, not just the witness, so it’s quoted."
  not_simple        | false                  | "This isn’t a statement or a simple question, so it’s quoted as it was spoken."
  unmarked_speech   | true                   | "This may give someone else’s words with no quotation marks, so it’s quoted."
  unclear_pause     | true                   | "A filler here leaves room for two readings, so the sentence is quoted."
}

fn Ground.holds(self, speech: Speech, context: Context) -> Bool {
  Speech { said, spoken, heard, pauses, .. } = speech
  match self {
    :broken_off => context.ends_turn and breaks_off(said)
    :carried_on => context.opens_turn and carries_on(said, spoken)
    :unclear_quotation =>
      spoken.any(word => word.kind == :quotation) and has_quotation(said, :unclear)
    :span_after_day => has_span_after_day(heard)
    :several_people => is_put_to_several(spoken, context) or is_put_to_several(heard, context)
    // Only trying to report the sentence shows this.
    :not_simple => false
    :unmarked_speech => has_unmarked_speech(heard)
    :unclear_pause => has_unclear_pause(spoken, heard, pauses, context)
  }
}

pub fn first_firm_ground(speech: Speech, context: Context) -> Ground? {
  Ground.all.first_where(it => not it.can_be_overruled and it.holds(speech, context))
}

// The clerk overrules all of these by choosing to report the sentence.
pub fn first_soft_ground(speech: Speech, context: Context) -> Ground? {
  if context.stage == :reported { return none }
  Ground.all.first_where(it => it.can_be_overruled and it.holds(speech, context))
}
