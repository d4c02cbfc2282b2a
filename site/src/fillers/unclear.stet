// A pause may or may not stand for a comma. Where that decides a question's words, or a date, the
// sentence is quoted.
import ../reading/words { Word, words_of }
import ../reporting/context { Context }
import ../reporting/days { is_inside_day }
import ../reporting/draft { Draft }
import ../reporting/frame { opening_of }
import ../reporting/minute { reported }
import ../reporting/questions { is_question, is_question_word, read_question }
import ../reporting/several_people { is_put_to_several }
import ./commas { has_verb }
import ./fates { Pause, hear }
import ./safe_forms { starts_again }

// The page's own words for a sentence, apart from commas and any of `fillers` that it leaves alone.
fn wording_of(heard: [Word], fillers: Set<Int>, context: Context) -> Text? {
  if is_put_to_several(heard, context) { return none }
  minute = try reported("", heard, Map(), Draft {}, Context { ..context, corrections: [] })
  minute.pieces
    .filter(
      it => it.text is not "" | "," and (it.change is not none or not fillers.has(it.slot.at))
    )
    .map(it => it.text)
    .join(" ")
}

fn wording_without(spoken: [Word], left_out: Set<Int>, context: Context) -> Text? {
  var sentence = ""
  for word in spoken {
    if left_out.has(word.at) { continue }
    sentence.add(if left_out.has(word.at - 1) { " {word.spoken}" } else { word.spoken })
  }

  wording_of(hear(words_of(sentence)).0, Set(), context)
}

// As "in which room" is, and "when you came" isn't.
fn is_asking_phrase(words: [Word], start: Int, end: Int) -> Bool {
  words[start..end].any(word => is_question_word(word.term)) and not has_verb(words, end)
}

// Only the comma after an opening "Well," or a lead-in such as "When you came," is called for. And
// that of a lead-in isn't if the question reads another way without it.
fn changes_question(spoken: [Word], heard: [Word], pauses: [Pause], context: Context) -> Bool {
  first = opening_of(heard).first
  question = read_question(heard, first) else return false
  var places = Set<Int>(), lead_in_comma: Int? = none
  for pause in pauses {
    if pause.end == first { continue }
    if pause.end == question.inversion?.end and starts_again(heard, pause.end) { return true }
    if pause.end == question.start and not is_asking_phrase(heard, first, pause.start) {
      lead_in_comma = heard[pause.start].at
    }

    for word in pause.unheard + heard[pause.start..pause.end] { places.add(word.at) }
  }

  wording = wording_of(heard, places, context)
  if wording_without(spoken, places, context) is some(other) { return other != wording }
  _ = places.swap_remove(lead_in_comma else return true)
  wording_without(spoken, places, context) != wording
}

pub fn has_unclear_pause(spoken: [Word], heard: [Word], pauses: [Pause], context: Context) -> Bool {
  // "The day before, er, yesterday" may be one day, or two.
  parts_day = pauses.any(
    pause => pause.fate == :restored and is_inside_day(heard, pause.end, context.hearing.date)
  )

  parts_day
    or (not pauses.is_empty()
      and is_question(heard)
      and changes_question(spoken, heard, pauses, context))
}
