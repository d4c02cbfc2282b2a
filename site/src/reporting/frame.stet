// The frame is what the minutes put round the witness's words, such as "She added that".
import ../english/finite_verbs { FiniteVerb }
import ../english/verb_groups { is_inverted }
import ../english/verbs
import ../english/vocabulary { class_at }
import ../fillers/fates { filler_note }
import ../reading/sentences { ends_with_stop, is_stop }
import ../reading/words { Word, first_spoken, term_at }
import ./context { Context }
import ./draft { Draft }
import ./hearing { Hearing, capitalised }
import ./parties { pronoun_for }
import ./pronouns { is_taken }
import ./questions { Question, is_question, opens_as_question }

// The words before `first` come before the frame, or are left out if they're only a filler.
pub data Opening { first: Int, has_connective: Bool = false, filler_size: Int = 0 }

pub fn opening_of(words: [Word]) -> Opening {
  start = first_spoken(words.map(word => word.kind))
  (term, next) = (term_at(words, start), term_at(words, start + 1))
  first = if next == "," { start + 2 } else { start + 1 }
  if first >= words.size { return Opening { first: start } }
  if term is "well" | "now" | "oh" | "okay" | "ok" | "look" and next == "," {
    return Opening { first, filler_size: 2 }
  }

  is_connective = term is "and" | "but" | "yet"
    or (term == "however" and next == ",")
    or (term == "so" and next is not "far" | "many" | "much" and not is_inverted(words, first))
  if is_connective { Opening { first, has_connective: true } } else { Opening { first: start } }
}

// The speaker is named at the start of a paragraph, and wherever a pronoun could be misread.
fn speaker_in(words: [Word], hearing: Hearing, place_in_paragraph: Int) -> Text {
  pronoun = pronoun_for(hearing.gender)
  is_named = place_in_paragraph == 0 or is_taken(words, pronoun)
  if is_named { hearing.speaker_name() } else { pronoun.in_case(:subject) }
}

// The verbs are neutral on purpose. "Admitted" or "claimed" would be a finding.
fn frame_verb(question: Question?, first: Int, place_in_paragraph: Int, is_reply: Bool) -> Text {
  if question is some(asked) {
    return if asked.start > first { "asked," } else { "asked" }
  }

  if is_reply { return "replied that" }
  if place_in_paragraph % 2 == 1 { "added that" } else { "said that" }
}

fn opens_with_name(wording: Str, name: Str) -> Bool {
  capitalised(wording).starts_with("{capitalised(name)} ")
}

// The clerk may have put a name in place of "She added that" while the turn was someone else's.
fn is_reworded_for_another(frame: Str, context: Context) -> Bool {
  exchange = context.exchange else return false
  context.corrections.any(it => {
    it.instead_of.starts_with(frame)
      and not opens_with_name(it.wording, exchange.speaker.name)
      and exchange.others.any(other => opens_with_name(it.wording, other.name))
  })
}

fn framed(speaker: Str, verb: Str, opening: Opening) -> Text {
  if opening.has_connective { "{speaker} {verb}" } else { capitalised("{speaker} {verb}") }
}

pub fn add_frame(
  edit draft: Draft,
  words: [Word],
  opening: Opening,
  question: Question?,
  context: Context,
) {
  places = [
    (context.place_in_paragraph, context.is_reply),
    (0, false),
    (1, false),
    (2, false),
    (0, true),
  ]
  frames = places.map(((place, is_reply)) => {
    verb = frame_verb(question, opening.first, place, is_reply)
    frame = framed(speaker_in(words, context.hearing, place), verb, opening)
    if not is_reworded_for_another(frame, context) { return frame }
    framed(context.hearing.speaker_name(), verb, opening)
  })

  // A frame that's been reworded stays when its sentence moves, so that the rewording holds.
  text = frames.first_where(
    frame => context.corrections.any(it => it.instead_of.starts_with(frame))
  ) else frames[0]
  draft.insert(opening.first, text, :frame, "Who is speaking")
  if question is some(asked) and asked.is_yes_or_no {
    draft.insert(asked.start, "whether", :question, "A question that takes a yes or a no")
  }

  // The "but" of "Um, but I left" now opens the minute.
  start = first_spoken(words.map(word => word.kind))
  if opening.has_connective and words[start].at > start {
    draft.replace(start, capitalised(words[start].text), :spelling, "It now opens the sentence")
  }

  if opening.filler_size > 0 {
    at = opening.first - opening.filler_size
    draft.replace(at, "", :frame, filler_note, size: opening.filler_size)
  }
}

pub fn frame_for_quoting(words: [Word], context: Context) -> Text {
  verb = if is_question(words) { "asked" } else if context.is_reply { "replied" } else { "said" }
  capitalised("{speaker_in(words, context.hearing, context.place_in_paragraph)} {verb}:")
}

// Whether the words make a statement, and not an order, a greeting or a fragment.
pub fn is_statement(words: [Word], first: Int, finite: [FiniteVerb]) -> Bool {
  term = term_at(words, first)
  is_order = words.any(word => word.term == "please")
    or term is "let" | "thank" | "thanks"
    or (class_at(words, first) == :auxiliary and term is not "had" | "were" | "should" | "being")
    or (verbs.is_base(term)
      and class_at(words, first) == :open
      and (class_at(words, first + 1) is :determiner | :object | :pronoun | :relative
        or term_at(words, first + 1) == "at"))
  is_exclamation = term is "what" | "how" and words.any(word => word.text == "!")
  clauses_needed = if class_at(words, first) == :conjunction { 2 } else { 1 }
  finite.size >= clauses_needed
    and not is_order
    and not is_exclamation
    and not opens_as_question(words, first)
}

fn is_dash(char: Char?) -> Bool { char is some('-' | '‐'..='―' | '−') }

// As in "-- and then I left", but not "-5 was the reading".
pub fn carries_on(sentence: Str, words: [Word]) -> Bool {
  is_dash(sentence.char_list().first()) and (words[0].kind == :mark or sentence.starts_with("--"))
}

// As in "and I --" and "Did you –?".
pub fn breaks_off(sentence: Str) -> Bool {
  is_dash(sentence.char_list().last_where(char => char is not '.' | '?' | '!' | ' '))
}

fn needs_full_stop(words: [Word]) -> Bool {
  last = words.last_where(word => word.text != ")") else return false
  if last.kind == :quotation { return not ends_with_stop(last.text) }
  last.kind != :mark
}

pub fn full_stop_for(words: [Word]) -> Word? {
  if not needs_full_stop(words) { return none }
  at = 1 + (words.map(word => word.at).max() else -1)
  Word { at, order: words.size, spoken: "", text: ".", term: ".", kind: :mark, is_spaced: false }
}

// Minutes neither ask nor exclaim, so they end with one full stop.
pub fn settle_stops(edit draft: Draft, words: [Word]) {
  ending = 1 + (words.find_last_where(word => word.kind != :mark) else -1)
  for at in ending..words.size {
    if words[at].text is not "?" | "!" { continue }
    is_repeated = at > ending and is_stop(words[at - 1].text)
    draft.replace(at, if is_repeated { "" } else { "." }, :spelling, "Minutes end with a full stop")
  }
}
