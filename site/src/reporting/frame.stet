// The frame is what the minutes put round the witness's words, such as "She added that".
import ../english/finite_verbs { FiniteVerb }
import ../english/verb_groups { is_inverted }
import ../english/verbs
import ../english/vocabulary { class_at }
import ../reading/sentences { ends_with_stop, is_stop }
import ../reading/words { Word, term_at }
import ./draft { Draft }
import ./hearing { Hearing }
import ./parties { pronoun_for }
import ./pronouns { is_taken }
import ./questions { Question }

// The words before `first` come before the frame, or are left out if they're only a filler.
pub data Opening { first: Int, has_connective: Bool = false, filler_size: Int = 0 }

pub fn opening_of(words: [Word]) -> Opening {
  start = words.find_where(word => word.kind != :mark) else 0
  (term, next) = (term_at(words, start), term_at(words, start + 1))
  first = if next == "," { start + 2 } else { start + 1 }
  if first >= words.size { return Opening { first: start } }
  if term is "well" | "now" | "oh" | "okay" | "ok" | "look" and next == "," {
    return Opening { first, filler_size: 2 }
  }

  is_connective = term is "and" | "but" | "yet"
    or (term == "however" and next == ",")
    or (term == "so" and next is not "far" | "many" | "much" and not is_inverted(words, first))
  if is_connective { Opening { first, has_connective: true } } else { Opening { first: start } }
}

// The speaker is named at the start of a paragraph, and wherever a pronoun could be misread.
pub fn speaker_in_frame(words: [Word], hearing: Hearing, place_in_paragraph: Int) -> Text {
  pronoun = pronoun_for(hearing.gender)
  is_named = place_in_paragraph == 0 or is_taken(words, pronoun)
  if is_named { hearing.speaker_name() } else { pronoun.in_case(:subject) }
}

// The verbs are neutral on purpose. "Admitted" or "claimed" would be a finding.
pub fn frame_verb(question: Question?, first: Int, place_in_paragraph: Int) -> Text {
  asked = question else return if place_in_paragraph % 2 == 1 { "added that" } else { "said that" }
  if asked.start > first { "asked," } else { "asked" }
}

// Whether the words make a statement, and not an order, a greeting or a fragment.
pub fn is_statement(words: [Word], first: Int, finite: [FiniteVerb]) -> Bool {
  term = term_at(words, first)
  is_order = words.any(word => word.term == "please")
    or term is "let" | "thank" | "thanks"
    or (class_at(words, first) == :auxiliary and term is not "had" | "were" | "should" | "being")
    or (verbs.is_base(term)
      and class_at(words, first) == :open
      and (class_at(words, first + 1) is :determiner | :object | :pronoun | :relative
        or term_at(words, first + 1) == "at"))
  is_exclamation = term is "what" | "how" and words.any(word => word.text == "!")
  clauses_needed = if class_at(words, first) == :conjunction { 2 } else { 1 }
  finite.size >= clauses_needed and not is_order and not is_exclamation
}

fn needs_full_stop(words: [Word]) -> Bool {
  last = words.last_where(word => word.text != ")") else return false
  if last.kind == :quotation { return not ends_with_stop(last.text) }
  last.kind != :mark
}

pub fn full_stop_for(words: [Word]) -> Word? {
  if not needs_full_stop(words) { return none }
  Word { at: words.size, spoken: "", text: ".", term: ".", kind: :mark, is_spaced: false }
}

// Minutes neither ask nor exclaim, so they end with one full stop.
pub fn settle_stops(edit draft: Draft, words: [Word]) {
  ending = 1 + (words.find_last_where(word => word.kind != :mark) else -1)
  for at in ending..words.size {
    if words[at].text is not "?" | "!" { continue }
    is_repeated = at > ending and is_stop(words[at - 1].text)
    draft.replace(at, if is_repeated { "" } else { "." }, :spelling, "Minutes end with a full stop")
  }
}
