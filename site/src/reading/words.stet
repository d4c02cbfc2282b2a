// Reads a sentence as the words that the rules of reported speech work on.
import unicode
import ./contractions { is_acronym, parts_of, term_of }
import ./fillers { fillers_in, places_of }
import ./hedging_verbs { is_hedging_verb }
import ./kinds { Kind, kinds_of, word_set }
import ./sentences { starts_with_capital }
import ./tokens { Shape, tokens_of }

pub data Word {
  // Its place in the sentence as spoken, by which the clerk's decisions refer to it.
  at: Int,
  // Its place among the words that the rules are given, before a question is reordered.
  order: Int,
  // Exactly what was said, with the space before it.
  spoken: Text,
  // How the minutes write it if no rule applies: "not" for "n't".
  text: Text,
  // What the rules match, in lower case. It's empty for a name or a quotation, so none applies.
  term: Text,
  kind: Kind,
  is_spaced: Bool,
}

pub fn Word.is_protected(self) -> Bool { @kind.is_protected }

pub fn Word.is_name(self) -> Bool { @kind == :plain and @term.is_empty() }

// A capital letter in the middle of a sentence makes a name of any word but these.
const never_names = word_set("""
  i me my myself we our ours ourselves you your yours yourself yesterday today tomorrow tonight is
  are was were has have had do does did
  """)

// An "I" after one of these is a numeral.
const numbered_things = word_set("Part Phase Annex Appendix Volume Schedule Stage Grade Class War")

// A word, a mark or a quotation, once contractions have been taken apart.
data Unit { spoken: Text, text: Text, shape: Shape, is_spaced: Bool }

fn units_of(sentence: Str) -> List<Unit> {
  tokens = tokens_of(sentence)
  var units = List<Unit>()
  for at, token in tokens {
    gap = if token.gap.is_empty() { "" } else { " " }
    is_spaced = at == 0 or not gap.is_empty()
    if token.shape != :word {
      units.push(Unit { spoken: gap + token.text, text: token.text, shape: token.shape, is_spaced })
      continue
    }

    for index, part in parts_of(tokens, at) {
      spoken = if index == 0 { gap + part.spoken } else { part.spoken }
      units.push(Unit { spoken, text: part.text, shape: :word, is_spaced: is_spaced or index > 0 })
    }
  }

  units
}

fn is_name(units: [Unit], at: Int, is_first: Bool) -> Bool {
  text = units[at].text
  if is_first {
    if is_acronym(text) {
      return units.any(unit => unit.spoken != unicode.upper(unit.spoken))
    }

    // "Will told me" and "May was wet" open with a name, but "Will you go?" doesn't.
    is_question = units.any(unit => unit.text == "?") or units.get(at + 1)?.text == "I"
    return units[at].spoken.trim() is "Will" | "May" and not is_question
  }

  if text == "I" { return at > 0 and numbered_things.has(units[at - 1].text) }
  starts_with_capital(units[at].spoken.trim()) and not never_names.has(term_of(text))
}

// Whether the mark at `at` is a part of the number after it, as in "<5", "-£40" and "£ 40". A dash
// is one only if it touches that number and no earlier word.
fn is_sign(units: [Unit], at: Int) -> Bool {
  match units[at].text {
    "£" | "$" | "€" | "¥" | "<" | ">" | "≤" | "≥" | "±" | "~" | "≈" | "+" | "#" => true
    "-" | "–" | "−" =>
      not units[at + 1].is_spaced and (units[at].is_spaced or units[at - 1].shape == :mark)
    else => false
  }
}

fn kinds_in(units: [Unit], terms: [Text]) -> List<Kind> {
  var kinds = kinds_of(terms)
  for at, unit in reverse units {
    kinds[at] = match unit.shape {
      :word => kinds[at]
      :mark => if kinds.get(at + 1) == :number and is_sign(units, at) { :number } else { :mark }
      :quotation(_) => :quotation
    }
  }

  add_parted_hedges(edit kinds, units, terms)
  kinds
}

// "About, um, 40" is as much of a hedge as "about 40" is.
fn add_parted_hedges(edit kinds: List<Kind>, units: [Unit], terms: [Text]) {
  if not terms.has(",") { return }
  texts = units.map(unit => unit.text)
  skipped = Set.of(fillers_in(texts, first_spoken(kinds)).flat_map(it => places_of(it, texts)))
  if skipped.is_empty() { return }
  places = List.filled_by(terms.size, at => at).filter(at => not skipped.has(at))
  for index, kind in kinds_of(places.map(at => terms[at])) {
    if kind == :hedge and kinds[places[index]] == :plain { kinds[places[index]] = :hedge }
  }
}

// The position of the first word, after any opening bracket.
pub fn first_spoken(kinds: [Kind]) -> Int { kinds.find_where(kind => kind != :mark) else 0 }

pub fn words_of(sentence: Str) -> List<Word> {
  claim every index, word in result { word.at == index }

  units = units_of(sentence)
  terms = units.map(unit => term_of(unit.text))
  kinds = kinds_in(units, terms)
  first = first_spoken(kinds)
  var words = List<Word>()
  for at, unit in units {
    kind = kinds[at]
    has_term = kind != :quotation and not (kind == :plain and is_name(units, at, at == first))

    // No rule may touch a protected word, so one that opens the sentence loses its capital here.
    is_lowered = at == first and has_term and kind.is_protected and is_spelled_out(unit.text)
    words.push(Word {
      at,
      order: at,
      spoken: unit.spoken,
      text: if is_lowered { unicode.lower(unit.text) } else { unit.text },
      term: if has_term { terms[at] } else { "" },
      kind: if kind == :plain and has_term and is_hedging_verb(terms[at]) {
        :hedging_verb
      } else {
        kind
      },
      is_spaced: unit.is_spaced,
    })
  }

  words
}

fn is_spelled_out(text: Str) -> Bool { not text.bytes.any(byte => byte.is_digit()) }

// The term at a position, or "" past either end of the sentence.
pub fn term_at(words: [Word], at: Int) -> Str {
  if words.get(at) is some(word) { word.term } else { "" }
}
