// Recognises the words that a conversion must never change.

pub table Kind | is_protected: Bool | label: Str {
  plain        | false              | "word"
  mark         | false              | "punctuation"
  negative     | true               | "negative"
  number       | true               | "number"
  hedge        | true               | "hedge"
  quotation    | true               | "quotation"
}

pub fn word_set(words: Str) -> Set<Text> {
  var set = Set<Text>()
  for word in words.words() { set.add(word) }
  set
}

const negatives = word_set("""
  not no never none nobody no-one nothing nowhere neither nor without hardly scarcely barely seldom
  rarely
  """)

const hedges = word_set("""
  probably possibly perhaps maybe apparently presumably allegedly reportedly supposedly seemingly
  arguably conceivably roughly approximately nearly almost likely unlikely unsure uncertain
  somewhat fairly partly largely mostly mainly generally usually normally typically sometimes
  occasionally might could
  """)

const numbers = word_set("""
  zero nought one two three four five six seven eight nine ten eleven twelve thirteen fourteen
  fifteen sixteen seventeen eighteen nineteen twenty thirty forty fifty sixty seventy eighty ninety
  hundred thousand million billion dozen hundreds thousands millions dozens half quarter twice
  first second third fourth fifth sixth seventh eighth ninth tenth eleventh twelfth thirteenth
  fourteenth fifteenth sixteenth seventeenth eighteenth nineteenth twentieth thirtieth several few
  """)

const measures = word_set("minute hour day week fortnight month year mile metre foot couple")

fn is_number(term: Str) -> Bool {
  term.bytes.any(byte => byte.is_digit()) or numbers.has(term.cut('-').0)
}

// Whether the words begin with an amount, such as "forty" or "an hour".
fn is_amount(terms: [Text]) -> Bool {
  match terms {
    ["a" | "an", unit, ..] => measures.has(unit) or is_number(unit)
    [first, ..] => is_number(first)
    [] => false
  }
}

// The terms are in lower case. Those that follow tell "about forty" from "about the flood".
pub fn kind_of(term: Str, following: [Text]) -> Kind {
  if negatives.has(term) { return :negative }
  if is_number(term) { return :number }
  is_rough = term is "about" | "around" | "some" and is_amount(following)
  if hedges.has(term) or is_rough { :hedge } else { :plain }
}
