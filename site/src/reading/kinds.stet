// Recognises the words that a conversion must never change.

pub table Kind | is_protected: Bool | label: Str {
  plain        | false              | "word"
  mark         | false              | "punctuation"
  negative     | true               | "negative"
  number       | true               | "number"
  hedge        | true               | "hedge"
  hedging_verb | false              | "hedge"
  quotation    | true               | "quotation"
}

pub fn word_set(words: Str) -> Set<Text> {
  var set = Set<Text>()
  for word in words.words() { set.add(word) }
  set
}

const negatives = word_set("""
  not no never none nobody no-one nothing nowhere neither nor without hardly scarcely barely seldom
  rarely
  """)

const hedges = word_set("""
  probably possibly perhaps maybe apparently presumably allegedly reportedly supposedly seemingly
  arguably conceivably roughly approximately nearly almost likely unlikely unsure uncertain
  somewhat fairly partly largely mostly mainly generally usually normally typically sometimes
  occasionally might could possible probable potentially evidently ostensibly hopefully apparent
  doubtful unclear virtually practically relatively thereabouts circa
  """)

const numbers = word_set("""
  zero nought one two three four five six seven eight nine ten eleven twelve thirteen fourteen
  fifteen sixteen seventeen eighteen nineteen twenty thirty forty fifty sixty seventy eighty ninety
  hundred thousand million billion dozen hundreds thousands millions dozens half quarter twice
  first second third fourth fifth sixth seventh eighth ninth tenth eleventh twelfth thirteenth
  fourteenth fifteenth sixteenth seventeenth eighteenth nineteenth twentieth thirtieth several few
  """)

const measures = word_set("minute hour day week fortnight month year mile metre foot couple")

fn is_number(term: Str) -> Bool {
  term.bytes.any(byte => byte.is_digit()) or numbers.has(term.cut('-').0)
}

// Whether the words begin with an amount, such as "forty" or "an hour".
fn is_amount(terms: [Text]) -> Bool {
  match terms {
    ["a" | "an", unit, ..] => measures.has(unit) or is_number(unit)
    [first, ..] => is_number(first)
    [] => false
  }
}

// "What sort of pump" asks something, where "it sort of worked" and "some kind of pump" hedge.
const before_sorts = word_set("the this that these those what which any every each no same one")

const degrees = word_set("""
  pretty fairly quite reasonably almost entirely completely totally absolutely really very too
  exactly be
  """)

fn is_sure(term: Str) -> Bool { term is "sure" | "certain" | "confident" | "positive" }

fn is_own_view(term: Str) -> Bool {
  term is "knowledge" | "recollection" | "belief" | "memory" | "opinion" | "view" | "impression"
}

// The number of words in the hedge that begins at `at`, or 0 if none does.
fn hedge_size(terms: [Text], at: Int) -> Int {
  match terms[at..] {
    ["sort" | "kind", "of", ..] if at == 0 or not before_sorts.has(terms[at - 1]) => 2
    ["not" | "pretty" | "fairly" | "quite" | "reasonably" | "almost", next, ..] if is_sure(next) =>
      2
    ["not", degree, next, ..] if degrees.has(degree) and is_sure(next) => 3
    ["pretty", "much", ..] | ["a", "bit", ..] | ["or", "so", ..] | ["at", "least" | "most", ..] => 2
    ["more", "or", "less", ..] | ["as" | "so", "far", "as", "i" | "we", ..] => 3
    ["in" | "to", "my" | "our", noun, ..] if is_own_view(noun) => 3
    ["to", "the", "best", "of", "my" | "our", noun, ..] if is_own_view(noun) => 6
    ["about" | "around" | "some" | "over" | "under", ..] if is_amount(terms[at + 1..]) => 1
    ["more" | "less" | "fewer", "than", ..] | ["up", "to", ..] if is_amount(terms[at + 2..]) => 2
    ["give", "or", "take", ..] if is_amount(terms[at + 3..]) => 3
    else => if hedges.has(terms[at]) { 1 } else { 0 }
  }
}

// The kind of each term, if it's a word. The terms are in lower case, and each one's neighbours
// tell "about forty" from "about the flood".
pub fn kinds_of(terms: [Text]) -> List<Kind> {
  var kinds = List<Kind>(), hedge_end = 0
  for at, term in terms {
    hedge_end = max(hedge_end, at + hedge_size(terms, at))

    // The "my" of "in my view" still has to become "her".
    is_hedge = at < hedge_end and term is not "my" | "our"
    kinds.push(
      if negatives.has(term) {
        :negative
      } else if is_number(term) {
        :number
      } else if is_hedge {
        :hedge
      } else {
        :plain
      }
    )
  }

  kinds
}
