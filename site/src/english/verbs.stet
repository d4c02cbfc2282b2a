// The forms of English verbs. Irregular ones are looked up, and the rest follow British spelling.
import ../reading/kinds { word_set }

data Irregular { base: Text, past: Text, participle: Text }

const irregular_text: Str = embed "irregular_verbs.txt"
const regular_text: Str = embed "regular_verbs.txt"

const irregulars = irregular_text.lines().map(line => {
  [base, past, participle] = line.words().list() else panic("a verb needs three forms")
  Irregular { base, past, participle }
})

const by_base = Map.of(irregulars, verb => (verb.base, verb))
const by_past = Map.of(irregulars, verb => (verb.past, verb))
const participles = Set.of(irregulars.map(verb => verb.participle) + ["gotten", "proven"])
const regulars = word_set(regular_text)

// Verbs of several syllables that double their last letter.
const doubling = word_set("""
  admit cancel commit compel control deter equip incur label model occur omit patrol permit prefer
  recur refer regret signal submit total transfer transmit travel
  """)

const not_verbs = word_set("hundred naked sacred wicked rugged hatred shed riverbed infrared")
const pasts_in_eed = word_set("agreed disagreed freed guaranteed")

const vowels = ascii_set("aeiou")

// In "double-check", only the last part changes.
fn split_compound(term: Str) -> (Str, Str) {
  at = if term.bytes.find_last('-') is some(hyphen) { hyphen + 1 } else { 0 }
  (term[..at], term[at..])
}

pub fn head(term: Str) -> Str { split_compound(term).1 }

fn doubles_last_letter(base: Str) -> Bool {
  [.., before, vowel, last] = base.bytes else return false
  has_one_vowel = base.bytes.count(letter => vowels.has(letter)) == 1
  is_short = has_one_vowel and vowels.has(vowel) and last is 'a'..='v' | 'z'
  is_short and not vowels.has(before) or doubling.has(base)
}

fn with_ed(base: Str) -> Text {
  if base.ends_with("e") { return "{base}d" }
  if base.strip_suffix("y") is some(stem) and stem.bytes.last() is some(last) {
    if not vowels.has(last) { return "{stem}ied" }
  }

  if doubles_last_letter(base) { "{base}{base.last_bytes(1)}ed" } else { "{base}ed" }
}

fn has_past_ending(term: Str) -> Bool {
  if term.ends_with("eed") { return pasts_in_eed.has(term) }
  term.size > 3 and term.ends_with("ed") and not not_verbs.has(term)
}

pub fn is_base(term: Str) -> Bool { by_base.has(head(term)) or regulars.has(head(term)) }

// Whether it's a known verb in the form that follows "she", such as "tries".
pub fn is_third_person(term: Str) -> Bool {
  term.ends_with("s") and not is_base(term) and is_base(base_of(term))
}

pub fn is_past(term: Str) -> Bool { by_past.has(head(term)) or has_past_ending(head(term)) }

pub fn is_participle(term: Str) -> Bool {
  participles.has(head(term)) or (has_past_ending(head(term)) and not by_past.has(head(term)))
}

pub fn is_ing_form(term: Str) -> Bool {
  term.size > 4
    and term.ends_with("ing")
    and not is_base(term)
    and not term.ends_with("thing")
    and term is not "morning" | "evening" | "during"
}

// Takes the ending off a verb in the present tense, whether or not it's a known one.
pub fn base_of(present: Str) -> Text {
  if is_base(present) or present.ends_with("ss") { return present }
  stem = present.strip_suffix("s") else return present
  if is_base(stem) { return stem }
  if present.strip_suffix("ies") is some(root) { return "{root}y" }
  root = present.strip_suffix("es") else return stem
  takes_es = is_base(root) or ["ss", "sh", "ch", "x"].any(ending => root.ends_with(ending))
  if takes_es { root } else { stem }
}

pub fn past_of(base: Str) -> Text {
  (prefix, verb) = split_compound(base)
  prefix + (by_base.get(verb)?.past else with_ed(verb))
}

pub fn participle_of(base: Str) -> Text {
  (prefix, verb) = split_compound(base)
  prefix + (by_base.get(verb)?.participle else with_ed(verb))
}

pub fn participle_of_past(past: Str) -> Text {
  (prefix, verb) = split_compound(past)
  prefix + (by_past.get(verb)?.participle else verb)
}

// Every form of these verbs, whether or not they're known ones, and some harmless misspellings.
pub fn forms_of(bases: Str) -> Set<Text> {
  var forms = Set<Text>()
  for base in bases.words() {
    stem = with_ed(base).trim_suffix("ed")
    for ending in ["", "s", "ing"] { forms.add("{base}{ending}") }
    for form in [past_of(base), participle_of(base), "{stem}es", "{stem}ing"] { forms.add(form) }
  }

  forms
}

// The base of a known verb in any of its simple forms. Any other word comes back as it is.
pub fn any_base_of(term: Str) -> Text {
  if by_past.get(term) is some(verb) { return verb.base }
  if is_third_person(term) { return base_of(term) }
  stem = term.strip_suffix("ed") else return term
  undoubled = stem.first_chars(stem.char_count() - 1)
  bases: List<Text> = [stem, "{stem}e", undoubled, "{undoubled}y"]
  bases.first_where(base => regulars.has(base) and with_ed(base) == term) else term
}
