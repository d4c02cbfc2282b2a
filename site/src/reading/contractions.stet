// Takes contractions apart, so that the "not" in "didn't" is a word that can be kept.
import ./kinds { word_set }
import ./tokens { Token }

// `spoken` is a part of the contraction, and `text` is that part in full.
pub data Part { spoken: Text, text: Text }

// What "'s" and "'d" stand for depends on the verb after them, so that's settled with the tense.
const endings = [
  ("n't", "not"), ("'m", "am"), ("'re", "are"), ("'ve", "have"), ("'ll", "will"), ("'d", "'d"),
  ("'s", "'s"),
]

pub const never_owners = word_set("he she it that there here what who where when why how")

// An "'s" before one of these is taken for "is" or "has".
const after_short_verb = word_set("been got not never a an the my our your going")

// People leave the apostrophe out of these, and seldom mean another word by them.
const unmarked_negatives = word_set("""
  dont doesnt didnt isnt arent wasnt werent hasnt havent hadnt couldnt wouldnt shouldnt cant wont
  mightnt mustnt neednt oughtnt darent shant aint
  """)

const scots_negatives = word_set("""
  dinnae doesnae didnae isnae wasnae werenae hasnae havenae hadnae couldnae wouldnae shouldnae
  cannae willnae
  """)

const forms_of_be = word_set("am is are was were been")
const after_nouns = word_set("to i we you he she it they the and but when in on at")

table stem_before_not(stem: Str) -> Str? {
  "ca"  => "can"
  "wo"  => "will"
  "sha" => "shall"
  "din" => "do"
  "ai"  => "'s"
  else  => none
}

// Some keyboards and word processors give an accent, or a mark that faces the wrong way.
pub fn is_apostrophe(char: Char) -> Bool { char is '\'' | '’' | '‘' | '´' | '`' | 'ʼ' }

// In capitals, these are names.
pub fn is_acronym(word: Str) -> Bool { word is "IT" | "US" | "WHO" }

// As in "IT's advice". The small "s" shows that the capitals aren't those of a whole sentence.
pub fn is_acronym_with_s(word: Str) -> Bool {
  word.ends_with("s") and term_of(word).ends_with("'s") and is_acronym(cut_off(word, 2).0)
}

pub fn term_of(word: Str) -> Text {
  var term = ""
  for char in word.chars {
    term.push_char(if is_apostrophe(char) { '\'' } else { char })
  }

  term.lower_ascii()
}

fn cut_off(word: Str, char_count: Int) -> (Str, Str) {
  stem = word.first_chars(word.char_count() - char_count)
  (stem, word[stem.size..])
}

fn with_ending(word: Str, char_count: Int, text: Str) -> List<Part> {
  (stem, ending) = cut_off(word, char_count)
  stem_text = if text == "not" { stem_before_not(term_of(stem)) else stem } else { stem }
  [Part { spoken: stem, text: stem_text }, Part { spoken: ending, text }]
}

// The next word tells "the pump's been mended" from "the pump's seal".
fn halves_of(word: Str, next: Str) -> List<Part>? {
  term = term_of(word)
  if term == "cannot" { return with_ending(word, 3, "not") }
  if term == "let's" { return with_ending(word, 2, "us") }
  if unmarked_negatives.has(term) { return with_ending(word, 2, "not") }
  if scots_negatives.has(term) { return with_ending(word, 3, "not") }
  for (ending, text) in endings {
    stem = term.strip_suffix(ending) else continue
    is_owner = ending == "'s"
      and (not never_owners.has(stem) or is_acronym_with_s(word))
      and not after_short_verb.has(term_of(next))
    if not stem.is_empty() and not is_owner { return with_ending(word, ending.size, text) }
  }

  none
}

// The rules know an owner by one of the two usual apostrophes.
fn whole(word: Str) -> Part {
  is_odd_owner = word.ends_with("s") and not word.ends_with("'s") and term_of(word).ends_with("'s")
  Part { spoken: word, text: if is_odd_owner { "{cut_off(word, 2).0}’s" } else { word } }
}

fn token_term(tokens: [Token], at: Int) -> Text { term_of(tokens.get(at)?.text else "") }

// Whether the "wont" or "cant" at `at` is a word of its own. Where there's room for doubt it's a
// negative, as in "a friend of his wont come".
fn is_whole_word(tokens: [Token], at: Int) -> Bool {
  if tokens[at].text.lower_ascii() is not "wont" | "cant" { return false }
  owner = if token_term(tokens, at - 1) == "usual" { at - 2 } else { at - 1 }
  (earlier, next) = (token_term(tokens, owner), token_term(tokens, at + 1))
  if earlier is "my" | "our" or token_term(tokens, at - 1) == "the" { return true }
  if forms_of_be.has(earlier) { return next == "to" }
  if earlier is not "his" | "her" | "your" | "their" | "its" and not earlier.ends_with("'s") {
    return false
  }

  ends_phrase = tokens.get(at + 1)?.shape != :word or after_nouns.has(next)
  next is "is" | "was" or (ends_phrase and forms_of_be.has(token_term(tokens, owner - 1)))
}

// The parts of the word at `at`.
pub fn parts_of(tokens: [Token], at: Int) -> List<Part> {
  (word, next) = (tokens[at].text[..], tokens.get(at + 1)?.text else "")
  if is_whole_word(tokens, at) { return [whole(word)] }
  if word.equals_no_case_ascii("dunno") {
    return [
      Part { spoken: word[..2], text: "do" },
      Part { spoken: word[2..4], text: "not" },
      Part { spoken: word[4..], text: "know" },
    ]
  }

  [stem, ending] = halves_of(word, next) else return [whole(word)]

  // A stem may be a contraction itself, as in "shouldn't've".
  (halves_of(stem.spoken, ending.text) else [stem]) + [ending]
}
