// Recognises a sentence that's in reported speech already, as when finished minutes are pasted back
// in. Its verbs have been shifted once, and mustn't be again.
import unicode
import ../english/vocabulary { after }
import ../reading/kinds { word_set }
import ../reading/sentences { starts_with_capital }
import ../reading/words { Word, term_at }
import ./doubts { Doubt, Reading }
import ./frame { opening_of }
import ./hearing { Hearing, capitalised }
import ./parties { pronoun_for }
import ./pronouns { is_first_or_second_person }
import ./questions { is_question_word }

// A witness doesn't speak of themselves by name, but "She said that…" may be about someone else.
pub type Sign = unframed | by_name | by_pronoun

// The page writes the first three, and a clerk may have put in any of the others.
const frame_verbs = word_set("""
  said added asked stated explained accepted agreed confirmed noted recalled replied told answered
  denied admitted
  """)

// Whether the words from `at` go on as the page's own frames do.
fn is_full_frame(words: [Word], at: Int) -> Bool {
  next = term_at(words, at + 1)
  match term_at(words, at) {
    "asked" => next is "whether" | ":" | ","
      or is_question_word(next)
      or is_question_word(term_at(words, at + 2))
    "told" | "answered" | "denied" | "admitted" => false
    else => frame_verbs.has(term_at(words, at)) and next is "that" | ":"
  }
}

// As in "said she was", "then asked if" and "told the Chair".
fn is_loose_frame(words: [Word], at: Int) -> Bool {
  frame_verbs.has(term_at(words, after(words, at - 1)))
}

// "Ms. Okafor" and "MS OKAFOR" have the same letters.
fn letters_of(text: Str) -> Text {
  var letters = ""
  for char in unicode.lower(text).chars {
    if unicode.is_word_char(char) { letters.push_char(char) }
  }

  letters
}

// The position just after a name that begins at `start`, and after any stop that ends it.
fn name_end(letters: Str, words: [Word], start: Int) -> Int? {
  var rest = letters, at = start
  while not rest.is_empty() {
    rest = try rest.strip_prefix(letters_of((try words.get(at)).spoken))
    at += 1
  }

  while term_at(words, at) is "." | ")" { at += 1 }
  at
}

// A name may begin before `first`, since the "So" of "So Yeon" looks like a connective.
fn after_name(name: Str, words: [Word], first: Int) -> Int? {
  letters = letters_of(name)
  for start in reverse 0..=first {
    if name_end(letters, words, start) is some(end) { return end }
  }

  none
}

// Minutes only say "I" or "you" where they quote, or in a name such as "Your Honour".
fn is_in_own_voice(words: [Word]) -> Bool {
  any at in 0..words.size {
    is_first_or_second_person(words[at]) and not starts_name(words, at)
  }
}

fn starts_name(words: [Word], at: Int) -> Bool {
  words[at].term != "i"
    and starts_with_capital(words[at].text)
    and words.get(at + 1) is some(next)
    and next.is_name()
}

pub fn sign_of_minutes(words: [Word], hearing: Hearing) -> Sign {
  first = opening_of(words).first
  if after_name(hearing.speaker_name(), words, first) is some(verb) {
    if is_full_frame(words, verb) { return :by_name }
    if is_loose_frame(words, verb) and not is_in_own_voice(words) { return :by_name }
  }

  if not is_full_frame(words, first + 1) { return :unframed }
  pronoun = pronoun_for(hearing.gender).in_case(:subject)

  // "[She?]" is how this page writes a frame that the clerk hasn't yet decided about.
  if words[first].text.lower_ascii() == "[{pronoun}?]" { return :by_name }
  is_quoting = term_at(words, first + 2) == ":"
  is_framed = words[first].text.lower_ascii() == pronoun
  if is_framed and (is_quoting or not is_in_own_voice(words)) { :by_pronoun } else { :unframed }
}

pub fn doubt_on_frame(pronoun: Word, hearing: Hearing) -> Doubt {
  speaker = "{hearing.speaker_name()}: these are minutes already, so leave them"
  readings: List<Reading> = [
    Reading { meaning: :minuted, text: pronoun.text, note: capitalised(speaker) },
    Reading {
      meaning: :spoken,
      text: pronoun.term,
      note: "Someone else: this is testimony, so convert it",
    },
  ]

  Doubt { topic: :frame, question: "Who is “{pronoun.term}”?", readings }
}
