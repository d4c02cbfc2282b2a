// Recognises a sentence that's in reported speech already, as when finished minutes are pasted back
// in. Its verbs have been shifted once, and mustn't be again.
import unicode
import ../reading/kinds { word_set }
import ../reading/words { Word, term_at, words_of }
import ./doubts { Doubt, Reading }
import ./frame { opening_of }
import ./hearing { Hearing, capitalised }
import ./parties { pronoun_for }
import ./pronouns { is_first_or_second_person }
import ./questions { is_question_word }

// A witness doesn't speak of themselves by name, but "She said that…" may be about someone else.
pub type Sign = unframed | by_name | by_pronoun

// The page writes the first two, and a clerk may have put in any of the others.
const frame_verbs =
  word_set("said added stated explained accepted agreed confirmed noted recalled replied")

fn is_frame_verb(words: [Word], at: Int) -> Bool {
  next = term_at(words, at + 1)
  match term_at(words, at) {
    "asked" => next is "whether" | ":" | ","
      or is_question_word(next)
      or is_question_word(term_at(words, at + 2))
    else => frame_verbs.has(term_at(words, at)) and next is "that" | ":"
  }
}

fn as_spoken(words: [Word]) -> Text {
  unicode.lower(words.map(word => word.spoken).join("").trim())
}

fn is_framed_by(name: Str, words: [Word], first: Int) -> Bool {
  name_words = words_of(name)
  verb = first + name_words.size
  is_frame_verb(words, verb) and as_spoken(words[first..verb]) == as_spoken(name_words)
}

pub fn sign_of_minutes(words: [Word], hearing: Hearing) -> Sign {
  first = opening_of(words).first
  pronoun = pronoun_for(hearing.gender).in_case(:subject)

  // "[She?]" is how this page writes a frame that the clerk hasn't yet decided about.
  is_named =
    is_framed_by(hearing.speaker_name(), words, first) or is_framed_by("[{pronoun}?]", words, first)
  if is_named { return :by_name }
  if not is_framed_by(pronoun, words, first) { return :unframed }

  // Minutes only say "I" or "you" where they quote.
  is_quoting = term_at(words, first + 2) == ":"
  if is_quoting or not words.any(word => is_first_or_second_person(word)) {
    :by_pronoun
  } else {
    :unframed
  }
}

pub fn doubt_on_frame(pronoun: Word, hearing: Hearing) -> Doubt {
  speaker = "{hearing.speaker_name()}: these are minutes already, so leave them"
  readings: List<Reading> = [
    Reading { meaning: :minuted, text: pronoun.text, note: capitalised(speaker) },
    Reading {
      meaning: :spoken,
      text: pronoun.term,
      note: "Someone else: this is testimony, so convert it",
    },
  ]

  Doubt { topic: :frame, question: "Who is “{pronoun.term}”?", readings }
}
