// A draft collects what the rules would like to do to a sentence. It holds only proposals, and
// pieces.stet decides which of them are carried out.
import ../reading/words { Word }
import ./doubts { Doubt, Meaning }

pub type Reason = frame | tense | person | day | question | clerk

pub data Change { text: Text, reason: Reason, note: Text }

pub data Choice { doubt: Doubt, answer: Meaning? }

// The clerk's answers, each under its word's place in the sentence as spoken.
pub type Answers = Map<Int, Meaning>

// The other Maps are keyed by a position in the list of words. An insertion goes before that word.
pub data Draft {
  answers: Answers = Map(),
  replacements: Map<Int, Change> = Map(),
  insertions: Map<Int, Change> = Map(),
  choices: Map<Int, Choice> = Map(),
}

pub fn Draft.replace(edit self, at: Int, text: Str, reason: Reason, note: Str) {
  @replacements[at] = Change { text, reason, note }
}

pub fn Draft.insert(edit self, at: Int, text: Str, reason: Reason, note: Str) {
  joined = if @insertions.get(at) is some(earlier) { "{earlier.text} {text}" } else { text }
  @insertions[at] = Change { text: joined, reason, note }
}

// Puts a doubt to the clerk, and returns the answer if it's one of the readings, or else what's
// assumed from an earlier answer. Until then the word stands in brackets, so that it can't pass for
// finished minutes.
pub fn Draft.ask(
  edit self,
  words: [Word],
  at: Int,
  doubt: Doubt,
  reason: Reason,
  assumed: Meaning? = none,
) -> ignorable Meaning? {
  reading = doubt.reading(@answers.get(words[at].at)) else doubt.reading(assumed)
  @choices[at] = Choice { doubt, answer: reading?.meaning }
  match reading {
    some(chosen) => @replace(at, chosen.text, reason, chosen.note)
    none => @replace(at, "[{words[at].text}?]", reason, doubt.question)
  }

  reading?.meaning
}
