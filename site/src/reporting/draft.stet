// A draft collects what the rules would like to do to a sentence. It holds only proposals, and
// pieces.stet decides which of them are carried out.
import ../reading/words { Word }
import ./day_promises { builds_on }
import ./doubts { Doubt, Meaning }

pub type Reason = frame | tense | person | day | question | spelling | clerk

pub data Change { text: Text, reason: Reason, note: Text }

// `phrase` is the word or words in doubt.
pub data Choice { phrase: Text, doubt: Doubt, answer: Meaning? }

// The clerk's answers, each under its word's place in the sentence as spoken.
pub type Answers = Map<Int, Meaning>

// The other Maps are keyed by a position in the list of words. An insertion goes before that word.
pub data Draft {
  answers: Answers = Map(),
  replacements: Map<Int, Change> = Map(),
  insertions: Map<Int, Change> = Map(),
  choices: Map<Int, Choice> = Map(),
}

// Puts one text in place of `size` words.
pub fn Draft.replace(edit self, at: Int, text: Str, reason: Reason, note: Str, size: Int = 1) {
  @replacements[at] = Change { text, reason, note }
  for later in at + 1..at + size { @replacements[later] = Change { text: "", reason, note } }
}

pub fn Draft.insert(edit self, at: Int, text: Str, reason: Reason, note: Str) {
  if edit @insertions.get(at) is some(earlier) { return earlier.text.add(" {text}") }
  @insertions[at] = Change { text, reason, note }
}

// Takes in another draft, whose changes stand in place of these, and whose insertions come first.
pub fn Draft.give_way_to(edit self, other: Draft) {
  claim every end: Int { builds_on(self, other, end) }

  for at, change in other.replacements {
    @replacements[at] = change
    if other.choices.get(at) is some(choice) {
      @choices[at] = choice
    } else {
      _ = @choices.swap_remove(at)
    }
  }

  for at, change in other.insertions {
    later = if @insertions.get(at) is some(own) { " {own.text}" } else { "" }
    @insertions[at] = Change { ..change, text: change.text + later }
  }
}

// Puts a doubt to the clerk, and returns the answer if it's one of the readings, or else what's
// assumed from an earlier answer. Until then the word stands in brackets, so that it can't pass for
// finished minutes.
pub fn Draft.ask(
  edit self,
  words: [Word],
  at: Int,
  doubt: Doubt,
  reason: Reason,
  assumed: Meaning? = none,
  size: Int = 1,
) -> ignorable Meaning? {
  reading = doubt.reading(@answers.get(words[at].at)) else doubt.reading(assumed)
  spoken = words[at..at + size].map(word => word.text).join(" ")
  phrase = if reason == :person { words[at].term } else { spoken }
  @choices[at] = Choice { phrase, doubt, answer: reading?.meaning }
  match reading {
    some(chosen) => @replace(at, chosen.text, reason, chosen.note, size: size)
    none => @replace(at, "[{phrase}?]", reason, doubt.question, size: size)
  }

  reading?.meaning
}
