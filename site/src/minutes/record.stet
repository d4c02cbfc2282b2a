// The record is all that's saved: the testimony as it was spoken, and what the clerk has decided.
// Minutes are always worked out afresh from the spoken words and never stored, which is why
// converting can't shift a sentence twice.
import json { Json }
import ../reading/labels { cut_label }
import ../reporting/context { Stage }
import ../reporting/corrections { Correction }
import ../reporting/doubts { Meaning }
import ../reporting/draft { Answers }
import ../reporting/hearing { Hearing }
import ../reporting/people { Details, Who }
import ./division { Division, divided }
import ./turns { Turn }

pub data Sentence {
  spoken: Text,
  starts_paragraph: Bool,
  stage: Stage = :waiting,
  answers: Answers = Map(),
  corrections: List<Correction> = [],
  // The number of its turn, in a transcript.
  turn: Int? = none,
  // The first sentence of a turn is shown with the turn's tag.
  tag: Text = "",
  // A note is nobody's words, and has no turn.
  is_note: Bool = false,
}

pub Sentence is Json

pub fn Sentence.opens_line(self) -> Bool { @starts_paragraph and @tag.is_empty() }

// The answers and corrections number these words.
pub fn Sentence.after_label(self) -> Str { cut_label(@spoken, @opens_line()).1 }

pub fn Sentence.with_tag(self) -> Text {
  if @tag.is_empty() { @spoken } else { @tag + " " + @spoken }
}

pub fn Sentence.is_waiting(self) -> Bool { @stage == :waiting and not @is_note }

// Work that was saved with an earlier edition is brought up to date once, when it's opened.
pub const current_edition = 5

pub type Record {
  pub readonly hearing: Hearing,
  pub readonly testimony: Text = "",
  pub readonly sentences: List<Sentence> = [],
  pub readonly edition: Int = 0,
  pub readonly is_transcript: Bool = false,
  pub readonly turns: List<Turn> = [],
  // What the clerk has changed about anyone but the witness, under the name in their tag.
  pub readonly people: Map<Text, Details> = Map(),
}
  claim have_turns(@sentences, @turns.size)
  // Only pasting new testimony changes what was said, or in which turn.
  claim every method except [revise] { has_same_words(old self, self) }
  claim every method except [mark_current] { @edition == old @edition }

pub Record is Json

pub fn have_turns(sentences: [Sentence], count: Int) -> Bool {
  sentences.all(sentence => sentence.turn is not some(turn) or 0 <= turn < count)
}

pub spec fn has_same_words(a: Record, b: Record) -> Bool {
  a.testimony == b.testimony
    and a.is_transcript == b.is_transcript
    and a.sentences.size == b.sentences.size
    and every index in 0..a.sentences.size {
      a.sentences[index].spoken == b.sentences[index].spoken
        and a.sentences[index].turn == b.sentences[index].turn
        and a.sentences[index].is_note == b.sentences[index].is_note
    }
}

pub fn Record.new(hearing: Hearing) -> Record {
  claim result.edition == current_edition

  Record { hearing, edition: current_edition }
}

pub fn Record.mark_current(edit self) { @edition = current_edition }

// Replaces the testimony. A sentence that's still there, word for word, keeps its decisions.
pub fn Record.revise(edit self, testimony: Str, is_transcript: Bool = false) {
  claim @sentences.map(it => (it.spoken, it.turn))
    == divided(testimony, is_transcript, @hearing).sentences.map(it => (it.spoken, it.turn))

  earlier = Division { turns: @turns, sentences: @sentences, is_transcript: @is_transcript }
  var later = divided(testimony, is_transcript, @hearing)
  later.keep_decisions_of(earlier, @hearing)
  @turns = later.turns
  @sentences = later.sentences
  @testimony = testimony
  @is_transcript = is_transcript
}

pub fn Record.set_hearing(edit self, hearing: Hearing) {
  claim identical(self, Record { ..old self, hearing })

  @hearing = hearing
}

pub fn Record.set_details(edit self, tagged: Str, details: Details) { @people[tagged] = details }

pub fn Record.next_waiting(self) -> Int? {
  @sentences.find_where(sentence => sentence.is_waiting())
}

// Each of these methods ignores a sentence that isn't there, since another tab may have removed it.
pub fn Record.convert(edit self, index: Int) {
  // Afterwards the sentence isn't waiting, so converting it again changes nothing.
  claim if old @sentences.get(index)?.stage != :waiting { identical(self, old self) }
  claim @sentences.get(index)?.stage != :waiting

  if @sentences.get(index)?.stage == :waiting { @sentences[index].stage = :converted }
}

pub fn Record.set_quoted(edit self, index: Int, is_quoted: Bool) {
  if edit @sentences.get(index) is some(sentence) {
    sentence.stage = if is_quoted { :quoted } else { :reported }
  }
}

// Takes a sentence back to the words as spoken, and forgets what was decided about it.
pub fn Record.put_back(edit self, index: Int) {
  if edit @sentences.get(index) is some(sentence) {
    sentence = Sentence { ..sentence, stage: :waiting, answers: Map(), corrections: [] }
  }
}

pub fn Record.give_turn(edit self, turn: Int, who: Who) {
  claim identical(self, Record { ..old self, turns: @turns }) and @turns.size == old @turns.size
  claim every index, before in old @turns {
    @turns[index] == if index == turn { Turn { ..before, given_to: who } } else { before }
  }

  if edit @turns.get(turn) is some(given) { given.given_to = who }
}

pub fn Record.answer(edit self, index: Int, word: Int, meaning: Meaning) {
  if edit @sentences.get(index) is some(sentence) { sentence.answers[word] = meaning }
}

pub fn Record.set_answers(edit self, index: Int, answers: Answers) {
  if edit @sentences.get(index) is some(sentence) { sentence.answers = answers }
}

pub fn Record.correct(edit self, index: Int, corrections: [Correction]) {
  if edit @sentences.get(index) is some(sentence) { sentence.corrections = corrections.list() }
}
