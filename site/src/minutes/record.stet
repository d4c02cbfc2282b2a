// The record is all that's saved: the testimony as it was spoken, and what the clerk has decided.
// Minutes are always worked out afresh from the spoken words and never stored, which is why
// converting can't shift a sentence twice.
import json { Json }
import ../reading/labels { cut_label }
import ../reading/sentences { sentences_of }
import ../reporting/corrections { Correction }
import ../reporting/doubts { Meaning }
import ../reporting/draft { Answers }
import ../reporting/hearing { Hearing }
import ./matching { sources_of }

// The last two are the clerk's own choice, where `converted` leaves it to the page.
pub type Stage = waiting | converted | quoted | reported
pub Stage is Json

pub data Sentence {
  spoken: Text,
  starts_paragraph: Bool,
  stage: Stage = :waiting,
  answers: Answers = Map(),
  corrections: List<Correction> = [],
}

pub Sentence is Json

// The answers and corrections number these words.
pub fn Sentence.after_label(self) -> Str { cut_label(@spoken, @starts_paragraph).1 }

// Work that was saved with an earlier edition is brought up to date once, when it's opened.
pub const current_edition = 2

pub type Record {
  pub readonly hearing: Hearing,
  pub readonly testimony: Text = "",
  pub readonly sentences: List<Sentence> = [],
  pub readonly edition: Int = 0,
}
  // Only pasting new testimony changes what the witness said.
  claim every method except [revise] { has_same_words(old self, self) }
  claim every method except [mark_current] { @edition == old @edition }

pub Record is Json

pub spec fn has_same_words(a: Record, b: Record) -> Bool {
  a.testimony == b.testimony
    and a.sentences.size == b.sentences.size
    and every index in 0..a.sentences.size {
      a.sentences[index].spoken == b.sentences[index].spoken
    }
}

pub fn Record.new(hearing: Hearing) -> Record {
  claim result.edition == current_edition

  Record { hearing, edition: current_edition }
}

pub fn Record.mark_current(edit self) { @edition = current_edition }

// Replaces the testimony. A sentence that's still there, word for word, keeps its decisions.
pub fn Record.revise(edit self, testimony: Str) {
  claim @sentences.map(it => it.spoken) == sentences_of(testimony).map(it => it.text)

  earlier = replace(edit @sentences, [])
  passages = sentences_of(testimony)
  sources = sources_of(passages.map(it => it.text), earlier.map(it => it.spoken))
  for index, passage in passages {
    sentence = if sources[index] is some(source) {
      earlier[source]
    } else {
      Sentence { spoken: passage.text, starts_paragraph: false }
    }

    @sentences.push(Sentence {
      ..sentence,
      spoken: passage.text,
      starts_paragraph: passage.starts_paragraph,
    })
  }

  @testimony = testimony
}

pub fn Record.set_hearing(edit self, hearing: Hearing) {
  claim identical(self, Record { ..old self, hearing })

  @hearing = hearing
}

pub fn Record.next_waiting(self) -> Int? {
  @sentences.find_where(sentence => sentence.stage == :waiting)
}

// Each of these methods ignores a sentence that isn't there, since another tab may have removed it.
pub fn Record.convert(edit self, index: Int) {
  // Afterwards the sentence isn't waiting, so converting it again changes nothing.
  claim if old @sentences.get(index)?.stage != :waiting { identical(self, old self) }
  claim @sentences.get(index)?.stage != :waiting

  if @sentences.get(index)?.stage == :waiting { @sentences[index].stage = :converted }
}

pub fn Record.set_quoted(edit self, index: Int, is_quoted: Bool) {
  if edit @sentences.get(index) is some(sentence) {
    sentence.stage = if is_quoted { :quoted } else { :reported }
  }
}

// Takes a sentence back to the words as spoken, and forgets what was decided about it.
pub fn Record.put_back(edit self, index: Int) {
  if edit @sentences.get(index) is some(sentence) {
    sentence = Sentence { spoken: sentence.spoken, starts_paragraph: sentence.starts_paragraph }
  }
}

pub fn Record.answer(edit self, index: Int, word: Int, meaning: Meaning) {
  if edit @sentences.get(index) is some(sentence) { sentence.answers[word] = meaning }
}

pub fn Record.set_answers(edit self, index: Int, answers: Answers) {
  if edit @sentences.get(index) is some(sentence) { sentence.answers = answers }
}

pub fn Record.correct(edit self, index: Int, corrections: [Correction]) {
  if edit @sentences.get(index) is some(sentence) { sentence.corrections = corrections.list() }
}
