// A sentence as it was spoken, and as the rules hear it.
import ../fillers/fates { Pause, hear }
import ../reading/labels { cut_label }
import ../reading/words { Word, words_of }
import ./filler_promises { keeps_evidence }
import ./questions { is_question }
import ./whole_words { is_set_apart }

pub type Speech {
  pub readonly sentence: Str,
  pub readonly opens_line: Bool,
  // The sentence is its label, such as "1.2 ", and then what was said.
  pub readonly label: Str,
  pub readonly said: Str,
  // Every word of what was said.
  pub readonly spoken: List<Word>,
  // Those that the rules read, which leave out most fillers.
  pub readonly heard: List<Word>,
  pub readonly pauses: List<Pause>,
}
  claim (@label, @said) == cut_label(@sentence, @opens_line) and @spoken == words_of(@said)
  claim @label + @said == @sentence and is_set_apart(@label)
  claim keeps_evidence(@heard, @spoken) and is_question(@heard) == is_question(@spoken)

pub fn speech_of(sentence: Str, opens_line: Bool) -> Speech {
  claim result.sentence == sentence and result.opens_line == opens_line

  (label, said) = cut_label(sentence, opens_line)
  spoken = words_of(said)
  (heard, pauses) = hear(spoken)
  Speech { sentence, opens_line, label, said, spoken, heard, pauses }
}

// The same sentence, with other words for the rules to read.
pub fn Speech.heard_as(self, take heard: List<Word>) -> Speech {
  proved require keeps_evidence(heard, @spoken) and is_question(heard) == is_question(@spoken)

  Speech { ..self, heard, pauses: [] }
}
