// Edition 2 doesn't count a label's words, and takes a few words apart differently. A decision is
// saved under its word's place in the sentence, so it has to be moved to stay with its word.
import ../minutes/record { Record, Sentence }
import ../reading/contractions { is_acronym_with_s }
import ../reading/labels { cut_label }
import ../reading/tokens { tokens_of }
import ../reading/words { Word, words_of }
import ../reporting/corrections { Correction }
import ../reporting/draft { Answers }
import ../reporting/frame { opening_of }
import ../reporting/minuted { named_sign, whole_sentence }
import ../reporting/pieces { Slot }
import ./edition_1 { rewordings_in_edition_1 }

// How many words this one was counted as. The three parts of "dunno" were one.
fn earlier_count(word: Word) -> Int {
  spoken = word.spoken.lower_ascii()
  if (spoken == "nn" and word.text == "not") or (spoken == "o" and word.text == "know") { return 0 }
  if word.text.lower_ascii() is "wont" | "cant" or is_acronym_with_s(word.text) { 2 } else { 1 }
}

// Where each word is now, by its earlier place. A label's words are no longer counted.
fn places_now(label: Str, words: [Word]) -> Map<Int, Int> {
  var places = Map<Int, Int>(), earlier = tokens_of(label).size
  for word in words {
    for _ in 0..earlier_count(word) {
      places[earlier] = word.at
      earlier += 1
    }
  }

  // The page may add a full stop, or ask about the sentence as a whole.
  places[earlier] = words.size
  places[whole_sentence] = whole_sentence
  places
}

fn renumbered(sentence: Sentence) -> (Answers, List<Correction>) {
  (label, said) = cut_label(sentence.spoken, sentence.starts_paragraph)
  words = words_of(said)
  places = places_now(label, words)
  var answers = Answers(), corrections = List<Correction>()
  for earlier, meaning in sentence.answers {
    if places.get(earlier) is some(at) { answers[at] = meaning }
  }

  for correction in sentence.corrections {
    if places.get(correction.slot.at) is some(at) {
      corrections.push(Correction { ..correction, slot: Slot { ..correction.slot, at } })
    } else if correction.slot.is_insertion {
      // The frame stood before the label or inside it, and the clerk may have put that right.
      slot = Slot { at: opening_of(words).first, is_insertion: true }
      wording = correction.wording.trim_prefix(label)
      corrections.push(Correction { ..correction, slot, wording })
    }
  }

  (answers, corrections)
}

pub fn bring_to_edition_2(edit record: Record) {
  for index in 0..record.sentences.size {
    if record.sentences[index].stage == :waiting { continue }
    var (answers, corrections) = renumbered(record.sentences[index])

    // Edition 0 converted this sentence as testimony, and never asked. But one that opens with the
    // speaker's frame was left as minutes, so that isn't settled.
    if record.edition == 0 { answers[whole_sentence] = :spoken }
    if named_sign(record.sentences[index].spoken, record.hearing) == :unsure {
      _ = answers.swap_remove(whole_sentence)
    }

    record.set_answers(index, answers)
    record.correct(index, corrections)
    if record.edition == 0 and not corrections.is_empty() {
      record.correct(index, rewordings_in_edition_1(record.sentences[index], record.hearing))
    }
  }
}
