// A decision is saved under its word's place in the sentence. Before edition 2 a label's words were
// counted too, so earlier decisions have to be moved to stay with their words.
import ../reading/labels { cut_label }
import ../reading/tokens { tokens_of }
import ../reading/words { words_of }
import ../reporting/corrections { Correction }
import ../reporting/draft { Answers }
import ../reporting/frame { opening_of }
import ../reporting/minuted { whole_sentence }
import ../reporting/pieces { Slot }
import ./record { Sentence }

// Where the word that had this place is now, if it's still counted.
fn place_now(earlier: Int, label: Str) -> Int? {
  if earlier == whole_sentence { return earlier }
  label_size = tokens_of(label).size
  if earlier < label_size { none } else { earlier - label_size }
}

pub fn renumbered(sentence: Sentence) -> (Answers, List<Correction>) {
  (label, said) = cut_label(sentence.spoken, sentence.starts_paragraph)
  var answers = Answers(), corrections = List<Correction>()
  for earlier, meaning in sentence.answers {
    if place_now(earlier, label) is some(at) { answers[at] = meaning }
  }

  for correction in sentence.corrections {
    if place_now(correction.slot.at, label) is some(at) {
      corrections.push(Correction { ..correction, slot: Slot { ..correction.slot, at } })
    } else if correction.slot.is_insertion {
      // The frame stood before the label or inside it, and the clerk may have put that right.
      slot = Slot { at: opening_of(words_of(said)).first, is_insertion: true }
      wording = correction.wording.trim_prefix(label)
      corrections.push(Correction { ..correction, slot, wording })
    }
  }

  (answers, corrections)
}
