// Edition 5 writes some words differently. A rewording holds only while the page would write what
// it replaced, so an earlier one of such a word is tied to what the page writes now.
import ../fillers/fates { hear, restored_in }
import ../reading/words { Word, words_of }
import ../reporting/context { Context }
import ../reporting/corrections { Correction, proposal }
import ../reporting/draft { Answers }
import ../reporting/pieces { Piece, Slot }
import ../reporting/report { report }
import ./record { Sentence }

// A rewording of any other text had already lapsed, as one does when the hearing date changes.
fn was_written_as(piece: Piece, text: Str) -> Bool {
  match piece.change?.reason {
    some(:day) if piece.text == "earlier" => text.starts_with("before")
    some(:day) => piece.text == "on {text}" or piece.text == "in {text}"
    some(:person) => piece.choice is none and piece.text.starts_with("{text} (")
    else => false
  }
}

// Once a short form or a year is read anew, any verb near it may be too. But the rewording of a
// verb lapses by itself when its own answer changes, or its subject's number.
fn may_be_read_anew(piece: Piece, text: Str, answers: Answers) -> Bool {
  is_agreement = text is "was" | "were" and piece.text is "was" | "were"
  piece.change?.reason is none | some(:tense | :spelling)
    and not (is_agreement or answers.has(piece.slot.at))
}

// The frame moves if the sentence now opens with another word.
fn piece_for(correction: Correction, pieces: [Piece]) -> Piece? {
  pieces.first_where(piece => piece.slot == correction.slot)
    else pieces.first_where(it => it.change?.reason == :frame and it.text == correction.instead_of)
}

// A filler isn't put back where the clerk has dealt with the pause, by rewording its comma or by
// taking out the word before it.
fn fillers_kept_out(words: [Word], context: Context) -> List<Correction> {
  (heard, pauses) = hear(words)
  var corrections = List<Correction>()
  for before, filler in restored_in(pauses, heard) {
    is_settled = context.corrections.any(it => {
      word = words.get(it.slot.at) else return false
      is_beside = not it.slot.is_insertion and before <= word.at <= before + 1
      is_beside and (word.text == "," or it.wording.is_empty())
    })

    if not is_settled { continue }
    for word in filler {
      slot = Slot { at: word.at, is_insertion: false }
      corrections.push(Correction { slot, instead_of: word.text, wording: "" })
    }
  }

  corrections
}

// Returns the sentence with the decisions that keep its minute as the clerk had it.
pub fn with_decisions_kept(sentence: Sentence, saved: Context, had_year: Bool) -> Sentence {
  if sentence.corrections.is_empty() { return sentence }

  // A quoted sentence's decisions hold again if it's reported instead.
  context = Context { ..saved, corrections: [], stage: :reported }
  pieces = report(sentence.spoken, context).pieces
  words = words_of(sentence.after_label())
  is_read_anew = had_year or words.any(word => word.text is "'s" | "'d")
  corrections = sentence.corrections.map(it => {
    piece = piece_for(it, pieces) else return it

    // Whoever shared the speaker's pronoun may now be in another sentence.
    is_unnamed = had_year and piece.choice is none and it.instead_of.starts_with("{piece.text} (")
    holds = was_written_as(piece, it.instead_of)
      or is_unnamed
      or (is_read_anew and may_be_read_anew(piece, it.instead_of, sentence.answers))
    Correction {
      ..it,
      slot: piece.slot,
      instead_of: if holds { proposal(piece) } else { it.instead_of },
    }
  })

  // Quoting it now would lose the clerk's wording.
  is_unclear = report(sentence.spoken, saved).ground == :unclear_pause
  Sentence {
    ..sentence,
    stage: if is_unclear { :reported } else { sentence.stage },
    corrections: corrections + fillers_kept_out(words, saved),
  }
}
