// Edition 5 writes "earlier" for some "ago"s, names the speaker after a title, reads short forms
// anew, and restores the fillers that aren't safe. It also reads '98 as a year, which
// edition_5_years.stet deals with.
import ../fillers/fates { restored_in }
import ../minutes/record { Record, Sentence }
import ../reporting/context { Context }
import ../reporting/corrections { Correction, tied_to }
import ../reporting/draft { Answers }
import ../reporting/pieces { Piece, Slot }
import ../reporting/report { report_speech }
import ../reporting/speech { Speech, speech_of }
import ./decisions { unreworded, upgrade_each }
import ./edition_5_years { divide_afresh, has_year }
import ./saved_work { keeps_testimony }

// A rewording of any other text had already lapsed, as one does when the hearing date changes.
fn was_written_as(piece: Piece, text: Str) -> Bool {
  match piece.change?.reason {
    some(:day) if piece.text == "earlier" => text.starts_with("before")
    some(:day) => piece.text == "on {text}" or piece.text == "in {text}"
    some(:person) => piece.choice is none and piece.text.starts_with("{text} (")
    else => false
  }
}

// Once a short form or a year is read anew, any verb near it may be too. But the rewording of a
// verb lapses by itself when its own answer changes, or its subject's number.
fn may_be_read_anew(piece: Piece, text: Str, answers: Answers) -> Bool {
  is_agreement = text is "was" | "were" and piece.text is "was" | "were"
  piece.change?.reason is none | some(:tense | :spelling)
    and not (is_agreement or answers.has(piece.slot.at))
}

// The frame moves if the sentence now opens with another word.
fn piece_for(correction: Correction, pieces: [Piece]) -> Piece? {
  pieces.first_where(piece => piece.slot == correction.slot)
    else pieces.first_where(it => it.change?.reason == :frame and it.text == correction.instead_of)
}

// A filler isn't restored where the clerk has dealt with the pause, by rewording its comma or by
// taking out the word before it.
fn fillers_kept_out(speech: Speech, saved: [Correction]) -> List<Correction> {
  var corrections = List<Correction>()
  for before, filler in restored_in(speech.pauses, speech.heard) {
    is_settled = saved.any(it => {
      word = speech.spoken.get(it.slot.at) else return false
      is_beside = not it.slot.is_insertion and before <= word.at <= before + 1
      is_beside and (word.text == "," or it.wording.is_empty())
    })

    if not is_settled { continue }
    for word in filler {
      slot = Slot { at: word.at, is_insertion: false }
      corrections.push(Correction { slot, instead_of: word.text, wording: "" })
    }
  }

  corrections
}

fn upgraded(sentence: Sentence, saved: Context, had_year: Bool) -> Sentence? {
  if sentence.corrections.is_empty() { return none }
  speech = speech_of(sentence.spoken, saved.opens_line)
  pieces = unreworded(speech, saved).pieces
  is_read_anew = had_year or speech.spoken.any(word => word.text is "'s" | "'d")
  corrections = sentence.corrections.map(it => {
    piece = piece_for(it, pieces) else return it

    // Whoever shared the speaker's pronoun may now be in another sentence.
    is_unnamed = had_year and piece.choice is none and it.instead_of.starts_with("{piece.text} (")
    holds = was_written_as(piece, it.instead_of)
      or is_unnamed
      or (is_read_anew and may_be_read_anew(piece, it.instead_of, sentence.answers))
    if holds { tied_to(piece, it.wording) } else { Correction { ..it, slot: piece.slot } }
  })

  // Quoting it now would lose the clerk's wording.
  is_unclear = report_speech(speech, saved).ground == :unclear_pause
  Sentence {
    ..sentence,
    stage: if is_unclear { :reported } else { sentence.stage },
    corrections: corrections + fillers_kept_out(speech, sentence.corrections),
  }
}

pub fn bring_to_edition_5(edit record: Record) {
  claim keeps_testimony(old record, record) and record.hearing == old record.hearing

  // Any other sentence has a year, or was cut from one that had.
  unchanged = Set.of(record.sentences.map(it => it.spoken).filter(it => not has_year(it)))
  if record.sentences.any(it => has_year(it.spoken)) { divide_afresh(edit record) }
  upgrade_each(edit record, (sentence, context) => {
    upgraded(sentence, context, not unchanged.has(sentence.spoken))
  })
}
