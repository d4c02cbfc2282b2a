// Carries out a draft. All converted wording is made here, so whatever a rule proposes, the claims
// in this file hold.
import json { Json }
import ../reading/hedging_verbs { is_form_of }
import ../reading/kinds { Kind }
import ../reading/words { Word }
import ./draft { Change, Choice, Draft }

// Names a word of the sentence as spoken, or the place just before it.
pub data Slot { at: Int, is_insertion: Bool }
pub Slot is Json

pub data Piece {
  key slot: Slot,
  spoken: Text,
  // A word that the minutes leave out has no text.
  text: Text,
  kind: Kind,
  is_spaced: Bool,
  change: Change? = none,
  choice: Choice? = none,
}

pub fn Piece.is_open(self) -> Bool { @choice is some(choice) and choice.answer is none }

// Whether a rule, or the clerk, may put this text in the piece's place.
pub fn Piece.may_become(self, text: Str) -> Bool {
  if @kind == :hedging_verb { is_form_of(text, @spoken) } else { not @kind.is_protected }
}

// The negatives, numbers, hedges and quotations that were spoken, in order.
pub spec fn protected_words(words: [Word]) -> [Text] {
  words.filter(word => word.kind.is_protected).map(word => word.text)
}

// Those that are written.
pub spec fn protected_pieces(pieces: [Piece]) -> [Text] {
  pieces.filter(piece => piece.kind.is_protected).map(piece => piece.text)
}

// The piece stands for this hedging verb, and is that verb in one of its forms.
pub spec fn keeps_verb(piece: Piece, word: Word) -> Bool {
  piece.slot == Slot { at: word.at, is_insertion: false }
    and piece.kind == word.kind
    and piece.spoken == word.spoken
    and (piece.text == word.text or is_form_of(piece.text, word.spoken))
}

pub spec fn keeps_verbs(pieces: [Piece], words: [Word]) -> Bool {
  every word in words {
    if word.kind == :hedging_verb {
      any piece in pieces { keeps_verb(piece, word) }
    }
  }
}

// What the draft proposes for an ordinary word, or before any word, is among the pieces.
pub spec fn carries_out(pieces: [Piece], draft: Draft, word: Word, at: Int) -> Bool {
  is_replaced = if word.kind == :plain and draft.replacements.get(at) is some(change) {
    any piece in pieces {
      piece.slot == Slot { at: word.at, is_insertion: false }
        and piece.text == change.text
        and (piece.choice is none or draft.choices.has(at))
    }
  } else {
    true
  }

  is_replaced
    and if draft.insertions.get(at) is some(change) {
      any piece in pieces {
        piece.slot.is_insertion and piece.text == change.text and piece.choice is none
      }
    } else {
      true
    }
}

fn inserted_before(word: Word, change: Change) -> Piece {
  Piece {
    slot: Slot { at: word.at, is_insertion: true },
    spoken: "",
    text: change.text,
    kind: :plain,
    is_spaced: word.is_spaced or word.kind == :mark,
    change,
  }
}

fn piece_for(word: Word, draft: Draft, at: Int) -> Piece {
  follows_insertion = draft.insertions.has(at) and word.kind != :mark
  as_spoken = Piece {
    slot: Slot { at: word.at, is_insertion: false },
    spoken: word.spoken,
    text: word.text,
    kind: word.kind,
    is_spaced: word.is_spaced or follows_insertion,
  }

  change = draft.replacements.get(at) else return as_spoken
  if not as_spoken.may_become(change.text) { return as_spoken }
  Piece { ..as_spoken, text: change.text, change, choice: draft.choices.get(at) }
}

pub fn pieces_of(words: [Word], draft: Draft) -> List<Piece> {
  claim protected_pieces(result) == protected_words(words)
  claim keeps_verbs(result, words)
  claim every at, word in words { carries_out(result, draft, word, at) }

  var pieces = List<Piece>()
  for at, word in words {
    invariant protected_pieces(pieces) == protected_words(words[..at])
    invariant keeps_verbs(pieces, words[..at])
    invariant every done in 0..at { carries_out(pieces, draft, words[done], done) }

    if draft.insertions.get(at) is some(change) { pieces.push(inserted_before(word, change)) }
    pieces.push(piece_for(word, draft, at))
  }

  pieces
}

// One piece for a whole sentence that no rule may touch.
pub fn untouched(sentence: Str, text: Str) -> Piece {
  slot = Slot { at: 0, is_insertion: false }
  Piece { slot, spoken: sentence, text, kind: :quotation, is_spaced: true }
}

// A part of such a sentence, with its own spaces.
pub fn verbatim(slot: Slot, text: Str) -> Piece {
  Piece { slot, spoken: text, text, kind: :quotation, is_spaced: false }
}

// Asks whether a sentence is minutes already, and stands in brackets until that's answered.
pub fn menu_piece(slot: Slot, spoken: Str, choice: Choice) -> Piece {
  text: Text = if choice.answer is none { "[{choice.phrase}?]" } else { spoken }
  note = choice.doubt.reading(choice.answer)?.note else choice.doubt.question
  change = Change { text, reason: :frame, note }
  Piece { slot, spoken, text, kind: :plain, is_spaced: false, change, choice }
}

pub fn frame_piece(text: Str) -> Piece {
  slot = Slot { at: 0, is_insertion: true }
  change = Change { text, reason: :frame, note: "Who is speaking" }
  Piece { slot, spoken: "", text, kind: :plain, is_spaced: true, change }
}

// The pieces in order, with nothing between them but their spaces.
pub spec fn written(pieces: [Piece]) -> [u8] {
  last = pieces.last() else return []
  before = written(pieces[..pieces.size - 1])
  has_space = last.is_spaced and last.text.size > 0 and before.size > 0
  if has_space { before + " " + last.text } else { before + last.text }
}

pub fn text_of(pieces: [Piece]) -> Text {
  claim result == written(pieces)

  var text = ""
  for piece in pieces {
    if piece.is_spaced and not piece.text.is_empty() and not text.is_empty() { text.add(" ") }
    text.add(piece.text)
  }

  text
}
