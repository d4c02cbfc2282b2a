// Edition 4 leaves fillers out. A decision stays under its word's place as spoken, but without the
// fillers the page may word that differently, or ask about it afresh.
import ../fillers/fates { fillers_of }
import ../minutes/record { Record, Sentence }
import ../reading/words { words_of }
import ../reporting/context { Context }
import ../reporting/corrections { proposal }
import ../reporting/draft { Answers }
import ../reporting/hearing { capitalised }
import ../reporting/minute { Minute }
import ../reporting/pieces { Piece }
import ../reporting/report { report_speech }
import ../reporting/short_forms { with_short_forms_settled }
import ../reporting/speech { Speech, speech_of }
import ./decisions { retie, unreworded, untie, upgrade_each }

fn answers_now(speech: Speech, take context: Context, earlier: Minute) -> Answers {
  // A sentence that was settled as minutes, or as testimony, isn't asked about again.
  is_minuted = earlier.style == :already_minuted
  if is_minuted and earlier.pieces.any(piece => piece.is_open()) { return context.answers }
  minute = unreworded(speech, context)
  if minute.style == :already_minuted
      and minute.pieces.first_where(it => it.is_open()) is some(menu) {
    context.answers[menu.slot.at] = if is_minuted { :minuted } else { :spoken }
  }

  // A "you" may have followed the answer for that of "you know".
  for piece in unreworded(speech, context).pieces {
    if piece.choice?.doubt.topic != :you { continue }
    answer = earlier.pieces.first_where(it => it.slot == piece.slot)?.choice?.answer else continue
    if piece.choice?.answer != answer { context.answers[piece.slot.at] = answer }
  }

  context.answers
}

fn frame_of(pieces: [Piece]) -> Int? { pieces.find_where(piece => piece.slot.is_insertion) }

// The position among the earlier pieces of the one at `index`. The frame moves with the first word.
fn source_of(pieces: [Piece], index: Int, earlier: [Piece]) -> Int? {
  if index == frame_of(pieces) { return frame_of(earlier) }
  earlier.find_where(piece => piece.slot == pieces[index].slot)
}

fn is_clerks(piece: Piece) -> Bool { piece.change?.reason == :clerk }

// A new "had" or "been", as in "had never seen", is already in the clerk's wording of its verb.
fn helps_reworded_verb(pieces: [Piece], index: Int, worded: [Piece]) -> Bool {
  if pieces[index].change?.reason != :tense { return false }
  verb = if pieces[index].text == "had" {
    pieces[index + 1..].first_where(piece => piece.change?.reason == :tense)?.slot
  } else {
    pieces[..index].last_where(piece => piece.change?.reason == :tense)?.slot
  }

  worded.any(piece => piece.slot == verb and is_clerks(piece))
}

// The clerk may have taken out the comma before a filler, and left the one after it.
fn comma_left(pieces: [Piece], later: [Piece]) -> Text? {
  end = later.find_where(piece => pieces.any(it => it.slot == piece.slot)) else later.size
  later[..end].last_where(piece => piece.spoken.trim() == "," and not piece.text.is_empty())?.text
}

// `plain` and `worded` are the earlier pieces, without the clerk's wording and with it.
fn wording_now(pieces: [Piece], index: Int, plain: [Piece], worded: [Piece]) -> Text? {
  piece = pieces[index]
  source = source_of(pieces, index, worded) else {
    return if helps_reworded_verb(pieces, index, worded) { "" } else { none }
  }

  if not is_clerks(worded[source]) { return none }
  wording = worded[source].text
  if piece.text == "," and wording.is_empty() {
    return comma_left(pieces, worded[source + 1..]) else ""
  }

  // The wording for a part of "last, um, Friday" mustn't stand in for the date of the whole.
  is_new_day = piece.change?.reason == :day
    and (piece.text.is_empty() or not proposal(plain[source]).ends_with(proposal(piece)))
  if is_new_day { return none }

  // The frame's "She" loses its capital after the "But" of "Um, but".
  opening = piece.text.cut(' ').0
  if index == frame_of(pieces) and wording.strip_prefix(capitalised("{opening} ")) is some(rest) {
    return "{opening} {rest}"
  }

  wording
}

fn upgraded(sentence: Sentence, saved: Context) -> Sentence? {
  if sentence.stage == :waiting or sentence.is_note { return none }
  if fillers_of(words_of(sentence.after_label())).is_empty() { return none }
  speech = speech_of(sentence.spoken, saved.opens_line)

  // Edition 3 heard every filler as words.
  earlier = speech.heard_as(with_short_forms_settled(speech.spoken))
  plain = unreworded(earlier, saved)
  worded = report_speech(earlier, Context { ..saved, stage: :reported })
  var later = Sentence { ..sentence, answers: answers_now(speech, saved, plain) }
  minute = unreworded(speech, Context { ..saved, answers: later.answers })
  if (plain.style, minute.style) != (:reported, :reported) { return later }
  for index, piece in minute.pieces {
    wording = wording_now(minute.pieces, index, plain.pieces, worded.pieces) else continue
    if wording == piece.text {
      untie(edit later.corrections, piece)
    } else {
      retie(edit later.corrections, piece, wording)
    }
  }

  later
}

pub fn bring_to_edition_4(edit record: Record) { upgrade_each(edit record, upgraded) }
