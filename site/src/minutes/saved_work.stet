// Opens saved work. A rewording holds only while the page would write what it replaced, but some
// were saved by a page that left a day phrase as spoken, or dated it without asking. Those are tied
// to what the page writes now, so that they hold until the hearing date changes, as any other does.
import json
import ../fillers/fates { fillers_of }
import ../reading/day_words { is_day_word }
import ../reading/words { words_of }
import ../reporting/context { Context }
import ../reporting/corrections { Correction, proposal }
import ../reporting/doubts { Meaning }
import ../reporting/draft { Answers }
import ../reporting/minuted { named_sign, whole_sentence }
import ../reporting/pieces { Piece }
import ../reporting/report { report }
import ./freed_years { divide_afresh, has_year, is_divided_afresh }
import ./lost_fillers { decisions_without_fillers }
import ./new_wordings { with_decisions_kept }
import ./record { Record, Sentence, current_edition, has_same_words }
import ./renumbering { renumbered }
import ./walk { map_in_context }

fn as_left(piece: Piece) -> Text {
  spoken = piece.spoken.trim()
  match spoken {
    "this" | "This" => "that"
    "Last" | "Next" => spoken.lower_ascii()
    else => spoken
  }
}

fn wording_for(piece: Piece, instead_of: Str, corrections: [Correction]) -> Text? {
  if instead_of == proposal(piece) { return none }
  corrections.first_where(it => it.slot == piece.slot and it.instead_of == instead_of)?.wording
}

// The clerk's wording in place of a date that's now only offered.
fn wording_for_guess(piece: Piece, corrections: [Correction]) -> Text? {
  if not piece.is_open() { return none }
  doubt = (try piece.choice).doubt

  // Any other day is in doubt for only some hearing dates, so its rewording has simply lapsed.
  if doubt.reading(:unchanged) is none { return none }
  doubt.readings.filter_map(reading => wording_for(piece, reading.text, corrections)).first()
}

// The clerk's wording for a whole phrase that was left as spoken, unless it still needs a date.
fn wording_for_left(phrase: [Piece], corrections: [Correction]) -> Text? {
  if phrase.all(piece => wording_for(piece, as_left(piece), corrections) is none) { return none }
  var words = List<Text>()
  for piece in phrase {
    wording = wording_for(piece, as_left(piece), corrections)
    if wording is none and is_day_word(as_left(piece).lower_ascii()) { return none }
    words.push(wording else as_left(piece))
  }

  words.filter(word => not word.is_empty()).join(" ")
}

fn carried_over(pieces: [Piece], answers: Answers, saved: [Correction]) -> List<Correction> {
  var corrections = saved.list()
  for start, first in pieces {
    if first.change?.reason != :day or first.text.is_empty() { continue }

    // A phrase that has an answer was asked about, so it was neither left nor guessed at.
    if answers.has(first.slot.at) { continue }

    // The later words of a phrase have no text of their own.
    later = pieces[start + 1..]
    size =
      later.find_where(it => it.change?.reason != :day or not it.text.is_empty()) else later.size
    phrase = pieces[start..=start + size]
    if wording_for_guess(first, saved) is some(wording) {
      corrections.retain(it => it.slot != first.slot)
      corrections.push(Correction { slot: first.slot, instead_of: proposal(first), wording })
    } else if wording_for_left(phrase, saved) is some(wording) {
      corrections.retain(it => phrase.all(piece => piece.slot != it.slot))
      corrections.push(Correction { slot: first.slot, instead_of: proposal(first), wording })
    }
  }

  corrections
}

fn bring_to_edition_2(edit record: Record) {
  for index in 0..record.sentences.size {
    if record.sentences[index].stage == :waiting { continue }
    var (answers, corrections) = renumbered(record.sentences[index])

    // The clerk has had this sentence converted as testimony, before the page ever asked. But one
    // that opens with the speaker's frame was left as minutes, so that isn't settled.
    if record.edition == 0 { answers[whole_sentence] = :spoken }
    if named_sign(record.sentences[index].spoken, record.hearing) == :unsure {
      _ = answers.swap_remove(whole_sentence)
    }

    record.set_answers(index, answers)
    record.correct(index, corrections)
    if record.edition > 0 or corrections.is_empty() { continue }
    sentence = record.sentences[index]
    (hearing, opens_line) = (record.hearing, sentence.starts_paragraph)
    minute = report(sentence.spoken, Context { hearing, opens_line, answers })
    record.correct(index, carried_over(minute.pieces, answers, corrections))
  }
}

// Before edition 3, nobody else's minutes were looked for. A sentence that had been settled as
// testimony, or as minutes, isn't asked about again.
fn bring_to_edition_3(edit record: Record) {
  for index, answer in map_in_context(
    record,
    (sentence, context) => settled_as(sentence, context),
  ) {
    record.answer(index, whole_sentence, answer else continue)
  }
}

fn settled_as(sentence: Sentence, context: Context) -> Meaning? {
  if sentence.stage == :waiting or sentence.is_note or not context.has_others_minutes {
    return none
  }

  alone = Context { ..context, is_others_minutes: false, has_others_minutes: false }
  earlier = report(sentence.spoken, alone)
  if report(sentence.spoken, context).text == earlier.text { return none }
  if earlier.style != :already_minuted { return :spoken }
  if earlier.pieces.any(piece => piece.is_open()) { none } else { :minuted }
}

fn bring_to_edition_4(edit record: Record) {
  decisions = map_in_context(record, (sentence, context) => {
    if sentence.stage == :waiting or sentence.is_note { return none }
    if fillers_of(words_of(sentence.after_label())).is_empty() { return none }
    some(decisions_without_fillers(sentence.spoken, context))
  })

  for index, decided in decisions {
    (answers, corrections) = decided else continue
    record.set_answers(index, answers)
    record.correct(index, corrections)
  }
}

// The sentences of `unchanged` were there before any were divided afresh, and had no year.
fn keep_rewordings(edit record: Record, unchanged: Set<Text>) {
  claim has_same_words(old record, record) and record.hearing == old record.hearing

  kept = map_in_context(record, (sentence, context) => {
    with_decisions_kept(sentence, context, not unchanged.has(sentence.spoken))
  })

  for index, sentence in kept {
    record.correct(index, sentence.corrections)
    if sentence.stage == :reported { record.set_quoted(index, false) }
  }
}

// Only work with a year such as '98 may have other sentences than it was saved with.
spec fn keeps_testimony(saved: Record, opened: Record) -> Bool {
  has_same_words(saved, opened)
    or (is_divided_afresh(saved, opened) and any it in saved.sentences { has_year(it.spoken) })
}

fn bring_to_edition_5(edit record: Record) {
  claim keeps_testimony(old record, record) and record.hearing == old record.hearing

  unchanged = Set.of(record.sentences.map(it => it.spoken).filter(it => not has_year(it)))
  if record.sentences.any(it => has_year(it.spoken)) { divide_afresh(edit record) }
  keep_rewordings(edit record, unchanged)
}

fn bring_up_to_date(edit record: Record) {
  if record.edition < 2 { bring_to_edition_2(edit record) }
  if record.edition < 3 { bring_to_edition_3(edit record) }
  if record.edition < 4 { bring_to_edition_4(edit record) }
  bring_to_edition_5(edit record)
  record.mark_current()
}

pub fn record_from(text: Str) -> Record? {
  // Work of this edition opens just as it was saved, so no rewording can lapse or come back.
  claim match json.try_decode<Record>(text) {
    some(saved) => result is some(opened)
      and opened.edition >= current_edition
      and opened.hearing == saved.hearing
      and keeps_testimony(saved, opened)
      and if saved.edition >= current_edition { identical(opened, saved) }
    none => result is none
  }

  var record = try json.try_decode<Record>(text)
  if record.edition < current_edition { bring_up_to_date(edit record) }
  record
}
