// A sentence of minutes, and the ways of making one. report.stet chooses between them.
import ../english/finite_verbs { finite_verbs }
import ../fillers/removal { Restored, fillers_undo_nothing, with_fillers }
import ../reading/words { Word }
import ./context { Context }
import ./corrections { corrected }
import ./day_promises { dates_are_written, dates_days, may_skip_a_day }
import ./days { is_inside_day }
import ./draft { Choice, Draft }
import ./frame { frame_for_quoting, full_stop_for, is_statement, opening_of }
import ./grounds { Ground }
import ./minuted { choice_on_sentence, whole_sentence }
import ./pieces {
  Piece, Slot, frame_piece, menu_piece, pieces_of, protected_words, text_of, untouched, verbatim,
  written,
}
import ./promises { every_word_is_written, is_left_as, keeps_words }
import ./questions { Inversion, in_statement_order, is_question, read_question }
import ./rules { apply_rules }
import ./speech { Speech }
import ./whole_words { is_set_apart, label_keeps }

// A sentence that can't safely be reworded is quoted as it was spoken.
pub type Style = reported | quoted | already_minuted

// The page draws the label and the pieces, and the fair copy is made of the text.
pub type Minute {
  pub readonly style: Style,
  // A sentence that's left as minutes has its label among its pieces.
  pub readonly label: Text,
  pub readonly pieces: List<Piece>,
  pub readonly text: Text,
  pub readonly ground: Ground?,
}
  claim @text == @label + written(@pieces)

fn Minute.new(
  style: Style,
  take pieces: List<Piece>,
  label: Str = "",
  ground: Ground? = none,
) -> Minute {
  Minute { style, label, text: label + text_of(pieces), pieces, ground }
}

// The words that the rules work on: in the order of a statement, and with a full stop.
fn arranged(heard: [Word], inversion: Inversion?) -> List<Word> {
  claim is_permutation(protected_words(result), protected_words(heard))
  claim every word in heard { result.has(word) }
  claim may_skip_a_day(heard) or not may_skip_a_day(result)
  claim if inversion is none { heard.is_prefix_of(result) }

  var words = in_statement_order(heard, inversion)
  if full_stop_for(words) is some(stop) { words.push(stop) }
  words
}

// "Was the meeting this morning?" mustn't become "whether the meeting that had been morning". In
// "Is this Friday?", though, "this" may well be the whole subject.
fn parts_day(heard: [Word], inversion: Inversion, context: Context) -> Bool {
  Inversion { subject, end, .. } = inversion
  is_pointing = end == subject + 1 and heard[subject].term == "this" and heard.get(end)?.term == ""
  not is_pointing and is_inside_day(heard, end, context.hearing.date)
}

// Returns none for an order, a fragment, or a question that isn't simple.
pub fn reported(
  label: Str,
  heard: [Word],
  restored: Restored,
  take draft: Draft,
  context: Context,
) -> Minute? {
  proved require is_set_apart(label)
  claim if result is some(minute) { minute.style == :reported and minute.label == label }
  claim if result is some(minute) { keeps_words(minute, heard) }
  claim if result is some(minute) {
    dates_days(minute, heard, context.hearing.date, context.corrections)
  }

  opening = opening_of(heard)
  question = if is_question(heard) { some(try read_question(heard, opening.first)) } else { none }
  if question?.inversion is some(inversion) and parts_day(heard, inversion, context) { return none }

  words = arranged(heard, question?.inversion)
  finite = finite_verbs(words)
  if finite.is_empty() or (question is none and not is_statement(words, opening.first, finite)) {
    return none
  }

  apply_rules(edit draft, words, opening, question, context)
  drafted = pieces_of(words, draft)
  proposed = with_fillers(drafted, restored)
  proof fillers_undo_nothing(proposed, drafted, words, draft)
  pieces = corrected(proposed, context.corrections)
  proof dates_are_written(pieces, proposed, draft, words, context.hearing.date, context.corrections)
  proof every_word_is_written(pieces, heard)
  proof label_keeps(label, written(pieces))
  Minute(:reported, pieces, label: label)
}

pub fn quoted(speech: Speech, context: Context, ground: Ground?) -> Minute {
  claim result.style == :quoted and result.label == speech.label
  claim result.text.ends_with("“" + speech.said + "”")

  Speech { label, said, spoken, .. } = speech
  frame = frame_piece(frame_for_quoting(spoken, context))
  Minute(:quoted, [frame, untouched(said, "“{said}”")], label: label, ground: ground)
}

pub fn left_whole(sentence: Str, is_sure: Bool) -> Minute {
  claim result.style == :already_minuted and is_left_as(result, sentence)
  claim if is_sure { result.text == sentence }

  whole = untouched(sentence, sentence)
  if is_sure { return Minute(:already_minuted, [whole]) }
  menu = menu_piece(Slot { at: whole_sentence, is_insertion: true }, "", choice_on_sentence())
  Minute(:already_minuted, [menu, whole])
}

// The rest of the sentence is cut from what was pasted, so not even a contraction is spelled out.
pub fn left_with_menu(sentence: Str, pronoun: Word, choice: Choice) -> Minute {
  proved require choice.phrase == pronoun.text
  claim result.style == :already_minuted and is_left_as(result, sentence)

  (before, some(after)) = sentence.cut_text(pronoun.text) else panic("the pronoun was spoken")
  Minute(:already_minuted, [
    verbatim(Slot { at: pronoun.at, is_insertion: true }, before),
    menu_piece(Slot { at: pronoun.at, is_insertion: false }, pronoun.text, choice),
    verbatim(Slot { at: pronoun.at + 1, is_insertion: false }, after),
  ])
}
