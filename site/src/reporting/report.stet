// Turns one sentence of testimony into one sentence of minutes.
import ../reading/words { Word, words_of }
import ./context { Context }
import ./corrections { corrected }
import ./days { is_inside_day }
import ./draft { Choice, Draft }
import ./frame { frame_for_quoting, full_stop_for, is_statement, opening_of }
import ./minuted { choice_on_sentence, doubt_on_frame, sign_of_minutes, whole_sentence }
import ./pieces {
  Piece, Slot, frame_piece, menu_piece, pieces_of, protected_pieces, protected_words, text_of,
  untouched, verbatim,
}
import ./questions { Inversion, in_statement_order, is_question, read_question }
import ./rules { apply_rules }
import ./tenses { verbs_to_shift }

// A sentence that can't safely be reworded is quoted as it was spoken.
pub type Style = reported | quoted | already_minuted

// The page draws the pieces, and the fair copy is made of the text.
pub type Minute {
  pub readonly style: Style,
  pub readonly pieces: List<Piece>,
  pub readonly text: Text,
}
  claim every piece in @pieces { @text.contains(piece.text) }

fn Minute.new(style: Style, take pieces: List<Piece>) -> Minute {
  Minute { style, text: text_of(pieces), pieces }
}

// Each negative, number, hedge and quotation is written as often as it was spoken, and unchanged.
spec fn keeps_protected(pieces: [Piece], words: [Word]) -> Bool {
  is_permutation(protected_pieces(pieces), protected_words(words))
}

// The words that the rules work on: in the order of a statement, and with a full stop.
fn arranged(spoken: [Word], inversion: Inversion?) -> List<Word> {
  claim is_permutation(protected_words(result), protected_words(spoken))

  var words = in_statement_order(spoken, inversion)
  if full_stop_for(words) is some(stop) { words.push(stop) }
  words
}

// "Was the meeting this morning?" mustn't become "whether the meeting that had been morning". In
// "Is this Friday?", though, "this" may well be the whole subject.
fn parts_day(spoken: [Word], inversion: Inversion, context: Context) -> Bool {
  Inversion { subject, end, .. } = inversion
  is_pointing =
    end == subject + 1 and spoken[subject].term == "this" and spoken.get(end)?.term == ""
  not is_pointing and is_inside_day(spoken, end, context.hearing.date)
}

// Returns none for an order, a fragment, or a question that isn't simple.
fn reported(spoken: [Word], take draft: Draft, context: Context) -> List<Piece>? {
  claim if result is some(pieces) { keeps_protected(pieces, spoken) }

  opening = opening_of(spoken)
  question = if is_question(spoken) { some(try read_question(spoken, opening.first)) } else { none }
  if question?.inversion is some(inversion) and parts_day(spoken, inversion, context) {
    return none
  }

  words = arranged(spoken, question?.inversion)
  finite = verbs_to_shift(Draft {}, words)
  if finite.is_empty() or (question is none and not is_statement(words, opening.first, finite)) {
    return none
  }

  apply_rules(edit draft, words, opening, question, context)
  corrected(pieces_of(words, draft), context.corrections)
}

fn quoted(sentence: Str, words: [Word], context: Context) -> Minute {
  claim result.text.contains(sentence)

  frame = frame_piece(frame_for_quoting(words, context))
  Minute(:quoted, [frame, untouched(sentence, "“{sentence}”")])
}

fn left_whole(sentence: Str, is_sure: Bool) -> Minute {
  whole = untouched(sentence, sentence)
  if is_sure { return Minute(:already_minuted, [whole]) }
  menu = menu_piece(Slot { at: whole_sentence, is_insertion: true }, "", choice_on_sentence())
  Minute(:already_minuted, [menu, whole])
}

// The rest of the sentence is cut from what was pasted, so not even a contraction is spelled out.
fn left_with_menu(sentence: Str, pronoun: Word, choice: Choice) -> Minute {
  (before, some(after)) = sentence.cut_text(pronoun.text) else panic("the pronoun was spoken")
  Minute(:already_minuted, [
    verbatim(Slot { at: pronoun.at, is_insertion: true }, before),
    menu_piece(Slot { at: pronoun.at, is_insertion: false }, pronoun.text, choice),
    verbatim(Slot { at: pronoun.at + 1, is_insertion: false }, after),
  ])
}

fn minute_of(sentence: Str, words: [Word], context: Context) -> Minute {
  claim result.text.contains(sentence) or keeps_protected(result.pieces, words)

  sign = sign_of_minutes(words, context)
  if sign == :by_name { return left_whole(sentence, true) }
  if context.is_quoted { return quoted(sentence, words, context) }
  if sign == :unsure and context.answers.get(whole_sentence) != :spoken {
    return left_whole(sentence, context.answers.get(whole_sentence) == :minuted)
  }

  var draft = Draft { answers: context.answers }
  if sign == :by_pronoun {
    first = opening_of(words).first
    answer = draft.ask(words, first, doubt_on_frame(words[first], context.hearing), :frame)
    if answer != :spoken {
      return left_with_menu(sentence, words[first], draft.choices[first])
    }
  }

  pieces = reported(words, draft, context) else return quoted(sentence, words, context)
  Minute(:reported, pieces)
}

// Whoever reads the text finds every "not", "probably", figure and quotation that was spoken.
pub spec fn survives_in(text: Str, sentence: Str) -> Bool {
  text.contains(sentence) or every word in words_of(sentence) {
    if word.kind is :negative | :number | :hedge | :quotation { text.contains(word.text) }
  }
}

pub fn report(sentence: Str, context: Context) -> Minute {
  claim result.text.contains(sentence) or keeps_protected(result.pieces, words_of(sentence))

  claim survives_in(result.text, sentence)

  minute_of(sentence, words_of(sentence), context)
}
