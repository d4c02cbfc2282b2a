// Turns one sentence of testimony into one sentence of minutes.
import ../reading/words { Word, words_of }
import ./context { Context }
import ./draft { Draft }
import ./frame { frame_for_quoting, full_stop_for, is_statement, opening_of }
import ./minuted { doubt_on_frame, sign_of_minutes }
import ./pieces { Piece, frame_piece, pieces_of, text_of, untouched }
import ./questions { in_statement_order, is_question, read_question }
import ./rules { apply_rules }
import ./tenses { verbs_to_shift }

// A sentence that can't safely be reworded is quoted as it was spoken.
pub type Style = reported | quoted | already_minuted

pub data Minute { style: Style, pieces: List<Piece> }

pub fn Minute.text(self) -> Text { text_of(@pieces) }

// Returns none for an order, a fragment, or a question that isn't simple.
fn reported(spoken: [Word], take draft: Draft, context: Context) -> List<Piece>? {
  opening = opening_of(spoken)
  question = if is_question(spoken) { some(try read_question(spoken, opening.first)) } else { none }
  var words = in_statement_order(spoken, question?.inversion)
  if full_stop_for(words) is some(stop) { words.push(stop) }
  finite = verbs_to_shift(Draft {}, words)
  if finite.is_empty() or (question is none and not is_statement(words, opening.first, finite)) {
    return none
  }

  apply_rules(edit draft, words, opening, question, context)
  pieces_of(words, draft)
}

fn quoted(sentence: Str, words: [Word], context: Context) -> Minute {
  frame = frame_piece(frame_for_quoting(words, context))
  Minute { style: :quoted, pieces: [frame, untouched(sentence, "“{sentence}”")] }
}

pub fn report(sentence: Str, context: Context) -> Minute {
  words = words_of(sentence)
  sign = sign_of_minutes(words, context.hearing)
  if sign == :by_name {
    return Minute { style: :already_minuted, pieces: [untouched(sentence, sentence)] }
  }

  if context.is_quoted { return quoted(sentence, words, context) }
  var draft = Draft { answers: context.answers }
  if sign == :by_pronoun {
    first = opening_of(words).first
    answer = draft.ask(words, first, doubt_on_frame(words[first], context.hearing), :frame)
    if answer != :spoken {
      return Minute { style: :already_minuted, pieces: pieces_of(words, draft) }
    }
  }

  pieces = reported(words, draft, context) else return quoted(sentence, words, context)
  Minute { style: :reported, pieces }
}
