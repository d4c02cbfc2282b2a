// Turns one sentence of testimony into one sentence of minutes.
import ../reading/words { Word, words_of }
import ./capitals { settle_capital }
import ./days { resolve_days }
import ./draft { Answers, Change, Draft }
import ./frame {
  Opening, frame_verb, full_stop_for, is_statement, opening_of, settle_stops, speaker_in_frame,
}
import ./hearing { Hearing, capitalised }
import ./pieces { Piece, Slot, pieces_of, text_of }
import ./pointers { resolve_pointers }
import ./pronouns { resolve_pronouns }
import ./questions { Question, in_statement_order, is_question, read_question, settle_auxiliary }
import ./tenses { shift_tenses, verbs_to_shift }

// What a sentence's minute depends on, apart from the sentence itself.
pub data Context {
  hearing: Hearing,
  place_in_paragraph: Int = 0,
  names: Set<Text> = Set(),
  answers: Answers = Map(),
  is_quoted: Bool = false,
}

// A sentence that can't safely be reworded is quoted as it was spoken.
pub type Style = reported | quoted

pub data Minute { style: Style, pieces: List<Piece> }

pub fn Minute.text(self) -> Text { text_of(@pieces) }

fn add_frame(
  edit draft: Draft,
  words: [Word],
  opening: Opening,
  question: Question?,
  context: Context,
) {
  place = context.place_in_paragraph
  frame =
    "{speaker_in_frame(words, context.hearing, place)} {frame_verb(question, opening.first, place)}"
  text = if opening.has_connective { frame } else { capitalised(frame) }
  draft.insert(opening.first, text, :frame, "Who is speaking")
  if question is some(asked) and asked.is_yes_or_no {
    draft.insert(asked.start, "whether", :question, "A question that takes a yes or a no")
  }

  if opening.filler_size > 0 {
    at = opening.first - opening.filler_size
    draft.replace(at, "", :frame, "A filler is left out", size: opening.filler_size)
  }
}

fn draft_for(words: [Word], opening: Opening, question: Question?, context: Context) -> Draft {
  var draft = Draft { answers: context.answers }
  add_frame(edit draft, words, opening, question, context)
  resolve_days(edit draft, words, context.hearing.date)
  resolve_pointers(edit draft, words)
  plurals = resolve_pronouns(edit draft, words, context.hearing)
  shift_tenses(edit draft, words, plurals)
  if question?.inversion is some(inversion) { settle_auxiliary(edit draft, words, inversion) }
  if words.find_where(word => word.at == opening.first) is some(first)
      and not opening.has_connective {
    settle_capital(edit draft, words, first, context.names)
  }

  settle_stops(edit draft, words)
  draft
}

fn reported(spoken: [Word], context: Context) -> List<Piece>? {
  opening = opening_of(spoken)
  question = if is_question(spoken) { some(try read_question(spoken, opening.first)) } else { none }
  var words = in_statement_order(spoken, question?.inversion)
  if full_stop_for(words) is some(stop) { words.push(stop) }
  finite = verbs_to_shift(Draft {}, words)
  is_reportable = if question is none {
    is_statement(words, opening.first, finite)
  } else {
    not finite.is_empty()
  }

  if not is_reportable { return none }
  pieces_of(words, draft_for(words, opening, question, context))
}

fn quoted(sentence: Str, words: [Word], context: Context) -> List<Piece> {
  speaker = capitalised(speaker_in_frame(words, context.hearing, context.place_in_paragraph))
  text = "{speaker} {if is_question(words) { "asked" } else { "said" }}:"
  change = Change { text, reason: :frame, note: "Who is speaking" }
  frame = Piece {
    slot: Slot { at: 0, is_insertion: true },
    spoken: "",
    text,
    kind: :plain,
    is_spaced: true,
    change,
  }

  [frame, whole("“{sentence}”", sentence)]
}

fn whole(text: Str, sentence: Str) -> Piece {
  slot = Slot { at: 0, is_insertion: false }
  Piece { slot, spoken: sentence, text, kind: :quotation, is_spaced: true }
}

pub fn report(sentence: Str, context: Context) -> Minute {
  words = words_of(sentence)
  if not context.is_quoted and reported(words, context) is some(pieces) {
    return Minute { style: :reported, pieces }
  }

  Minute { style: :quoted, pieces: quoted(sentence, words, context) }
}
