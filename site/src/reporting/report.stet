// Turns one sentence of testimony into one sentence of minutes.
import ../english/finite_verbs { finite_verbs }
import ../english/unmarked_speech { has_unmarked_speech }
import ../fillers/fates { Pause, hear, restored_in }
import ../fillers/removal { Restored, fillers_undo_nothing, with_fillers }
import ../fillers/unclear { has_unclear_pause }
import ../reading/labels { cut_label }
import ../reading/tokens { has_quotation }
import ../reading/words { Word, words_of }
import ./context { Context }
import ./corrections { corrected }
import ./day_promises { dates_are_written, dates_days, may_skip_a_day }
import ./days { is_inside_day }
import ./draft { Choice, Draft }
import ./filler_promises { keeps_evidence, spoken_days_are_dated, spoken_words_are_kept }
import ./frame {
  breaks_off, carries_on, frame_for_quoting, full_stop_for, is_statement, opening_of,
}
import ./minuted { choice_on_sentence, doubt_on_frame, sign_of_minutes, whole_sentence }
import ./pieces {
  Piece, Slot, frame_piece, menu_piece, pieces_of, protected_words, text_of, untouched, verbatim,
  written,
}
import ./promises { every_word_is_written, is_left_as, keeps_words, survives_in }
import ./questions { Inversion, in_statement_order, is_question, read_question }
import ./rules { apply_rules }
import ./several_people { is_put_to_several }
import ./short_forms { with_short_forms_settled }
import ./spans { has_span_after_day }
import ./whole_words { is_set_apart, label_keeps }

// A sentence that can't safely be reworded is quoted as it was spoken.
pub type Style = reported | quoted | already_minuted

// Why the page has quoted a sentence of its own accord.
pub type Ground =
  | not_simple
  | unmarked_speech
  | unclear_quotation
  | span_after_day
  | broken_off
  | carried_on
  | several_people
  | unclear_pause

// The page draws the label and the pieces, and the fair copy is made of the text.
pub type Minute {
  pub readonly style: Style,
  // A sentence that's left as minutes has its label among its pieces.
  pub readonly label: Text,
  pub readonly pieces: List<Piece>,
  pub readonly text: Text,
  pub readonly ground: Ground?,
}
  claim @text == @label + written(@pieces)

fn Minute.new(
  style: Style,
  take pieces: List<Piece>,
  label: Str = "",
  ground: Ground? = none,
) -> Minute {
  Minute { style, label, text: label + text_of(pieces), pieces, ground }
}

// The words that the rules work on: in the order of a statement, and with a full stop.
fn arranged(spoken: [Word], inversion: Inversion?) -> List<Word> {
  claim is_permutation(protected_words(result), protected_words(spoken))
  claim every word in spoken { result.has(word) }
  claim may_skip_a_day(spoken) or not may_skip_a_day(result)
  claim if inversion is none { spoken.is_prefix_of(result) }

  var words = in_statement_order(spoken, inversion)
  if full_stop_for(words) is some(stop) { words.push(stop) }
  words
}

// "Was the meeting this morning?" mustn't become "whether the meeting that had been morning". In
// "Is this Friday?", though, "this" may well be the whole subject.
fn parts_day(spoken: [Word], inversion: Inversion, context: Context) -> Bool {
  Inversion { subject, end, .. } = inversion
  is_pointing =
    end == subject + 1 and spoken[subject].term == "this" and spoken.get(end)?.term == ""
  not is_pointing and is_inside_day(spoken, end, context.hearing.date)
}

// Returns none for an order, a fragment, or a question that isn't simple.
pub fn reported(
  label: Str,
  spoken: [Word],
  restored: Restored,
  take draft: Draft,
  context: Context,
) -> Minute? {
  proved require is_set_apart(label)
  claim if result is some(minute) { minute.style == :reported and minute.label == label }
  claim if result is some(minute) { keeps_words(minute, spoken) }
  claim if result is some(minute) {
    dates_days(minute, spoken, context.hearing.date, context.corrections)
  }

  opening = opening_of(spoken)
  question = if is_question(spoken) { some(try read_question(spoken, opening.first)) } else { none }
  if question?.inversion is some(inversion) and parts_day(spoken, inversion, context) {
    return none
  }

  words = arranged(spoken, question?.inversion)
  finite = finite_verbs(words)
  if finite.is_empty() or (question is none and not is_statement(words, opening.first, finite)) {
    return none
  }

  apply_rules(edit draft, words, opening, question, context)
  drafted = pieces_of(words, draft)
  proposed = with_fillers(drafted, restored)
  proof fillers_undo_nothing(proposed, drafted, words, draft)
  pieces = corrected(proposed, context.corrections)
  proof dates_are_written(pieces, proposed, draft, words, context.hearing.date, context.corrections)
  proof every_word_is_written(pieces, spoken)
  proof label_keeps(label, written(pieces))
  Minute(:reported, pieces, label: label)
}

fn quoted(label: Str, said: Str, words: [Word], context: Context, ground: Ground?) -> Minute {
  claim result.style == :quoted and result.label == label
  claim result.text.ends_with("“" + said + "”")

  frame = frame_piece(frame_for_quoting(words, context))
  Minute(:quoted, [frame, untouched(said, "“{said}”")], label: label, ground: ground)
}

pub fn left_whole(sentence: Str, is_sure: Bool) -> Minute {
  claim result.style == :already_minuted and is_left_as(result, sentence)
  claim if is_sure { result.text == sentence }

  whole = untouched(sentence, sentence)
  if is_sure { return Minute(:already_minuted, [whole]) }
  menu = menu_piece(Slot { at: whole_sentence, is_insertion: true }, "", choice_on_sentence())
  Minute(:already_minuted, [menu, whole])
}

// The rest of the sentence is cut from what was pasted, so not even a contraction is spelled out.
fn left_with_menu(sentence: Str, pronoun: Word, choice: Choice) -> Minute {
  proved require choice.phrase == pronoun.text
  claim result.style == :already_minuted and is_left_as(result, sentence)

  (before, some(after)) = sentence.cut_text(pronoun.text) else panic("the pronoun was spoken")
  Minute(:already_minuted, [
    verbatim(Slot { at: pronoun.at, is_insertion: true }, before),
    menu_piece(Slot { at: pronoun.at, is_insertion: false }, pronoun.text, choice),
    verbatim(Slot { at: pronoun.at + 1, is_insertion: false }, after),
  ])
}

pub fn words_heard(words: [Word], context: Context) -> (List<Word>, List<Pause>) {
  claim keeps_evidence(result.0, words) and is_question(result.0) == is_question(words)

  if context.keeps_fillers { (with_short_forms_settled(words), []) } else { hear(words) }
}

pub fn report(sentence: Str, context: Context) -> Minute {
  spec spoken = words_of(cut_label(sentence, context.opens_line).1)
  spec heard = words_heard(spoken, context).0
  claim survives_in(result, sentence, context.opens_line)
  claim if result.style == :reported {
    dates_days(result, spoken, context.hearing.date, context.corrections)
  }

  // What's put to several people never has the witness's name written for them.
  claim if is_put_to_several(spoken, context) or is_put_to_several(heard, context) {
    result.style != :reported
  }

  // What reads as minutes is never shifted, unless the clerk has said that it's testimony.
  claim match sign_of_minutes(sentence, spoken, heard, context) {
    :by_name => result.text == sentence
    :by_pronoun =>
      result.style != :reported or context.answers.get(heard[opening_of(heard).first].at) == :spoken
    :unsure => result.style != :reported or context.answers.get(whole_sentence) == :spoken
    :unframed => result.style != :already_minuted
  }

  (label, said) = cut_label(sentence, context.opens_line)
  words = words_of(said)
  (fluent, pauses) = words_heard(words, context)
  sign = sign_of_minutes(sentence, words, fluent, context)
  if sign == :by_name { return left_whole(sentence, true) }
  if context.stage == :quoted { return quoted(label, said, words, context, none) }
  if sign == :unsure and context.answers.get(whole_sentence) != :spoken {
    return left_whole(sentence, context.answers.get(whole_sentence) == :minuted)
  }

  var draft = Draft { answers: context.answers }
  if sign == :by_pronoun {
    first = opening_of(fluent).first
    answer = draft.ask(fluent, first, doubt_on_frame(fluent[first], context.hearing), :frame)
    if answer != :spoken {
      return left_with_menu(sentence, fluent[first], draft.choices[first])
    }
  }

  if context.ends_turn and breaks_off(said) {
    return quoted(label, said, words, context, :broken_off)
  }

  if context.opens_turn and carries_on(said, words) {
    return quoted(label, said, words, context, :carried_on)
  }

  if words.any(word => word.kind == :quotation) and has_quotation(said, :unclear) {
    return quoted(label, said, words, context, :unclear_quotation)
  }

  if has_span_after_day(fluent) { return quoted(label, said, words, context, :span_after_day) }
  if is_put_to_several(words, context) or is_put_to_several(fluent, context) {
    return quoted(label, said, words, context, :several_people)
  }

  minute = reported(label, fluent, restored_in(pauses, fluent), draft, context)
    else return quoted(label, said, words, context, :not_simple)
  if has_unmarked_speech(fluent) and context.stage != :reported {
    return quoted(label, said, words, context, :unmarked_speech)
  }

  if context.stage != :reported and has_unclear_pause(words, fluent, pauses, context) {
    return quoted(label, said, words, context, :unclear_pause)
  }

  proof spoken_words_are_kept(minute, fluent, words)
  proof spoken_days_are_dated(minute, fluent, words, context.hearing.date, context.corrections)
  minute
}
