// Turns one sentence of testimony into one sentence of minutes, which is left as it is, quoted or
// reported.
import ../fillers/fates { restored_in }
import ../reading/labels { cut_label }
import ../reading/words { words_of }
import ./context { Context }
import ./day_promises { dates_days }
import ./draft { Draft }
import ./filler_promises { spoken_days_are_dated, spoken_words_are_kept }
import ./frame { opening_of }
import ./grounds { first_firm_ground, first_soft_ground }
import ./minute { Minute, left_whole, left_with_menu, quoted, reported }
import ./minuted { Sign, doubt_on_frame, sign_of_minutes, whole_sentence }
import ./promises { is_left_as, leaves_minutes, spares_several, survives_in }
import ./speech { Speech, speech_of }

pub fn report(sentence: Str, context: Context) -> Minute {
  spec spoken = words_of(cut_label(sentence, context.opens_line).1)
  spec speech = speech_of(sentence, context.opens_line)
  claim survives_in(result, sentence, context.opens_line)
  claim if result.style == :reported {
    dates_days(result, spoken, context.hearing.date, context.corrections)
  }

  claim spares_several(result, speech, context) and leaves_minutes(result, speech, context)

  report_speech(speech_of(sentence, context.opens_line), context)
}

pub fn report_speech(speech: Speech, context: Context) -> Minute {
  claim survives_in(result, speech.sentence, speech.opens_line)
  claim if result.style == :reported {
    dates_days(result, speech.spoken, context.hearing.date, context.corrections)
  }

  claim spares_several(result, speech, context) and leaves_minutes(result, speech, context)

  // What's surely minutes isn't even quoted. If it only may be, the clerk's quoting settles that.
  sign = sign_of_minutes(speech.sentence, speech.spoken, speech.heard, context)
  if sign == :by_name { return left_whole(speech.sentence, true) }
  if context.stage == :quoted { return quoted(speech, context, none) }
  var draft = Draft { answers: context.answers }
  left_unless_testimony(edit draft, speech, sign, context)
    else reported_or_quoted(speech, draft, context)
}

// What may be minutes is left as it is, until the clerk says that it's testimony.
fn left_unless_testimony(
  edit draft: Draft,
  speech: Speech,
  sign: Sign,
  context: Context,
) -> Minute? {
  claim if result is some(minute) {
    minute.style == :already_minuted and is_left_as(minute, speech.sentence)
  }

  Speech { sentence, heard, .. } = speech
  if sign == :unsure and context.answers.get(whole_sentence) != :spoken {
    return left_whole(sentence, context.answers.get(whole_sentence) == :minuted)
  }

  if sign != :by_pronoun { return none }
  first = opening_of(heard).first
  answer = draft.ask(heard, first, doubt_on_frame(heard[first], context.hearing), :frame)
  if answer == :spoken {
    none
  } else {
    left_with_menu(sentence, heard[first], draft.choices[first])
  }
}

// The grounds for quoting are tried in the order of their table.
fn reported_or_quoted(speech: Speech, take draft: Draft, context: Context) -> Minute {
  claim result.style != :already_minuted and spares_several(result, speech, context)
  claim survives_in(result, speech.sentence, speech.opens_line)
  claim if result.style == :reported {
    dates_days(result, speech.spoken, context.hearing.date, context.corrections)
  }

  Speech { label, spoken, heard, pauses, .. } = speech
  if first_firm_ground(speech, context) is some(ground) { return quoted(speech, context, ground) }
  minute = reported(label, heard, restored_in(pauses, heard), draft, context)
    else return quoted(speech, context, :not_simple)
  if first_soft_ground(speech, context) is some(ground) { return quoted(speech, context, ground) }

  proof spoken_words_are_kept(minute, heard, spoken)
  proof spoken_days_are_dated(minute, heard, spoken, context.hearing.date, context.corrections)
  minute
}
