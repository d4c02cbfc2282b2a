// A sentence's context depends on those before it, so it's found by walking through them in order.
import ../reporting/capitals { names_in }
import ../reporting/context { Context }
import ../reporting/people { Who }
import ./cast { Cast, cast_of }
import ./pasting { is_minutes, others_paragraphs }
import ./record { Record }

// `context` is that of the sentence which it has reached. `others` is from others_paragraphs.
pub type Walk { pub readonly context: Context, pub readonly cast: Cast, others: Set<Int> }

pub fn Walk.new(record: Record) -> Walk {
  claim result.cast == cast_of(record) and result.context.hearing == record.hearing

  cast = cast_of(record)
  names = names_in(record.sentences.filter_map(it => if it.is_note {
    none
  } else {
    some("{it.after_label()}")
  }))

  others = others_paragraphs(record, cast)
  Walk { context: Context { hearing: record.hearing, names }, cast, others }
}

// The rules are given this person's name and pronouns as the speaker's.
spec fn is_in_turn(context: Context, who: Who) -> Bool {
  context.exchange is some(exchange)
    and exchange.speaker.who == who
    and (context.hearing.speaker, context.hearing.gender)
      == (exchange.speaker.name, exchange.speaker.gender)
}

// A turn carries on after a note, so notes are looked past on both sides.
fn enter_turn(edit context: Context, record: Record, cast: Cast, index: Int) {
  claim context.hearing.date == record.hearing.date or context.hearing == old context.hearing
  claim if record.sentences[index].turn is some(turn) { is_in_turn(context, cast.speakers[turn]) }

  turn = record.sentences[index].turn else return
  last = record.sentences[..index].last_where(it => not it.is_note)?.turn
  context.is_reply = last != turn and cast.is_reply(turn, last else 0)
  context.opens_turn = last != turn
  context.ends_turn = record.sentences[index + 1..].first_where(it => not it.is_note)?.turn != turn
  exchange = cast.exchange_in(turn, record)
  context.hearing = exchange.hearing_for(record.hearing)
  context.exchange = exchange
}

// Moves on to a sentence from the one before it.
pub fn Walk.move_to(edit self, record: Record, index: Int) {
  claim @cast == old @cast
  claim @context.hearing.date == record.hearing.date or @context.hearing == old @context.hearing
  claim if record.sentences[index].turn is some(turn) { is_in_turn(@context, @cast.speakers[turn]) }
  claim @context.opens_line == record.sentences[index].opens_line()
  claim @context.corrections == record.sentences[index].corrections

  edit context = @context
  enter_turn(edit context, record, @cast, index)
  sentences = record.sentences
  sentence = sentences[index]
  is_first = index == 0 or sentence.starts_paragraph
  context.opens_line = sentence.opens_line()
  context.place_in_paragraph = if is_first { 0 } else { context.place_in_paragraph + 1 }
  context.follows_minutes =
    not is_first and (context.follows_minutes or is_minutes(sentences[index - 1], context.hearing))
  if is_first { context.is_others_minutes = @others.has(index) }
  context.has_others_minutes = not @others.is_empty()
  context.answers = sentence.answers
  context.corrections = sentence.corrections
  context.stage = sentence.stage
}
