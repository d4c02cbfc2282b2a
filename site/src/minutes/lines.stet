// Works out the minutes from the record.
import ../reading/tokens { has_quotation }
import ../reading/words { words_of }
import ../reporting/context { Context }
import ../reporting/day_promises { dates_days }
import ../reporting/doubts { Topic }
import ../reporting/minute { Minute, left_whole }
import ../reporting/people { Person }
import ../reporting/pieces { Piece }
import ../reporting/promises { survives_in }
import ../reporting/report { report }
import ./record { Record, Sentence }
import ./turns { speaker_of }
import ./walk { Walk }

// A sentence that's waiting has no minute, and only one that's in a turn has a speaker.
pub data Line { key index: Int, sentence: Sentence, speaker: Person?, minute: Minute? }

pub fn Line.open_pieces(self) -> List<Piece> {
  minute = @minute else return []
  minute.pieces.filter(piece => piece.is_open())
}

// Says why a sentence, or a part of it, wasn't converted as the clerk might expect.
pub fn Line.remark(self) -> Str? {
  minute = try @minute
  if @sentence.stage == :quoted or @sentence.is_note { return none }
  match minute.style {
    :already_minuted => "This reads as minutes already, so it hasn’t been shifted again."
    :quoted => (try minute.ground).remark
    :reported if has_quotation(@sentence.spoken, :missing) => {
      "A quotation here is never closed, so the rest of its paragraph is untouched."
    }
    :reported => none
  }
}

// Whether it's quoted by the clerk's choice, or on a ground that the clerk can overrule.
pub fn Line.can_be_reported(self) -> Bool {
  @sentence.stage == :quoted or @minute?.ground?.can_be_overruled == true
}

fn line_for(index: Int, sentence: Sentence, context: Context) -> Line {
  proved require context.opens_line == sentence.opens_line()
  claim is_line_for(result, sentence)
  claim sentence.is_note or result.speaker == context.exchange?.speaker
  claim if result.minute is some(minute) and minute.style == :reported {
    dates_days(minute, words_of(sentence.after_label()), context.hearing.date, context.corrections)
  }

  if sentence.is_note {
    return Line { index, sentence, speaker: none, minute: left_whole(sentence.spoken, true) }
  }

  minute = if sentence.stage == :waiting { none } else { some(report(sentence.spoken, context)) }
  Line { index, sentence, speaker: context.exchange?.speaker, minute }
}

spec fn is_line_for(line: Line, sentence: Sentence) -> Bool {
  identical(line.sentence, sentence) and match line.minute {
    some(minute) => not sentence.is_waiting()
      and if sentence.is_note {
        minute.text == sentence.spoken
      } else {
        survives_in(minute, sentence.spoken, sentence.opens_line())
      }
    none => sentence.is_waiting()
  }
}

spec fn has_its_speaker(line: Line, record: Record) -> Bool {
  turn = line.sentence.turn else return true
  line.sentence.is_note or line.speaker?.who == speaker_of(record.turns, turn, record.hearing)
}

pub fn lines_of(record: Record) -> List<Line> {
  claim result.size == record.sentences.size
  claim every index in 0..result.size { is_line_for(result[index], record.sentences[index]) }

  claim every line in result { has_its_speaker(line, record) }

  // The dates are counted from the record's hearing as it stands now.
  claim every line in result {
    if line.minute is some(minute) and minute.style == :reported {
      dates_days(
        minute,
        words_of(line.sentence.after_label()),
        record.hearing.date,
        line.sentence.corrections,
      )
    }
  }

  var walk = Walk(record), lines = List<Line>()
  for index, sentence in record.sentences {
    invariant lines.size == index and walk.context.hearing.date == record.hearing.date

    // This spares the proof of the speakers a long search.
    invariant every line in lines { has_its_speaker(line, record) }

    walk.move_to(record, index)
    line = line_for(index, sentence, walk.context)

    // The context has the speaker of this sentence's turn.
    prove has_its_speaker(line, record)
    lines.push(line)
  }

  lines
}

// What the page would write for a sentence without the clerk's own wording.
pub fn uncorrected_pieces(record: Record, index: Int) -> List<Piece> {
  var walk = Walk(record)
  for reached in 0..=index { walk.move_to(record, reached) }
  report(record.sentences[index].spoken, Context { ..walk.context, corrections: [] }).pieces
}

// A word in doubt, by its sentence and its place in that.
pub data Place { sentence: Int, word: Int }

// The first open doubt on a topic in each sentence. Any others in the sentence follow its answer.
fn first_open_on(lines: [Line], topic: Topic) -> List<Place> {
  lines.filter_map(line => {
    open = line.open_pieces()
    piece = try open.first_where(piece => piece.choice?.doubt.topic == topic)
    Place { sentence: line.index, word: piece.slot.at }
  })
}

// The other doubts that one answer may settle. Each person's "we" and "you" are their own.
pub fn open_alike(lines: [Line], place: Place, topic: Topic) -> List<Place> {
  if topic == :other { return [] }
  who = lines.get(place.sentence)?.speaker?.who
  first_open_on(lines, topic).filter(other => {
    other.sentence != place.sentence
      and (topic is not :we | :you or lines[other.sentence].speaker?.who == who)
  })
}

// Notes aren't counted.
pub data Progress { sentences: Int, converted: Int, open_doubts: Int }

pub fn progress_of(lines: [Line]) -> Progress {
  Progress {
    sentences: lines.count(line => not line.sentence.is_note),
    converted: lines.count(line => line.minute is not none and not line.sentence.is_note),
    open_doubts: lines.sum(line => line.open_pieces().size),
  }
}

pub fn Progress.is_finished(self) -> Bool { @converted == @sentences and @open_doubts == 0 }
