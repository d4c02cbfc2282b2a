// Before edition 5, the apostrophe of '98 could open a quotation, which made one sentence of all
// that it ran over, and later turns too. Such work is divided afresh, and each decision follows its
// word. A word is found by how many characters come before it, not counting white space.
import ../minutes/division { divided }
import ../minutes/record { Record, Sentence, has_same_words }
import ../reading/labels { cut_label }
import ../reading/quotations { is_blank }
import ../reading/tokens { text_of }
import ../reading/words { words_of }
import ../reading/years { has_year_shape }
import ../reporting/corrections { Correction }
import ../reporting/draft { Answers }
import ../reporting/minuted { whole_sentence }
import ../reporting/pieces { Slot }

// A letter in place of each year's first figure has it read as it used to be.
fn as_read_before(spoken: Str) -> Text {
  chars = spoken.char_list()
  text_of(List.filled_by(chars.size, at => if at > 0 and has_year_shape(chars, at - 1) {
    'x'
  } else {
    chars[at]
  }))
}

pub fn has_year(spoken: Str) -> Bool { as_read_before(spoken) != spoken }

fn squeezed(text: Str) -> Text {
  text_of(text.char_list().filter(char => not is_blank([char], 0)))
}

// Where each word begins, and then where the last one ends.
fn offsets_in(spoken: Str, opens_line: Bool) -> List<Int> {
  (label, said) = cut_label(spoken, opens_line)
  var offsets: List<Int> = [squeezed(label).size]
  for word in words_of(said) { offsets.push(offsets[word.at] + squeezed(word.spoken).size) }
  offsets
}

// The place in `part` of each of the words that it has from `whole`, where it begins at `start`.
fn places_in(part: Sentence, whole: Sentence, start: Int) -> Map<Int, Int> {
  now = offsets_in(part.spoken, part.opens_line()).map(offset => start + offset)
  before = offsets_in(as_read_before(whole.spoken), whole.opens_line())
  var places = Map<Int, Int>()
  for at, offset in before {
    // The place after the last word is that of a full stop which the page adds.
    is_inside =
      now[0] <= offset < now[now.size - 1] or (at == before.size - 1 and now.last() == offset)
    if is_inside { places[at] = now.partition_point(it => it <= offset) - 1 }
  }

  places[whole_sentence] = whole_sentence
  places
}

fn take_decisions(edit record: Record, index: Int, whole: Sentence, start: Int) {
  record.put_back(index)
  match whole.stage {
    :waiting => return
    :quoted => record.set_quoted(index, true)
    // The clerk never chose to report the sentences that were hidden.
    :reported if start == 0 => record.set_quoted(index, false)
    :converted | :reported => record.convert(index)
  }

  places = places_in(record.sentences[index], whole, start)
  var answers = Answers()
  for at, meaning in whole.answers { answers[places.get(at) else continue] = meaning }
  record.set_answers(index, answers)
  record.correct(index, whole.corrections.filter_map(it => {
    some(Correction { ..it, slot: Slot { ..it.slot, at: try places.get(it.slot.at) } })
  }))
}

// Still earlier editions divided a few other sentences differently, so one may have to be passed.
const max_passed = 3

// The earlier sentence that holds this one, and where, looking on from the end of the last.
fn source_of(spoken: Str, earlier: [Sentence], last: Int, end: Int) -> (Int, Int)? {
  for source in last..min(earlier.size, last + 2 + max_passed) {
    from = if source == last { end } else { 0 }
    found = squeezed(earlier[source].spoken).bytes[from..].find_bytes(spoken) else continue
    return (source, from + found)
  }

  none
}

fn take_all_decisions(edit record: Record, earlier: Record) {
  claim has_same_words(old record, record) and record.hearing == old record.hearing

  var last = 0, end = 0
  for index in 0..record.sentences.size {
    spoken = squeezed(record.sentences[index].spoken)
    (source, start) = source_of(spoken, earlier.sentences, last, end) else continue
    (last, end) = (source, start + spoken.size)
    take_decisions(edit record, index, earlier.sentences[source], start)
    (some(turn), some(earlier_turn)) =
      (record.sentences[index].turn, earlier.sentences[source].turn) else continue
    if start == 0 and earlier.turns[earlier_turn].given_to is some(who) {
      record.give_turn(turn, who)
    }
  }
}

pub fn divide_afresh(edit record: Record) {
  claim is_divided_afresh(old record, record) and record.hearing == old record.hearing

  earlier = copy record
  record.revise(earlier.testimony, is_transcript: earlier.is_transcript)
  take_all_decisions(edit record, earlier)
}

// It has the sentences and turns that its testimony would have if that were pasted today.
pub spec fn is_divided_afresh(saved: Record, opened: Record) -> Bool {
  fresh = divided(saved.testimony, saved.is_transcript, saved.hearing).sentences
  opened.testimony == saved.testimony
    and opened.sentences.size == fresh.size
    and every index, it in opened.sentences {
      it.spoken == fresh[index].spoken and it.turn == fresh[index].turn
    }
}
