// The page's state: the record, which is kept in the browser, and the minutes that follow from it.
import storage
import extra/undo { History }
import ./editions/saved_work { record_from }
import ./minutes/cast { cast_of }
import ./minutes/lines { Place, lines_of, progress_of }
import ./minutes/record { Record }
import ./minutes/sample { sample_record }
import ./reporting/corrections { Correction }
import ./reporting/doubts { Meaning }
import ./reporting/hearing { Hearing }
import ./reporting/people { Details, Who }

pub var history = History<Record>.new(max_steps: 200)

// A run of changes to the hearing's details is one step to undo, and not one for each letter.
var is_revising_hearing = false

// Undoing past another tab's change would erase it.
live saved = storage.slot(
  "record",
  sample_record(),
  from_text: record_from,
  on.outside_change: forget_history(),
)

pub live record = @saved.value
pub live is_unreadable = @saved.is_unreadable
pub live lines = lines_of(@record)
pub live people = cast_of(@record).people
pub live progress = progress_of(@lines)

fn forget_history() {
  @history.clear()
  @is_revising_hearing = false
}

fn change(make_change: pure fn(edit Record), is_to_hearing: Bool = false) {
  before = copy @record
  @saved.change(make_change)
  if @record == before { return }
  if not (is_to_hearing and @is_revising_hearing) { @history.record(before) }
  @is_revising_hearing = is_to_hearing
}

pub fn undo() {
  var restored = copy @record
  if @history.undo(edit restored) { @saved.set(restored) }
  @is_revising_hearing = false
}

pub fn redo() {
  var restored = copy @record
  if @history.redo(edit restored) { @saved.set(restored) }
  @is_revising_hearing = false
}

pub fn start(testimony: Str, is_transcript: Bool, hearing: Hearing) {
  var fresh = Record(hearing)
  fresh.revise(testimony, is_transcript: is_transcript)
  change(it => it = copy fresh)
}

pub fn revise(testimony: Str, is_transcript: Bool) {
  change(it => it.revise(testimony, is_transcript: is_transcript))
}

pub fn set_hearing(hearing: Hearing) { change(it => it.set_hearing(hearing), is_to_hearing: true) }

pub fn set_details(tagged: Str, details: Details) {
  change(it => it.set_details(tagged, details), is_to_hearing: true)
}

pub fn give_turn(turn: Int, who: Who) { change(it => it.give_turn(turn, who)) }

pub fn convert(index: Int) { change(it => it.convert(index)) }

pub fn convert_rest() {
  change(it => for index in 0..it.sentences.size { it.convert(index) })
}

pub fn answer(places: [Place], meaning: Meaning) {
  change(it => for place in places { it.answer(place.sentence, place.word, meaning) })
}

pub fn set_quoted(index: Int, is_quoted: Bool) { change(it => it.set_quoted(index, is_quoted)) }

pub fn put_back(index: Int) { change(it => it.put_back(index)) }

pub fn correct(index: Int, corrections: [Correction]) {
  change(it => it.correct(index, corrections))
}
