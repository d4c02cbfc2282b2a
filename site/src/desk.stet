// The page's state: the record, which is kept in the browser, and the minutes that follow from it.
import storage
import ./minutes/lines { Place, lines_of, progress_of }
import ./minutes/record { Record }
import ./minutes/sample { sample_record }
import ./reporting/doubts { Meaning }
import ./reporting/hearing { Hearing }

live saved = storage.slot("record", sample_record())

pub live record = @saved.value
pub live lines = lines_of(@record)
pub live progress = progress_of(@lines)

fn change(make_change: pure fn(edit Record)) { @saved.change(make_change) }

pub fn set_hearing(hearing: Hearing) { change(it => it.set_hearing(hearing)) }

pub fn convert(index: Int) { change(it => it.convert(index)) }

pub fn convert_rest() {
  change(it => for index in 0..it.sentences.size { it.convert(index) })
}

pub fn answer(places: [Place], meaning: Meaning) {
  change(it => for place in places { it.answer(place.sentence, place.word, meaning) })
}

pub fn set_quoted(index: Int, is_quoted: Bool) { change(it => it.set_quoted(index, is_quoted)) }

pub fn put_back(index: Int) { change(it => it.put_back(index)) }
