// The helpers for tests that save work and open it again.
import json
import test_tabs { open_blank_tab }
import time { Date }
import ../minutes/fair_copy { plain_text }
import ../minutes/lines { lines_of, uncorrected_pieces }
import ../minutes/record { Record, current_edition }
import ../reporting/corrections { Correction, corrections_for }
import ../reporting/hearing { Hearing }
import ../reporting/helpers { hearing_of }
import ../reporting/pieces { Slot }
import ./saved_work { record_from }

// As saved by a page that left "this yesterday" and "that last Friday", and dated "that last
// night".
pub const work_with_days = [
  `{"hearing":{"speaker":"Ms Okafor","gender":"she","body":"the Rivers Trust",`,
  `"listener":"the Chair","date":"2027-03-03"},`,
  `"testimony":"We left last Monday. I saw this yesterday. I sat with him on that last night. `,
  `I said that last Friday. I wrote a week ago yesterday. I saw this yesterday morning.",`,
  `"sentences":[`,
  `{"spoken":"We left last Monday.","starts_paragraph":true,`,
  `"stage":"converted","answers":[[0,"others"],[2,"further"]],"corrections":[]},`,
  `{"spoken":"I saw this yesterday.","starts_paragraph":false,`,
  `"stage":"converted","answers":[],"corrections":[`,
  `{"slot":{"at":1,"is_insertion":false},"instead_of":"had seen","wording":"had noticed"},`,
  `{"slot":{"at":3,"is_insertion":false},"instead_of":"yesterday","wording":"the day before"}]},`,
  `{"spoken":"I sat with him on that last night.","starts_paragraph":false,`,
  `"stage":"converted","answers":[],"corrections":[`,
  `{"slot":{"at":6,"is_insertion":false},"instead_of":"on the night of 2 March 2027",`,
  `"wording":"final night"}]},`,
  `{"spoken":"I said that last Friday.","starts_paragraph":false,`,
  `"stage":"converted","answers":[],"corrections":[`,
  `{"slot":{"at":3,"is_insertion":false},"instead_of":"last","wording":"on the previous"}]},`,
  `{"spoken":"I wrote a week ago yesterday.","starts_paragraph":false,`,
  `"stage":"converted","answers":[],"corrections":[`,
  `{"slot":{"at":5,"is_insertion":false},"instead_of":"on 2 March 2027","wording":"of 2 March"}]},`,
  `{"spoken":"I saw this yesterday morning.","starts_paragraph":false,`,
  `"stage":"converted","answers":[],"corrections":[`,
  `{"slot":{"at":4,"is_insertion":false},"instead_of":"morning","wording":"at dawn"}]}]}`,
].join("")

pub fn downloaded(record: Record) -> Text { plain_text(record.hearing, lines_of(record)) }

// Rewords the pieces that were spoken as `word`, as the dialog would.
pub fn reword(edit record: Record, index: Int, word: Int, wording: Str) {
  minute = lines_of(record)[index].minute else return
  if minute.style != :reported { return }
  wordings: List<Text> =
    minute.pieces.map(piece => if piece.slot.at == word { wording } else { piece.text })
  record.correct(index, corrections_for(uncorrected_pieces(record, index), wordings))
}

pub fn move_hearing(edit record: Record, days: Int) {
  date = Date.from_day_number(hearing_of().date.day_number() + days)
  record.set_hearing(Hearing { ..record.hearing, date })
}

pub fn read_back(saved: Str) -> Record { record_from(saved) else panic("the work can't be read") }

// The record as it opens if that edition saved it. Edition 0 saved no number.
pub fn reopened_from(edition: Int, record: Record) -> Record {
  (saved, field) = (json.encode(record), `,"edition":`)
  current = "{field}{current_edition}"
  expect saved.contains(current)
  upgraded = read_back(saved.replace(current, if edition == 0 { "" } else { "{field}{edition}" }))

  // It's upgraded only once.
  expect read_back(json.encode(upgraded)) == upgraded
  upgraded
}

// A saved rewording of the word at `at`, or of the frame before it.
pub fn rewording(at: Int, instead_of: Str, wording: Str, is_frame: Bool = false) -> Correction {
  Correction { slot: Slot { at, is_insertion: is_frame }, instead_of, wording }
}

pub fn opened_on(saved: Str) -> test_tabs.BrowserTab {
  tab = open_blank_tab()
  tab.store(:local, "record", saved)
  tab.visit("/")
  tab
}
