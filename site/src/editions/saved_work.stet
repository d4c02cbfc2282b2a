// Opens saved work. Only the clerk's decisions are saved, so when the rules change, earlier work
// has to be upgraded for those to mean what they did. Each edition's upgrade is in the file of its
// name.
//
// 0. Saved no number.
// 1. Dates more day phrases, and asks about others, and about what may be minutes.
// 2. Doesn't count a label's words, so the others have new numbers.
// 3. Looks for other people's minutes.
// 4. Leaves fillers out.
// 5. Writes some words differently, restores unsafe fillers, and reads '98 as a year.
//
// For a sixth, raise `current_edition`, write edition_6.stet with the helpers in decisions.stet,
// and call it last in `bring_up_to_date`.
import json
import ../minutes/record { Record, current_edition, has_same_words }
import ./edition_2 { bring_to_edition_2 }
import ./edition_3 { bring_to_edition_3 }
import ./edition_4 { bring_to_edition_4 }
import ./edition_5 { bring_to_edition_5 }
import ./edition_5_years { has_year, is_divided_afresh }

// Only work with a year such as '98 may have other sentences than it was saved with.
pub spec fn keeps_testimony(saved: Record, opened: Record) -> Bool {
  has_same_words(saved, opened)
    or (is_divided_afresh(saved, opened) and any it in saved.sentences { has_year(it.spoken) })
}

fn bring_up_to_date(edit record: Record) {
  // This takes work of edition 0 through edition 1 as well.
  if record.edition < 2 { bring_to_edition_2(edit record) }
  if record.edition < 3 { bring_to_edition_3(edit record) }
  if record.edition < 4 { bring_to_edition_4(edit record) }
  if record.edition < 5 { bring_to_edition_5(edit record) }
  record.mark_current()
}

pub fn record_from(text: Str) -> Record? {
  // Work of this edition opens just as it was saved, so no rewording can lapse or come back.
  claim match json.try_decode<Record>(text) {
    some(saved) => result is some(opened)
      and opened.edition >= current_edition
      and opened.hearing == saved.hearing
      and keeps_testimony(saved, opened)
      and if saved.edition >= current_edition { identical(opened, saved) }
    none => result is none
  }

  var record = try json.try_decode<Record>(text)
  if record.edition < current_edition { bring_up_to_date(edit record) }
  record
}
