// What the brief promises of a day word, from the draft to the minute.
import time { Date }
import ../reading/words { Word }
import ./corrections { Correction, is_reworded_as }
import ./days { plain_form }
import ./draft { Draft }
import ./hearing { HearingDate }
import ./minute { Minute }
import ./pieces { Piece, Slot, carries_out, written }
import ./questions { is_question }
import ./spacing { are_apart, writing_keeps }
import ./whole_words { adding_words_keeps, closes_with, last_words_stand, opens_with, times_in }

pub spec fn days_after_hearing(form: [u8]) -> Int? {
  if form == "yesterday" { return -1 }
  if form == "today" or form == "tonight" { return 0 }
  if form == "tomorrow" { 1 } else { none }
}

// As in "2 March 2027".
pub spec fn date_in_words(hearing: HearingDate, days: Int) -> [u8] {
  opaque

  claim result.size > 0

  date = Date.from_day_number(hearing.day_number() + days.clamp(-1, 1))
  "{date.day} {time.month_names[date.month - 1]} {date.year}"
}

// A capital in mid-sentence may make a name, as in "USA Today".
pub spec fn days_meant_by(word: Word, opens_sentence: Bool) -> Int? {
  if word.kind != :plain { return none }
  match word.text {
    "yesterday" | "yesterday's" | "yesterday’s" => -1
    "today" | "today's" | "today’s" | "tonight" | "tonight's" | "tonight’s" => 0
    "tomorrow" | "tomorrow's" | "tomorrow’s" => 1
    "Yesterday" if opens_sentence => -1
    "Today" | "Tonight" if opens_sentence => 0
    "Tomorrow" if opens_sentence => 1
    else => none
  }
}

// Whether the words could make "the day before yesterday" or "the day after tomorrow".
pub spec fn may_skip_a_day(words: [Word]) -> Bool {
  (any word in words { plain_form(word) == "day" })
    and any word in words { plain_form(word) == "before" or plain_form(word) == "after" }
}

// The word is replaced, and its date is in its place or after its noun.
pub spec fn is_dated_in(draft: Draft, size: Int, at: Int, date: [u8]) -> Bool {
  change = draft.replacements.get(at) else return false
  (times_in(change.text, date) > 0 and not draft.choices.has(at)) or any end in 0..size {
    draft.insertions.get(end) is some(inserted) and times_in(inserted.text, date) > 0
  }
}

// The first `count` words have their dates.
pub spec fn has_dates(draft: Draft, words: [Word], count: Int, hearing: HearingDate) -> Bool {
  every at, word in words {
    if at < count and days_meant_by(word, at == 0) is some(days) {
      is_dated_in(draft, words.size, at, date_in_words(hearing, days))
    }
  }
}

// Nothing that was drafted for the words before `end` has been lost.
pub spec fn builds_on(draft: Draft, earlier: Draft, end: Int) -> Bool {
  (every at, change in earlier.replacements {
    at >= end
      or (draft.replacements.get(at)?.text == change.text
        and (earlier.choices.has(at) or not draft.choices.has(at)))
  })
    and every at, change in earlier.insertions {
      draft.insertions.get(at) is some(longer) and opens_with(longer.text, change.text)
    }
}

pub proof fn stays_dated(draft: Draft, earlier: Draft, size: Int, at: Int, date: [u8]) {
  require builds_on(draft, earlier, at + 1), is_dated_in(earlier, size, at, date)
  claim is_dated_in(draft, size, at, date)

  prove every end, change in earlier.insertions {
    draft.insertions.get(end) is some(longer)
      and times_in(longer.text, date) >= times_in(change.text, date)
  } by {
    adding_words_keeps(draft.insertions[end].text, change.text, date)
  }
}

pub proof fn keeps_dates(
  draft: Draft,
  earlier: Draft,
  words: [Word],
  count: Int,
  hearing: HearingDate,
) {
  claim if builds_on(draft, earlier, count) and has_dates(earlier, words, count, hearing) {
    has_dates(draft, words, count, hearing)
  }

  if builds_on(draft, earlier, count) and has_dates(earlier, words, count, hearing) {
    prove every at, word in words {
      if at < count and days_meant_by(word, at == 0) is some(days) {
        is_dated_in(draft, words.size, at, date_in_words(hearing, days))
      }
    } by {
      stays_dated(
        draft,
        earlier,
        words.size,
        at,
        date_in_words(hearing, days_meant_by(word, at == 0) else 0),
      )
    }
  }
}

// The word is replaced, and the name is in its place or after its noun.
pub spec fn is_named_in(draft: Draft, size: Int, at: Int, name: [u8]) -> Bool {
  change = draft.replacements.get(at) else return false
  is_in_place = closes_with(change.text, name) or change.text == name + "’s"
  (is_in_place and not draft.choices.has(at)) or any end in 0..size {
    draft.insertions.get(end) is some(inserted) and closes_with(inserted.text, name)
  }
}

pub proof fn name_gives_date(draft: Draft, size: Int, at: Int, name: [u8], date: [u8]) {
  claim if is_named_in(draft, size, at, name) and closes_with(name, date) and date.size > 0 {
    is_dated_in(draft, size, at, date)
  }

  if is_named_in(draft, size, at, name) and closes_with(name, date) and date.size > 0 {
    last_words_stand(name, date)
  }
}

// A piece gives the date, in the word's place or after its noun. Or else it has the clerk's wording
// for that very date, which is why a rewording can't outlast a change of hearing date.
pub spec fn gives_date(pieces: [Piece], word: Word, date: [u8], corrections: [Correction]) -> Bool {
  any piece in pieces {
    is_reworded = any it in corrections {
      it.slot == piece.slot and times_in(it.instead_of, date) > 0 and it.wording == piece.text
    }

    (piece.slot == Slot { at: word.at, is_insertion: false } or piece.slot.is_insertion)
      and (times_in(piece.text, date) > 0 or is_reworded)
  }
}

// Each day word that was spoken is minuted as its date, counted from this hearing.
pub spec fn dates_days(
  minute: Minute,
  words: [Word],
  hearing: HearingDate,
  corrections: [Correction],
) -> Bool {
  may_skip_a_day(words) or every at, word in words {
    if days_meant_by(word, at == 0 and not is_question(words)) is some(days) {
      date = date_in_words(hearing, days)
      gives_date(minute.pieces, word, date, corrections)
        and (corrections.size > 0 or times_in(minute.text, date) > 0)
    }
  }
}

pub proof fn date_is_written(
  pieces: [Piece],
  proposed: [Piece],
  draft: Draft,
  words: [Word],
  at: Int,
  date: [u8],
  corrections: [Correction],
) {
  require 0 <= at < words.size, words[at].kind == :plain, is_dated_in(draft, words.size, at, date)
  require every index, word in words { carries_out(proposed, draft, word, index) }
  require are_apart(pieces), pieces.size == proposed.size
  require every index, piece in proposed { is_reworded_as(piece, pieces[index], corrections) }
  claim gives_date(pieces, words[at], date, corrections)
  claim corrections.size > 0 or times_in(written(pieces), date) > 0

  writing_keeps(pieces, date)
}

pub proof fn dates_are_written(
  pieces: [Piece],
  proposed: [Piece],
  draft: Draft,
  words: [Word],
  hearing: HearingDate,
  corrections: [Correction],
) {
  require every index, word in words { carries_out(proposed, draft, word, index) }
  require are_apart(pieces), pieces.size == proposed.size
  require every index, piece in proposed { is_reworded_as(piece, pieces[index], corrections) }
  claim every at, word in words {
    if has_dates(draft, words, words.size, hearing) and days_meant_by(word, at == 0) is some(days) {
      date = date_in_words(hearing, days)
      gives_date(pieces, word, date, corrections)
        and (corrections.size > 0 or times_in(written(pieces), date) > 0)
    }
  } by {
    date_is_written(
      pieces,
      proposed,
      draft,
      words,
      at,
      date_in_words(hearing, days_meant_by(word, at == 0) else 0),
      corrections,
    )
  }
}
