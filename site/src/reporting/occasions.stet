// Reads phrases such as "yesterday" and "next week" as the times that they could mean.
import time { Date }
import ../reading/day_words { is_part_of_day, is_part_of_this_day }
import ./calendar {
  NamedDay, Weekday, counted_from, date_of, date_with_weekday, days_since, days_until, long_date,
  month_name, weekday_names,
}
import ./day_promises { date_in_words, days_after_hearing }
import ./doubts { Meaning }
import ./hearing { HearingDate }
import ./whole_words { closes_with }

pub data Occasion {
  meaning: Meaning = :present,
  // What comes before the name when the sentence has no preposition of its own.
  preposition: Text = "on",
  name: Text,
  note: Text,
}

// A phrase of `size` words, which is doubtful if it could mean several occasions.
pub data Phrase { size: Int, occasions: List<Occasion> }

// "Last", "this" and "next".
type Step = Int where -1 <= it <= 1

table step_of(word: Str) -> Step? {
  "last" => -1
  "this" => 0
  "next" => 1
  else   => none
}

table relation(step: Step) -> Str {
  -1 => "before"
  0  => "of"
  1  => "after"
}

table note_on(day: NamedDay) -> Str {
  :day_before_yesterday => "Two days before the hearing"
  :yesterday            => "The day before the hearing"
  :today                => "The day of the hearing"
  :tomorrow             => "The day after the hearing"
  :day_after_tomorrow   => "Two days after the hearing"
}

fn in_part(occasion: Occasion, part: Str) -> Occasion {
  Occasion { ..occasion, name: "the {part} of {occasion.name}" }
}

// Takes in a word such as "morning" that follows the name of a day.
fn with_part_of_day(phrase: Phrase, words: [Str]) -> Phrase {
  part = words.get(phrase.size) else ""
  if not is_part_of_day(part) { return phrase }
  Phrase { size: phrase.size + 1, occasions: phrase.occasions.map(it => in_part(it, part)) }
}

// A day word by itself means one occasion, whose name ends with its date.
pub spec fn names_date(phrase: Phrase, date: [u8]) -> Bool {
  phrase.occasions is [only] and closes_with(only.name, date)
}

// No day word is hidden in the rest of another phrase, apart from "the day before" or "after".
pub spec fn hides_no_day(phrase: Phrase, words: [Str]) -> Bool {
  1 <= phrase.size <= words.size
    and (words is [_, "day", "before" | "after", ..]
      or every at in 1..phrase.size { days_after_hearing(words[at]) is none })
}

fn named_day(words: [Str], hearing: HearingDate) -> Phrase? {
  claim if result is some(phrase) { hides_no_day(phrase, words) }
  claim if words.size > 0 and days_after_hearing(words[0]) is some(days) {
    result is some(phrase) and names_date(phrase, date_in_words(hearing, days))
  }

  (size, day, part): (Int, NamedDay, Str?) = match words {
    ["the", "day", "before", "yesterday", ..] => (4, :day_before_yesterday, none)
    ["the", "day", "after", "tomorrow", ..] => (4, :day_after_tomorrow, none)
    ["yesterday", ..] => (1, :yesterday, none)
    ["today", ..] => (1, :today, none)
    ["tomorrow", ..] => (1, :tomorrow, none)
    ["tonight", ..] => (1, :today, "night")
    ["last", "night", ..] => (2, :yesterday, "night")
    ["this", second, ..] if is_part_of_this_day(second) => (2, :today, second)
    else => return none
  }

  occasion = Occasion { name: long_date(date_of(day, hearing)), note: note_on(day) }
  if part is some(given) {
    return Phrase { size, occasions: [in_part(occasion, given)] }
  }

  with_part_of_day(Phrase { size, occasions: [occasion] }, words)
}

fn month_and_year(date: Date) -> Text { "{month_name(date.month)} {date.year}" }

fn period(step: Step, unit: Str, hearing: HearingDate) -> Occasion? {
  relative = "{unit} {relation(step)} the hearing"
  name = match unit {
    "week" => "the week beginning {long_date(counted_from(hearing, 7 * step).monday())}"
    "month" => month_and_year(try hearing.plus_months(step))
    "year" => "{hearing.year + step}"
    "weekend" | "spring" | "summer" | "autumn" | "winter" if step != 0 => "the {relative}"
    else => return none
  }

  Occasion {
    preposition: if unit == "weekend" { "at" } else { "in" },
    name,
    note: "The {relative}",
  }
}

fn days_away(days: Int, meaning: Meaning, hearing: HearingDate) -> Occasion {
  note =
    "{days.abs().with_noun("day", "days")} {if days < 0 { "before" } else { "after" }} the hearing"
  Occasion { meaning, name: date_with_weekday(counted_from(hearing, days)), note }
}

// On a Wednesday, "last Monday" may be two days back or nine, but "last Friday" is plain.
fn weekdays(step: Step, weekday: Weekday, hearing: HearingDate) -> List<Occasion> {
  (back, ahead) = (-days_since(weekday, hearing), days_until(weekday, hearing))
  if step == 0 {
    return [days_away(back, :past, hearing), days_away(ahead, :future, hearing)]
  }

  days = if step < 0 { back } else { ahead }
  nearest = days_away(days, if step < 0 { :past } else { :future }, hearing)
  is_in_hearing_week = 1 <= hearing.weekday() + days <= 7
  if is_in_hearing_week {
    [nearest, days_away(days + 7 * step, :further, hearing)]
  } else {
    [nearest]
  }
}

// In the same way, "last January" is doubtful in March, but "last June" isn't.
fn months(step: Step, month: time.Month, hearing: HearingDate) -> List<Occasion> {
  is_in_hearing_year = step * (month - hearing.month) > 0
  years: List<(Meaning, Int)> = if step == 0 {
    [(:present, 0)]
  } else if is_in_hearing_year {
    [(:present, 0), (:further, step)]
  } else {
    [(:further, step)]
  }

  years.map(((meaning, offset)) => {
    note = "In the year {relation(offset)} the hearing"
    Occasion {
      meaning,
      preposition: "in",
      name: "{month_name(month)} {hearing.year + offset}",
      note,
    }
  })
}

pub fn weekday_of(word: Str) -> Weekday? {
  claim if days_after_hearing(word) is not none { result is none }

  Weekday.of(1 + (try weekday_names.find_where(name => name.lower_ascii() == word)))
}

fn month_of(word: Str) -> time.Month? {
  claim if days_after_hearing(word) is not none { result is none }

  time.Month.of(1 + (try time.month_names.find_where(name => name.lower_ascii() == word)))
}

// Reads the phrase at the start of these words, which are in lower case.
pub fn phrase_at(words: [Str], hearing: HearingDate) -> Phrase? {
  claim if result is some(phrase) { hides_no_day(phrase, words) }
  claim if words.size > 0 and days_after_hearing(words[0]) is some(days) {
    result is some(phrase) and names_date(phrase, date_in_words(hearing, days))
  }

  if named_day(words, hearing) is some(phrase) { return phrase }
  if weekday_of(try words.first()) is some(weekday) {
    return with_part_of_day(Phrase { size: 1, occasions: weekdays(0, weekday, hearing) }, words)
  }

  [first, second, ..] = words else return none
  step = try step_of(first)
  if weekday_of(second) is some(weekday) {
    return with_part_of_day(Phrase { size: 2, occasions: weekdays(step, weekday, hearing) }, words)
  }

  if month_of(second) is some(month) {
    return Phrase { size: 2, occasions: months(step, month, hearing) }
  }

  Phrase { size: 2, occasions: [try period(step, second, hearing)] }
}
