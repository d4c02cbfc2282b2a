// These count by their own arithmetic and their own lists, so that a slip in the rules can't be
// repeated here.
import ./context { Context }
import ./hearing { Hearing }
import ./helpers { hearing_of }
import ./report { report }

const calendar_months = [
  "January", "February", "March", "April", "May", "June", "July", "August", "September", "October",
  "November", "December",
]

const calendar_days = ["Monday", "Tuesday", "Wednesday", "Thursday", "Friday", "Saturday", "Sunday"]

// What follows "she had rung" in the minute of "I rang …". A menu gives each of its readings.
fn rung(phrase: Str, date: HearingDate) -> List<Text> {
  minute = report("I rang {phrase}.", Context { hearing: Hearing { ..hearing_of(), date } })
  if minute.pieces.first_where(piece => piece.is_open())?.choice is some(choice) {
    return choice.doubt.readings.map(reading => reading.text)
  }

  [minute.text.trim_prefix("Ms Okafor said that she had rung ").trim_suffix(".")]
}

fn moved(date: Date, days: Int) -> Date { date.plus_days(days) else panic("no such day") }

fn spelled(date: Date) -> Text { "{date.day} {calendar_months[date.month - 1]} {date.year}" }

// Goes a day at a time, beginning one step from `start`.
fn first_day(start: Date, step: Int, is_wanted: fn(Date) -> Bool) -> Date {
  var day = moved(start, step)
  while not is_wanted(day) { day = moved(day, step) }
  day
}

fn in_month_of(day: Date) -> Text { "in {calendar_months[day.month - 1]} {day.year}" }

fn counts_periods(hearing: HearingDate) {
  for (word, step) in [("last", -1), ("this", 0), ("next", 1)] {
    month = first_day(hearing, step, day => step == 0 or day.month != hearing.month)
    expect rung("{word} month", hearing) == [in_month_of(month)]
    year = first_day(hearing, step, day => step == 0 or day.year != hearing.year)
    expect rung("{word} year", hearing) == ["in {year.year}"]
    monday = first_day(moved(hearing, 7 * step + 1), -1, day => day.weekday() == 1)
    expect rung("{word} week", hearing) == ["in the week beginning {spelled(monday)}"]
  }
}

test "'last month' crosses the end of a year" {
  expect rung("last month", Date { year: 2027, month: 1, day: 6 }) == ["in December 2026"]
  expect rung("next month", Date { year: 2026, month: 12, day: 31 }) == ["in January 2027"]
}

test "weeks, months and years are counted from each day of a leap year" {
  counts_periods(moved(Date { year: 2028, month: 1, day: 1 }, each(0..366)))
}

test "weeks, months and years are counted from any hearing date" (hearing: HearingDate) {
  counts_periods(hearing)
}

test "a month's name is the nearest such month, or a year further if that's in the hearing's" {
  hearing: HearingDate = Date { year: 2027, month: each(1..=12), day: 15 }
  for index, name in calendar_months {
    expect rung("this {name}", hearing) == ["in {name} 2027"]
    for (word, step) in [("last", -1), ("next", 1)] {
      other_month = first_day(hearing, step, day => day.month != hearing.month)
      nearest = first_day(other_month, step, day => day.month == index + 1)
      var expected: List<Text> = [in_month_of(nearest)]
      if nearest.year == 2027 { expected.push("in {name} {2027 + step}") }
      expect rung("{word} {name}", hearing) == expected
    }
  }
}

test "a weekday is the nearest such day, or a week further if that's in the hearing's" {
  monday = Date { year: 2026, month: 12, day: 28 }
  hearing: HearingDate = moved(monday, each(0..7))
  for index, name in calendar_days {
    for (word, step) in [("last", -1), ("next", 1)] {
      nearest = first_day(hearing, step, day => day.weekday() == index + 1)
      var days: List<Date> = [nearest]
      if monday <= nearest <= moved(monday, 6) { days.push(moved(nearest, 7 * step)) }
      expect rung("{word} {name}", hearing) == days.map(day => "on {name} {spelled(day)}")
    }
  }
}

test "'six days ago' is six days before the hearing" {
  expect rung("six days ago", hearing_of().date)
    == ["six days before the hearing (25 February 2027)"]
}

test "'ago' is counted from any hearing date, in words or in figures" (hearing: HearingDate) {
  for (count, days) in [
    ("one", 1), ("two", 2), ("three", 3), ("four", 4), ("five", 5), ("six", 6), ("seven", 7),
    ("eight", 8), ("nine", 9), ("ten", 10), ("1", 1), ("10", 10), ("31", 31), ("365", 365),
  ] {
    span = "{count} {if days == 1 { "day" } else { "days" }}"
    expect rung("{span} ago", hearing)
      == ["{span} before the hearing ({spelled(moved(hearing, -days))})"]
  }
}
