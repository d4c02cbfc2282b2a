// Counts days from the hearing date, and writes them out. Nothing here reads the clock.
import time { Date, days_between }
import ./hearing { HearingDate }

pub type Offset = Int where -366 <= it <= 366

// Monday is 1.
pub type Weekday = Int where 1 <= it <= 7

pub const weekday_names = [
  "Monday", "Tuesday", "Wednesday", "Thursday", "Friday", "Saturday", "Sunday",
]

pub fn counted_from(hearing: HearingDate, days: Offset) -> Date {
  claim days_between(hearing, result) == days

  Date.from_day_number(hearing.day_number() + days)
}

pub type NamedDay = day_before_yesterday | yesterday | today | tomorrow | day_after_tomorrow

pub fn date_of(day: NamedDay, hearing: HearingDate) -> Date {
  claim if day == :day_before_yesterday { days_between(result, hearing) == 2 }
  claim if day == :yesterday { days_between(result, hearing) == 1 }
  claim if day == :today { days_between(result, hearing) == 0 }
  claim if day == :tomorrow { days_between(hearing, result) == 1 }
  claim if day == :day_after_tomorrow { days_between(hearing, result) == 2 }

  counted_from(hearing, Int(day) - Int(NamedDay.today))
}

// How far it is from the hearing back to the latest such day, which is never the hearing's own.
pub fn days_since(weekday: Weekday, hearing: HearingDate) -> Int {
  claim 1 <= result <= 7
  claim counted_from(hearing, -result).weekday() == weekday

  (hearing.weekday() - weekday + 6) % 7 + 1
}

pub fn days_until(weekday: Weekday, hearing: HearingDate) -> Int {
  claim 1 <= result <= 7
  claim counted_from(hearing, result).weekday() == weekday

  (weekday - hearing.weekday() + 6) % 7 + 1
}

pub fn month_name(month: time.Month) -> Str { time.month_names[month - 1] }

// As in "2 March 2027".
pub fn long_date(date: Date) -> Text { "{date.day} {month_name(date.month)} {date.year}" }

pub fn date_with_weekday(date: Date) -> Text {
  "{weekday_names[date.weekday() - 1]} {long_date(date)}"
}
