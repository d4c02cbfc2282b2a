// What happened "a moment ago" may have happened in the hearing, and isn't put before it.
import ./cases { answered, asked }

test "'a moment ago' is a moment earlier" {
  expect asked("You said a moment ago that you had left.")
    == "Counsel said that Ms Okafor had said a moment earlier that she had left."
  span = each("five minutes", "half an hour", "a little while")
  expect answered("I said that {span} ago.")
    == "Ms Okafor said that she had said that {span} earlier."
}

test "'three days ago' is still counted from the hearing" {
  expect answered("I left three days ago.")
    == "Ms Okafor said that she had left three days before the hearing (28 February 2027)."
}

// A unit's place is marked by "_".
const amounts = [
  "one _", "2 _s", "ten _s", "a few _s", "about 20 _s", "two or three _s", "a couple of _s", "_s",
  "some _s", "one _ or two", "one _ or so", "ten _s or more", "one _ and a half", "half of one _",
  "two _s and a bit", "a few, um, _s", "two _s, er,",
]

const frames = [
  "I said it _.",
  "I said _ that I left.",
  "I said it _ on oath.",
  "Only _ I said it.",
]

fn minutes_with(unit: Str, amount: Str) -> List<Text> {
  frames.map(frame => answered(frame.replace("_", amount.replace("_", unit) + " ago")))
}

test "no span of hours or less is counted from the hearing, however it's put" {
  unit = each("moment", "second", "sec", "minute", "min", "hour", "hr", "half-hour", "while")
  for minute in minutes_with(unit, each(amounts)) {
    expect minute.contains(" earlier") and not minute.contains("before")
  }
}

test "every longer span is" {
  for minute in minutes_with(each("day", "week", "month", "year", "shift"), each(amounts)) {
    expect minute.contains(" before the hearing") and not minute.contains("earlier")
  }
}

test "a day after a short span is dated by itself" {
  expect answered("I said it five minutes ago today.")
    == "Ms Okafor said that she had said it five minutes earlier on 3 March 2027."
  expect answered("I said it an hour ago this morning.")
    == "Ms Okafor said that she had said it an hour earlier on the morning of 3 March 2027."
}
