fn yesterday(hearing: Str) -> Text {
  date = Date.parse(hearing) else panic("not a date")
  date_with_weekday(date_of(:yesterday, date))
}

test "yesterday crosses the ends of months and years" {
  expect yesterday("2027-03-03") == "Tuesday 2 March 2027"
  expect yesterday("2027-03-01") == "Sunday 28 February 2027"
  expect yesterday("2028-03-01") == "Tuesday 29 February 2028"
  expect yesterday("2100-03-01") == "Sunday 28 February 2100"
  expect yesterday("2027-01-01") == "Thursday 31 December 2026"
}

test "the hearing's own weekday is a whole week away" {
  wednesday = Date { year: 2027, month: 3, day: 3 }
  expect (days_since(3, wednesday), days_until(3, wednesday)) == (7, 7)
  expect (days_since(5, wednesday), days_until(5, wednesday)) == (5, 2)
}
