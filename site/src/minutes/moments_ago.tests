// What happened "a moment ago" may have happened in the hearing, and isn't put before it.
import ./cases { answered, asked }

test "'a moment ago' is a moment earlier" {
  expect asked("You said a moment ago that you had left.")
    == "Counsel said that Ms Okafor had said a moment earlier that she had left."
  span = each("five minutes", "half an hour", "a little while")
  expect answered("I said that {span} ago.")
    == "Ms Okafor said that she had said that {span} earlier."
}

test "'three days ago' is still counted from the hearing" {
  expect answered("I left three days ago.")
    == "Ms Okafor said that she had left three days before the hearing (28 February 2027)."
}
