// Questions whose subject is, or begins with, "this", "that", "these" or "those".
import ./cases { asked, heard, is_right_or_quoted, paragraphs, unticked }
import ./lines { lines_of, progress_of }

test "'that' is the whole subject before an article, a possessive or a pronoun" {
  (question, minute) = each(
    ("Is that your signature on page 4?", "whether that was Ms Okafor’s signature on page 4"),
    ("Is this your statement?", "whether that was Ms Okafor’s statement"),
    ("Is this the letter from the council?", "whether that was the letter from the council"),
    (
      "Are those your initials in the margin?",
      "whether those were Ms Okafor’s initials in the margin",
    ),
    ("Is that a fair summary?", "whether that was a fair summary"),
    ("Is that you in the photo?", "whether that was Ms Okafor in the photo"),
    ("Why was that a problem for you?", "why that had been a problem for Ms Okafor"),
    ("Isn't that your name at the top?", "whether that was not Ms Okafor’s name at the top"),
  )

  record = heard("Q. {question}")
  expect paragraphs(record) == ["Counsel asked {minute}."]
  expect progress_of(lines_of(record)).is_finished()
}

test "'Was that normal practice?' is reported rightly, or else quoted" {
  rest = each("normal practice", "standard procedure")
  expect is_right_or_quoted("Was that {rest}?", "whether that had been {rest}")
}

test "'that' still keeps its own noun" {
  (subject, rest) = each(
    ("that door", "locked at night"),
    ("that", "normal"),
    ("that door", "open"),
    ("that gate", "locked"),
    ("that door", "a fire door"),
    ("that nurse", "on duty"),
    ("that nurse", "working"),
    ("that practice", "normal"),
    ("that new policy", "followed"),
    ("that decision", "hers"),
    ("that one", "broken"),
    ("that nurse's report", "accurate"),
    ("that Friday's meeting", "cancelled"),
  )

  expect asked("Was {subject} {rest}?") == "Counsel asked whether {subject} had been {rest}."
}
