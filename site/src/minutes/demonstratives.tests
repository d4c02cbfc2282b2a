// Questions whose subject is, or begins with, "this", "that", "these" or "those".
import ./cases { asked, heard, is_right_or_quoted, paragraphs, unticked }
import ./lines { lines_of, progress_of }

test "'that' is the whole subject before an article, a possessive or a pronoun" {
  (question, minute) = each(
    ("Is that your signature on page 4?", "whether that was Ms Okafor’s signature on page 4"),
    ("Is this your statement?", "whether that was Ms Okafor’s statement"),
    ("Is this the letter from the council?", "whether that was the letter from the council"),
    (
      "Are those your initials in the margin?",
      "whether those were Ms Okafor’s initials in the margin",
    ),
    ("Is that a fair summary?", "whether that was a fair summary"),
    ("Is that you in the photo?", "whether that was Ms Okafor in the photo"),
    ("Why was that a problem for you?", "why that had been a problem for Ms Okafor"),
    ("Isn't that your name at the top?", "whether that was not Ms Okafor’s name at the top"),
  )

  record = heard("Q. {question}")
  expect paragraphs(record) == ["Counsel asked {minute}."]
  expect progress_of(lines_of(record)).is_finished()
}

test "'Was that normal practice?' is reported rightly, or else quoted" {
  rest = each("normal practice", "standard procedure")
  expect is_right_or_quoted("Was that {rest}?", "whether that had been {rest}")
  expect is_right_or_quoted("When was that {rest}?", "when that had been {rest}")
}

test "'that' still keeps its own noun" {
  (subject, rest) = each(
    ("that door", "locked at night"),
    ("that", "normal"),
    ("that door", "open"),
    ("that gate", "locked"),
    ("that door", "a fire door"),
    ("that nurse", "on duty"),
    ("that nurse", "working"),
    ("that practice", "normal"),
    ("that new policy", "followed"),
    ("that decision", "hers"),
    ("that one", "broken"),
    ("that nurse's report", "accurate"),
    ("that Friday's meeting", "cancelled"),
  )

  expect asked("Was {subject} {rest}?") == "Counsel asked whether {subject} had been {rest}."
}

// Each opening is followed by what the minutes make of it.
const openings = [
  ("Is that", "whether that was"),
  ("Was this", "whether that had been"),
  ("Are these", "whether those were"),
  ("Weren't those", "whether those had not been"),
  ("Why is that", "why that was"),
  ("In what way was that", "in what way that had been"),
]

// Many of these hold a word that could be taken for what's asked, or for a verb.
const things = [
  "signature",
  "usual practice",
  "2 safety checks",
  "signed statement",
  "letter sent to the council",
  "name at the top",
  "record of the visits",
  "£4 million contract",
  "note that he made",
]

fn as_minuted(spoken: Str) -> Text {
  spoken.replace("your", "Ms Okafor’s").replace("he made", "he had made")
}

test "whatever an article or a possessive leads, all of it follows the verb" {
  lead = each("the", "a", "your", "his", "her", "their", "Smith's", "Dr Jo Rao’s", "counsel's")
  for (spoken, minute) in openings {
    for thing in things {
      question = "{spoken} {lead} {thing}?"
      expected = "asked {minute} {as_minuted("{lead} {thing}")}."
      expect asked(question) == "Counsel {expected}"
      if lead != "your" {
        expect paragraphs(unticked(question)) == ["Ms Okafor {expected}"]
      }
    }
  }
}

test "a pronoun follows the verb, with whatever comes after it" {
  (pronoun, written) = each(
    ("you", "Ms Okafor"),
    ("yours", "Ms Okafor’s"),
    ("him", "him"),
    ("them", "them"),
    ("hers", "hers"),
    ("it", "it"),
    ("someone", "someone"),
    ("one of them", "one of them"),
  )

  for (spoken, minute) in openings {
    for rest in ["", " in the photo", " standing by the door", " there", " or Smith"] {
      expect asked("{spoken} {pronoun}{rest}?") == "Counsel asked {minute} {written}{rest}."
    }
  }
}

test "a description with no article is never cut in two" {
  adjective = each("normal", "standard", "accepted", "good", "acceptable", "another", "very poor")
  for noun in ["practice", "procedure", "training", "operating procedure", "hospital policy"] {
    for rest in ["", " at the time", " for a nurse"] {
      for (spoken, minute) in openings {
        described = "{adjective} {noun}{rest}"
        expect is_right_or_quoted("{spoken} {described}?", "{minute} {described}")
      }
    }
  }
}

test "an adjective that's all that is asked is never taken into the subject" {
  adjective = each("normal", "usual", "standard", "acceptable", "very unusual", "safe")
  for rest in ["", " for him", " at the time"] {
    expect is_right_or_quoted(
      "Was that {adjective}{rest}?",
      "whether that had been {adjective}{rest}",
    )
  }
}

test "the other reasons to quote a question still hold" {
  question = each(
    "Is that your signature, and did you read it?",
    "Is that your signature or is it his?",
    "Is that your signature",
    "Who was that you spoke to?",
    "Is that the hearing tomorrow week?",
  )

  expect asked(question).ends_with(": “{question}”")
}
