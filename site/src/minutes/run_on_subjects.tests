// Questions with a clause that nothing announces, as in "Was the door you used locked?".
import ./cases { asked, paragraphs, unticked }

test "a question is quoted if its subject runs on into a clause" {
  question = each(
    "Who was the person you reported to?",
    "Who was the person he reported to?",
    "When was the last time you checked it?",
    "Was the training you received adequate?",
    "Did the nurse you called come?",
    "Was the door you used locked?",
    "What was the first thing you did?",
    "Was the letter sent to the man you called returned?",
    "Has the letter sent to the man you called arrived?",
    "Was the fire door you had locked?",
    "Who did the man you reported to criticise?",
    "Was the door you in my view used locked?",
    "Has the formal written warning you received expired?",
    "Whose was the letter you sent?",
    "Who was it you saw?",
    "Was the fire door you used in the corridor?",
  )

  expect asked(question) == "Counsel asked: “{question}”"
  expect paragraphs(unticked(question)) == ["Ms Okafor asked: “{question}”"]
}

test "a question whose clause comes later is reported" {
  expect asked("Is this the statement you made?")
    == "Counsel asked whether that was the statement Ms Okafor had made."
  expect asked("Was that the last time you saw him?")
    == "Counsel asked whether that had been the last time Ms Okafor had seen him."
  expect asked("Was the door locked when you left?")
    == "Counsel asked whether the door had been locked when Ms Okafor had left."
}

fn picked(choices: [Str], pick: u8) -> Str { choices[Int(pick) % choices.size] }

const pronouns = ["you", "I", "he", "she", "we", "they", "you and Smith", "you never", "you two"]

const inner_verbs = [
  "used", "saw", "reported to", "had seen", "did", "have read", "sent him", "put there",
]

// Many of these end with a word that could be taken for the question's own verb.
const heads = [
  "the door",
  "the fire door",
  "the safety report",
  "the phone call",
  "the staff meeting",
  "the data set",
  "the two signed statements",
  "the letter from the review team",
  "the nurse on the ward",
  "this statement",
  "the second night",
  "anything",
  "anything else",
  "those",
  "Smith's note",
]

// Each "_" is the subject.
const shapes = [
  "Was _ locked?",
  "Wasn't _ helpful?",
  "Is _ a copy?",
  "Why was _ not checked?",
  "If so, was _ there?",
  "Who was _?",
  "When was _?",
  "Did _ mention it?",
  "Who did _ criticise?",
  "Will _ be published?",
  "Has _ arrived?",
  "Which of _ was lost?",
]

test "no question is reordered through a subject that has a clause in it" (pronoun: u8, verb: u8) {
  clause = "{picked(pronouns, pronoun)} {picked(inner_verbs, verb)}"
  for head in heads {
    for shape in shapes {
      question = shape.replace("_", "{head} {clause}")
      expect asked(question) == "Counsel asked: “{question}”"
    }
  }
}

test "a clause that comes after the subject leaves the question reported, whoever it opens with" {
  (spoken, minute) = each(
    ("Was that the only time _ left?", "whether that had been the only time _ had left"),
    ("Was Smith the person _ reported to?", "whether Smith had been the person _ had reported to"),
    ("Is that all _ did?", "whether that was all _ had done"),
    ("Was that something _ checked daily?", "whether that had been something _ had checked daily"),
    ("Are these notes _ made in May?", "whether those were notes _ had made in May"),
    (
      "Was the nurse angry _ left the ward?",
      "whether the nurse had been angry _ had left the ward",
    ),
    ("Was Smith told _ left the ward?", "whether Smith had been told _ had left the ward"),
    ("Was the key in the drawer _ opened?", "whether the key had been in the drawer _ had opened"),
    ("Was it locked the night _ left?", "whether it had been locked the night _ had left"),
    (
      "Was the nurse on duty on the night _ left the ward?",
      "whether the nurse had been on duty on the night _ had left the ward",
    ),
    ("Where was Smith the night _ left?", "where Smith had been the night _ had left"),
    (
      "When was the letter sent to the man _ called?",
      "when the letter had been sent to the man _ had called",
    ),
    (
      "Was the nurse aware of the concerns _ raised about safety?",
      "whether the nurse had been aware of the concerns _ had raised about safety",
    ),
    (
      "Did the board reply to the letter _ sent about care?",
      "whether the board had replied to the letter _ had sent about care",
    ),
    (
      "Was the fire drill the last time _ saw it?",
      "whether the fire drill had been the last time _ had seen it",
    ),
    ("Did the team say _ needed help?", "whether the team had said _ had needed help"),
    ("Did the nurse notice _ left work?", "whether the nurse had noticed _ had left work"),
    ("Did the team review cases _ handled?", "whether the team had reviewed cases _ had handled"),
    ("Has anyone suggested _ lied?", "whether anyone had suggested _ had lied"),
    ("Who did the work _ ordered?", "who had done the work _ had ordered"),
    ("Who had the keys _ lost?", "who had had the keys _ had lost"),
    ("Who wrote the letter _ received?", "who had written the letter _ had received"),
  )

  for (pronoun, written) in [("he", "he"), ("you", "Ms Okafor")] {
    expect asked(spoken.replace("_", pronoun)) == "Counsel asked {minute.replace("_", written)}."
  }
}

test "a time such as 'the night you left' isn't taken for what's asked of the subject" {
  time = each("the night", "the last time", "every time", "each time", "last time")
  for (subject, rest) in [("the door", "open"), ("the nurse", "on duty"), ("Smith", "there")] {
    question = "Was {subject} {rest} {time} he called?"
    expect [
      "Counsel asked: “{question}”",
      "Counsel asked whether {subject} had been {rest} {time} he had called.",
    ].has(asked(question))
  }
}
