// A filler in mid-sentence stays unless it's known to be safe, and garbles no question.
import ./cases { answered, asked, is_right_or_quoted }

test "a filler that may part a denial, or mark a correction, stays with its commas" {
  (spoken, minute) = each(
    ("No, um, first aid was given.", "no, um, first aid had been given"),
    ("No, um, 999 call was made.", "no, um, 999 call had been made"),
    ("I gave him 5 mg, er, 10 mg.", "she had given him 5 mg, er, 10 mg"),
    ("It was before, er, after lunch.", "it had been before, er, after lunch"),
    ("I turned it on, er, off.", "she had turned it on, er, off"),
    (
      "I saw him yesterday, er, this morning.",
      "she had seen him on 2 March 2027, er, on the morning of 3 March 2027",
    ),
    ("No, um, I didn't.", "no, she had not"),
    ("I went to the, erm, office.", "she had gone to the office"),
  )

  expect answered(spoken) == "Ms Okafor said that {minute}."
}

test "a filler goes after a word that needs its noun, or inside a day, but not after a near miss" {
  (spoken, minute) = each(
    ("I took their, um, keys.", "she had taken their keys"),
    ("I took his, um, keys.", "she had taken his, um, keys"),
    ("I checked every, um, door.", "she had checked every, um, door"),
    ("I go tomorrow, um, evening.", "she went on the evening of 4 March 2027"),
  )

  expect answered(spoken) == "Ms Okafor said that {minute}."
}

test "a filler that stays upsets no tense or date, and raises no menu" {
  expect answered("I have never, er, always checked it since, you know, yesterday.")
    == "Ms Okafor said that she had never, er, always checked it since, you know, 2 March 2027."
}

test "a question that starts again is quoted" {
  question = each("Did you, er, didn't you lock it?", "Was he, er, she there?")
  expect asked(question) == "Counsel asked: “{question}”"
}

test "a pause doesn't garble a question" {
  (question, reported) = each(
    ("Which one did, um, you use?", "which one Ms Okafor had used"),
    ("Where on the ward, um, did you find him?", "where on the ward Ms Okafor had found him"),
    ("Do you accept you, um, got it wrong?", "whether Ms Okafor accepted she had got it wrong"),
  )

  expect is_right_or_quoted(question, reported)
}

const fillers = ["um", "er, erm", "uh, you know"]

// Each has a sentence, and words of which any could be taken back for another in its "_".
const slips = [
  ("I gave him _.", "5 mg|10 mg|two tablets|a tablet|the lot|nothing|half|some"),
  ("I gave him _ and left.", "5 mg|10 mg|the tablet|the syrup"),
  ("It was _ lunch.", "before|after|at|during|not|well after"),
  ("I turned it _.", "on|off|up|down|back on"),
  ("I saw him _.", "yesterday|this morning|last night|on Monday|at 9|twice|there|two days ago"),
  ("It was 9 _.", "am|pm|o'clock|at night"),
  ("I _ checked it.", "never|always|often|probably|had|have not"),
  ("I _ it.", "locked|unlocked|didn't lock|did lock|will lock|can't lock|can lock"),
  ("_ locked it.", "I|he|we|nobody|the nurse|Mr Smith|Mrs Smith|care staff|someone"),
  ("It was _ key.", "my|his|a|the|no|Smith's|that|one|their|Mr Smith's"),
  ("There were _ nurses.", "two|three|no|several|many|some|few"),
  ("The door _ locked.", "was|wasn't|is|had been|was never|may be"),
  ("He was _.", "asleep|awake|in bed|a patient|the porter|not there|drunk|upstairs"),
  ("I saw _ and the porter left.", "the nurse|the doctor|him|her|nobody"),
  ("I left _ he fell.", "when|before|after|because|and|but"),
  ("_, I left.", "yes|no|not really|maybe"),
  ("When _, I left.", "he fell|he died|I fell|it rang"),
  ("_.", "I did|I didn't|he did|it was shut|it was open"),
]

test "a witness who takes any words back for others keeps the filler that shows it" {
  (sentence, choices) = each(slips)
  filler = each(fillers)
  for slip in choices.split('|') {
    for mended in choices.split('|') {
      if slip == mended { continue }
      spoken = sentence.replace("_", "{slip}, {filler}, {mended}")
      expect (spoken, answered(spoken).contains(", {filler.cut(',').0}, ")) == (spoken, true)
    }
  }
}

test "a filler stays after a 'no' that could deny whatever follows" {
  opening = each("No", "Well, no", "I think no", "There was a fire but no")
  for denied in [
    "first aid", "999 call", "Covid test", "one", "other nurse", "such thing", "further check",
    "second dose", "last rite", "Trust policy", "IT check", "really bad fall", "signed form",
    "early warning", "night check", "more", "follow up", "in house test", "yes or no answer",
  ] {
    expect answered("{opening}, um, {denied} was given.").lower_ascii().contains("no, um, ")
  }
}

const questions = [
  "Which one did you use?",
  "Where on the ward did you find him?",
  "Why didn't you call a doctor?",
  "Do you accept you got it wrong?",
  "In which room did the nurse find him?",
  "Who locked it?",
  "Which of the notes did you keep?",
  "How many of them were on the ward?",
  "Was it 5 mg?",
  "What time did the night nurse leave?",
  "Is that your signature on page 4?",
  "What was he like?",
  "Was the fire door open at night?",
  "Have you ever seen the log he kept?",
  "Did Mr Smith see it?",
  "When you came, was the door locked?",
  "On the night, did you lock it?",
  "So, did you check it?",
  "When exactly did you see him last Friday?",
  "Was the door you used locked?",
  "Who was there?",
  "Did either of you call?",
  "Did you both see it?",
  "Didn't anyone check it?",
  "Whose key was it?",
  "Could the porter have left it open?",
  "What did you think he would do?",
  "Who did you tell?",
  "In which room did Smith rewire it?",
  "Is it right you joined in 2019?",
  "How long had he been lying there?",
  "Were there any staff?",
  "Did you lock it, or did Smith?",
  "Do you know who had the key?",
  "What sort of pump was it?",
]

fn words_in(minute: Str) -> Text { minute.replace(",", "") }

test "a question with a filler anywhere has the words that it has without, or is quoted" {
  (question, filler) = (each(questions), each("um", "you know"))
  plain = words_in(asked(question))
  for at, byte in question.bytes {
    if byte != ' ' { continue }
    spoken = "{question[..at].trim_suffix(",")}, {filler},{question[at..]}"
    minute = asked(spoken)
    if minute == "Counsel asked: “{spoken}”" { continue }
    expect (spoken, words_in(minute.replace(", {filler},", ""))) == (spoken, plain)
  }
}
