// The apostrophe of a year such as '98 opens no quotation.
import ./cases { answered, heard, paragraphs }

test "the sentences after a year are converted" {
  expect answered("I joined in '98. I was not there yesterday. I kept the residents' notes.")
    == "Ms Okafor said that she had joined in '98. "
      + "She added that she had not been there on 2 March 2027. "
      + "She said that she had kept the residents' notes."
  expect answered("I worked there from '98 to '04. I left.")
    == "Ms Okafor said that she had worked there from '98 to '04. She added that she had left."
}

test "a year swallows no later turn" {
  expect paragraphs(
    heard("A. I started in '98. / Q. Whose were they? / A. They were the residents'.")
  )
    == [
      "Ms Okafor said that she had started in '98.",
      "Counsel asked whose they had been.",
      "Ms Okafor replied that they had been the residents'.",
    ]
}

test "a quotation may still open with a figure" {
  expect answered("He said '20 of us are leaving' and I left.")
    == "Ms Okafor said that he had said '20 of us are leaving' and she had left."
}

const dated = [
  "I joined in _.",
  "It was _.",
  "I joined last June _.",
  "It was Jan. _.",
  "I left. _ was a bad year.",
  "_ was a bad year.",
  "I was there from _ to _.",
  "I said _, not 97.",
  "In _ the residents' notes were lost.",
  "I left in May _ and he stayed.",
  "It was _ when I left.",
  "I read the _ residents' survey.",
  "I came in _, _ and _.",
  "I joined (in _) as a nurse.",
  "I was there in _-99.",
  "He said _ was a bad year.",
  "Was it in _?",
  "I joined in _",
  "He said 'I joined in _ and left' to me.",
  "He said 'I joined in _' to me.",
  "In _ he said 'the boys' coats are wet'.",
]

const sequels = [
  "",
  " I left yesterday.",
  " I kept the residents' notes.",
  " They were the residents'.",
  " He said 'go' and I went.",
  " I was goin' home.",
  " I left in _.",
  " / Q. Whose were they? / A. They were the residents'.",
  " / Q. Did he say 'no'?",
]

test "a short year is minuted as the full year is, and keeps its own mark" {
  (testimony, mark) = (each(dated) + each(sequels), each("'", "‘", "’"))
  in_full = paragraphs(heard("A. {testimony.replace("_", "1998")}"))
  expect paragraphs(heard("A. {testimony.replace("_", "{mark}98")}"))
    == in_full.map(minute => minute.replace("1998", "{mark}98"))
}

test "whatever figure opens a quotation, it's untouched, and what follows is converted" {
  (open, close) = each(("'", "'"), ("‘", "’"))
  lead = each("He said ", "He told me, ", "It was marked ", "I filled in '97 and wrote ")
  for words in [
    "20",
    "20 of us are leaving",
    "20 are gone. I am late",
    "10 mg is what I gave",
    "24 hours",
    "15 minutes is all I have, boys",
    "20, maybe 30, are mine",
    "98 was my year",
    "10:30 is my time",
    "200 are mine",
    "12 of my patients",
    "20, I have the keys",
    "15 to go and I am on my rounds",
    "20 are mine, he said 'no' to me",
  ] {
    minute = answered("{lead}{open}{words}{close} and I left.")
    expect minute.ends_with("{open}{words}{close} and she had left.")
  }
}

test "a quotation that opens with a figure and is never closed runs on, as any other does" {
  expect answered("He said '20 of us are leaving. I left.")
    == "Ms Okafor said that he had said '20 of us are leaving. I left."
}
