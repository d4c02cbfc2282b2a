// The apostrophe of a year such as '98 opens no quotation.
import ./cases { answered, heard, paragraphs }

test "the sentences after a year are converted" {
  expect answered("I joined in '98. I was not there yesterday. I kept the residents' notes.")
    == "Ms Okafor said that she had joined in '98. "
      + "She added that she had not been there on 2 March 2027. "
      + "She said that she had kept the residents' notes."
  expect answered("I worked there from '98 to '04. I left.")
    == "Ms Okafor said that she had worked there from '98 to '04. She added that she had left."
}

test "a year swallows no later turn" {
  expect paragraphs(
    heard("A. I started in '98. / Q. Whose were they? / A. They were the residents'.")
  )
    == [
      "Ms Okafor said that she had started in '98.",
      "Counsel asked whose they had been.",
      "Ms Okafor replied that they had been the residents'.",
    ]
}

test "a quotation may still open with a figure" {
  expect answered("He said '20 of us are leaving' and I left.")
    == "Ms Okafor said that he had said '20 of us are leaving' and she had left."
}
