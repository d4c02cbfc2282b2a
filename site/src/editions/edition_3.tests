import ../minutes/cases { paragraphs, unticked }
import ./reopening { reopened_from }

test "earlier work keeps its decisions where it's now taken for a transcript's fair copy" {
  var record = unticked(
    "Ms Okafor said that it was wet. She added that she knew.\n\n"
      + "Mr Hale said that we were late. It was dark. It was cold.\n\n(It rained.)"
  )

  record.answer(1, 0, :minuted)
  record.answer(2, 4, :body)
  record.put_back(4)
  var opened = reopened_from(2, record)
  opened.convert(4)
  expect paragraphs(opened) == [
    "Ms Okafor said that it was wet. She added that she knew.",
    "Ms Okafor said that Mr Hale had said that the Trust had been late. "
      + "She added that it had been dark. [Minutes?] It was cold.",
    "(Ms Okafor said that it had rained.)",
  ]
}
