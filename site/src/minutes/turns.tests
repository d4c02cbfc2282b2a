import ../reporting/helpers { hearing_of }

fn names_of(turns: [Turn], speaker: Str = "Ms Okafor") -> List<Text> {
  speakers_of(turns, Hearing { ..hearing_of(), speaker }).map(who => match who {
    :witness => "witness"
    :other(name) => name
  })
}

fn tagged(tags: [Str]) -> List<Turn> { tags.map(tag => Turn { tag }) }

test "'A', 'THE WITNESS' and the Speaker's name are the witness" {
  turns = tagged(["A.", "A:", "THE WITNESS:", "MS OKAFOR:", "MS. OKAFOR:", "MR OKAFOR:"])
  expect names_of(turns, speaker: each("Ms Okafor", " ms. okafor "))
    == ["witness", "witness", "witness", "witness", "witness", "MR OKAFOR"]
  expect names_of(turns, speaker: "")
    == ["witness", "witness", "witness", "MS OKAFOR", "MS OKAFOR", "MR OKAFOR"]
}

test "'Q' is the last person named, other than the witness and the Chair" {
  turns =
    tagged(["THE CHAIR:", "Q.", "MR HALE:", "Q:", "MS ROE:", "MS OKAFOR:", "THE CHAIR:", "Q."])
  expect names_of(turns)
    == ["THE CHAIR", "COUNSEL", "MR HALE", "MR HALE", "MS ROE", "witness", "THE CHAIR", "MS ROE"]
}

test "a turn that's given away changes no other" {
  var turns = tagged(["MS ROE:", "Q.", "Q.", "A."])
  turns[0].given_to = :witness
  turns[1].given_to = :other("MR HALE")
  expect names_of(turns) == ["witness", "MR HALE", "MS ROE", "witness"]
  expect names_of(turns, speaker: "Mr Hale") == ["witness", "witness", "MS ROE", "witness"]
}
