// Says whose each turn of a transcript is. That's worked out afresh, since it depends on the
// Speaker's name.
import json { Json }
import ../reading/tags { name_in }
import ../reporting/hearing { Hearing, letters_of }
import ../reporting/people { Who }

pub data Turn { tag: Text, given_to: Who? = none }
pub Turn is Json

pub fn Turn.is_question(self) -> Bool { name_in(@tag) == "Q" }

fn who_is(name: Str, hearing: Hearing) -> Who {
  is_witness = name is "A" | "THE WITNESS" or letters_of(name) == letters_of(hearing.speaker)
  if is_witness { :witness } else { :other(name) }
}

// A "Q" names nobody.
pub fn Turn.named(self, hearing: Hearing) -> Who? {
  if @is_question() { none } else { who_is(name_in(@tag), hearing) }
}

// Who asks the next "Q" after these turns.
spec fn questioner_after(turns: [Turn], hearing: Hearing) -> Who {
  last = turns.last() else return :other("COUNSEL")
  match last.named(hearing) {
    some(:other(name)) if name != "THE CHAIR" => :other(name)
    else => questioner_after(turns[..turns.size - 1], hearing)
  }
}

// Whose each turn is by the tags alone.
pub fn tagged_speakers(turns: [Turn], hearing: Hearing) -> List<Who> {
  claim result.size == turns.size
  claim every index, turn in turns {
    result[index] == (turn.named(hearing) else questioner_after(turns[..index], hearing))
  }

  // A question is never put in the mouth of the witness or the Chair.
  claim every index, turn in turns {
    if turn.is_question() { result[index] is :other(name) and name != "THE CHAIR" }
  }

  var speakers = List<Who>(), questioner = Who.other("COUNSEL")
  for index, turn in turns {
    invariant speakers.size == index and questioner == questioner_after(turns[..index], hearing)

    speaker = turn.named(hearing) else questioner
    if speaker is :other(name) and name != "THE CHAIR" { questioner = speaker }
    speakers.push(speaker)
  }

  speakers
}

// The person that it was given to may since have been made the Speaker.
pub fn Turn.chosen(self, hearing: Hearing) -> Who? {
  match try @given_to {
    :other(name) => who_is(name, hearing)
    :witness => Who.witness
  }
}

pub spec fn speaker_of(turns: [Turn], turn: Int, hearing: Hearing) -> Who {
  turns[turn].chosen(hearing)
    else turns[turn].named(hearing)
    else questioner_after(turns[..turn], hearing)
}

pub fn speakers_of(turns: [Turn], hearing: Hearing) -> List<Who> {
  claim result.size == turns.size
  claim every turn in 0..turns.size { result[turn] == speaker_of(turns, turn, hearing) }

  var speakers = tagged_speakers(turns, hearing)
  for index, turn in turns {
    if turn.chosen(hearing) is some(who) { speakers[index] = who }
  }

  speakers
}
