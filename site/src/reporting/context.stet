import json { Json }
import ./corrections { Correction }
import ./draft { Answers }
import ./hearing { Hearing }
import ./people { Exchange }

// The last two are the clerk's own choice, where `converted` leaves it to the page.
pub type Stage = waiting | converted | quoted | reported
pub Stage is Json

// What a sentence's minute depends on, apart from the sentence itself.
pub data Context {
  // Its speaker is whoever's turn it is.
  hearing: Hearing,
  // There's none unless the testimony is a transcript.
  exchange: Exchange? = none,
  // Whether it's the witness's first sentence after someone else's turn.
  is_reply: Bool = false,
  opens_turn: Bool = false,
  ends_turn: Bool = false,
  opens_line: Bool = true,
  place_in_paragraph: Int = 0,
  // Whether an earlier sentence of its paragraph is plainly minutes already.
  follows_minutes: Bool = false,
  // Whether its paragraph, and whether any, may be a note or someone else's minutes, pasted back.
  is_others_minutes: Bool = false,
  has_others_minutes: Bool = false,
  // Words that are known to be names from the rest of the testimony.
  names: Set<Text> = Set(),
  answers: Answers = Map(),
  corrections: List<Correction> = [],
  stage: Stage = :converted,
}

pub fn Context.is_witness(self) -> Bool { @exchange?.speaker.who is not some(:other(_)) }
