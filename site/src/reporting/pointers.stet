// Words such as "this", "here" and "now" point from where the witness sits, and the reader of the
// minutes is somewhere else.
import ../reading/words { Word, term_at }
import ./doubts { Doubt, Reading }
import ./draft { Draft }

fn doubt_on_here(is_object: Bool) -> Doubt {
  hearing = if is_object { "the hearing" } else { "at the hearing" }
  readings: List<Reading> = [
    Reading { meaning: :at_hearing, text: hearing, note: "In the room" },
    Reading { meaning: :elsewhere, text: "there", note: "A place that’s being discussed" },
  ]

  Doubt { question: "Where is “here”?", readings }
}

fn doubt_on_now(is_object: Bool) -> Doubt {
  hearing = if is_object { "the time of the hearing" } else { "at the time of the hearing" }
  readings: List<Reading> = [
    Reading { meaning: :at_hearing, text: hearing, note: "As the witness speaks" },
    Reading { meaning: :elsewhere, text: "then", note: "A moment in the story" },
    Reading { meaning: :unchanged, text: "now", note: "It’s clear as it is" },
  ]

  Doubt { question: "When is “now”?", readings }
}

// A word that an earlier rule has taken, such as an opening "Now,", is passed over.
pub fn resolve_pointers(edit draft: Draft, words: [Word]) {
  note = "Seen from outside the hearing"
  for at, word in words {
    if draft.replacements.has(at) { continue }
    is_object = term_at(words, at - 1) is "by" | "until" | "from" | "before" | "to" | "for"
    match word.term {
      "this" => draft.replace(at, "that", :day, note)
      "these" => draft.replace(at, "those", :day, note)
      "here" => { draft.ask(words, at, doubt_on_here(is_object), :day) }
      "now" if term_at(words, at + 1) != "that" => {
        draft.ask(words, at, doubt_on_now(is_object), :day)
      }
      else => {}
    }
  }
}
