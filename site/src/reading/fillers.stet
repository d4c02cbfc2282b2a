// Finds the fillers that are set off from their sentence, as "um" and "you know" are in "Um, it
// was, you know, late".

// The words from `start` up to `end`, with neither of their commas.
pub data Filler { start: Int, end: Int }

// In mid-sentence, "Um" and "ERM" may be names, and "I mean" corrects what came before.
fn filler_size(texts: [Text], at: Int, is_opening: Bool) -> Int? {
  (text, next) = (texts[at].lower_ascii(), (texts.get(at + 1) else "").lower_ascii())
  match (text[..], next[..]) {
    ("um" | "er" | "erm" | "uh", _) if text == texts[at] or (is_opening and texts[at] != "ER") => 1
    ("you", "know") | ("sort" | "kind", "of") => 2
    ("i", "mean") if is_opening => 2
    else => none
  }
}

// `texts` are a sentence's words and marks, and its first word is at `first`.
pub fn fillers_in(texts: [Text], first: Int) -> List<Filler> {
  var fillers = List<Filler>(), opening_end = first
  for start in first..texts.size {
    if start > first and texts[start - 1] != "," { continue }
    is_opening = start == opening_end
    if is_opening and texts[start].equals_no_case_ascii("well") { opening_end += 2 }
    end = start + (filler_size(texts, start, is_opening) else continue)
    if texts[min(end, texts.size)..] is not [",", ..] | ["."] | [".", ")"] { continue }
    fillers.push(Filler { start, end })
    if is_opening { opening_end = end + 1 }
  }

  fillers
}

// The places of its words, and of the commas on either side.
pub fn places_of(filler: Filler, texts: [Text]) -> List<Int> {
  start = if texts.get(filler.start - 1) == "," { filler.start - 1 } else { filler.start }
  end = if texts[filler.end] == "," { filler.end + 1 } else { filler.end }
  List.filled_by(end - start, index => start + index)
}
