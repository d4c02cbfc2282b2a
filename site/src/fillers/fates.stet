// Takes a sentence's fillers out, so that the rules read it as if they hadn't been spoken.
// staying_fillers.stet puts back those that the minute has to keep.
import ../reading/fillers { Filler, fillers_in, places_of }
import ../reading/words { Word, first_spoken }
import ../reporting/filler_promises { is_evidence, keeps_evidence }
import ../reporting/questions { is_question }
import ./commas { runs_straight_on }
import ./misreadings { is_needed_at_end, is_needed_at_pause, is_needed_at_start }

pub const filler_note = "A filler is left out"

fn first_of(words: [Word]) -> Int { first_spoken(words.map(word => word.kind)) }

pub fn fillers_of(words: [Word]) -> List<Filler> {
  if not words.any(word => word.text == ",") { return [] }
  fillers_in(words.map(word => word.text), first_of(words))
}

fn is_all_fillers(words: [Word], fillers: [Filler]) -> Bool {
  words.count(word => word.kind != :mark and word.text.lower_ascii() != "well")
    == fillers.sum(filler => filler.end - filler.start)
}

// Several in a row go as one. "Sort of" and "kind of" are hedges, which always survive.
fn runs_in(words: [Word]) -> List<Filler> {
  fillers = fillers_of(words)
  var runs = List<Filler>()
  if fillers.is_empty() or is_all_fillers(words, fillers) { return runs }
  for filler in fillers {
    if words[filler.start].is_protected() { continue }
    if edit runs.last() is some(run) and run.end + 1 == filler.start {
      run.end = filler.end
    } else {
      runs.push(filler)
    }
  }

  runs
}

fn may_go(word: Word) -> Bool {
  claim result == not is_evidence(word)

  word.kind is :plain | :mark
    and word.text.lower_ascii() is "," | "um" | "er" | "erm" | "uh" | "you" | "know" | "i" | "mean"
}

// Whatever is proposed, no other word goes. Each keeps its `at`, and so the clerk's decisions.
fn without(words: [Word], left_out: Set<Int>) -> List<Word> {
  claim keeps_evidence(result, words)

  var kept = List<Word>(), is_spaced: Bool? = none
  for at, word in words {
    invariant keeps_evidence(kept, words[..at])

    if left_out.has(at) and may_go(word) {
      is_spaced = is_spaced else (word.is_spaced or word.kind == :mark)
      continue
    }

    has_space = if word.kind == :mark { none } else { is_spaced }
    kept.push(Word { ..word, order: kept.size, is_spaced: has_space else word.is_spaced })
    is_spaced = none
  }

  kept
}

// The places of the fillers that can go, and of the commas that go with them.
fn places_left_out(words: [Word]) -> Set<Int> {
  runs = runs_in(words)
  if runs.is_empty() { return Set() }
  texts = words.map(word => word.text)
  var left_out = Set.of(runs.flat_map(run => places_of(run, texts)))

  // Each pause is judged with the later ones closed up, and the earlier ones as they were settled.
  for run in runs {
    rest = without(words, left_out)
    at = rest.find_where(word => word.at >= run.end) else rest.size
    is_opening = run.start == first_of(words)
    is_pause = not is_opening and words[run.end].text == "," and 0 < at < rest.size
    is_needed = if is_opening {
      is_needed_at_start(words[run.start..run.end], rest[at..])
    } else if is_pause {
      is_needed_at_pause(rest, at)
    } else {
      is_needed_at_end(words[run.start..run.end], rest[..at])
    }

    if is_needed {
      for place in places_of(run, texts) { _ = left_out.swap_remove(place) }
    } else if is_pause and not runs_straight_on(rest, at) {
      _ = left_out.swap_remove(run.start - 1)
    }
  }

  left_out
}

pub fn without_fillers(words: [Word]) -> List<Word> {
  claim keeps_evidence(result, words) and is_question(result) == is_question(words)

  // Only a question mark at the very end makes a question, so "Was it?, um." mustn't become one.
  kept = without(words, places_left_out(words))
  if is_question(kept) == is_question(words) { kept } else { words.list() }
}

// A run of fillers in mid-sentence. The rules read the words from `start` up to `end` in its place,
// which are none, a comma or the whole run. `unread` has the rest of it, with its commas.
pub data Pause { start: Int, end: Int, unread: List<Word> }

// `heard` is what's left of `words` once their fillers have been taken out.
pub fn pauses_in(words: [Word], heard: [Word]) -> List<Pause> {
  first = first_of(words)
  runs_in(words).filter_map(run => {
    start = heard.partition_point(word => word.at < run.start - 1)
    end = heard.partition_point(word => word.at <= run.end)
    if run.start == first or words[run.end].text != "," or start == 0 or end == heard.size {
      return none
    }

    Pause { start, end, unread: words[run.start - 1 + end - start..=run.end].list() }
  })
}
