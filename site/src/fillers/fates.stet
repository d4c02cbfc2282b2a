// Decides what becomes of each filler, in two steps. The other files here answer its questions.
//
// 1. `how_heard` says what the rules hear in its place, so that it upsets no tense or date.
// 2. `fate_of` says whether the minute has it all the same, since it may show a correction.
//
// A sentence in which that could come out wrong is then quoted, as unclear.stet says.
import ../reading/fillers { Filler, fillers_in, places_of }
import ../reading/words { Word, first_spoken }
import ../reporting/filler_promises { keeps_evidence }
import ../reporting/frame { opening_of }
import ../reporting/questions { is_question }
import ../reporting/short_forms { with_short_forms_settled }
import ./commas { runs_straight_on }
import ./misreadings { may_be_meant_at_end, may_be_meant_at_start, may_be_misread_across }
import ./removal { Restored, without }
import ./safe_forms { is_safe_at_comma, is_safe_in_phrase }

pub const filler_note = "A filler is left out"

type HeardAs =
  | nothing  // "the, um, office" is heard as "the office"
  | comma    // "Yes, um, I did" is heard as "Yes, I did"
  | words    // "5, er, 10" is heard as it was spoken

pub type Fate =
  | left_out   // The minute has just what the rules heard.
  | restored   // The rules didn't hear it, but the minute has it as spoken, with both its commas.
  | converted  // The rules heard it, and treat it as any other words. So "you know" is a menu.

// Several fillers in a row, which share one fate. `places` has their words and their commas.
data Run { filler: Filler, places: List<Int>, is_opening: Bool, heard_as: HeardAs = :nothing }

// A run in mid-sentence. The heard words from `start` up to `end` are in its place, and `unheard`
// has the rest of it, with its commas. A run at either end is never restored, so it's no pause.
pub data Pause { start: Int, end: Int, unheard: List<Word>, fate: Fate }

// `rest` is the sentence with this run closed up.
fn how_heard(run: Run, spoken: [Word], rest: [Word]) -> HeardAs {
  Filler { start, end } = run.filler
  fillers = spoken[start..end]
  at = rest.find_where(word => word.at >= end) else rest.size
  if run.is_opening {
    return if may_be_meant_at_start(fillers, rest[at..]) { :words } else { :nothing }
  }

  if spoken[end].text != "," or at == 0 or at == rest.size {
    return if may_be_meant_at_end(fillers, rest[..at]) { :words } else { :nothing }
  }

  if may_be_misread_across(rest, at) { return :words }
  if runs_straight_on(rest, at) { :nothing } else { :comma }
}

// The sentence proper begins at the heard word `first`, and the pause ends just before `end`.
fn fate_of(heard_as: HeardAs, heard: [Word], first: Int, end: Int) -> Fate {
  match heard_as {
    :words => :converted
    // One that follows an opening "Well," or "So," is as good as at the start.
    _ if end == first => :left_out
    :nothing if is_safe_in_phrase(heard, end) => :left_out
    :comma if is_safe_at_comma(heard, first, end) => :left_out
    else => :restored
  }
}

fn first_of(words: [Word]) -> Int { first_spoken(words.map(word => word.kind)) }

fn has_comma(words: [Word]) -> Bool { words.any(word => word.text == ",") }

pub fn fillers_of(words: [Word]) -> List<Filler> {
  if not has_comma(words) { return [] }
  fillers_in(words.map(word => word.text), first_of(words))
}

fn is_all_fillers(words: [Word], fillers: [Filler]) -> Bool {
  words.count(word => word.kind != :mark and word.text.lower_ascii() != "well")
    == fillers.sum(filler => filler.end - filler.start)
}

// "Sort of" and "kind of" are hedges, which always survive.
fn runs_in(words: [Word]) -> List<Run> {
  if not has_comma(words) { return [] }
  (texts, first) = (words.map(word => word.text), first_of(words))
  fillers = fillers_in(texts, first)
  var runs = List<Filler>()
  if fillers.is_empty() or is_all_fillers(words, fillers) { return [] }
  for filler in fillers {
    if words[filler.start].is_protected() { continue }
    if edit runs.last() is some(run) and run.end + 1 == filler.start {
      run.end = filler.end
    } else {
      runs.push(filler)
    }
  }

  runs.map(it => Run { filler: it, places: places_of(it, texts), is_opening: it.start == first })
}

// The places of its words and commas that the rules don't hear. A comma that they do is its first.
fn Run.unheard(self) -> [Int] {
  match @heard_as {
    :nothing => @places
    :comma => @places[1..]
    :words => []
  }
}

// Says how each run is heard, and returns the words that are left. Each is judged with the later
// ones closed up, and the earlier ones as they were settled.
fn settle_runs(edit runs: List<Run>, spoken: [Word]) -> List<Word> {
  var unheard = Set.of(runs.flat_map(run => run.places))
  for edit run in runs {
    run.heard_as = how_heard(run, spoken, without(spoken, unheard))
    for at in run.places {
      if not run.unheard().has(at) { _ = unheard.swap_remove(at) }
    }
  }

  without(spoken, unheard)
}

fn pauses_in(runs: [Run], spoken: [Word], heard: [Word]) -> List<Pause> {
  first = opening_of(heard).first
  runs.filter_map(run => {
    start = heard.partition_point(word => word.at < run.filler.start - 1)
    end = heard.partition_point(word => word.at <= run.filler.end)
    is_at_edge = run.is_opening or spoken[run.filler.end].text != ","
    if is_at_edge or start == 0 or end == heard.size { return none }
    unheard = run.unheard().map(at => spoken[at])
    Pause { start, end, unheard, fate: fate_of(run.heard_as, heard, first, end) }
  })
}

// Returns the words that the rules hear, and the pauses among them.
pub fn hear(spoken: [Word]) -> (List<Word>, List<Pause>) {
  claim keeps_evidence(result.0, spoken) and is_question(result.0) == is_question(spoken)

  var runs = runs_in(spoken)
  if runs.is_empty() { return (with_short_forms_settled(spoken), []) }
  var kept = settle_runs(edit runs, spoken)

  // Only a question mark at the very end makes a question, so "Was it?, um." mustn't become one.
  if is_question(kept) != is_question(spoken) {
    kept = spoken.list()
    for edit run in runs { run.heard_as = :words }
  }

  heard = with_short_forms_settled(kept)
  pauses = pauses_in(runs, spoken, heard)
  (heard, pauses)
}

pub fn restored_in(pauses: [Pause], heard: [Word]) -> Restored {
  Map.of(
    pauses.filter(pause => pause.fate == :restored),
    pause => (heard[pause.end - 1].at, pause.unheard),
  )
}
