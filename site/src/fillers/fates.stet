// Decides what becomes of each filler, in two steps. The other files here answer its questions.
//
// 1. `how_heard` says what the rules hear in its place, so that it upsets no tense or date.
// 2. `fate_of` says whether the minute has it all the same, since it may show a correction.
//
// A sentence in which that could come out wrong is then quoted, as unclear.stet says.
import ../reading/fillers { Filler, fillers_in, places_of }
import ../reading/words { Word, first_spoken }
import ../reporting/filler_promises { keeps_evidence }
import ../reporting/frame { opening_of }
import ../reporting/questions { is_question }
import ../reporting/short_forms { with_short_forms_settled }
import ./commas { runs_straight_on }
import ./misreadings { may_be_meant_at_end, may_be_meant_at_start, may_be_misread_across }
import ./removal { Restored, without }
import ./safe_forms { is_safe_at_comma, is_safe_in_phrase }

pub const filler_note = "A filler is left out"

type HeardAs =
  | nothing  // "the, um, office" is heard as "the office"
  | comma    // "Yes, um, I did" is heard as "Yes, I did"
  | words    // "5, er, 10" is heard as it was spoken

pub type Fate =
  | left_out   // The minute has just what the rules heard.
  | restored   // The rules didn't hear it, but the minute has it as spoken, with both its commas.
  | converted  // The rules heard it, and treat it as any other words. So "you know" is a menu.

// Several fillers in a row, which share one fate.
data Run { filler: Filler, heard_as: HeardAs }

// A run in mid-sentence. The heard words from `start` up to `end` are in its place, and `unheard`
// has the rest of it, with its commas. A run at either end is never restored, so it's no pause.
pub data Pause { start: Int, end: Int, unheard: List<Word>, fate: Fate }

// `rest` is the sentence with this run closed up.
fn how_heard(run: Filler, spoken: [Word], rest: [Word]) -> HeardAs {
  fillers = spoken[run.start..run.end]
  at = rest.find_where(word => word.at >= run.end) else rest.size
  if run.start == first_of(spoken) {
    return if may_be_meant_at_start(fillers, rest[at..]) { :words } else { :nothing }
  }

  if spoken[run.end].text != "," or at == 0 or at == rest.size {
    return if may_be_meant_at_end(fillers, rest[..at]) { :words } else { :nothing }
  }

  if may_be_misread_across(rest, at) { return :words }
  if runs_straight_on(rest, at) { :nothing } else { :comma }
}

// The pause ends just before the heard word at `end`.
fn fate_of(heard_as: HeardAs, heard: [Word], end: Int) -> Fate {
  first = opening_of(heard).first
  match heard_as {
    :words => :converted
    // One that follows an opening "Well," or "So," is as good as at the start.
    _ if end == first => :left_out
    :nothing if is_safe_in_phrase(heard, end) => :left_out
    :comma if is_safe_at_comma(heard, first, end) => :left_out
    else => :restored
  }
}

fn first_of(words: [Word]) -> Int { first_spoken(words.map(word => word.kind)) }

pub fn fillers_of(words: [Word]) -> List<Filler> {
  if not words.any(word => word.text == ",") { return [] }
  fillers_in(words.map(word => word.text), first_of(words))
}

fn is_all_fillers(words: [Word], fillers: [Filler]) -> Bool {
  words.count(word => word.kind != :mark and word.text.lower_ascii() != "well")
    == fillers.sum(filler => filler.end - filler.start)
}

// "Sort of" and "kind of" are hedges, which always survive.
fn runs_in(words: [Word]) -> List<Filler> {
  fillers = fillers_of(words)
  var runs = List<Filler>()
  if fillers.is_empty() or is_all_fillers(words, fillers) { return runs }
  for filler in fillers {
    if words[filler.start].is_protected() { continue }
    if edit runs.last() is some(run) and run.end + 1 == filler.start {
      run.end = filler.end
    } else {
      runs.push(filler)
    }
  }

  runs
}

// The places of its words and commas that the rules don't hear.
fn Run.unheard(self, texts: [Text]) -> List<Int> {
  match @heard_as {
    :nothing => places_of(@filler, texts)
    :comma => places_of(@filler, texts)[1..].list()
    :words => []
  }
}

fn unheard_in(runs: [Run], texts: [Text]) -> Set<Int> {
  Set.of(runs.flat_map(run => run.unheard(texts)))
}

// Each run is judged with the later ones closed up, and the earlier ones as they were settled.
fn settle_runs(edit runs: List<Run>, spoken: [Word], texts: [Text]) {
  for index in 0..runs.size {
    rest = without(spoken, unheard_in(runs, texts))
    runs[index].heard_as = how_heard(runs[index].filler, spoken, rest)
  }
}

fn pauses_in(runs: [Run], spoken: [Word], texts: [Text], heard: [Word]) -> List<Pause> {
  first = first_of(spoken)
  runs.filter_map(run => {
    start = heard.partition_point(word => word.at < run.filler.start - 1)
    end = heard.partition_point(word => word.at <= run.filler.end)
    is_at_edge = run.filler.start == first or texts[run.filler.end] != ","
    if is_at_edge or start == 0 or end == heard.size { return none }
    unheard = run.unheard(texts).map(at => spoken[at])
    Pause { start, end, unheard, fate: fate_of(run.heard_as, heard, end) }
  })
}

// Returns the words that the rules hear, and the pauses among them.
pub fn hear(spoken: [Word]) -> (List<Word>, List<Pause>) {
  claim keeps_evidence(result.0, spoken) and is_question(result.0) == is_question(spoken)

  var runs = runs_in(spoken).map(filler => Run { filler, heard_as: :nothing })
  if runs.is_empty() { return (with_short_forms_settled(spoken), []) }
  texts = spoken.map(word => word.text)
  settle_runs(edit runs, spoken, texts)
  var kept = without(spoken, unheard_in(runs, texts))

  // Only a question mark at the very end makes a question, so "Was it?, um." mustn't become one.
  if is_question(kept) != is_question(spoken) {
    kept = spoken.list()
    for edit run in runs { run.heard_as = :words }
  }

  heard = with_short_forms_settled(kept)
  pauses = pauses_in(runs, spoken, texts, heard)
  (heard, pauses)
}

pub fn restored_in(pauses: [Pause], heard: [Word]) -> Restored {
  Map.of(
    pauses.filter(pause => pause.fate == :restored),
    pause => (heard[pause.end - 1].at, pause.unheard),
  )
}
