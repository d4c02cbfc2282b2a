// "A week tomorrow" is most often a week after that day, and "a week last Friday" a week before it.
// But "I booked a week yesterday" is neither, so the clerk says which is meant.
import ../english/verbs
import ../reading/day_words { is_day_word, is_step }
import ../reading/kinds { word_set }
import ../reading/words { Word, term_at }
import ./doubts { Doubt, Reading }
import ./draft { Draft }
import ./occasions { weekday_of }

fn is_day(word: Str) -> Bool { is_day_word(word) or weekday_of(word) is not none }

// How many words, from a unit of time at `at`, lead up to a day that it may be counted from.
fn link_size(words: [Word], at: Int) -> Int? {
  if term_at(words, at).trim_suffix("s") is not "week" | "fortnight" | "month" | "year" {
    return none
  }

  if term_at(words, at - 1) != "a" and words.get(at - 1)?.kind != :number { return none }
  later = words[at + 1..min(at + 4, words.size)].map(word => word.text.lower_ascii())
  match later {
    [day, ..] if is_day(day) => 1
    [step, day, ..] if is_step(step) and weekday_of(day) is not none => 1
    ["on", day, ..] if weekday_of(day) is not none => 2
    ["ago", "on", day] if weekday_of(day) is not none => 3
    else => none
  }
}

// Whether the words before `at` are asked about, and so bring their own preposition.
pub fn follows_span(words: [Word], at: Int) -> Bool {
  any size in 1..=3 { link_size(words, at - size) == size }
}

fn doubt_on_span(unit: Str, is_ago: Bool) -> Doubt {
  var readings: List<Reading> = [
    Reading { meaning: :past, text: "{unit} before", note: "Counted back from that day" },
  ]

  if not is_ago {
    readings.push(Reading {
      meaning: :future,
      text: "{unit} after",
      note: "Counted on from that day",
    })
  }

  text = if is_ago { "{unit} before the hearing, on" } else { "{unit} on" }
  readings.push(Reading { meaning: :present, text, note: "That day itself" })
  Doubt { question: "Is this counted from the day that follows?", readings }
}

pub fn resolve_spans(edit draft: Draft, words: [Word]) {
  for at, word in words {
    size = link_size(words, at) else continue
    doubt = doubt_on_span(word.text, term_at(words, at + 1) == "ago")
    draft.ask(words, at, doubt, :day, size: size)
  }
}

const short_units = word_set("moment second sec minute min hour hr while awhile")

// As in "an hour and a half" and "a minute or so".
const after_units = word_set("and or a so more less bit")

// Whether the span that ends before `at` is so short that it may lie within the hearing.
pub fn follows_short_span(words: [Word], at: Int) -> Bool {
  for word in reverse words[..at] {
    if short_units.has(verbs.head(word.term).trim_suffix("s")) { return true }
    if word.kind != :number and not after_units.has(word.term) { break }
  }

  false
}

// "Tomorrow week" isn't tomorrow, and has no place for a word that says which way it's counted.
pub fn has_span_after_day(words: [Word]) -> Bool {
  var earlier = ""
  for word in words {
    // A hyphen may be a word of its own, as in "tomorrow-week", or inside one, as in "Friday-week".
    if word.spoken == "-" { continue }
    parts = if word.kind == :quotation { "" } else { word.text.lower_ascii() }
    for part in parts.split('-') {
      if part is "week" | "fortnight" and is_day(earlier) { return true }
      earlier = part
    }
  }

  false
}
