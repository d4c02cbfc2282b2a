// Replaces day words with dates, which are counted from the hearing.
import ../english/vocabulary { class_at, is_article }
import ../reading/day_words { is_day_word, is_part_of_day, is_part_of_this_day, is_step }
import ../reading/kinds { word_set }
import ../reading/sentences { starts_with_capital }
import ../reading/words { Word, term_at }
import ./calendar { Offset, counted_from, long_date }
import ./day_promises {
  builds_on, date_in_words, days_after_hearing, days_meant_by, has_dates, is_named_in, keeps_dates,
  may_skip_a_day, name_gives_date,
}
import ./doubts { Doubt, Reading }
import ./draft { Draft }
import ./hearing { HearingDate }
import ./occasions { Occasion, Phrase, phrase_at, weekday_of }
import ./spans { follows_short_span, follows_span }
import ./spoken_dates { starts_own_date, is_dated_month }
import ./tenses { verbs_to_shift }
import ./whole_words { closes_with }

const counts = ["one", "two", "three", "four", "five", "six", "seven", "eight", "nine", "ten"]

// The word as a day phrase is matched, without a capital or an owner's "'s".
pub fn plain_form(word: Word) -> Text {
  claim if days_meant_by(word, true) is some(days) { days_after_hearing(result) == days }

  // "This may be" has no month in it.
  if word.kind == :quotation or word.text is "may" | "march" { return "" }
  word.text.lower_ascii().trim_suffix("'s").trim_suffix("’s")
}

fn is_weekday(word: Word) -> Bool { weekday_of(plain_form(word)) is not none }

const before_on = word_set("""
  early earlier later depend depends depended rely relied focus focused based reflect reflected
  comment commented
  """)

// Nobody says "on yesterday" for when a thing happened, so the "on" of "it was on yesterday" has a
// meaning of its own. A longer period is different, as in "up on last year".
fn is_on_of_verb(words: [Word], at: Int) -> Bool {
  if class_at(words, at - 2) == :pronoun { return true }
  if class_at(words, at - 2) is :edge | :joiner or before_on.has(term_at(words, at - 2)) {
    return false
  }

  if not is_step(plain_form(words[at])) { return words[at].term != "the" }
  unit = words[at + 1]
  is_weekday(unit) or is_part_of_day(unit.term)
}

// Whether the sentence already leads into the date, as "since yesterday" does. The "to" of "the man
// I spoke to yesterday" belongs to the verb.
fn has_preposition(words: [Word], at: Int) -> Bool {
  if follows_span(words, at) { return true }
  match term_at(words, at - 1) {
    "to" => term_at(words, at - 2) is not "spoke" | "spoken" | "talked" | "wrote" | "referred"
    "on" => is_weekday(words[at]) or not is_on_of_verb(words, at)
    "since" | "until" | "till" | "by" | "from" | "of" | "for" | "before" | "after" | "than" => true
    "during" | "between" => true
    "ago" => not follows_short_span(words, at - 1)
    else => false
  }
}

fn is_owner(words: [Word], at: Int, size: Int) -> Bool {
  class_at(words, at + size - 1) == :determiner
}

fn follows_article(words: [Word], at: Int) -> Bool { is_article(term_at(words, at - 1)) }

// "Yesterday's meeting" and "the yesterday meeting" become "the meeting of 2 March 2027".
fn put_after_noun(edit draft: Draft, words: [Word], at: Int, size: Int, occasion: Occasion) {
  proved require at >= 0 and size >= 1 and at + size <= words.size
  claim builds_on(draft, old draft, at) and identical(draft.choices, old draft.choices)
  claim old draft.choices.has(at) or is_named_in(draft, words.size, at, occasion.name)

  finite = verbs_to_shift(draft, words).map(verb => verb.at)
  var end = at + size
  while class_at(words, end) is :open | :adjective | :name | :number and not finite.has(end) {
    end += 1
  }

  if end == words.size or end == at + size {
    return draft.replace(at, wording(words, at, size, occasion), :day, occasion.note, size: size)
  }

  article = if follows_article(words, at) { "" } else { "the" }
  draft.replace(at, article, :day, occasion.note, size: size)
  prove builds_on(draft, old draft, at)
  draft.insert(end, "of {occasion.name}", :day, occasion.note)

  // These steps spare the proof a long search.
  prove builds_on(draft, old draft, at)
  prove 0 <= end < words.size and draft.replacements.has(at)
  prove draft.insertions.get(end) is some(inserted) and closes_with(inserted.text, occasion.name)
}

fn wording(words: [Word], at: Int, size: Int, occasion: Occasion) -> Text {
  claim closes_with(result, occasion.name) or result == occasion.name + "’s"

  if is_owner(words, at, size) { return "{occasion.name}’s" }
  is_subject = class_at(words, at - 1) is :edge | :joiner | :relative | :conjunction
    and class_at(words, at + size) == :auxiliary
  if is_subject or follows_article(words, at) or has_preposition(words, at) { return occasion.name }
  "{occasion.preposition} {occasion.name}"
}

// "Her" is left out, since it's as often an object.
fn follows_determiner(words: [Word], at: Int) -> Bool {
  term_at(words, at - 1) != "her" and class_at(words, at - 1) == :determiner
}

// As in "the Today programme", "USA Today" and "Tomorrow's World". A capital isn't enough by
// itself, since it may be a slip or for emphasis.
fn is_in_name(words: [Word], at: Int, size: Int) -> Bool {
  text = words[at].text
  if not starts_with_capital(text) or class_at(words, at - 1) is :edge | :joiner { return false }
  if follows_determiner(words, at) { return true }
  if text == text.upper_ascii() { return false }
  is_beside_name = [at - 1, at + 1].any(it => words.get(it) is some(word) and word.is_name())
  is_thing = term_at(words, at - 1) == "on" or class_at(words, at + size) == :open
  is_beside_name or (is_thing and not is_owner(words, at, size))
}

// "Yesterday" and "this morning" can only be counted from the hearing.
fn is_always_dated(phrase: [Word]) -> Bool {
  forms = phrase.map(word => plain_form(word))
  (forms is ["this", part] and is_part_of_this_day(part)) or forms.any(form => is_day_word(form))
}

// The term that was spoken `back` words earlier, which may have moved if this is a question.
fn spoken_before(words: [Word], at: Int, back: Int) -> Text {
  words.first_where(word => word.order == words[at].order - back)?.term else ""
}

// "That last night" may be a night in the story, or "that" and then the night before the hearing.
// "Her last week" may be her final one, and "at Smith's last week" a visit to his house.
fn may_be_in_story(words: [Word], at: Int) -> Bool {
  step = plain_form(words[at])
  if step is not "last" | "next" { return false }
  earlier = spoken_before(words, at, 1)
  is_place = follows_determiner(words, at)
    and not follows_article(words, at)
    and term_at(words, at - 1) != "his"
    and term_at(words, at - 2) is "at" | "to" | "from"
  is_place
    or earlier is "this" | "that" | "one" | "no"
    or (earlier == "same" and spoken_before(words, at, 2) == "the")
    or term_at(words, at - 1) == "her"
}

// "The last week of May" and "Monday 3 May" aren't counted from the hearing.
fn is_fixed(words: [Word], at: Int, size: Int) -> Bool {
  claim if size >= 1 and days_meant_by(words[at], at == 0) is not none { not result }

  if is_always_dated(words[at..at + size]) { return is_in_name(words, at, size) }
  ends_in_weekday = is_weekday(words[at + size - 1])
  if ends_in_weekday and starts_own_date(words, at + size) { return true }
  if is_dated_month(words, at + size - 1) { return true }

  // No word before "this week" can make it another week.
  if words[at].term == "this" or may_be_in_story(words, at) { return false }
  earlier = term_at(words, at - 1)
  follows_determiner(words, at)
    or earlier is "this" | "each" | "following" | "previous" | "next" | "last" | "same"
    or (ends_in_weekday and earlier is "that" | "one")
}

fn resolve_phrase(edit draft: Draft, words: [Word], at: Int, phrase: Phrase) {
  proved require at >= 0 and phrase.size >= 1 and at + phrase.size <= words.size
  claim builds_on(draft, old draft, at)
  claim every other, _ in draft.choices { other == at or old draft.choices.has(other) }
  claim if days_meant_by(words[at], true) is not none and phrase.occasions is [only] {
    old draft.choices.has(at) or is_named_in(draft, words.size, at, only.name)
  }

  // A bare "Monday" may belong to the witness's story too.
  may_be_left = is_weekday(words[at]) or may_be_in_story(words, at)
  is_before_noun = is_owner(words, at, phrase.size)
    or (follows_article(words, at) and class_at(words, at + phrase.size) == :open)
  if is_before_noun and not may_be_left and phrase.occasions is [occasion] {
    return put_after_noun(edit draft, words, at, phrase.size, occasion)
  }

  var readings = phrase.occasions.map(occasion => Reading {
    meaning: occasion.meaning,
    text: wording(words, at, phrase.size, occasion),
    note: occasion.note,
  })

  if may_be_left {
    text = words[at..at + phrase.size].map(word => word.text).join(" ")
    readings.push(Reading { meaning: :unchanged, text, note: "Not counted from the hearing" })
  }

  if readings is [only] {
    return draft.replace(at, only.text, :day, only.note, size: phrase.size)
  }

  draft.ask(words, at, Doubt { question: "When is meant?", readings }, :day, size: phrase.size)
}

// The number of days in "three days ago". A rough count or a range has none.
fn days_ago(words: [Word], ago: Int) -> Offset? {
  if term_at(words, ago - 1) is not "day" | "days" { return none }
  is_rough = words.get(ago - 3)?.kind is some(:hedge | :number)
    or term_at(words, ago - 3) is "or" | "to" | "and" | "than" | "least" | "most" | "over" | "under"
      | "-" | "–"
  earlier = words[..max(0, ago - 2)].last_where(word => word.kind != :mark)
  if is_rough or earlier?.kind == :number { return none }
  count = term_at(words, ago - 2)
  Offset.of(-(count.parse_digits(10) else (1 + (try counts.find(count)))))
}

// The number in "three days ago" is protected, so the date goes beside it and not in its place.
fn resolve_ago(edit draft: Draft, words: [Word], at: Int, next: Phrase?, hearing: HearingDate) {
  claim builds_on(draft, old draft, at) and identical(draft.choices, old draft.choices)

  if term_at(words, at + 1) == "on" and follows_span(words, at + 2) { return }
  if follows_short_span(words, at) {
    return draft.replace(at, "earlier", :day, "It may have been during the hearing")
  }

  // "A week ago yesterday" is counted from yesterday, but "years ago today's rules were new" isn't.
  is_from_day = next is some(day)
    and not is_owner(words, at + 1, day.size)
    and (is_weekday(words[at + 1]) or not is_in_name(words, at + 1, day.size))
  if is_from_day {
    return draft.replace(at, "before", :day, "Counted back from the day that follows")
  }

  date = days_ago(words, at).map(days => " ({long_date(counted_from(hearing, days))})") else ""

  // Without a comma, "before the hearing on 5 May" would date the hearing.
  comma = if term_at(words, at + 1) == "on" { "," } else { "" }
  draft.replace(at, "before the hearing{date}{comma}", :day, "Counted back from the hearing")
}

// Whether a word that's put in before `at` would cut a phrase such as "this morning" in two.
pub fn is_inside_day(words: [Word], at: Int, hearing: HearingDate) -> Bool {
  forms = words.map(word => plain_form(word))
  plain = forms.map(form => form[..])
  any start in 0..at {
    phrase_at(plain[start..], hearing) is some(phrase) and start + phrase.size > at
  }
}

pub fn resolve_days(edit draft: Draft, words: [Word], hearing: HearingDate) {
  claim if old draft.choices.is_empty() and not may_skip_a_day(words) {
    has_dates(draft, words, words.size, hearing)
  }

  forms = words.map(word => plain_form(word))
  plain = forms.map(form => form[..])
  spec is_covered = draft.choices.is_empty() and not may_skip_a_day(words)
  var at = 0
  while at < words.size {
    invariant if is_covered {
      every asked, _ in draft.choices { asked < at }
    }

    invariant if is_covered { has_dates(draft, words, at, hearing) }

    spec before_ago = draft
    if words[at].term == "ago" {
      resolve_ago(edit draft, words, at, phrase_at(plain[at + 1..], hearing), hearing)

      // Whatever "ago" becomes, the earlier words keep their dates.
      proof keeps_dates(draft, before_ago, words, at, hearing)
    }

    spec before_phrase = draft
    if phrase_at(plain[at..], hearing) is some(phrase) and not is_fixed(words, at, phrase.size) {
      resolve_phrase(edit draft, words, at, phrase)
      proof keeps_dates(draft, before_phrase, words, at, hearing)
      spec date = date_in_words(hearing, days_meant_by(words[at], true) else 0)
      proof name_gives_date(draft, words.size, at, phrase.occasions.first()?.name else "", date)
      prove if is_covered { has_dates(draft, words, at + 1, hearing) }
      prove if is_covered {
        every later in at + 1..at + phrase.size { days_meant_by(words[later], true) is none }
      }

      at += phrase.size
    } else {
      prove days_meant_by(words[at], at == 0) is none
      at += 1
    }
  }
}
