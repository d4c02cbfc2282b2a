// An "'s" is read as a verb before a word such as "the" or "not", as in "My mother's a nurse". This
// finds where it's an owner's all the same, as in "I went to my mother's the day before".
import ../reading/contractions { never_owners, term_of }
import ../reading/kinds { word_set }
import ../reading/words { Word, term_at }
import ./clause { is_verb_of_saying }
import ./finite_verbs { finite_places }
import ./verb_groups { group_from }
import ./vocabulary { after, class_at, is_lone_possessive }

const times_after_owner = word_set("""
  day night morning afternoon evening week weekend fortnight month year hour minute time while
  """)

// As in "the next day" and "a few hours later", but not "the night nurse".
fn opens_time(words: [Word], at: Int) -> Bool {
  term_at(words, at) is "the" | "a" | "an" and any noun in at + 1..=at + 2 {
    times_after_owner.has(term_at(words, noun).trim_suffix("s"))
      and (class_at(words, noun + 1) != :open or term_at(words, noun + 1) is "ago" | "earlier")
  }
}

// Where "Mr Smith" or "the old doctor" begins.
fn noun_start(words: [Word], noun: Int) -> Int {
  var start = noun
  while words[noun].is_name() and class_at(words, start - 1) == :name { start -= 1 }
  for earlier in reverse noun - 3..start {
    if class_at(words, earlier) == :determiner { return earlier }
    if words[noun].is_name() or class_at(words, earlier) is not :open | :adjective | :name { break }
  }

  start
}

// Whether the clause that reaches `at` has had its verb, and one that brings in no other clause.
fn has_had_verb(words: [Word], at: Int, finite: [Int]) -> Bool {
  verb = finite.last_where(it => it < at) else return false
  last = group_from(words, verb).last
  not is_verb_of_saying(words[last].term)
    and term_at(words, after(words, last)) is not "sure" | "afraid"
    and every between in last + 1..at {
      class_at(words, between) is not :joiner | :conjunction | :relative | :link
    }
}

// As in "to my mother's" and "Smith's and my mother's". A clause follows the "out" of "found out".
fn leads_to_place(words: [Word], at: Int) -> Bool {
  match term_at(words, at) {
    "round" => true
    "out" => false
    "and" | "or" => term_of(words.get(at - 1)?.text else "").ends_with("'s")
    else => class_at(words, at) == :preposition
  }
}

fn is_owners(words: [Word], at: Int, finite: [Int]) -> Bool {
  start = noun_start(words, at - 1)
  (is_place, is_dated) = (leads_to_place(words, start - 1), opens_time(words, at + 1))
  is_contrast = term_at(words, at + 1) == "not" and is_lone_possessive(term_at(words, at + 2))
  if has_had_verb(words, start, finite) { return is_place or is_dated or is_contrast }

  // "At my mother's the door was locked" has its verb still to come.
  is_lead_in = term_at(words, start - 1) == "at"
    and class_at(words, start - 2) is :edge | :joiner
    and finite.any(verb => verb > at)
  is_lead_in or (is_place and is_dated)
}

// The "ai" of "ain't" is read as an "'s" too.
fn is_after_noun(words: [Word], at: Int) -> Bool {
  words[at].term == "'s"
    and term_of(words[at].spoken) == "'s"
    and not never_owners.has(term_of(words[at - 1].text))
    and term_at(words, at + 1) is not "been" | "got"
}

pub fn owners_endings(words: [Word]) -> List<Int> {
  endings = List.filled_by(words.size, at => at).filter(at => is_after_noun(words, at))
  if endings.is_empty() { return [] }
  finite = finite_places(words)
  endings.filter(at => is_owners(words, at, finite))
}
