// Moves a past tense back to the past perfect, with "had" where a writer would put it.
import ../english/evidence { has_object }
import ../english/second_person { opens_clause }
import ../english/verb_groups { governed, group_from, is_helping_do, is_inverted }
import ../english/verbs
import ../english/vocabulary { after, before, class_at, starts_time }
import ../reading/kinds { word_set }
import ../reading/words { Word, term_at }
import ./draft { Draft }

const note = "The past moves back to the past perfect"

// These come between "had" and "been". Others follow both, as in "had been badly damaged".
const sentence_adverbs = word_set("""
  not never always often also still already ever probably possibly perhaps maybe apparently
  presumably allegedly reportedly supposedly certainly definitely obviously usually normally
  generally sometimes seldom rarely hardly therefore no longer
  """)

// In "the meeting yesterday ended", the adverb belongs to the subject.
const adverbs_of_subject = word_set("yesterday today tomorrow tonight here too")

// "Never saw" becomes "had never seen".
pub fn put_in_perfect(edit draft: Draft, words: [Word], at: Int, participle: Str) {
  var first = at
  while class_at(words, first - 1) == :adverb
      and not adverbs_of_subject.has(words[first - 1].term) {
    first -= 1
  }

  if first == at {
    draft.replace(at, "had {participle}", :tense, note)
  } else {
    draft.insert(first, "had", :tense, note)
    draft.replace(at, participle, :tense, note)
  }
}

// "Was not" becomes "had not been".
pub fn shift_was(edit draft: Draft, words: [Word], at: Int) {
  var next = if is_inverted(words, at) { after(words, at) + 1 } else { at + 1 }
  while class_at(words, next) == :adverb and sentence_adverbs.has(words[next].term) { next += 1 }
  if next == at + 1 or next == words.size {
    put_in_perfect(edit draft, words, at, "been")
  } else {
    draft.replace(at, "had", :tense, note)
    draft.insert(next, "been", :tense, note)
  }
}

// Whether an auxiliary stands for a verb that's understood, as in "I did not."
fn stands_alone(words: [Word], at: Int) -> Bool {
  class_at(words, governed(words, at)) is :joiner | :edge
}

// A past perfect can go no further back, so "had written" is left as it is.
pub fn shift_had(edit draft: Draft, words: [Word], at: Int) {
  is_auxiliary = group_from(words, at).last > at
    or stands_alone(words, at)
    or class_at(words, before(words, at)) == :edge
    or term_at(words, at + 1) is "better" | "not"
  if not is_auxiliary { put_in_perfect(edit draft, words, at, "had") }
}

// Returns the verbs that "do" governs, such as both of those in "did not stop or check".
pub fn verbs_helped_by(words: [Word], at: Int) -> List<Int> {
  first = governed(words, at)
  var helped: List<Int> = [first]
  for later in first + 2..words.size {
    if class_at(words, later) is :relative | :conjunction | :auxiliary { break }
    if opens_clause(words, later) { break }
    if group_from(words, later - 1).ending == :infinitive { break }
    is_joined = words[later - 1].term is "and" | "or"
      and verbs.is_base(words[later].term)
      and not starts_time(words, later)
    if is_joined and (later == first + 2 or has_object(words, later)) { helped.push(later) }
  }

  helped
}

// "Did not see" becomes "had not seen".
pub fn shift_did(edit draft: Draft, words: [Word], at: Int) {
  if is_helping_do(words, at) {
    draft.replace(at, "had", :tense, note)
    for verb in verbs_helped_by(words, at) {
      draft.replace(verb, verbs.participle_of(words[verb].term), :tense, note)
    }
  } else if term_at(words, at + 1) == "not" or is_inverted(words, at) {
    draft.replace(at, "had", :tense, note)
  } else {
    put_in_perfect(edit draft, words, at, "done")
  }
}
