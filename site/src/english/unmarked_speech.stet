// Finds words that may be someone else's but have no quotation marks, as in "He said, I will go".
import ../reading/kinds { word_set }
import ../reading/sentences { titles }
import ../reading/words { Word, term_at }
import ./finite_verbs { finite_places }
import ./vocabulary { before, class_at, starts_time }

const joining_words = word_set("""
  and but or nor so yet then however because although though whereas while whilst as since until
  till which
  """)

// These join a clause on, unless another follows it, as in "He said, if you go I will know".
const leading_words = word_set("if unless whether when whenever where once before after")

fn is_in_noun(words: [Word], at: Int, finite: [Int]) -> Bool {
  match class_at(words, at) {
    :open | :adjective | :name | :number => not finite.has(at) and not starts_time(words, at)
    :determiner => words[at].text.ends_with("'s") or words[at].text.ends_with("’s")
    else => term_at(words, at) == "." and titles.has(words[at - 1].text.lower_ascii())
  }
}

// Whether a listener goes on at `at`, as "the nurse on the ward" does and "me on the day" doesn't.
fn is_link(words: [Word], at: Int) -> Bool {
  match (term_at(words, at), term_at(words, at + 1)) {
    ("and" | "or" | "of", _) | ("in", "charge") | ("on", "duty") => true
    ("from", _) | ("at" | "in" | "on", "the") => class_at(words, at - 1) == :open
    else => false
  }
}

// The position after the people who are named from `start`, such as "me and the nurse in charge".
fn people_end(words: [Word], start: Int, finite: [Int]) -> Int {
  var end = start
  loop {
    if class_at(words, end) is :subject | :object | :pronoun | :determiner | :pointer { end += 1 }
    while is_in_noun(words, end, finite) { end += 1 }
    if term_at(words, end) is "all" | "both" { end += 1 }
    if not is_link(words, end) { return end }
    end += 1
  }
}

// As in "as the doctor has said", "like I think I said", "that said" and "truth be told".
fn is_aside(words: [Word], verb: Int, finite: [Int]) -> Bool {
  if term_at(words, verb - 1) is "be" | "being" { return true }
  is_idiom = (term_at(words, verb - 1), words[verb].term) is ("that", "said") | ("all", "told")
  if is_idiom and class_at(words, verb - 2) is :edge | :joiner { return true }
  var subject = before(words, verb)
  while class_at(words, subject) == :auxiliary { subject = before(words, subject) }
  lead = words[..verb].find_last_where(word => word.term is "as" | "like") else return false
  is_hedged = class_at(words, lead + 1) == :subject and words[lead + 2].kind == :hedging_verb
  term_at(words, lead - 1) is not "soon" | "such" | "known"
    and people_end(words, if is_hedged { lead + 3 } else { lead + 1 }, finite) > subject
}

// Whether the words after the mark at `mark` are a quotation, or go on with the witness's own.
fn is_accounted_for(words: [Word], mark: Int, finite: [Int]) -> Bool {
  next = words.get(mark + 1) else return false
  (next.kind == :quotation and not next.text.starts_with("["))
    or joining_words.has(next.term)
    or (leading_words.has(next.term) and finite.count(at => at > mark) < 2)
    or (next.term is "who" | "whom" | "whose" and class_at(words, mark - 1) is :open | :name)
}

// The position after a verb of saying and any listener.
fn saying_end(words: [Word], verb: Int, finite: [Int]) -> Int {
  if words[verb].text.lower_ascii() == "told" {
    people_end(words, verb + 1, finite)
  } else if term_at(words, verb + 1) == "to" {
    people_end(words, verb + 2, finite)
  } else {
    verb + 1
  }
}

fn brings_in_speech(words: [Word], verb: Int, finite: [Int]) -> Bool {
  mark = saying_end(words, verb, finite)
  term_at(words, mark) is "," | ":"
    and not is_accounted_for(words, mark, finite)
    and not is_aside(words, verb, finite)
}

// "Mr Said" is a name.
fn is_said_or_told(word: Word) -> Bool {
  word.term is "said" | "says" | "told" or word.text is "SAID" | "SAYS" | "TOLD"
}

pub fn has_unmarked_speech(words: [Word]) -> Bool {
  if not words.any(is_said_or_told) { return false }
  finite = finite_places(words)
  words.any(word => is_said_or_told(word) and brings_in_speech(words, word.order, finite))
}

// Whether the last words are such as "said" or "told the nurse".
pub fn ends_with_saying(words: [Word]) -> Bool {
  verb = words.find_last_where(is_said_or_told) else return false
  saying_end(words, verb, finite_places(words)) == words.size
}
