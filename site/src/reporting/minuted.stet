// Recognises a sentence that's in reported speech already, as when finished minutes are pasted back
// in. Its verbs have been shifted once, and mustn't be again.
import ../english/finite_verbs { finite_verbs }
import ../english/vocabulary { after, class_at }
import ../reading/kinds { word_set }
import ../reading/labels { cut_label, opening_tokens, shape_size }
import ../reading/sentences { starts_with_capital }
import ../reading/words { Word, term_at, words_of }
import ./context { Context }
import ./doubts { Doubt, Reading }
import ./draft { Choice }
import ./frame { opening_of }
import ./hearing { Hearing, capitalised, letters_of }
import ./parties { pronoun_for }
import ./pronouns { is_a_mine, is_first_or_second_person }
import ./questions { is_question_word }

// A witness doesn't speak of themselves by name, but "She said that…" may be about someone else.
// `unsure` is for any other sentence that could be minutes, such as "She said she was unwell".
pub type Sign = unframed | by_name | by_pronoun | unsure

// An unsure sentence is asked about as a whole, so its answer is kept at a place that no word has.
pub const whole_sentence = -1

// The page writes the first four, and a clerk may have put in any of the others.
pub const frame_verbs = word_set("""
  said added asked replied stated explained accepted agreed confirmed noted recalled told answered
  denied admitted insisted maintained acknowledged conceded claimed emphasised stressed testified
  """)

// Whether the words from `at` go on as the page's own frames do.
pub fn is_full_frame(words: [Word], at: Int) -> Bool {
  next = term_at(words, at + 1)
  match term_at(words, at) {
    "asked" => next is "whether" | ":" | ","
      or is_question_word(next)
      or is_question_word(term_at(words, at + 2))
    "told" | "answered" | "denied" | "admitted" => false
    else => frame_verbs.has(term_at(words, at)) and next is "that" | ":"
  }
}

// As in "said she was", "then asked if" and "told the Chair".
fn is_loose_frame(words: [Word], at: Int) -> Bool {
  frame_verbs.has(term_at(words, after(words, at - 1)))
}

// The position just after a name that begins at `start`, and after any stop that ends it.
fn name_end(letters: Str, words: [Word], start: Int) -> Int? {
  var rest = letters, at = start
  while not rest.is_empty() {
    rest = try rest.strip_prefix(letters_of((try words.get(at)).spoken))
    at += 1
  }

  while term_at(words, at) is "." | ")" { at += 1 }
  at
}

// A name may begin before `first`, since the "So" of "So Yeon" looks like a connective.
fn after_name(name: Str, words: [Word], first: Int) -> Int? {
  letters = letters_of(name)
  for start in reverse 0..=first {
    if name_end(letters, words, start) is some(end) { return end }
  }

  none
}

// Minutes only say "I" or "you" where they quote, or in a name such as "Your Honour".
pub fn is_in_own_voice(words: [Word]) -> Bool {
  any at in 0..words.size {
    is_first_or_second_person(words[at]) and not starts_name(words, at)
  }
}

fn starts_name(words: [Word], at: Int) -> Bool {
  words[at].term != "i"
    and starts_with_capital(words[at].text)
    and words.get(at + 1) is some(next)
    and next.is_name()
}

// As in "Dr I. Rao", or the speaker's own "Witness I".
fn is_letter_in_name(words: [Word], at: Int, hearing: Hearing) -> Bool {
  if words[at].text != "I" { return false }
  letters = letters_of(hearing.speaker_name())
  (term_at(words, at + 1) == "." and class_at(words, at + 2) == :name)
    or any start in 0..=at { name_end(letters, words, start) is some(end) and end > at }
}

// "Ms Okafor said that she would ring me" may be about a relative.
fn may_be_testimony(words: [Word], verb: Int, hearing: Hearing) -> Bool {
  any at in verb..words.size {
    is_person = is_first_or_second_person(words[at])
      or (words[at].term == "mine" and not is_a_mine(words, at))
    is_person and not starts_name(words, at) and not is_letter_in_name(words, at, hearing)
  }
}

// Returns none unless the sentence opens with the speaker's name and a frame.
fn sign_by_name(words: [Word], first: Int, hearing: Hearing) -> Sign? {
  // This is how the page writes minutes that the clerk hasn't yet decided about.
  opening = words.get(first)?.text.lower_ascii() else ""
  pronoun = pronoun_for(hearing.gender).in_case(:subject)
  if opening == "[minutes?]" or (opening == "[{pronoun}?]" and is_full_frame(words, first + 1)) {
    return :by_name
  }

  verb = try after_name(hearing.speaker_name(), words, first)
  if is_full_frame(words, verb) {
    return if may_be_testimony(words, verb, hearing) { :unsure } else { :by_name }
  }

  if is_loose_frame(words, verb) and not is_in_own_voice(words) { :by_name } else { none }
}

// `words` are those after the label. But the "A." of "A. Rao said" only looks like one, and the
// "1.2" of "1.2 999 caller said" is one with no capital after it.
fn sign_of_speaker(sentence: Str, words: [Word], hearing: Hearing) -> Sign? {
  if sign_by_name(words, opening_of(words).first, hearing) is some(sign) { return sign }
  if not words.any(word => frame_verbs.has(word.term)) { return none }
  size = shape_size(opening_tokens(sentence))
  if size == 0 { none } else { sign_by_name(words_of(sentence), size, hearing) }
}

// "Okafor" and "Mrs Okafor" may be the speaker or a relative, and "the witness" may be another one.
fn may_name_speaker(words: [Word], hearing: Hearing) -> Bool {
  name = hearing.speaker_name()
  (whole, surname) = (letters_of(name), letters_of(name.words().list().last() else ""))
  for at, word in words {
    if word.term != "the" and not starts_with_capital(word.text) { continue }
    if not whole.is_empty() and name_end(whole, words, at) is not none { return true }
    other = if word.term == "the" { "thewitness" } else { surname[..] }
    if name_end(other, words, at) is some(verb) and is_loose_frame(words, verb) { return true }
  }

  false
}

// "She said it was late" may be minutes, but "She said nothing" and "She agreed and left" aren't.
fn reports_clause(words: [Word], first: Int) -> Bool {
  verb = after(words, first)
  is_loose_frame(words, verb)
    and (term_at(words, verb + 1) is not "and" | "but")
    and finite_verbs(words).size > 1
}

// The pronoun may come after an opening such as "In reply," or "[12]".
fn may_be_framed_by(pronoun: Str, words: [Word], first: Int) -> Bool {
  any at in first..words.size {
    (at == first or words[at - 1].kind is :mark | :number | :quotation)
      and words[at].text.lower_ascii() == pronoun
      and reports_clause(words, at)
  }
}

// The sign of a sentence that opens with the speaker's name and a frame. Those after it in its
// paragraph may be minutes too.
pub fn named_sign(sentence: Str, hearing: Hearing) -> Sign? {
  // This is asked of every sentence on every change, and most needn't be read word by word.
  lower = sentence.lower_ascii()
  if not lower.contains("[minutes?]") and not frame_verbs.any(verb => lower.contains(verb)) {
    return none
  }

  sign_of_speaker(sentence, words_of(cut_label(sentence, true).1), hearing)
}

// The page's own frame never had a filler, so "Um, Ms Okafor said" isn't left as minutes unasked.
pub fn sign_of_minutes(sentence: Str, spoken: [Word], heard: [Word], context: Context) -> Sign {
  (first, hearing) = (opening_of(heard).first, context.hearing)
  if sign_of_speaker(sentence, spoken, hearing) is some(sign) { return sign }
  if context.is_others_minutes { return :unsure }

  // Counsel often says "She said that…" or "The witness said…", and a fair copy has no tags.
  if not context.is_witness() and not context.follows_minutes { return :unframed }
  pronoun = pronoun_for(hearing.gender).in_case(:subject)
  has_pronoun = heard.get(first)?.text.lower_ascii() == pronoun
  is_framed = has_pronoun and is_full_frame(heard, first + 1)

  // A transcript's fair copy has one kind of menu, so that its words all stand as they were.
  if is_framed and context.follows_minutes and context.has_others_minutes { return :unsure }
  if is_framed and term_at(heard, first + 2) == ":" { return :by_pronoun }
  if is_in_own_voice(heard) {
    return if is_framed and context.follows_minutes { :unsure } else { :unframed }
  }

  if is_framed { return :by_pronoun }
  is_unsure = context.follows_minutes
    or may_be_framed_by(pronoun, heard, first)
    or may_name_speaker(heard, hearing)
  if is_unsure { :unsure } else { :unframed }
}

pub fn choice_on_sentence() -> Choice {
  readings: List<Reading> = [
    Reading { meaning: :minuted, text: "Minutes", note: "It’s been shifted already, so leave it" },
    Reading { meaning: :spoken, text: "Testimony", note: "The witness said this, so convert it" },
  ]

  doubt = Doubt { topic: :sentence, question: "Is this sentence minutes already?", readings }
  Choice { phrase: "Minutes", doubt, answer: none }
}

pub fn doubt_on_frame(pronoun: Word, hearing: Hearing) -> Doubt {
  speaker = "{hearing.speaker_name()}: these are minutes already, so leave them"
  readings: List<Reading> = [
    Reading { meaning: :minuted, text: pronoun.text, note: capitalised(speaker) },
    Reading {
      meaning: :spoken,
      text: pronoun.term,
      note: "Someone else: this is testimony, so convert it",
    },
  ]

  Doubt { topic: :frame, question: "Who is “{pronoun.term}”?", readings }
}
