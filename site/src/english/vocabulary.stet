// The small words that show how a sentence is built.
import ../reading/contractions { term_of }
import ../reading/kinds { word_set }
import ../reading/words { Word, term_at }
import ./verbs

pub type Class =
  | subject      // "I", "they"
  | pronoun      // "you", "it", "nobody", which may be a subject or an object
  | object       // "me", "them"
  | determiner   // "the", "my", "Smith's"
  | pointer      // "this", "some", which stand before a noun or alone
  | relative     // "who", "that"
  | conjunction  // "because", which always opens a clause
  | link         // "before", which may open one
  | joiner       // "and", and punctuation
  | preposition
  | adverb
  | adjective
  | auxiliary
  | name  // It may be a quotation too.
  | number
  | open  // Any other word, most often a noun or a verb.
  | edge  // Before the first word, or after the last.

table listed_words(class: Class) -> Str {
  :subject     => "i we he she they"
  :pronoun     => """
    you it there one nobody no-one nothing none somebody someone something anybody anyone anything
    everybody everyone everything
    """
  :object      => "me us him them"
  :determiner  => "a an the my our your his her its their every no whose"
  :pointer     => "this these those some any each another either neither many most much few several"
  :relative    => "who whom which that what whoever whatever"
  :conjunction => """
    because although though while whilst whereas if unless when whenever where wherever whether why
    how
    """
  :link        => "before after since until till as once than"
  :joiner      => "and but or nor so yet"
  :preposition => """
    about above across against along among around at behind below beside between beyond by despite
    down during except for from in inside into near of off on onto out outside over per through
    throughout to towards under up upon via with within without
    """
  :adverb      => """
    not never always often also just still already ever even then now soon later again all both too
    sometimes perhaps maybe almost seldom quite rather very therefore however indeed first somehow
    myself ourselves yourself himself herself itself themselves yesterday today tomorrow tonight here
    """
  :adjective   => """
    new old main recent other such own last next same good bad big small large high low long short
    serious regular further full early late daily weekly monthly sure able aware true ready safe
    right wrong clear responsible present happy sorry possible necessary unsafe adequate correct
    """
  :auxiliary   => """
    am is are was were be been being has have had having do does did will shall can may must could
    would should might ought 's 'd
    """
  else         => ""
}

fn index_classes() -> Map<Text, Class> {
  var index = Map<Text, Class>()
  for class in Class.all {
    for term in listed_words(class).words() { index[term] = class }
  }

  index
}

const classes = index_classes()
const nouns_in_ly = word_set("family assembly ally anomaly monopoly july italy elderly friendly")
const plurals = word_set("people staff men women children police crew others data media")
const singulars = word_set("gas news lens series canvas")

fn may_lead_to_verb(term: Str) -> Bool {
  term == "you" or classes.get(term) is some(:subject | :auxiliary)
}

fn is_verb_form(term: Str) -> Bool {
  term is "be" | "been" or verbs.is_base(term) or verbs.is_participle(term)
}

// Two words that act as one adverb: "no longer", and "sort of" in "I sort of knew".
fn starts_adverb_pair(words: [Word], at: Int) -> Bool {
  match (term_at(words, at), term_at(words, at + 1)) {
    ("no", "longer") => true
    ("no", "sooner" | "doubt") if term_at(words, at - 1) == "'d" =>
      is_verb_form(term_at(words, at + 2))
    ("sort" | "kind", "of") => may_lead_to_verb(term_at(words, at - 1))
    else => false
  }
}

// As in "I last saw it" and "when you did last see it".
fn is_last_before_verb(words: [Word], at: Int) -> Bool {
  next = term_at(words, at + 1)
  may_lead_to_verb(term_at(words, at - 1))
    and (verbs.is_base(next) or verbs.is_past(next) or verbs.is_participle(next))
    and not starts_time(words, at)
}

pub fn class_at(words: [Word], at: Int) -> Class {
  word = words.get(at) else return :edge
  term = word.term
  if word.kind == :mark { return :joiner }
  if word.text.ends_with("'s") or word.text.ends_with("’s") {
    if word.text.char_count() > 2 { return :determiner }
  }

  if term.is_empty() { return :name }

  if starts_adverb_pair(words, at) or starts_adverb_pair(words, at - 1) { return :adverb }
  if term == "last" and is_last_before_verb(words, at) { return :adverb }
  if classes.get(term) is some(class) { return class }
  if word.kind == :number { return :number }
  is_adverb = term.ends_with("ly") and not nouns_in_ly.has(term) and not verbs.is_base(term)

  // The first word has a capital anyway, so it's what follows that shows "Kelly" to be a name.
  next = term_at(words, at + 1)
  is_subject = at == 0 and (verbs.is_past(next) or next is "and" | "is" | "was" | "has" | "will")
  if is_adverb and not is_subject { :adverb } else { :open }
}

// The position of the nearest word before `at` that isn't an adverb.
pub fn before(words: [Word], at: Int) -> Int {
  var earlier = at - 1
  while class_at(words, earlier) == :adverb { earlier -= 1 }
  earlier
}

// The position of the nearest word after `at` that isn't an adverb.
pub fn after(words: [Word], at: Int) -> Int {
  var later = at + 1
  while class_at(words, later) == :adverb { later += 1 }
  later
}

const times_after_last = word_set("""
  night week weekend month year spring summer autumn winter monday tuesday wednesday thursday friday
  saturday sunday january february march april may june july august september october november
  december
  """)

// "Last" is a verb in "it didn't last", but there's none in "last night" or "next Friday".
pub fn starts_time(words: [Word], at: Int) -> Bool {
  if term_at(words, at) is not "last" | "next" { return false }
  next = words.get(at + 1)?.text else return false
  next != "may" and times_after_last.has(term_of(next).trim_suffix("'s"))
}

pub fn is_plural(term: Str) -> Bool {
  has_ending = term.ends_with("s") and not ["ss", "us", "is"].any(ending => term.ends_with(ending))
  plurals.has(term) or (has_ending and not singulars.has(term))
}

// The articles, and the possessives that need a noun as they do. "His" and "her" can do without.
pub fn is_article(term: Str) -> Bool {
  term is "a" | "an" | "the" | "my" | "our" | "your" | "its" | "their"
}

pub fn is_lone_possessive(term: Str) -> Bool {
  term is "mine" | "ours" | "yours" | "hers" | "theirs"
}

// The others of the class `pronoun` are such as "someone" and "nothing", which can be described.
pub fn is_definite_pronoun(term: Str) -> Bool { term is "you" | "it" | "there" }

pub fn is_modal(term: Str) -> Bool {
  term is "will" | "shall" | "can" | "may" | "must" | "could" | "would" | "should" | "might"
}

pub fn is_be(term: Str) -> Bool {
  term is "am" | "is" | "are" | "was" | "were" | "be" | "been" | "being"
}

pub fn is_linking(auxiliary: Str) -> Bool { is_be(auxiliary) or auxiliary == "'s" }

pub fn is_have(term: Str) -> Bool { term is "have" | "has" | "had" | "having" }

pub fn is_do(term: Str) -> Bool { term is "do" | "does" | "did" }
