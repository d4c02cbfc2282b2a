// What's known about the clause that a left-to-right reading has reached.
import ../reading/kinds { word_set }
import ../reading/words { Word, term_at }
import ./second_person { opens_clause }
import ./verb_groups { Ending, Group, starts_moved_subject }
import ./verbs
import ./vocabulary { after, class_at }

// `either` is for a verb such as "put", which is spelled the same in both tenses.
pub type Tense = present | past | either

pub data Clause {
  // How many clauses have been opened, and are still waiting for their verbs.
  waiting: Int = 1,
  has_subject: Bool = false,
  // Whether there's been a verb since the last word that opens or joins clauses.
  has_verb: Bool = false,
  // Whether a clause could start here with nothing to announce it, as it can after "I think".
  may_open: Bool = false,
  // Whether it began with a preposition, as "In recent reports" does.
  is_preamble: Bool = false,
  last_tense: Tense? = none,
  last_ending: Ending = :finite,
}

// A clause can follow these without a "that".
const verbs_of_saying = word_set("""
  say think know believe feel suppose guess assume presume expect hope doubt understand realise
  realize suspect reckon imagine recall remember admit agree mean tell assure warn promise insist
  fear wish gather explain suggest show confirm indicate prove reveal discover
  state
  """)

pub fn is_verb_of_saying(term: Str) -> Bool { verbs_of_saying.has(verbs.any_base_of(term)) }

fn Clause.open(edit self, has_subject: Bool) {
  is_at_start = @waiting > 0 and not @has_subject and not @has_verb

  // A subject starts the clause that's waiting for it, but "when" always adds another.
  if not (is_at_start and has_subject) { @waiting += 1 }
  (@has_subject, @has_verb, @may_open, @is_preamble) = (has_subject, false, false, false)
}

fn Clause.join(edit self) {
  (@has_subject, @has_verb, @may_open, @is_preamble) = (false, false, true, false)
}

// Whether "that" only points, as in "on that day", or in a question's subject.
fn only_points(words: [Word], at: Int) -> Bool {
  term_at(words, at) == "that"
    and (class_at(words, at - 1) is :preposition | :edge or starts_moved_subject(words, at))
}

// The word that a question begins with opens no second clause, as "what" does in "What I saw is
// this".
pub fn opens_question(words: [Word], at: Int) -> Bool {
  is_first = every earlier in 0..at { class_at(words, earlier) is :joiner | :preposition | :number }
  is_first
    and term_at(words, at) != "that"
    and words.any(word => word.text == "?")
    and not words[at..].any(word => word.text == ",")
}

// Takes in a word that isn't a verb.
pub fn Clause.pass(edit self, words: [Word], at: Int) {
  is_at_start = not @has_subject and not @has_verb
  match class_at(words, at) {
    :subject | :pronoun if opens_clause(words, at) => @open(true)
    :relative if only_points(words, at) => if not @is_preamble { @has_subject = true }
    :relative | :conjunction => if not opens_question(words, at) { @open(false) }
    :joiner => @join()
    :link => {
      @join()
      @is_preamble = true
    }
    :preposition => if is_at_start { @is_preamble = true } else if @has_verb { @may_open = false }
    :open | :name | :number | :pronoun | :pointer => if not @is_preamble { @has_subject = true }
    // "The" after a noun ends a preamble, as in "In May the pump failed".
    :determiner => if class_at(words, at - 1) is :open | :name | :number { @is_preamble = false }
    else => {}
  }
}

// Takes in a finite verb and the rest of its group.
pub fn Clause.take_verb(edit self, words: [Word], group: Group, tense: Tense) {
  @waiting = max(0, @waiting - 1)
  (@has_subject, @has_verb, @is_preamble) = (false, true, false)
  @may_open = is_verb_of_saying(term_at(words, group.last))
    or term_at(words, after(words, group.last)) is "sure" | "afraid" | "sorry" | "aware"
  (@last_tense, @last_ending) = (tense, group.ending)
}
