// Settles the short forms that aren't what they seem: the "'d" of "I'd no idea", which is a verb by
// itself, and the "'s" of "at my mother's the day before", which is none. Each keeps its place as
// spoken, and so the clerk's decisions.
import ../english/apostrophe_s { owners_endings }
import ../english/short_had { is_had_before_noun }
import ../reading/words { Word }
import ./draft { Draft }
import ./filler_promises { evidence_in, is_same_word, keeps_evidence }
import ./pieces { protected_words }
import ./questions { is_question, is_question_word }

// The "'d" of "What'd the doctor say?" is "did".
fn is_short_had(words: [Word], at: Int) -> Bool {
  is_had_before_noun(words, at)
    and not (at > 0 and is_question_word(words[at - 1].term) and is_question(words))
}

// An owner's ending has no term, so no rule applies to it, and it's joined to its noun.
fn with_terms(words: [Word], terms: Map<Int, Text>) -> List<Word> {
  claim keeps_evidence(result, words) and result.size == words.size
  claim every at, word in words { is_same_word(result[at], word) }

  var settled = List<Word>()
  for at, word in words {
    invariant evidence_in(settled) == evidence_in(words[..at])
    invariant protected_words(settled) == protected_words(words[..at])
    invariant settled.size == at
      and every done in 0..at { is_same_word(settled[done], words[done]) }

    term = terms.get(at)
    settled.push(Word {
      ..word,
      term: term else word.term,
      is_spaced: word.is_spaced and term != "",
    })
  }

  settled
}

pub fn with_short_forms_settled(words: [Word]) -> List<Word> {
  claim keeps_evidence(result, words) and is_question(result) == is_question(words)

  var terms = Map<Int, Text>()
  for at in owners_endings(words) { terms[at] = "" }
  for at in 0..words.size {
    if is_short_had(words, at) { terms[at] = "had" }
  }

  with_terms(words, terms)
}

// A tense that's shifted takes the place of this.
pub fn write_short_forms(edit draft: Draft, words: [Word]) {
  for at, word in words {
    match (word.text[..], word.term[..]) {
      ("'d", "had") => draft.replace(at, "had", :tense, "It’s short for “had”")
      ("'s", "") => draft.replace(at, word.spoken, :spelling, "It’s an owner’s, and not a verb")
      else => {}
    }
  }
}
