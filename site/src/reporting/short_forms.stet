// Settles the short forms that aren't what they seem: the "'d" of "I'd no idea", which is a verb by
// itself, and the "'s" of "at my mother's the day before", which is none. Each keeps its place as
// spoken, and so the clerk's decisions.
import ../english/owners { owners_endings }
import ../english/short_had { is_had_before_noun }
import ../reading/words { Word }
import ./draft { Draft }
import ./filler_promises { keeps_evidence }
import ./questions { is_question, is_question_word }

// The "'d" of "What'd the doctor say?" is "did".
fn is_short_had(words: [Word], at: Int) -> Bool {
  is_had_before_noun(words, at)
    and not (at > 0 and is_question_word(words[at - 1].term) and is_question(words))
}

pub fn with_short_forms_settled(words: [Word]) -> List<Word> {
  claim keeps_evidence(result, words) and is_question(result) == is_question(words)

  endings = owners_endings(words)
  var settled = List<Word>()
  for at, word in words {
    invariant keeps_evidence(settled, words[..at]) and settled.size == at
    invariant every done in 0..at {
      settled[done].kind == words[done].kind and settled[done].text == words[done].text
    }

    is_ending = endings.has(at)
    term: Text = if is_ending { "" } else if is_short_had(words, at) { "had" } else { word.term }
    settled.push(Word { ..word, term, is_spaced: word.is_spaced and not is_ending })
  }

  settled
}

// A tense that's shifted takes the place of this.
pub fn write_short_forms(edit draft: Draft, words: [Word]) {
  for at, word in words {
    match (word.text[..], word.term[..]) {
      ("'d", "had") => draft.replace(at, "had", :tense, "It’s short for “had”")
      ("'s", "") => draft.replace(at, word.spoken, :spelling, "It’s an owner’s, and not a verb")
      else => {}
    }
  }
}
