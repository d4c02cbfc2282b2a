// What's promised of leaving fillers out, so that the brief's promises hold of the words as spoken.
import ../reading/words { Word }
import ./corrections { Correction }
import ./day_promises { dates_days, days_meant_by, may_skip_a_day }
import ./hearing { HearingDate }
import ./minute { Minute }
import ./pieces { protected_words }
import ./promises { keeps_words }
import ./questions { is_question }

// It's neither a comma nor a word of a filler, or else it's a negative, a number or a hedge.
pub spec fn is_evidence(word: Word) -> Bool {
  text = word.text.lower_ascii()
  is_spare = text == ","
    or text == "um"
    or text == "er"
    or text == "erm"
    or text == "uh"
    or text == "you"
    or text == "know"
    or text == "i"
    or text == "mean"
  not is_spare or (word.kind != :plain and word.kind != :mark)
}

pub spec fn evidence_in(words: [Word]) -> [Text] {
  words.filter(is_evidence).map(word => word.text)
}

pub spec fn is_same_word(a: Word, b: Word) -> Bool {
  a.at == b.at and a.spoken == b.spoken and a.text == b.text and a.kind == b.kind
}

// Nothing is added, and no evidence is lost, changed or moved.
pub spec fn keeps_evidence(kept: [Word], words: [Word]) -> Bool {
  evidence_in(kept) == evidence_in(words)
    and protected_words(kept) == protected_words(words)
    and (every word in words {
      not is_evidence(word) or any other in kept { is_same_word(other, word) }
    })
    and (every other in kept {
      any word in words { is_same_word(other, word) }
    })
    and if words.size > 0 and is_evidence(words[0]) {
      kept.size > 0 and is_same_word(kept[0], words[0])
    }
}

pub proof fn spoken_words_are_kept(minute: Minute, kept: [Word], words: [Word]) {
  require keeps_evidence(kept, words), keeps_words(minute, kept)
  claim keeps_words(minute, words)
}

pub proof fn spoken_days_are_dated(
  minute: Minute,
  kept: [Word],
  words: [Word],
  hearing: HearingDate,
  corrections: [Correction],
) {
  require keeps_evidence(kept, words), is_question(kept) == is_question(words)
  require dates_days(minute, kept, hearing, corrections)
  claim dates_days(minute, words, hearing, corrections)

  prove may_skip_a_day(words) or not may_skip_a_day(kept)

  // No day word is a filler, so each is among those that were kept.
  prove every word in words { days_meant_by(word, true) is none or is_evidence(word) }
}
