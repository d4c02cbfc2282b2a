// What the brief promises of a minute, for the claims in report.stet and lines.stet.
import ../reading/labels { cut_label }
import ../reading/words { Word, words_of }
import ./context { Context }
import ./frame { opening_of }
import ./minute { Minute }
import ./minuted { sign_of_minutes, whole_sentence }
import ./pieces { Piece, keeps_verbs, protected_pieces, protected_words, written }
import ./several_people { is_put_to_several }
import ./spacing { are_apart, protected_pieces_are_written }
import ./speech { Speech }
import ./whole_words { times_in }

spec fn must_survive(word: Word) -> Bool { word.kind is :negative | :number | :hedge | :quotation }

// Each negative, number, hedge and quotation is an unchanged piece of the minute, once for each
// time that it was spoken. A reader finds it that often in the text too, as a whole word.
pub spec fn keeps_words(minute: Minute, words: [Word]) -> Bool {
  spoken = protected_words(words)
  is_permutation(protected_pieces(minute.pieces), spoken)
    and keeps_verbs(minute.pieces, words)
    and are_apart(minute.pieces)
    and every word in words {
      if must_survive(word) and word.text.size > 0 {
        word.is_protected() and times_in(minute.text, word.text) >= spoken.count_of(word.text)
      }
    }
}

pub proof fn every_word_is_written(pieces: [Piece], words: [Word]) {
  require are_apart(pieces), is_permutation(protected_pieces(pieces), protected_words(words))
  claim every word in words {
    if word.text.size > 0 {
      times_in(written(pieces), word.text) >= protected_words(words).count_of(word.text)
    }
  } by {
    protected_pieces_are_written(pieces, word.text)
  }
}

// The sentence is as it was pasted, apart from the brackets of an open menu.
pub spec fn is_left_as(minute: Minute, sentence: Str) -> Bool {
  minute.text == sentence or match minute.pieces {
    [menu, _] => menu.is_open() and menu.text == "[Minutes?]" and minute.text.ends_with(sentence)
    [before, menu, after] => menu.is_open()
      and sentence == before.text + menu.spoken + after.text
      and minute.text == before.text + "[" + menu.spoken + "?]" + after.text
    else => false
  }
}

// Any label opens the minute just as it opened the sentence, and the rest is what was said.
pub spec fn survives_in(minute: Minute, sentence: Str, opens_line: Bool) -> Bool {
  (label, said) = cut_label(sentence, opens_line)
  label + said == sentence and match minute.style {
    :reported => minute.text.starts_with(label) and keeps_words(minute, words_of(said))
    :quoted => minute.text.starts_with(label) and minute.text.ends_with("“" + said + "”")
    :already_minuted => is_left_as(minute, sentence)
  }
}

// What's put to several people never has the witness's name written for them.
pub spec fn spares_several(minute: Minute, speech: Speech, context: Context) -> Bool {
  if is_put_to_several(speech.spoken, context) or is_put_to_several(speech.heard, context) {
    minute.style != :reported
  } else {
    true
  }
}

// What reads as minutes is never shifted, unless the clerk has said that it's testimony.
pub spec fn leaves_minutes(minute: Minute, speech: Speech, context: Context) -> Bool {
  Speech { sentence, spoken, heard, .. } = speech
  match sign_of_minutes(sentence, spoken, heard, context) {
    :by_name => minute.text == sentence
    :by_pronoun =>
      minute.style != :reported or context.answers.get(heard[opening_of(heard).first].at) == :spoken
    :unsure => minute.style != :reported or context.answers.get(whole_sentence) == :spoken
    :unframed => minute.style != :already_minuted
  }
}
