// Recognises a "you" that's more than one person. The page can't know who the others are, so it
// mustn't write the witness's name for it.
import ../english/evidence { is_finite_auxiliary }
import ../english/opening_phrases { verb_after_phrase }
import ../reading/kinds { word_set }
import ../reading/words { Word, term_at }
import ./context { Context }
import ./frame { opening_of }
import ./questions { after_negative, is_question, read_question }

const parts = word_set("both either neither each all any some none many most several which")

// A word in capitals has no term.
fn spelling_at(words: [Word], at: Int) -> Text { (words.get(at)?.text else "").lower_ascii() }

// As in "either of you" and "the two of you".
fn follows_part(words: [Word], you: Int) -> Bool {
  part = spelling_at(words, you - 2)
  spelling_at(words, you - 1) == "of"
    and (words.get(you - 2)?.kind == :number
      or parts.has(part)
      or (part == "rest" and spelling_at(words, you - 3) == "the"))
}

fn follows_auxiliary(words: [Word], first: Int, you: Int) -> Bool {
  if not is_question(words) { return false }
  question = read_question(words, first) else return false
  auxiliary = question.inversion?.auxiliary else {
    verb_after_phrase(words, question.start) else return false
  }

  is_finite_auxiliary(words, auxiliary) and after_negative(words, auxiliary) == you
}

// As in "You both left" and "Did you both leave?", but not "He gave you both keys".
fn starts_plural_subject(words: [Word], you: Int) -> Bool {
  if spelling_at(words, you + 1) is not "both" | "all" | "two" { return false }
  first = opening_of(words).first
  you == first or follows_auxiliary(words, first, you)
}

// Outside a "Q" turn, "you" is a menu, and the clerk says who is meant.
pub fn is_put_to_several(words: [Word], context: Context) -> Bool {
  context.exchange?.is_examining == true and any at in 0..words.size {
    term_at(words, at) == "you" and (follows_part(words, at) or starts_plural_subject(words, at))
  }
}
