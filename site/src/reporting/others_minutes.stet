// Recognises a paragraph that may be the minutes of someone other than the witness. A fair copy has
// no tags to say who that was, and the clerk may have called them anything.
import ../english/finite_verbs { finite_verbs }
import ../english/vocabulary { class_at }
import ../reading/kinds { word_set }
import ../reading/labels { cut_label }
import ../reading/sentences { starts_with_capital }
import ../reading/words { Word, term_at, words_of }
import ./minuted { frame_verbs, is_full_frame, is_in_own_voice }

// As in "and the Chair" and "Counsel to the Inquiry".
const small_words = word_set("and but so yet however the to of for de van von")

// The "I" of "Witness I" and of "Dr I. Rao" is a letter.
fn is_pronoun(words: [Word], at: Int) -> Bool {
  is_letter = words[at].text == "I"
    and (words.get(at - 1)?.text == "Witness" or term_at(words, at + 1) == ".")
  class_at(words, at) is :subject | :pronoun | :object
    and words[at].kind != :number
    and not is_letter
}

fn is_in_name(word: Word) -> Bool {
  word.kind is :mark | :number
    or starts_with_capital(word.spoken.trim())
    or small_words.has(word.term)
}

pub fn opens_with_frame(paragraph: Str) -> Bool {
  words = words_of(cut_label(paragraph, true).1)
  verb = words.find_where(word => word.at > 0 and frame_verbs.has(word.term)) else return false
  name = words[..verb]
  if name.any(word => is_pronoun(words, word.at)) { return false }
  is_name = name.all(is_in_name)
  if is_name and words[verb].term is "said" | "asked" | "added" | "replied" { return true }

  // "The usher" may be a name too, and the clerk may have put in another verb.
  end = words.find_where(word => word.at > verb and word.text is "." | ":") else words.size
  is_full_frame(words, verb)
    and not is_in_own_voice(words[..end])
    and (is_name
      or finite_verbs(name).all(it => it.is_doubtful or term_at(name, it.at + 1) == "by"))
}

test opens_with_frame {
  "Mr Hale asked if it was locked."                 => true
  "The Chair said: “Go on.”"                        => true
  "1.2 But Prof. Emer. van Dam replied I was late." => true
  "Witness I added that it was late."               => true
  "Your Honour asked why it was late."              => true
  "The usher said that it was late."                => true
  "Counsel instructed by the Trust asked: “Why?”"   => true
  "Mr Hale explained that it was late."             => true
  "Mr Hale told the nurse it was late."             => false
  "Mr Hale left."                                   => false
  "He said that it was late."                       => false
  "Then I asked whether it was late."               => false
  "Nobody said that it was late."                   => false
  "The doctor said it was late."                    => false
  "The doctor said that I was late."                => false
  "My manager said that it was late."               => false
  "The pump failed and Smith said that it was old." => false
}
