// A sentence's first word loses its capital when it follows "said that", unless it's a name.
import time
import unicode
import ../english/verbs
import ../english/vocabulary { class_at }
import ../reading/kinds { word_set }
import ../reading/sentences { starts_with_capital, titles }
import ../reading/words { Word, words_of }
import ./calendar { weekday_names }
import ./doubts { Doubt, Reading }
import ./draft { Draft }

const common_words = word_set("""
  yes yeah sorry people staff men women children police resident neighbour worker engineer officer
  manager management colleague family patient nurse doctor contractor customer tenant member thing
  water money time safety evidence maintenance equipment information communication training rain
  smoke fire power life letter document inspection problem afterwards meanwhile otherwise anyway
  instead nevertheless overall
  """)

fn bare(text: Str) -> Str { text.trim_suffix("'s").trim_suffix("’s") }

// The words that have a capital in the middle of one of these sentences.
pub fn names_in(sentences: [Text]) -> Set<Text> {
  var names = Set<Text>()
  for sentence in sentences {
    for word in words_of(sentence) {
      if word.is_name() { names.add(bare(word.text)) }
    }
  }

  names
}

fn is_surely_name(words: [Word], at: Int, names: Set<Text>) -> Bool {
  text = bare(words[at].text)
  has_inner_capital = text.char_list()[1..].any(char => unicode.is_upper(char))
  starts_longer_name = words.get(at + 1) is some(next) and next.is_name()
  has_inner_capital
    or starts_longer_name
    or names.has(text)
    or titles.has(words[at].term)
    or weekday_names.has(text)
    or time.month_names.has(text)
}

pub fn is_common(term: Str) -> Bool {
  is_verb =
    verbs.is_base(verbs.any_base_of(term)) and term is not "mark" | "grant" | "rose" | "drew"
  is_verb
    or (verbs.is_ing_form(term) and term.size > 6)
    or common_words.has(term)
    or common_words.has(term.trim_suffix("s"))
}

pub fn settle_capital(edit draft: Draft, words: [Word], at: Int, names: Set<Text>) {
  word = words[at]
  is_settled = draft.replacements.has(at) or word.is_protected() or word.is_name()
  if is_settled or not starts_with_capital(word.text) { return }
  is_small_word = class_at(words, at) != :open and bare(word.text) == word.text
  if not is_small_word and is_surely_name(words, at, names) { return }
  lower = unicode.lower(word.text)
  if is_small_word or is_common(bare(word.term)) {
    return draft.replace(at, lower, :spelling, "It no longer opens the sentence")
  }

  readings: List<Reading> = [
    Reading { meaning: :unchanged, text: word.text, note: "A name" },
    Reading { meaning: :common, text: lower, note: "An ordinary word" },
  ]

  draft.ask(words, at, Doubt { question: "Is “{word.text}” a name?", readings }, :spelling)
}
