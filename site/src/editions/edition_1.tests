import ../reading/words { words_of }
import ../reporting/corrections { corrections_for }
import ../reporting/doubts { Meaning }
import ../reporting/helpers { hearing_of }

test "a rewording of what the page writes now is opened just as it was saved" {
  for spoken in ["I saw this this morning.", "I said that last Friday.", "I am here on Friday."] {
    for answer in [Meaning.past, Meaning.unchanged, Meaning.body] {
      answers = Map.of(words_of(spoken), word => (word.at, answer))
      pieces = report(spoken, Context { hearing: hearing_of(), answers }).pieces
      saved = corrections_for(pieces, pieces.map(piece => "{piece.text} or so"))
      expect carried_over(pieces, answers, saved) == saved
    }
  }
}
