// Edition 3 looks for other people's minutes in a fair copy that's been pasted back. A sentence
// that had been settled as testimony, or as minutes, isn't asked about again.
import ../minutes/record { Record, Sentence }
import ../reporting/context { Context }
import ../reporting/doubts { Meaning }
import ../reporting/minuted { whole_sentence }
import ../reporting/report { report }
import ./decisions { upgrade_each }

fn settled_as(sentence: Sentence, context: Context) -> Meaning? {
  if sentence.stage == :waiting or sentence.is_note or not context.has_others_minutes {
    return none
  }

  alone = Context { ..context, is_others_minutes: false, has_others_minutes: false }
  earlier = report(sentence.spoken, alone)
  if report(sentence.spoken, context).text == earlier.text { return none }
  if earlier.style != :already_minuted { return :spoken }
  if earlier.pieces.any(piece => piece.is_open()) { none } else { :minuted }
}

pub fn bring_to_edition_3(edit record: Record) {
  upgrade_each(edit record, (sentence, context) => {
    answer = try settled_as(sentence, context)
    var settled = sentence
    settled.answers[whole_sentence] = answer
    some(settled)
  })
}
