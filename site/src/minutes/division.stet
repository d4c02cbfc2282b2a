// Divides testimony into the record's sentences and turns, and carries the clerk's decisions over
// when it's edited.
import ../reading/transcript { transcript_of }
import ../reporting/hearing { Hearing }
import ./matching { filled_in, sources_of }
import ./pasting { passages_of }
import ./record { Sentence, have_turns }
import ./turns { Turn }

pub data Division { turns: List<Turn> = [], sentences: List<Sentence>, is_transcript: Bool }

pub fn divided(testimony: Str, is_transcript: Bool, hearing: Hearing) -> Division {
  claim have_turns(result.sentences, result.turns.size)
  claim is_transcript
    or result.sentences.map(it => it.spoken) == passages_of(testimony, hearing).map(it => it.text)

  if not is_transcript {
    sentences = passages_of(testimony, hearing)
      .map(it => Sentence { spoken: it.text, starts_paragraph: it.starts_paragraph })
    return Division { sentences, is_transcript }
  }

  transcript = transcript_of(testimony)
  sentences = transcript.entries.map(entry => Sentence {
    spoken: entry.passage.text,
    starts_paragraph: entry.passage.starts_paragraph,
    turn: entry.turn,
    tag: entry.tag,
    is_note: entry.turn is none,
  })

  Division { turns: transcript.tags.map(tag => Turn { tag }), sentences, is_transcript }
}

// Whose the tags say that a sentence is, in a form that no edit elsewhere can change.
fn Division.role_of(self, sentence: Sentence, hearing: Hearing) -> Text {
  if sentence.is_note { return "note" }
  turn = sentence.turn else return "witness"
  match @turns[turn].named(hearing) {
    some(:witness) => "witness"
    some(:other(name)) => name
    none => "Q"
  }
}

// A sentence is first looked for among the same person's. The label is left out, since "A." is one
// until the text is read as a transcript.
fn Division.sources_in(self, earlier: Division, hearing: Hearing) -> List<Int?> {
  by_words = sources_of(@sentences.map(it => it.spoken), earlier.sentences.map(it => it.spoken))
  if not @is_transcript and not earlier.is_transcript { return by_words }
  by_role = sources_of(
    @sentences.map(it => "{@role_of(it, hearing)}: {it.after_label()}"),
    earlier.sentences.map(it => "{earlier.role_of(it, hearing)}: {it.after_label()}"),
  )

  // A question's "you" may have been answered while it was taken for the witness's own.
  if @is_transcript == earlier.is_transcript { filled_in(by_role, by_words) } else { by_role }
}

// A turn stays with whoever it was given to, by its first sentence that's still there.
fn Division.keep_given_turns(edit self, earlier: Division, sources: [Int?], hearing: Hearing) {
  var settled: Int? = none
  for index, source in sources {
    (now, before) = (@sentences[index], earlier.sentences[source else continue])
    (some(turn), some(earlier_turn)) = (now.turn, before.turn) else continue
    if turn == settled or @role_of(now, hearing) != earlier.role_of(before, hearing) { continue }
    @turns[turn].given_to = earlier.turns[earlier_turn].given_to
    settled = turn
  }
}

pub fn Division.keep_decisions_of(edit self, earlier: Division, hearing: Hearing) {
  sources = @sources_in(earlier, hearing)
  @keep_given_turns(earlier, sources, hearing)
  for index, source in sources {
    Sentence { stage, answers, corrections, .. } = earlier.sentences[source else continue]
    @sentences[index] = Sentence { ..@sentences[index], stage, answers, corrections }
  }
}
