// Divides a transcript into turns and notes, and each turn into sentences.
import ./blocks { blocks_of, is_bracketed, trimmed }
import ./sentences { Passage, sentences_in, without_outer_marks }
import ./tags { cut_tag, name_in }

// A sentence has the number of its turn, and a note has none. A turn's first sentence has its tag.
pub data Entry { passage: Passage, turn: Int?, tag: Text = "" }

// There's a tag for each turn, even one in which nothing is said.
pub type Transcript { pub readonly tags: List<Text> = [], pub readonly entries: List<Entry> = [] }
  claim every entry in @entries { entry.turn is not some(turn) or 0 <= turn < @tags.size }

fn Transcript.add_notes(edit self, block: Str) {
  for line in block.split('\n') {
    text = trimmed(line)
    if text.is_empty() { continue }
    @entries.push(Entry { passage: Passage { text, starts_paragraph: true }, turn: none })
  }
}

fn Transcript.add_speech(edit self, speech: Str) {
  proved require not @tags.is_empty()

  turn = @tags.size - 1
  follows_tag = @entries.last_where(entry => entry.turn is not none)?.turn != turn
  for index, passage in sentences_in(speech, follows_tag: follows_tag) {
    @entries.push(Entry {
      passage,
      turn,
      tag: if follows_tag and index == 0 { @tags[turn] } else { "" },
    })
  }
}

pub fn transcript_of(testimony: Str) -> Transcript {
  var transcript = Transcript {}
  for block in blocks_of(without_outer_marks(testimony), line => cut_tag(line) is not none) {
    if cut_tag(block) is some((tag, speech)) {
      transcript.tags.push(tag)
      transcript.add_speech(speech)
    } else if transcript.tags.is_empty() or (is_bracketed(block) and not block.has('\n')) {
      transcript.add_notes(block)
    } else {
      transcript.add_speech(block)
    }
  }

  transcript
}

// One tag may only be a label, as in "A. I left."
pub fn looks_like_transcript(testimony: Str) -> Bool {
  // This is asked at every key that's typed, and most testimony has no line that could be a tag.
  if testimony.lines().all(line => cut_tag(trimmed(line)) is none) { return false }
  Set.of(transcript_of(testimony).tags.map(name_in)).size >= 2
}
