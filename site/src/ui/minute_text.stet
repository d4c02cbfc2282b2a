// Draws a converted sentence, with each change and each protected word marked.
import ../reporting/pieces { Piece }
import ../reporting/report { Minute }

// The class that colours a piece, here and in the key.
pub fn marking_of(piece: Piece) -> Literal? {
  if piece.kind == :quotation { return "is-quotation" }
  if piece.kind.is_protected { return "is-kept" }
  match (try piece.change).reason {
    :frame => "is-frame"
    :tense | :question => "is-tense"
    :person => "is-person"
    :day => "is-day"
    :clerk => "is-clerk"
    :spelling => none
  }
}

view PieceText(piece: Piece) {
  if marking_of(piece) is some(marking) {
    <span class={marking}>{piece.text}</span>
  } else {
    {piece.text}
  }
}

pub view MinuteText(minute: Minute) {
  <p class="minute">
    for piece in minute.pieces {
      if piece.text.is_empty() { continue }
      if piece.is_spaced { " " }
      <PieceText piece={piece}/>
    }
  </p>
}

pub view Key() {
  <ul class="key" aria-label="Key to the markings">
    <li><span class="is-tense">"had written"</span>"Tense"</li>
    <li><span class="is-person">"her"</span>"Pronoun"</li>
    <li><span class="is-day">"on 3 May"</span>"Time or place"</li>
    <li><span class="is-kept">"not"</span>"Always kept"</li>
    <li><span class="is-quotation">"“I can’t”"</span>"Untouched"</li>
  </ul>
}
