// Draws a converted sentence, with each change and each protected word marked.
import ../minutes/lines { Place }
import ../reporting/draft { Reason }
import ../reporting/minute { Minute }
import ../reporting/pieces { Piece }
import ./doubt_menu { DoubtMenu }

// The class that colours a change.
pub table marking_for(reason: Reason) -> Literal {
  :frame              => "is-frame"
  :tense or :question => "is-tense"
  :person             => "is-person"
  :day                => "is-day"
  :clerk              => "is-clerk"
  :spelling           => "is-respelled"
}

fn marking_of(piece: Piece) -> Literal? {
  if piece.kind == :quotation { return "is-quotation" }
  if piece.kind.is_protected { return "is-kept" }
  marking_for((try piece.change).reason)
}

view PieceText(sentence: Int, piece: Piece) {
  if piece.choice is some(choice) {
    <span class={marking_of(piece)}>
      <DoubtMenu place={Place { sentence, word: piece.slot.at }} choice={choice} text={piece.text}/>
    </span>
  } else if marking_of(piece) is some(marking) {
    <span class={marking}>{piece.text}</span>
  } else {
    {piece.text}
  }
}

pub view MinuteText(sentence: Int, minute: Minute) {
  <div class="minute">
    if not minute.label.is_empty() { <span class="is-kept">{minute.label}</span> }
    for piece in minute.pieces {
      if piece.text.is_empty() { continue }
      if piece.is_spaced { " " }
      <PieceText sentence={sentence} piece={piece}/>
    }
  </div>
}

pub view Key() {
  <ul class="key" aria-label="Key to the markings">
    <li><span class="doubt is-open">"we"</span>"For you to decide"</li>
    <li><span class="is-tense">"had written"</span>"Tense"</li>
    <li><span class="is-person">"her"</span>"Pronoun"</li>
    <li><span class="is-day">"on 3 May"</span>"Time or place"</li>
    <li><span class="is-kept">"not"</span>"Always kept"</li>
    <li><span class="is-quotation">"“I can’t”"</span>"Untouched"</li>
    <li><span class="is-clerk">"the crew"</span>"Your own wording"</li>
  </ul>
}
