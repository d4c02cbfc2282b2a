// A dialog that lays a sentence out word by word, so that the clerk can mend what the rules got
// wrong.
import icons { Icon }
import ../desk
import ../minutes/lines { uncorrected_pieces }
import ../reading/hedging_verbs { wordings_of }
import ../reporting/corrections { corrected, corrections_for }
import ../reporting/pieces { Piece, text_of }
import ./form_dialog { FormDialog }

// The sentence that's being reworded.
var rewording: Int? = none
var has_changed = false

pub fn reword(sentence: Int) {
  @rewording = sentence
  @has_changed = false
}

fn forms_offered(piece: Piece, wording: Str) -> List<Text> {
  var forms = wordings_of(piece.spoken)
  for text in [piece.text[..], wording] {
    if not forms.has(text) { forms.push(text) }
  }

  forms
}

view Gloss(piece: Piece, edit wording: Text) {
  <div class="gloss">
    <span class="was">{piece.spoken.trim()}</span>
    if piece.kind.is_protected {
      <span class="locked">{piece.text}</span>
      <small><Icon name={icons.lock}/>{piece.kind.label}</small>
    } else if piece.kind == :hedging_verb {
      <select
        aria-label="Form of “{piece.text}”"
        class.is-clerk={@wording != piece.text}
        value={edit @wording}
      >
        for form in forms_offered(piece, @wording) { <option value={form}>{form}</option> }
      </select>
      <small><Icon name={icons.lock}/>{piece.kind.label}</small>
    } else {
      <input
        aria-label="Wording for “{if piece.text.is_empty() { piece.spoken.trim() } else { piece.text }}”"
        autocomplete="off"
        class.is-clerk={@wording != piece.text}
        value={edit @wording}
      />
    }
  </div>
}

view RewordForm(sentence: Int, label: Str, proposed: [Piece], current: [Piece]) {
  var wordings = current.map(piece => piece.text)
  live corrections = corrections_for(proposed, @wordings)

  fn reset() {
    @wordings = proposed.map(piece => piece.text)
    @has_changed = true
  }

  fn save() {
    desk.correct(sentence, @corrections)
    @rewording = none
  }

  <form on.submit={save()}>
    <h2>"Reword sentence {sentence + 1}"</h2>
    <div class="glosses">
      for index, piece in proposed key index {
        <Gloss piece={piece} wording={edit @wordings[index]}/>
      }
    </div>
    <p class="minute preview">"{label}{text_of(corrected(proposed, @corrections))}"</p>
    <footer>
      <small class="muted">
        "If a name or the date changes later, so do the words that depend on it."
      </small>
      <button type="button" class="ghost" disabled={@corrections.is_empty()} on.click={reset()}>
        "Reset"
      </button>
      <button type="button" on.click={@rewording = none}>"Cancel"</button>
      <button class="primary">"Save"</button>
    </footer>
  </form>
}

pub view RewordDialog() {
  // If another tab takes the sentence away, the dialog mustn't come back with a later one.
  task close_if_gone {
    run while @rewording is some(index) and desk.lines.get(index)?.minute is none

    @rewording = none
  }

  sentence = @rewording else return
  minute = desk.lines.get(sentence)?.minute else return
  proposed = uncorrected_pieces(desk.record, sentence)

  <FormDialog
    class="reword"
    title="Reword"
    has_changed={edit @has_changed}
    on.close={@rewording = none}
  >
    <RewordForm
      key={"{proposed.size} {text_of(proposed)}"}
      sentence={sentence}
      label={minute.label}
      proposed={proposed}
      current={minute.pieces}
    />
  </FormDialog>
}
