// Dialogs for pasting a new witness's testimony, and for mending the present one's.
import icons { Icon }
import locale
import uploads
import ../desk
import ../minutes/division { divided }
import ../minutes/sample { is_sample }
import ../reading/transcript { looks_like_transcript }
import ../reporting/hearing { Hearing, HearingDate }
import ./form_dialog { FormDialog }
import ./hearing_fields { HearingFields }

// The next witness is most likely at the same hearing, unless that was only the sample.
fn hearing_for_next_witness() -> Hearing {
  last = desk.record.hearing
  today = HearingDate.of(locale.local_date(Clock.now()) else last.date) else last.date
  date = if is_sample(desk.record) { today } else { last.date }
  Hearing { speaker: "", gender: :they, body: "", listener: last.listener, date }
}

data Pasted { testimony: Text, is_transcript: Bool }

fn pasted_on_desk() -> Pasted {
  Pasted { testimony: desk.record.testimony, is_transcript: desk.record.is_transcript }
}

view TestimonyForm(
  title: Str,
  notice: Str,
  initial: Pasted?,
  hearing: Hearing,
  accept: Str,
  is_stale: Bool = false,
  children: view(),
  on.accept: Pasted,
  on.close,
) {
  var testimony: Text = initial?.testimony else ""

  // Until the box has been set, it goes by the text.
  var is_ticked: Bool? = initial?.is_transcript
  var is_unreadable = false
  var has_changed = false
  live is_transcript = @is_ticked else looks_like_transcript(@testimony)
  live sentences = divided(@testimony, @is_transcript, hearing).sentences
  live note_count = @sentences.count(sentence => sentence.is_note)

  action open_file(file: File) {
    restart if running

    text = await Files.read_text(file)
    @is_unreadable = text is none
    @testimony = text else return
    @has_changed = true
  }

  <FormDialog class="testimony" title={title} has_changed={edit @has_changed} on.close={on.close()}>
    <form on.submit={on.accept(Pasted { testimony: @testimony, is_transcript: @is_transcript })}>
      <h2>{title}</h2>
      <textarea
        aria-label="Testimony"
        autofocus
        placeholder="Paste the witness’s own words, or a transcript, here."
        value={edit @testimony}
      ></textarea>
      <div class="row">
        <uploads.FileButton
          class="small"
          accept=".txt,text/plain"
          multiple={false}
          on.files={for file in value { open_file(file) }}
        >
          <Icon name={icons.file_text}/>"Open a text file"
        </uploads.FileButton>
        if @is_unreadable {
          <small class="danger" role="alert">"That isn’t a plain text file."</small>
        }
        <small class="end muted">
          {(@sentences.size - @note_count).with_noun("sentence", "sentences")}
          if @note_count > 0 { " and {@note_count.with_noun("note", "notes")}" }
        </small>
      </div>
      <div class="row">
        <label>
          <input type="checkbox" checked={@is_transcript} on.change={@is_ticked = checked}/>
          "Transcript"
        </label>
        <small class="muted">
          "A line that opens with “Q.”, “A.” or “MR HALE:” starts someone’s turn."
        </small>
      </div>
      children()
      if is_stale {
        <p class="danger" role="alert">
          "The testimony has been changed in another tab. Copy what you need, then cancel and edit again."
        </p>
      }
      <footer>
        <small class="muted">{notice}</small>
        <button type="button" on.click={on.close()}>"Cancel"</button>
        <button class="primary" disabled={@sentences.is_empty() or is_stale}>{accept}</button>
      </footer>
    </form>
  </FormDialog>
}

pub view NewTestimony(on.close) {
  var hearing = hearing_for_next_witness()

  <TestimonyForm
    title="New testimony"
    notice="This replaces the testimony on the desk. Nothing leaves your browser."
    initial={none}
    hearing={@hearing}
    accept="Start"
    on.accept={
      desk.start(value.testimony, value.is_transcript, @hearing)
      on.close()
    }
    on.close={on.close()}
  >
    <HearingFields hearing={@hearing} on.revise={@hearing = value}/>
  </TestimonyForm>
}

pub view EditTestimony(on.close) {
  var opened_on = pasted_on_desk()

  <TestimonyForm
    title="Edit the testimony"
    notice="A sentence that you leave as it is keeps its conversion."
    initial={@opened_on}
    hearing={desk.record.hearing}
    accept="Save"
    is_stale={pasted_on_desk() != @opened_on}
    on.accept={
      desk.revise(value.testimony, value.is_transcript)
      on.close()
    }
    on.close={on.close()}
  />
}
