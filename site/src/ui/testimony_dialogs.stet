// Dialogs for pasting a new witness's testimony, and for mending the present one's.
import icons { Icon }
import locale
import uploads
import ../desk
import ../minutes/sample { is_sample }
import ../reading/sentences { sentences_of }
import ../reporting/hearing { Hearing, HearingDate }
import ./form_dialog { FormDialog }
import ./hearing_fields { HearingFields }

// The next witness is most likely at the same hearing, unless that was only the sample.
fn hearing_for_next_witness() -> Hearing {
  last = desk.record.hearing
  today = HearingDate.of(locale.local_date(Clock.now()) else last.date) else last.date
  date = if is_sample(desk.record) { today } else { last.date }
  Hearing { speaker: "", gender: :they, body: "", listener: last.listener, date }
}

view TestimonyForm(
  title: Str,
  notice: Str,
  initial: Str,
  accept: Str,
  is_stale: Bool = false,
  children: view(),
  on.accept: Text,
  on.close,
) {
  var testimony: Text = initial
  var is_unreadable = false
  var has_changed = false
  live sentence_count = sentences_of(@testimony).size

  action open_file(file: File) {
    restart if running

    text = await Files.read_text(file)
    @is_unreadable = text is none
    @testimony = text else return
    @has_changed = true
  }

  <FormDialog class="testimony" title={title} has_changed={edit @has_changed} on.close={on.close()}>
    <form on.submit={on.accept(@testimony)}>
      <h2>{title}</h2>
      <textarea
        aria-label="Testimony"
        autofocus
        placeholder="Paste the witness’s own words here."
        value={edit @testimony}
      ></textarea>
      <div class="row">
        <uploads.FileButton
          class="small"
          accept=".txt,text/plain"
          multiple={false}
          on.files={for file in value { open_file(file) }}
        >
          <Icon name={icons.file_text}/>"Open a text file"
        </uploads.FileButton>
        if @is_unreadable {
          <small class="danger" role="alert">"That isn’t a plain text file."</small>
        }
        <small class="end muted">{@sentence_count.with_noun("sentence", "sentences")}</small>
      </div>
      children()
      if is_stale {
        <p class="danger" role="alert">
          "The testimony has been changed in another tab. Copy what you need, then cancel and edit again."
        </p>
      }
      <footer>
        <small class="muted">{notice}</small>
        <button type="button" on.click={on.close()}>"Cancel"</button>
        <button class="primary" disabled={@sentence_count == 0 or is_stale}>{accept}</button>
      </footer>
    </form>
  </FormDialog>
}

pub view NewTestimony(on.close) {
  var hearing = hearing_for_next_witness()

  <TestimonyForm
    title="New testimony"
    notice="This replaces the testimony on the desk. Nothing leaves your browser."
    initial=""
    accept="Start"
    on.accept={
      desk.start(value, @hearing)
      on.close()
    }
    on.close={on.close()}
  >
    <HearingFields hearing={@hearing} on.revise={@hearing = value}/>
  </TestimonyForm>
}

pub view EditTestimony(on.close) {
  var opened_on = copy desk.record.testimony

  <TestimonyForm
    title="Edit the testimony"
    notice="A sentence that you leave as it is keeps its conversion."
    initial={desk.record.testimony}
    accept="Save"
    is_stale={desk.record.testimony != @opened_on}
    on.accept={
      desk.revise(value)
      on.close()
    }
    on.close={on.close()}
  />
}
