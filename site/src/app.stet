import icons { Icon }
import site
import widgets/tabs
import widgets/toasts
import widgets/tooltips
import ./desk
import ./minutes/sample { is_sample }
import ./ui/fair_copy_view { FairCopy }
import ./ui/hearing_fields { HearingFields }
import ./ui/keys { KeysDialog }
import ./ui/minute_text { Key }
import ./ui/people { People }
import ./ui/reword_dialog { RewordDialog }
import ./ui/sentences { Sentences }
import ./ui/testimony_dialogs { EditTestimony, NewTestimony }
import ./ui/toolbar { Toolbar }

const config = site.Config { base: "./" }

type Dialog = new_testimony | edit_testimony

var open_dialog: Dialog? = none

fn ask_for_testimony() {
  toolbar.show(:draft)
  @open_dialog = :new_testimony
}

view Masthead() {
  <header class="masthead">
    <hgroup>
      <h1>"Minuted"</h1>
      <p>"A witness’s own words, turned into reported speech"</p>
    </hgroup>
    <button
      class="ghost icon wide-only"
      aria-label="Keys"
      data-tip="Keys"
      on.click={keys.show_keys()}
    >
      <Icon name={icons.keyboard}/>
    </button>
    <button
      class="ghost icon"
      aria-label="Undo"
      data-tip="Undo"
      disabled={not desk.history.can_undo()}
      on.click={desk.undo()}
    >
      <Icon name={icons.undo_2}/>
    </button>
    <button
      class="ghost icon"
      aria-label="Redo"
      data-tip="Redo"
      disabled={not desk.history.can_redo()}
      on.click={desk.redo()}
    >
      <Icon name={icons.redo_2}/>
    </button>
    <button class="ghost" on.click={@open_dialog = :edit_testimony}>
      <Icon name={icons.pencil}/>"Edit"
    </button>
    <button class="outlined" on.click={ask_for_testimony()}>
      <Icon name={icons.clipboard_paste}/>"New testimony"
    </button>
  </header>
}

view Page() {
  <div class="desk" on.keydown={keys.press(event)}>
    <Masthead/>
    <aside class="details" aria-label="The hearing">
      <h2>"The hearing"</h2>
      <HearingFields hearing={desk.record.hearing} on.revise={desk.set_hearing(value)}/>
      <People/>
      <Key/>
    </aside>
    <main>
      if desk.is_unreadable {
        <p class="alert danger" role="alert">
          "The saved work couldn’t be read, so this is the sample."
        </p>
      }
      <Toolbar/>
      <tabs.Panel id="papers">
        match toolbar.paper {
          :draft => <Sentences/>
          :fair_copy => <FairCopy/>
        }
      </tabs.Panel>
      if is_sample(desk.record) {
        <p class="footnote">
          "This hearing is made up. "
          <button class="link" on.click={ask_for_testimony()}>"Paste your own testimony"</button>
        </p>
      }
    </main>
    match @open_dialog {
      some(:new_testimony) => <NewTestimony on.close={@open_dialog = none}/>
      some(:edit_testimony) => <EditTestimony on.close={@open_dialog = none}/>
      none => {}
    }
    <RewordDialog/>
    <KeysDialog/>
    <toasts.ToastList/>
    <tooltips.Tooltips/>
  </div>
}
