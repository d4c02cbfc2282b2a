import icons { Icon }
import site
import widgets/tooltips
import ./desk
import ./ui/hearing_fields { HearingFields }
import ./ui/minute_text { Key }
import ./ui/sentences { Sentences }
import ./ui/toolbar { Toolbar }

const config = site.Config { base: "./" }

view Masthead() {
  <header class="masthead">
    <hgroup>
      <h1>"Minuted"</h1>
      <p>"A witness’s own words, turned into reported speech"</p>
    </hgroup>
    <button
      class="ghost icon"
      aria-label="Undo"
      data-tip="Undo"
      disabled={not desk.history.can_undo()}
      on.click={desk.undo()}
    >
      <Icon name={icons.undo_2}/>
    </button>
    <button
      class="ghost icon"
      aria-label="Redo"
      data-tip="Redo"
      disabled={not desk.history.can_redo()}
      on.click={desk.redo()}
    >
      <Icon name={icons.redo_2}/>
    </button>
  </header>
}

view Page() {
  <div class="desk">
    <Masthead/>
    <aside class="details" aria-label="The hearing">
      <h2>"The hearing"</h2>
      <HearingFields hearing={desk.record.hearing} on.revise={desk.set_hearing(value)}/>
      <Key/>
    </aside>
    <main>
      <Toolbar/>
      <Sentences/>
    </main>
    <tooltips.Tooltips/>
  </div>
}
