import site
import ./desk
import ./ui/hearing_fields { HearingFields }
import ./ui/minute_text { Key }
import ./ui/sentences { Sentences }
import ./ui/toolbar { Toolbar }

const config = site.Config { base: "./" }

view Masthead() {
  <header class="masthead">
    <hgroup>
      <h1>"Minuted"</h1>
      <p>"A witness’s own words, turned into reported speech"</p>
    </hgroup>
  </header>
}

view Page() {
  <div class="desk">
    <Masthead/>
    <aside class="details" aria-label="The hearing">
      <h2>"The hearing"</h2>
      <HearingFields hearing={desk.record.hearing} on.revise={desk.set_hearing(value)}/>
      <Key/>
    </aside>
    <main>
      <Toolbar/>
      <Sentences/>
    </main>
  </div>
}
