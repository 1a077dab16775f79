import widgets/toasts
import widgets/tooltips
import ./atlas { Atlas }
import ./browser_speakers { BrowserSpeakers }
import ./hall { Hall }
import ./keys
import ./player
import ./settings_panel { SettingsPanel }
import ./speakers { Speakers }
import ./editor { Editor }
import ./spotlight { Spotlight }
import ./synth { Synth }
import ./toolbar { Toolbar }
import ./transport { Transport }

with Speakers = BrowserSpeakers {}

// No control can sound a note behind the score's back, except to preview one that's being placed.
claim never uses Speakers.book except [player.book_ahead, player.audition]
claim never uses Synth.book except [BrowserSpeakers.book]

view Page() {
  <main class="dark" on.keydown={keys.press(event)}>
    <header class="spread">
      <div>
        <h1>"Two Generators Drifting"</h1>
        <p class="hint">
          "Both machines play one pattern. As one slips ahead, tunes appear that neither is playing."
        </p>
      </div>
      <Toolbar/>
    </header>
    <Hall/>
    <Transport/>
    <div class="bench"><Editor/><Spotlight/></div>
    <SettingsPanel/>
    <Atlas/>
    <tooltips.Tooltips/>
    <toasts.ToastList/>
  </main>
}
