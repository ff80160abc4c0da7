// The rules, in a dialog that holds up the look for as long as it's open.
import widgets/dialog
import widgets/shortcuts
import ../rules/game { looks_per_yard }
import ../rules/pin { full_points, stray_points }
import ../state/keys
import ../state/play
import ../wording
import ./field_guide { FieldGuide }

pub view Help(on.close) {
  <dialog.Dialog class="help" aria-labelledby="help-title" on.close={on.close()}>
    <h2 id="help-title" tabindex="-1" autofocus>"How to read the wind"</h2>
    <div class="columns">
      <div class="stack">
        <FieldGuide/>
        <p>
          "A yard has up to three whirls, and may have none. Scraps pass each whirl on at least three sides. You get {looks_per_yard} looks, and they all show the same scraps."
        </p>
        <p>
          "Winds push each other about, so the eye is where the whole wind stands still. A pin within half a meter of it earns {full_points} points, falling to 40 at two meters. The yard is 20 meters wide."
        </p>
        <p>
          "The wrong spin earns a quarter of that, and a stray pin costs {-stray_points}. A pin claims one whirl at most, and your pins are paired with whirls for your best total. If nothing spins, saying so earns {full_points}."
        </p>
      </div>
      <div class="keys"><shortcuts.Sheet commands={keys.commands}/></div>
    </div>
    <footer>
      if play.game is some(playing) and playing.can_be_abandoned() {
        <button
          class="ghost"
          on.click={
            on.close()
            play.abandon()
          }
        >
          "Abandon this {wording.noun(playing)}"
        </button>
      }
      <button class="primary" on.click={on.close()}>"Back to the yard"</button>
    </footer>
  </dialog.Dialog>
}
