// The rules, in a dialog that holds up the look for as long as it's open.
import widgets/dialog
import widgets/shortcuts
import ../rules/game { looks_per_yard }
import ../rules/pin { full_points, stray_points }
import ../rules/trial { first_step, last_step, yards_with_whirls }
import ../state/keys
import ../state/play
import ../wording
import ./field_guide { FieldGuide }

pub view HelpDialog(on.close) {
  <dialog.Dialog class="help" aria-labelledby="help-title" on.close={on.close()}>
    <h2 id="help-title" tabindex="-1" autofocus>"How to read the wind"</h2>
    <div class="columns">
      <div class="stack">
        <FieldGuide/>
        <p>
          "A yard has up to three whirls, and may have none. Scraps pass each whirl on at least three sides. You get {looks_per_yard} looks, and they all show the same scraps."
        </p>
        <p>
          "Winds push each other about, so the eye is where the whole wind stands still. A pin within half a meter of it earns {full_points} points, falling to 40 at two meters. The yard is 20 meters wide."
        </p>
        <p>
          "The wrong spin earns a quarter of that, and a stray pin costs {-stray_points}. A pin claims one whirl at most, and your pins are paired with whirls for your best total. If nothing spins, saying so earns {full_points}."
        </p>
        <p>
          "Undo takes back your last change to the pins, and so on to the start of the yard. It costs nothing, and works until the reveal."
        </p>
        <TrialRules/>
      </div>
      <div class="keys"><shortcuts.Sheet commands={keys.commands}/></div>
    </div>
    <footer>
      if play.game is some(playing) and playing.can_be_abandoned() {
        <button
          class="ghost"
          on.click={
            on.close()
            play.abandon()
          }
        >
          "Abandon this {wording.noun(playing)}"
        </button>
      }
      <button class="primary" on.click={on.close()}>"Back to the yard"</button>
    </footer>
  </dialog.Dialog>
}

view TrialRules() {
  <h3>"The trial: find your limit"</h3>
  <p>
    "There are {last_step} steps. The first eight go from 400 scraps down to 12. In the last three, those 12 show for three quarters, a half and a third of their usual time."
  </p>
  <p>
    "You start at step {first_step}, and read a yard by pinning every whirl with its spin, and nothing else. Read one that has whirls, and you go a step harder. Misread any, and you go a step easier. The trial ends after {yards_with_whirls} yards with whirls. Up to two calm yards come among them, and reading one of those leaves you where you are."
  </p>
  <p>
    "Your limit is the hardest step where you read at least two yards with whirls, and no fewer than you misread there, calm or not. This browser keeps your last ten trials, and your best limit ever."
  </p>
}
