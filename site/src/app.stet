import icons { Icon }
import widgets/tooltips
import ./rules/game { Game }
import ./state/help
import ./state/keys
import ./state/play
import ./state/second_press
import ./state/sound
import ./state/viewed
import ./views/guessing { Guessing }
import ./views/help_dialog { HelpDialog }
import ./views/ladder { Ladder }
import ./views/revealed { Revealed }
import ./views/stage { Stage }
import ./views/summary { Summary }
import ./views/trial_end { TrialEnd }
import ./views/welcome { Welcome }

view Page() {
  live under_way: Game? = if play.game?.stage == some(:finished) { none } else { play.game }

  <main
    class.in-trial={@under_way?.is_trial() == true}
    on.keydown={keys.press(event)}
    on.pointerup={second_press.note_release_elsewhere(event)}
  >
    <header>
      <div class="row">
        <h1>"Find the Eye of It"</h1>
        <Tool
          label={if sound.is_muted { "Turn the sound on" } else { "Turn the sound off" }}
          on.click={sound.toggle()}
        >
          <Icon name={if sound.is_muted { icons.volume_x } else { icons.volume_2 }}/>
        </Tool>
        <Tool label="How to play" on.click={help.open()}>
          <Icon name={icons.circle_question_mark}/>
        </Tool>
      </div>
      if @under_way is some(playing) { <Ladder playing={playing}/> }
    </header>
    <Stage/>
    <section class="panel" class.guessing={play.is_guessing}>
      if play.game is some(playing) {
        // Back can bring another game, which mustn't inherit this one's pictures or link.
        <Panel key={playing.number} playing={playing}/>
      } else {
        <Welcome/>
      }
    </section>
    if help.is_open { <HelpDialog on.close={help.close()}/> }
    <tooltips.Tooltips/>
  </main>
}

view Panel(playing: Game) {
  match playing.stage {
    :guessing => <Guessing playing={playing}/>
    :revealed => if viewed.card is some(marked) { <Revealed playing={playing} marked={marked}/> }
    :finished if playing.is_trial() => <TrialEnd finished={playing}/>
    :finished => <Summary finished={playing}/>
  }
}

view Tool(label: Str, children: view(), ...button) {
  <button class="ghost icon" aria-label={label} data-tip={label} ...>children()</button>
}
