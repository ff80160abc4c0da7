// The game that's being played in this tab, and the look that's under way.
import router
import storage
import ../rules/course { Number }
import ../rules/game { Game, PinChange }
import ../rules/pin { Pin }
import ../rules/scrap { look_seconds }

// It's kept for the tab, so a reload doesn't lose it, and two tabs don't share it.
live saved = storage.slot<Game?>("game", none, area: :session)

pub live game: Game? = @saved.value

pub live is_guessing = @game?.stage == some(:guessing)
pub live pins: List<Pin> = @game?.pins else []

live number = @game?.number else 1
live round = @game?.round else 0
pub live yard = course.deal(@number, @round)

// How far into the look it is, in seconds. It starts below zero, to give the player time to settle.
pub var look: F64? = none
pub live is_looking = @look is not none
const settling_seconds = 0.7

pub fn start() {
  invited = router.query("wind")?.to_int()
  @saved.set(Game(Number.of(invited else 0) else (1 + Random.below(course.last_number))))
  take_look()
}

pub fn take_look() {
  if @is_looking { return }
  var changed = @game else return
  if not changed.take_look() { return }
  @saved.set(changed)
  @look = -settling_seconds
}

// Returns false if the change is refused.
pub fn change_pins(change: PinChange) -> Bool {
  var changed = @game else return false
  if not changed.change_pins(change) { return false }
  @saved.set(changed)
  true
}

task run_look {
  run while @is_looking

  var last_frame = await Window.next_frame()
  loop {
    now = await Window.next_frame()

    // A hidden tab gets no frames, so a long gap counts as a short one and no scrap is missed.
    seconds = (@look else return) + min(now - last_frame, 100.0) / 1000.0
    last_frame = now
    @look = if seconds < look_seconds { seconds } else { none }
  }
}
