// The game or trial that's being played in this tab, and the moves that change it.
import storage
import ../rules/course { Number }
import ../rules/game { Game, PinChange, looks_per_yard }
import ../rules/pin { Pin }
import ../rules/save
import ../rules/takebacks { Takebacks }
import ./bests
import ./link
import ./look
import ./second_press
import ./sound
import ./unsaved

// It's kept for the tab, so a reload doesn't lose it, and two tabs don't share it.
live saved = storage.slot<Game?>(
  "game",
  none,
  from_text: save.read,
  area: :session,
  // Back can return to a page whose game has since been played on, or replaced, by another page.
  on.outside_change: unsaved.forget_game(),
)

// A link sets aside a trial, or a game of another course.
live is_link_to_another =
  link.invitation is not none and link.invitation != @saved.value?.link_number()

pub live game: Game? = if @is_link_to_another { none } else { @saved.value }

// An unfinished game that a link has set aside, and that starting the link's course would end.
pub live set_aside: Game? = if @game is none and @saved.value?.stage != some(:finished) {
  @saved.value
} else {
  none
}

pub live number = @game?.number else 1
pub live is_guessing = @game?.stage == some(:guessing)
pub live pins: List<Pin> = @game?.pins else []

var takebacks = Takebacks()
pub live can_undo = @is_guessing and not @takebacks.earlier.is_empty()

// Nobody can answer until the yard's first look is over.
pub live can_reveal =
  @is_guessing and not (look.is_under_way and @game?.looks_left == looks_per_yard - 1)

pub fn start() { begin(Game(link.invitation else random_number())) }

// The main button of the game that was set aside comes where the link's buttons were.
pub fn return_to_game() {
  link.leave()
  second_press.hold_main_button()
}

pub fn start_afresh() {
  link.leave()
  begin(Game(random_number()))
}

pub fn start_trial() {
  // With the number of one that's in the history, it would be taken for that trial.
  var chosen = random_number()
  while bests.trials.has(chosen) { chosen = random_number() }
  link.leave()
  begin(Game.new_trial(chosen))
}

pub fn abandon() {
  link.leave()
  switch_to(none)
}

fn random_number() -> Number { 1 + Random.below(course.last_number) }

fn begin(take chosen: Game) {
  switch_to(chosen)
  take_look()
}

fn switch_to(next: Game?) {
  @saved.set(next)
  unsaved.forget_game()
}

// Changes the game if there is one, and saves it. Returns what `change` does.
fn update(change: fn(edit Game) -> Bool) -> Bool {
  var changed = @game else return false
  is_changed = change(edit changed)
  if is_changed { @saved.set(changed) }
  is_changed
}

pub fn take_look() {
  if not look.is_under_way and update(it => it.take_look()) { look.begin() }
}

// Returns false if the change is refused.
pub fn change_pins(change: PinChange) -> Bool {
  update(it => @takebacks.change_pins(edit it, change))
}

// Returns false if there's nothing to take back.
pub fn undo() -> Bool { update(it => @takebacks.undo(edit it)) }

pub fn forget_takebacks() { @takebacks = Takebacks() }

pub fn reveal_wind() {
  if not (@can_reveal and update(it => it.reveal())) { return }
  unsaved.forget_guessing()
  played = @game else return
  sound.announce(played.cards[played.round].is_read())
  bests.note_reveal(played)
}

pub fn go_on() {
  if update(it => it.go_on()) { take_look() }
}
