// When the page forgets each thing that it keeps beside the saved game. A reload forgets them all,
// along with the next pin's spin and the keyboard's aim, which otherwise outlast any yard or game.
import ./advice
import ./look
import ./pinning
import ./play
import ./scene
import ./viewed

// For when a yard is revealed.
pub fn forget_guessing() {
  play.forget_takebacks()
  look.end()
}

// For when the saved game is replaced, by this page or another.
pub fn forget_game() {
  forget_guessing()
  viewed.stop_looking_back()
}

// A press that's still held when the answer is given, or the game abandoned, belongs to no yard.
// Nor does advice about an earlier one.
task forget_press_and_advice {
  restart on play.is_guessing, play.number

  pinning.drop_press()
  advice.clear()
}

// Each reveal begins with the ribbons at full strength. Going on from the last one to the end, or
// looking back from there, leaves the switch as it is.
task forget_tracks {
  restart on play.is_guessing

  scene.show_tracks(false)
}
