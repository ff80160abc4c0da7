// What Undo can take back in one yard. It isn't part of a Game, since that's saved and this isn't.
import ./card { Card }
import ./game { Game, PinChange, Pins }

// The pins as they stood before each change, with the latest last.
pub type Takebacks { pub readonly earlier: List<Pins> = [] }

pub fn Takebacks.new() -> Takebacks {
  claim result.earlier.is_empty()

  Takebacks {}
}

// Changes the pins in a way that can be undone. Returns false if the change is refused.
pub fn Takebacks.change_pins(edit self, edit played: Game, change: PinChange) -> ignorable Bool {
  claim result == (old played.stage == :guessing and game.is_possible(change, old played.pins))
  claim if result {
    game.is_made(change, old played.pins, played.pins)
      and identical(@earlier, old @earlier + [old played.pins])
  } else {
    identical(self, old self) and identical(played, old played)
  }

  before = played.pins
  if not played.change_pins(change) { return false }
  @earlier.push(before)
  true
}

// Returns false if there's nothing to take back.
pub fn Takebacks.undo(edit self, edit played: Game) -> ignorable Bool {
  claim result == (old played.stage == :guessing and not old @earlier.is_empty())
  claim if result {
    identical(@earlier + [played.pins], old @earlier)
  } else {
    identical(self, old self) and identical(played, old played)
  }

  // Nobody gets a look back by undoing, or has their points changed.
  claim played.looks_left == old played.looks_left and identical(played.cards, old played.cards)

  if not played.restore_pins(@earlier.last() else return false) { return false }
  _ = @earlier.pop()
  true
}

// Makes each change in turn, and then presses Undo once for each that wasn't refused. Only the
// proof below calls it, but a spec function couldn't assume that these calls return.
fn after_undoing(kept: Takebacks, played: Game, changes: [PinChange]) -> (Takebacks, Game) {
  // However many there are, they leave no trace in the game, or in what can still be undone.
  claim identical(result, (kept, played))

  change = changes.first() else return (kept, played)
  var grown = copy kept, changed = copy played
  is_made = grown.change_pins(edit changed, change)
  rest = after_undoing(grown, changed, changes[1..])
  var undone = copy rest.0, mended = copy rest.1
  if is_made { undone.undo(edit mended) }
  (undone, mended)
}

// A yard scores just as it would have if the changes that were undone had never been made.
pub proof fn undone_changes_cost_nothing(kept: Takebacks, played: Game, changes: [PinChange]) {
  spec mended = after_undoing(kept, played, changes).1
  claim identical(mended.pins, played.pins)
  claim identical(cards_at_reveal(mended), cards_at_reveal(played))
}

fn cards_at_reveal(played: Game) -> List<Card> {
  var revealed = copy played
  revealed.reveal()
  revealed.cards
}
