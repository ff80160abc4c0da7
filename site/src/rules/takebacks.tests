import ./samples { at, pin_at }
import ./wind { Spin }

test "there's no limit to how much can be undone" {
  var played = Game(5), kept = Takebacks()
  expect kept.change_pins(edit played, :add(pin_at(100.0, y: 500.0)))
  for _ in 0..3000 { expect kept.change_pins(edit played, :flip(0)) }
  for _ in 0..=3000 { expect kept.undo(edit played) }
  expect played == Game(5) and not kept.undo(edit played)
}

test "neither a look nor the reveal is taken back" {
  var played = Game(5), kept = Takebacks()
  for x in [100.0, 200.0] {
    expect kept.change_pins(edit played, :add(pin_at(x, y: 500.0)))
  }

  expect played.take_look() and kept.undo(edit played)
  expect played.pins == [pin_at(100.0, y: 500.0)] and played.looks_left == 2
  expect played.reveal() and not kept.undo(edit played)
  expect played.pins == [pin_at(100.0, y: 500.0)] and played.stage == :revealed
}

// Some of these places are beyond the fence, and some of these pins aren't there.
type Across = Int where -100 <= it <= 1100
type Index = Int where 0 <= it <= 5
type Deed = add(Across, Spin) | move(Index, Across) | flip(Index) | remove(Index) | undo

fn change_for(deed: Deed) -> PinChange? {
  match deed {
    :add(x, spin) => :add(pin_at(F64(x), y: 500.0, spin: spin))
    :move(index, x) => :move(index, at(F64(x), 500.0))
    :flip(index) => :flip(index)
    :remove(index) => :remove(index)
    :undo => none
  }
}

fn played_without_undo(changes: [PinChange]) -> Game {
  var played = Game(5)
  for change in changes { expect played.change_pins(change) }
  played
}

test "a yard goes just as if what was undone had never been done" (deeds: List<Deed>) {
  var played = Game(5), kept = Takebacks(), standing = List<PinChange>()
  for deed in deeds {
    if change_for(deed) is some(change) {
      if kept.change_pins(edit played, change) { standing.push(change) }
    } else {
      expect kept.undo(edit played) == (standing.pop() is not none)
    }

    expect played == played_without_undo(standing)
  }

  var direct = played_without_undo(standing)
  expect played.reveal() and direct.reveal() and played.cards == direct.cards
}
