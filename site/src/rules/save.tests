import ./course { Number }
import ./game { PinChange }
import ./samples { old_save, trial_after }
import ./vector { Vector }
import ./wind { Spin }

type Coordinate = Int where -100 <= it <= 1100
type Slot = Int where 0 <= it <= 5

type Step =
  | pin_anywhere(Coordinate, Coordinate, Spin)
  | pin_near_eye(Slot, Coordinate, Spin)
  | flip(Slot)
  | remove(Slot)
  | look
  | answer
  | go_on

fn take_step(edit played: Game, step: Step) {
  change: PinChange = match step {
    :pin_anywhere(x, y, spin) => :add(Pin { place: Vector { x: F64(x), y: F64(y) } / 0.99, spin })
    :pin_near_eye(whirl, off_by, spin) => {
      eyes = played.yard_in(played.round).weather.eyes
      if eyes.is_empty() { return }
      :add(Pin { place: eyes[whirl % eyes.size].place + Vector { x: F64(off_by) / 9.0 }, spin })
    }
    :flip(index) => :flip(index)
    :remove(index) => :remove(index)
    :look => {
      _ = played.take_look()
      return
    }
    :answer => {
      played.reveal()
      return
    }
    :go_on => {
      played.go_on()
      return
    }
  }

  _ = played.change_pins(change)
}

// The steps are taken again in each yard, so that every run gets to the end of a game.
test "a game or trial that was really played always reads back" (number: Number, steps: [Step; 8]) {
  set_time_limit(120s)
  var played = each(Game(number), Game.new_trial(number))
  while played.stage != :finished {
    for step in steps { take_step(edit played, step) }
    expect read(json.encode(played)) == some(some(played))
    played.reveal()
    played.go_on()
  }

  expect read(json.encode(played)) == some(some(played))
}

expect read("null") == some(none)
expect read("") is none

// Course 5's first yard has one whirl, which is clockwise, at about (237, 727).
const true_mark = `{"pin": {"place": {"x": 237, "y": 727}, "spin": "clockwise"}, "hit": {"whirl": 0, "decimeters": 0, "is_spin_right": true}, "points": 100}`
const stray_mark = `{"pin": {"place": {"x": 900, "y": 100}, "spin": "clockwise"}, "points": -30}`

fn saved_with(marks: Str, points: Int, whirls: Int = 1) -> Text {
  marked = "\{\"whirls\": {whirls}, \"marks\": [{marks}], \"points\": {points}}"
  "\{\"number\": 5, \"stage\": \"revealed\", \"cards\": [{marked}]}"
}

test "a card is refused if it says anything that isn't so of its yard" {
  expect read(saved_with(true_mark, 100)) is some(some(_))
  forged = [
    saved_with(true_mark.replace(`"whirl": 0`, `"whirl": 2`), 100),
    saved_with(true_mark.replace(`"whirl": 0`, `"whirl": 2`), 100, whirls: 3),
    saved_with(true_mark.replace(`"whirl": 0`, `"whirl": 999`), 100),
    saved_with(true_mark.replace("237", "437"), 100),
    saved_with(true_mark.replace("clockwise", "counterclockwise"), 100),
    saved_with("{true_mark}, {true_mark}", 200),
    saved_with(true_mark, Int.max_value()),
    saved_with("", 100, whirls: 0),
    saved_with(true_mark, 100).replace(`"number": 5`, `"number": 6`),
  ]

  for text in forged {
    expect json.try_decode<Game>(text) is not none and read(text) is none
  }
}

test "a card is refused if it has more than five pins" {
  for count in [5, 6, 5000] {
    text = saved_with(List.filled(count, stray_mark).join(","), -30 * count)
    expect (read(text) is not none) == (count == 5)
  }
}

test "a pin that's over the fence is refused" {
  text = `{"number": 5, "pins": [{"place": {"x": 970, "y": 30}, "spin": "clockwise"}]}`
  expect read(text) is some(some(_)) and read(text.replace("970", "1e300")) is none
}

test "a trial is refused if its steps or markings aren't what its pins earn" {
  text = json.encode(trial_after("RR"))
  expect read(text) is some(some(_)) and text.contains("[5,6,7]")
  forged = [
    text.replace("[5,6,7]", "[5,6,11]"),
    text.replace("[5,6,7]", "[9,10,11]"),
    text.replace("[5,6,7]", "[5,6,7,8]"),
    text.replace("[5,6,7]", "[]"),
    text.replace("[5,6,7]", "null"),
    text.replace(`"decimeters":0`, `"decimeters":1`),
    text.replace("clockwise", "counterclockwise").replace("countercounter", ""),
  ]

  for each_text in forged { expect read(each_text) is none }
}

test "a trial is refused if it's over too soon, or its revealed pins aren't those that were marked" {
  var played = trial_after("R")
  played.reveal()
  text = json.encode(played)
  expect read(text) is some(some(_))
  expect read(text.replace("revealed", "finished")) is none
  added = `"pins":[{"place":{"x":500,"y":500},"spin":"clockwise"}]`
  expect read(text.replace(`"pins":[]`, added)) is none
}

test "a game that was saved before there were trials reads back, and is written as it was" {
  expect json.encode(read(old_save) else panic("it was refused")) == old_save
}
