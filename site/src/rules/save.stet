// Reads a saved game back. Anyone can edit what's stored, so each card is marked again.
import json
import ./card { Card }
import ./course { Number, Round }
import ./game { Game, most_pins }
import ./pin { Pin }

// This is none if the text is no good, and some(none) if it says that there's no game.
pub fn read(text: Str) -> Game?? {
  claim if result is some(some(kept)) {
    every round, it in kept.cards {
      it == card.mark(it.marks.map(mark => mark.pin), course.deal(kept.number, round).weather.eyes)
    }
  }

  found = try json.try_decode<Game?>(text)
  if found is some(kept) and not could_be_played(kept) { return none }
  some(found)
}

fn could_be_played(kept: Game) -> Bool {
  for round, it in kept.cards {
    if not is_truly_marked(it, kept.number, round) { return false }
  }

  could_be_placed(kept.pins)
}

fn is_truly_marked(marked: Card, number: Number, round: Round) -> Bool {
  pins = marked.marks.map(mark => mark.pin)
  could_be_placed(pins) and marked == card.mark(pins, course.deal(number, round).weather.eyes)
}

fn could_be_placed(pins: [Pin]) -> Bool {
  pins.size <= most_pins and pins.all(it => game.in_yard(it.place) == it.place)
}
