// Reads a saved game or trial back. Anyone can edit what's stored, so each card is marked again.
// A trial whose steps don't follow from its cards breaks a claim of Game, and so isn't read at all.
import json
import ./card { Card }
import ./game { Game, most_pins }
import ./pin { Pin }
import ./survey { Eye }

// This is none if the text is no good, and some(none) if it says that there's no game.
pub fn read(text: Str) -> Game?? {
  claim if result is some(some(kept)) {
    every round, it in kept.cards {
      it == card.mark(it.marks.map(mark => mark.pin), kept.yard_in(round).weather.eyes)
    }
  }

  found = try json.try_decode<Game?>(text)
  if found is some(kept) and not could_be_played(kept) { return none }
  some(found)
}

fn could_be_played(kept: Game) -> Bool {
  for round, it in kept.cards {
    if not is_truly_marked(it, kept.yard_in(round).weather.eyes) { return false }
  }

  if kept.is_trial() and kept.cards.get(kept.round) is some(revealed) {
    return kept.pins == revealed.marks.map(mark => mark.pin)
  }

  could_be_placed(kept.pins)
}

fn is_truly_marked(marked: Card, eyes: [Eye]) -> Bool {
  pins = marked.marks.map(mark => mark.pin)
  could_be_placed(pins) and marked == card.mark(pins, eyes)
}

fn could_be_placed(pins: [Pin]) -> Bool {
  pins.size <= most_pins and pins.all(it => game.in_yard(it.place) == it.place)
}
