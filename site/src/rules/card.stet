// A card is the marking of one round.
import json { Json }
import ./pairing { Pairing }
import ./pin { Pin, full_points }
import ./survey { Eye }

// A pin, with the whirl that it claims if it isn't a stray.
pub data Mark is Json { pin: Pin, hit: Hit?, points: Int }
pub data Hit is Json { whirl: Int, decimeters: Int, is_spin_right: Bool }

pub data Card is Json { whirls: Int, marks: List<Mark>, points: Int }

pub fn mark(pins: [Pin], eyes: [Eye]) -> Card {
  spec claimed = result.marks.map(it => it.hit?.whirl)
  claim result.whirls == eyes.size and pairing.is_allowed(claimed, pins, eyes)
  claim every i, it in result.marks {
    identical(it.pin, pins[i]) and it.points == pairing.worth(pins[i], claimed[i], eyes)
  }

  // What the player is told about a hit is true of that pin and that whirl.
  claim every it in result.marks {
    if it.hit is some(hit) {
      hit.decimeters == it.pin.decimeters_from(eyes[hit.whirl])
        and hit.is_spin_right == (it.pin.spin == eyes[hit.whirl].spin)
    }
  }

  spec is_calm_and_empty = pins.is_empty() and eyes.is_empty()
  claim result.points == if is_calm_and_empty { 100 } else { pairing.total(claimed, pins, eyes) }
  claim every other: Pairing {
    if pairing.is_allowed(other, pins, eyes) {
      pairing.total(other, pins, eyes) <= pairing.total(claimed, pins, eyes)
    }
  }

  best = pairing.best(pins, eyes)
  marks = List.filled_by(pins.size, i => mark_pin(pins[i], best.pairing[i], eyes))
  Card { whirls: eyes.size, marks, points: best.points + calm_bonus(pins.size, eyes.size) }
}

fn mark_pin(pin: Pin, choice: Int?, eyes: [Eye]) -> Mark {
  hit = choice.map(whirl => Hit {
    whirl,
    decimeters: pin.decimeters_from(eyes[whirl]),
    is_spin_right: pin.spin == eyes[whirl].spin,
  })

  Mark { pin, hit, points: pairing.worth(pin, choice, eyes) }
}

// Leaving a yard empty when nothing spins in it is worth as much as a whirl.
fn calm_bonus(pins: Int, whirls: Int) -> Int {
  if pins == 0 and whirls == 0 { full_points } else { 0 }
}

// A calm yard is one with no whirls. Claims count the whirls instead, so as not to rest on this.
pub fn Card.is_calm(self) -> Bool { @whirls < 1 }

pub fn Card.possible_points(self) -> Int {
  claim result == if @whirls > 0 { 100 * @whirls } else { 100 }

  full_points * max(@whirls, 1)
}

pub fn Card.is_claimed(self, whirl: Int) -> Bool { @marks.any(it => it.hit?.whirl == whirl) }

// A yard is read if every whirl has a pin with the right spin, and there's no other pin.
pub fn Card.is_read(self) -> Bool {
  claim result
    == (@marks.size == @whirls and every it in @marks { it.hit is some(hit) and hit.is_spin_right })

  @marks.size == @whirls and @marks.all(it => it.hit?.is_spin_right == true)
}

// Nobody is told that they read a yard if they missed a whirl, or if any pin was wrong.
pub proof fn a_read_yard_has_no_mistake(pins: [Pin], eyes: [Eye]) {
  require mark(pins, eyes).is_read()

  claim pins.size == eyes.size
  claim every it in pins {
    any eye in eyes { it.can_claim(eye) and it.spin == eye.spin }
  }

  claim every eye in eyes {
    any it in pins { it.can_claim(eye) and it.spin == eye.spin }
  }

  pigeonhole_in_range(mark(pins, eyes).marks, it => it.hit?.whirl else -1, 0, eyes.size)
}
