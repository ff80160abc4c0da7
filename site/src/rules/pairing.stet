// Pairs pins with whirls for the best total. Giving each pin its nearest whirl wouldn't do, since
// that can take the only whirl that another pin could reach.
import ./pin { Pin, stray_points }
import ./survey { Eye }

// For each pin, the position of the eye that it claims, or none if it's a stray.
pub type Pairing = List<Int?>

// Each pin claims at most one whirl, which is within its reach, and no two claim the same one.
pub spec fn is_allowed(pairing: [Int?], pins: [Pin], eyes: [Eye]) -> Bool {
  pairing.size == pins.size and every i, choice in pairing {
    if choice is some(whirl) {
      0 <= whirl < eyes.size
        and pins[i].can_claim(eyes[whirl])
        and every earlier in 0..i { pairing[earlier] != choice }
    }
  }
}

// The sum of every pin's points.
pub spec fn total(pairing: [Int?], pins: [Pin], eyes: [Eye]) -> Int {
  if pairing.is_empty() or pairing.size != pins.size { return 0 }
  last = pins.size - 1
  total(pairing[..last], pins[..last], eyes) + worth(pins[last], pairing[last], eyes)
}

pub fn worth(pin: Pin, choice: Int?, eyes: [Eye]) -> Int {
  claim if choice is none { result == -30 }
  claim if choice is some(whirl) and 0 <= whirl < eyes.size {
    result == pin.points_for(eyes[whirl])
  }

  eye = eyes.get(choice else return stray_points) else return stray_points
  pin.points_for(eye)
}

pub data Best { pairing: Pairing, points: Int }

pub fn best(pins: [Pin], eyes: [Eye]) -> Best {
  claim is_allowed(result.pairing, pins, eyes)
  claim result.points == total(result.pairing, pins, eyes)
  claim every other: Pairing {
    if is_allowed(other, pins, eyes) { total(other, pins, eyes) <= result.points }
  }

  best_without([], pins, eyes)
}

spec fn avoids(pairing: [Int?], taken: [Int]) -> Bool {
  every choice in pairing {
    if choice is some(whirl) { not taken.has(whirl) }
  }
}

// Tries the last pin as a stray and on each whirl that's free, with the best for the other pins.
fn best_without(taken: [Int], pins: [Pin], eyes: [Eye]) -> Best {
  claim is_allowed(result.pairing, pins, eyes) and avoids(result.pairing, taken)
  claim result.points == total(result.pairing, pins, eyes)
  claim every other: Pairing {
    if is_allowed(other, pins, eyes) and avoids(other, taken) {
      total(other, pins, eyes) <= result.points
    }
  }

  pin = pins.last() else return Best { pairing: [], points: 0 }
  others = pins[..pins.size - 1]
  var found = best_without(taken, others, eyes).followed_by(none, stray_points)
  for whirl, eye in eyes {
    // What's been found is always a real pairing.
    invariant is_allowed(found.pairing, pins, eyes) and avoids(found.pairing, taken)

    // Its points are its total, and no pairing that's been tried so far has more.
    invariant found.points == total(found.pairing, pins, eyes)
    invariant every other: Pairing {
      if is_allowed(other, pins, eyes)
          and avoids(other, taken)
          and (other[others.size] else -1) < whirl {
        total(other, pins, eyes) <= found.points
      }
    }

    if taken.has(whirl) or not pin.can_claim(eye) { continue }
    tried = best_without(taken + [whirl], others, eyes).followed_by(whirl, pin.points_for(eye))
    if tried.points > found.points { found = tried }
  }

  found
}

fn Best.followed_by(self, choice: Int?, points: Int) -> Best {
  Best { pairing: @pairing + [choice], points: @points + points }
}
