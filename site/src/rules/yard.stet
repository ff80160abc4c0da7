// A yard is one round's wind, and the scraps that are the evidence for it.
import math { tau }
import random { Rng }
import ./ground { between }
import ./scrap { Glimpse, Kind, Scrap, look_seconds }
import ./survey { Eye }
import ./vector { Vector }
import ./weather { Weather, WhirlCount }

const several_sides = 3

// There have to be enough scraps to go round the most whirls that a yard can have.
pub type ScrapCount = Int where it >= several_sides * weather.most_whirls

pub type Yard { pub readonly weather: Weather, pub readonly scraps: List<Scrap> }
  // Every whirl has scraps passing on several sides during the look.
  claim every eye in @weather.eyes {
    Side.all.count(side => @scraps.any(scrap => passes(scrap, eye, side))) >= 3
  }
  // The answers are eyes of the combined wind, and there are decoys of both kinds.
  claim weather.is_fair(@weather)
  // There's one stolen hat.
  claim @scraps.count(scrap => scrap.kind == :hat) == 1

// The scraps are scattered at random, and the yard is only kept if they keep the rules.
pub fn Yard.new(
  edit rng: Rng,
  whirls: WhirlCount,
  scrap_count: ScrapCount,
  glimpse: Glimpse = :whole,
) -> Yard {
  claim result.weather.eyes.size == whirls and result.scraps.size == scrap_count
  claim every scrap in result.scraps { scrap.glimpse == glimpse }

  loop {
    brewed = weather.brew(edit rng, whirls)
    scraps = scatter(edit rng, brewed, scrap_count, glimpse)
    is_shown = brewed.eyes.all(eye => sides_passed(eye, scraps) >= several_sides)
    has_hat = scraps.count(scrap => scrap.kind == :hat) == 1
    if is_shown and has_hat and scraps.size == scrap_count {
      return Yard { weather: brewed, scraps }
    }
  }
}

type Side = left | right | above | below

// What README.md means by passing a side. Its numbers and its geometry are written out, so that a
// fault in `side_passed` can't change the rule too. A meter is 50 units.
spec fn passes(scrap: Scrap, eye: Eye, side: Side) -> Bool {
  (before, at, after) = (scrap.place_at(0.45), scrap.place_at(0.5), scrap.place_at(0.55))
  (x, y) = (at.x - eye.place.x, at.y - eye.place.y)
  clockwise_sweep = x * (after.y - before.y) - y * (after.x - before.x)
  is_on_side = match side {
    :left => x < -y.abs()
    :right => x > y.abs()
    :above => y <= -x.abs()
    :below => y >= x.abs()
  }

  is_on_side
    and 30.0 <= (x * x + y * y).sqrt() <= 110.0
    and (if eye.spin == :clockwise { clockwise_sweep > 0.0 } else { clockwise_sweep < 0.0 })
    and 0.0 <= scrap.appears <= 7.0 - scrap.seconds()
    and every place in scrap.track { 0.0 <= place.x <= 1000.0 and 0.0 <= place.y <= 1000.0 }
}

// So three sides take three different scraps.
pub proof fn a_scrap_passes_one_side(scrap: Scrap, eye: Eye) {
  claim Side.all.count(side => passes(scrap, eye, side)) <= 1
}

fn sides_passed(eye: Eye, scraps: [Scrap]) -> Int {
  claim result <= Side.all.count(side => scraps.any(scrap => passes(scrap, eye, side)))

  Side.all.count(side => scraps.any(scrap => side_passed(eye, scrap) == side))
}

// A scrap counts for one side at most, which is where it is when it shows most clearly. It has to
// be close to the eye, and going round it the way that it spins.
fn side_passed(eye: Eye, scrap: Scrap) -> Side? {
  claim if result is some(side) { passes(scrap, eye, side) }

  offset = scrap.place_at(0.5) - eye.place
  movement = scrap.place_at(0.55) - scrap.place_at(0.45)
  is_circling = offset.turn_to(movement) * eye.spin.sign > 0.0
  if not (scrap.is_seen_whole() and is_circling and 30.0 <= offset.length() <= 110.0) {
    return none
  }

  if offset.x.abs() > offset.y.abs() {
    if offset.x < 0.0 { :left } else { :right }
  } else {
    if offset.y < 0.0 { :above } else { :below }
  }
}

// Scraps go round the eyes first. Then they go round the decoys in the same way, so that a cluster
// gives nothing away, and the rest fill the gaps.
fn scatter(edit rng: Rng, brewed: Weather, count: ScrapCount, glimpse: Glimpse) -> List<Scrap> {
  claim every scrap in result { scrap.glimpse == glimpse }

  var decoys = brewed.decoys()
  rng.shuffle(edit decoys)
  var wanted = Deque<Vector>()
  for center in brewed.eyes.map(eye => eye.place) + decoys {
    for place in ring_round(edit rng, center) { wanted.push_back(place) }
  }

  var scraps = List<Scrap>(), taken = List<Vector>()
  for (kind, appears) in timetable(edit rng, count, glimpse) {
    loop {
      place = wanted.pop_front() else widest_gap(edit rng, taken)
      candidate = Scrap.through(place, brewed.wind, kind, glimpse, appears)
      if candidate.is_seen_whole() {
        scraps.push(candidate)
        taken.push(place)
        break
      }
    }
  }

  scraps
}

// Places that are evenly spread round a center. Their distances vary, or they'd point right at it.
fn ring_round(edit rng: Rng, center: Vector) -> List<Vector> {
  first_angle = between(edit rng, 0.0, tau)
  List.filled_by(several_sides, i => {
    angle = first_angle + tau * F64(i) / F64(several_sides)
    center + Vector.polar(angle, between(edit rng, 45.0, 105.0))
  })
}

// Of a few random places, the one that's furthest from those that are taken.
fn widest_gap(edit rng: Rng, taken: [Vector]) -> Vector {
  candidates = List.filled_by(4, _ => ground.random_place(edit rng, 40.0))
  candidates.max_by(place => clearance(place, taken)) else panic("there are four candidates")
}

fn clearance(place: Vector, taken: [Vector]) -> F64 {
  var least = ground.side
  for other in taken { least = min(least, other.distance_to(place)) }
  least
}

// What shows and when, spread evenly through the look, and then shuffled.
fn timetable(edit rng: Rng, count: ScrapCount, glimpse: Glimpse) -> List<(Kind, F64)> {
  hat_turn = rng.below(count)
  var turns = List.filled_by(count, turn => {
    kind: Kind = if turn == hat_turn { :hat } else if rng.chance(0.55) { :straw } else { :dust }
    (kind, (look_seconds - kind.seconds(glimpse)) * (F64(turn) + 0.5) / F64(count))
  })

  rng.shuffle(edit turns)
  turns
}
