// Makes up winds, and keeps only those that a player can fairly be asked about. The answers always
// come from a survey of the finished wind, and never from where the swirls were put.
import math { tau }
import random { Rng }
import ./ground { between }
import ./survey { Eye, Parting }
import ./vector { Vector }
import ./wind { Meeting, Spin, Swirl, Wind }

pub const most_whirls = 3
pub type WhirlCount = Int where 0 <= it <= most_whirls

// Eyes stay this far from the fence, and this far from each other.
const eye_margin = 140.0
const eye_spacing = 190.0

// Decoys stay this far from any eye, so that a pin on one never scores.
const decoy_spacing = 130.0

// A wind, with what there is to find in the yard, and what might be mistaken for it.
pub data Weather { wind: Wind, eyes: List<Eye>, partings: List<Parting>, bends: List<Bend> }

// A place where the wind curves hard without going round. `heading` is the way that it blows.
pub data Bend { place: Vector, heading: Vector, spin: Spin }

// What a player can count on. The numbers are written out, so that changing a constant above can't
// change the rule too. A meter is 50 units.
pub spec fn is_fair(shown: Weather) -> Bool {
  has_decoys = shown.partings.size > 0 and shown.bends.size > 0
  are_bends_true = every bend in shown.bends { curves_its_way(shown.wind, bend) }
  are_partings_true = every parting in shown.partings {
    survey.is_still(shown.wind, parting.place)
      and 0.0 <= parting.place.x <= 1000.0
      and 0.0 <= parting.place.y <= 1000.0
  }

  has_decoys and are_bends_true and are_partings_true and every eye in shown.eyes {
    survey.is_still(shown.wind, eye.place)
      and is_circled(shown.wind, eye)
      and 140.0 <= eye.place.x <= 860.0
      and 140.0 <= eye.place.y <= 860.0
      and shown.eyes.count(other => other.place.distance_to(eye.place) < 190.0) <= 1
      and (every parting in shown.partings { parting.place.distance_to(eye.place) >= 130.0 })
      and (every bend in shown.bends { bend.place.distance_to(eye.place) >= 130.0 })
  }
}

// A step downwind of a bend, the whole wind hasn't turned against the way that it's said to curve.
spec fn curves_its_way(wind: Wind, bend: Bend) -> Bool {
  opaque

  clockwise_turn = wind.velocity_at(bend.place).turn_to(wind.velocity_at(bend.place + bend.heading))
  if bend.spin == :clockwise { not (clockwise_turn < 0.0) } else { not (clockwise_turn > 0.0) }
}

// At 16 places that are 1.3 m from the eye, the wind goes round it the way that it's said to spin.
spec fn is_circled(wind: Wind, eye: Eye) -> Bool {
  every step in 0..16 {
    turns_its_way(wind, eye, Vector.polar(tau * F64(step) / 16.0, 1.0))
  }
}

spec fn turns_its_way(wind: Wind, eye: Eye, outward: Vector) -> Bool {
  opaque

  clockwise_speed = outward.turn_to(wind.velocity_at(eye.place + outward * 65.0))
  if eye.spin == :clockwise { clockwise_speed > 0.0 } else { clockwise_speed < 0.0 }
}

pub fn brew(edit rng: Rng, whirls: WhirlCount) -> Weather {
  claim result.eyes.size == whirls and is_fair(result)

  loop {
    weather = fair_weather(propose(edit rng, whirls)) else continue
    if weather.eyes.size == whirls { return weather }
  }
}

pub fn Weather.decoys(self) -> List<Vector> {
  @partings.map(parting => parting.place) + @bends.map(bend => bend.place)
}

// This is none if the wind has no decoy of either kind, or anything that could be argued over.
fn fair_weather(wind: Wind) -> Weather? {
  claim if result is some(kept) { is_fair(kept) }

  found = survey.survey(wind)
  weather = Weather {
    wind,
    eyes: found.eyes,
    partings: found.partings.filter(parting => ground.holds(parting.place, margin: 40.0)),
    bends: bends_in(wind, found.eyes.map(eye => eye.place) + found.partings.map(it => it.place)),
  }

  has_decoys = not weather.partings.is_empty() and not weather.bends.is_empty()
  is_clear = found.lulls.is_empty() and weather.eyes.all(eye => weather.is_plain(eye))
  if has_decoys and is_clear { weather } else { none }
}

// A swirl that has no still place near it only bends the wind.
fn bends_in(wind: Wind, still_places: [Vector]) -> List<Bend> {
  claim every bend in result { curves_its_way(wind, bend) }

  wind.swirls
    .filter(swirl => still_places.all(place => place.distance_to(swirl.center) > decoy_spacing))
    .map(swirl => bend_at(swirl.center, wind))
}

// The rest of the wind can outweigh the swirl that's here, and curve the other way.
fn bend_at(place: Vector, wind: Wind) -> Bend {
  claim curves_its_way(wind, result)

  velocity = wind.velocity_at(place)
  heading = velocity.with_length(1.0)
  turn = velocity.turn_to(wind.velocity_at(place + heading))
  Bend { place, heading, spin: if turn > 0.0 { :clockwise } else { :counterclockwise } }
}

fn Weather.is_plain(self, eye: Eye) -> Bool {
  ground.holds(eye.place, margin: eye_margin)
    and @eyes.count(other => other.place.distance_to(eye.place) < eye_spacing) == 1
    and @decoys().all(decoy => decoy.distance_to(eye.place) >= decoy_spacing)
    and goes_round(@wind, eye)
}

// Whether the wind blows briskly round an eye, and nearly in a circle.
fn goes_round(wind: Wind, eye: Eye) -> Bool {
  claim if result { is_circled(wind, eye) }

  for step in 0..16 {
    if not is_brisk(wind, eye, Vector.polar(tau * F64(step) / 16.0, 1.0)) { return false }
  }

  true
}

fn is_brisk(wind: Wind, eye: Eye, outward: Vector) -> Bool {
  claim if result { turns_its_way(wind, eye, outward) }

  velocity = wind.velocity_at(eye.place + outward * 65.0)
  round_speed = outward.turn_to(velocity) * eye.spin.sign
  round_speed >= 35.0 and round_speed >= 0.8 * velocity.length()
}

// Emptier yards get more bends and a stronger meeting, so that they look no quieter than the rest.
fn propose(edit rng: Rng, whirls: WhirlCount) -> Wind {
  has_meeting = whirls == 0 or rng.chance(0.6)
  meeting = Meeting {
    center: ground.random_place(edit rng, 150.0),
    exit: Vector.polar(between(edit rng, 0.0, tau), 1.0),
    speed: if has_meeting { between(edit rng, 110.0, 160.0) - 20.0 * F64(whirls) } else { 0.0 },
  }

  breeze_speed = if has_meeting {
    between(edit rng, 0.0, 30.0)
  } else {
    between(edit rng, 55.0, 90.0)
  }

  var wind = Wind { breeze: Vector.polar(between(edit rng, 0.0, tau), breeze_speed), meeting }
  for _ in 0..whirls { wind.swirls.push(strong_swirl(edit rng, wind)) }
  for _ in 0..max(1, 3 - whirls) { wind.swirls.push(weak_swirl(edit rng, wind)) }
  wind
}

fn strong_swirl(edit rng: Rng, wind: Wind) -> Swirl {
  Swirl {
    center: open_place(edit rng, wind),
    radius: between(edit rng, 100.0, 135.0),
    speed: between(edit rng, 135.0, 180.0),
    spin: random_spin(edit rng),
  }
}

// It's a little weaker than the wind that it stands in, so it can't turn that wind back.
fn weak_swirl(edit rng: Rng, wind: Wind) -> Swirl {
  center = open_place(edit rng, wind)
  Swirl {
    center,
    radius: between(edit rng, 55.0, 80.0),
    speed: wind.velocity_at(center).length() * between(edit rng, 0.72, 0.9),
    spin: random_spin(edit rng),
  }
}

// A place that's clear of the other swirls, if a few tries can find one.
fn open_place(edit rng: Rng, wind: Wind) -> Vector {
  for _ in 0..20 {
    place = ground.random_place(edit rng, eye_margin)
    if wind.swirls.all(swirl => swirl.center.distance_to(place) > 250.0) { return place }
  }

  ground.random_place(edit rng, eye_margin)
}

fn random_spin(edit rng: Rng) -> Spin {
  if rng.chance(0.5) { :clockwise } else { :counterclockwise }
}
