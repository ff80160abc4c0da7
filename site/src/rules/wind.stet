// The wind is steady, and is the sum of a breeze, a meeting of two winds and some swirls. None of
// them makes or swallows air, so a scrap near the eye of a whirlwind goes round it forever.
// Speeds are in units a second.
import json { Json }
import ./vector { Vector }

pub table Spin     | label: Str         | sign: F64 {
  clockwise        | "clockwise"        | 1.0
  counterclockwise | "counterclockwise" | -1.0
}

pub Spin is Json

pub fn Spin.reversed(self) -> Spin {
  if self == :clockwise { :counterclockwise } else { :clockwise }
}

// Air that's stirred round a point, and blows at `speed` where it's fastest, `radius` away. A swirl
// isn't an answer: the rest of the wind moves its eye, or overpowers it and leaves only a bend.
pub data Swirl { center: Vector, radius: F64, speed: F64, spin: Spin }

fn Swirl.velocity_at(self, place: Vector) -> Vector {
  offset = (place - @center) / @radius
  fade = 4.0 / (3.0 + offset.along(offset))
  offset.turned() * (@spin.sign * @speed * fade * fade)
}

// Two winds that blow head on at `center`, and leave both ways along `exit`, whose length is 1.
pub data Meeting { center: Vector = Vector {}, exit: Vector = Vector { x: 1.0 }, speed: F64 = 0.0 }

// How far from where they meet the two winds begin to slow down.
const meeting_radius = 130.0

fn Meeting.velocity_at(self, place: Vector) -> Vector {
  offset = (place - @center) / meeting_radius
  (out, across) = (offset.along(@exit), offset.along(@exit.turned()))
  spread = 1.0 + offset.along(offset)
  leaving = @exit * (out * (1.0 + out * out))
  arriving = @exit.turned() * (across * (1.0 + across * across))
  (leaving - arriving) * (@speed / (spread * spread.sqrt()))
}

pub data Wind {
  breeze: Vector = Vector {},
  meeting: Meeting = Meeting {},
  swirls: List<Swirl> = [],
}

pub fn Wind.velocity_at(self, place: Vector) -> Vector {
  var velocity = @breeze + @meeting.velocity_at(place)
  for swirl in @swirls { velocity += swirl.velocity_at(place) }
  velocity
}

// Where the wind takes a scrap in a short time, by a Runge-Kutta step. A cruder step would make
// circling scraps spiral outward.
pub fn Wind.carry(self, place: Vector, seconds: F64) -> Vector {
  first = @velocity_at(place)
  second = @velocity_at(place + first * (seconds / 2.0))
  third = @velocity_at(place + second * (seconds / 2.0))
  fourth = @velocity_at(place + third * seconds)
  place + (first + (second + third) * 2.0 + fourth) * (seconds / 6.0)
}
