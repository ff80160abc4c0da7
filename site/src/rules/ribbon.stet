// Ribbons are the long paths that the wind takes, which the reveal draws.
import math { tau }
import ./ground
import ./vector { Vector }
import ./weather { Weather }
import ./wind { Spin, Wind }

// A point on a ribbon, and how long the wind takes to get there from the ribbon's start.
pub data Stitch { place: Vector, seconds: F64 }

// A ribbon has a spin if it closes into a loop. Otherwise it runs from fence to fence.
pub data Ribbon { stitches: List<Stitch>, spin: Spin? }

const stitch_length = 7.0
const most_stitches = 600

// No ribbon begins within this distance of another.
const spacing = 27.0
const first_ring = 46.0

// A loop may go a little way over the fence and come back.
const overreach = 60.0

pub fn weave(shown: Weather) -> List<Ribbon> {
  var ribbons = List<Ribbon>()
  for start in starts(shown) {
    is_crowded = ribbons.any(ribbon => ribbon.comes_near(start))
    is_still = shown.wind.velocity_at(start).length() < 8.0
    if not is_crowded and not is_still { ribbons.push(through(start, shown.wind)) }
  }

  ribbons
}

fn Ribbon.comes_near(self, place: Vector) -> Bool {
  @stitches.any(stitch => stitch.place.distance_to(place) < spacing)
}

// The eyes and the partings come first, so that their shapes are sure to be drawn.
fn starts(shown: Weather) -> List<Vector> {
  var places = List<Vector>()
  for eye in shown.eyes {
    for ring in 0..4 {
      places.push(eye.place + Vector { x: first_ring + (spacing + 1.0) * F64(ring) })
    }
  }

  for parting in shown.partings {
    for quarter in 0..4 {
      angle = parting.exit.angle() + tau * (F64(quarter) + 0.5) / 4.0
      places.push(parting.place + Vector.polar(angle, 30.0))
    }
  }

  for row in 0..25 {
    for column in 0..25 {
      place = Vector { x: F64(column) + 0.5, y: F64(row) + 0.5 } * 40.0

      // A loop that's any closer to an eye is too tight for its stitches.
      if shown.eyes.all(eye => eye.place.distance_to(place) > first_ring) { places.push(place) }
    }
  }

  places
}

fn through(start: Vector, wind: Wind) -> Ribbon {
  (ahead, is_loop) = follow(start, wind, 1.0)
  if is_loop { return Ribbon { stitches: ahead, spin: spin_of(ahead) } }

  behind = follow(start, wind, -1.0).0.reversed()
  stitches =
    (behind + ahead[1..]).map(it => Stitch { ..it, seconds: it.seconds - behind[0].seconds })
  Ribbon { stitches, spin: none }
}

// Follows the wind forward or back until it leaves the yard, and says if it came round instead.
fn follow(start: Vector, wind: Wind, direction: F64) -> (List<Stitch>, Bool) {
  var last = Stitch { place: start, seconds: 0.0 }
  var stitches: List<Stitch> = [last]
  while stitches.size < most_stitches and ground.holds(last.place, margin: -overreach) {
    speed = max(wind.velocity_at(last.place).length(), 8.0)
    gap = last.place.distance_to(start)
    if stitches.size > 8 and gap < stitch_length {
      stitches.push(Stitch { place: start, seconds: last.seconds + direction * gap / speed })
      return (stitches, true)
    }

    step = direction * stitch_length / speed
    last = Stitch { place: wind.carry(last.place, step), seconds: last.seconds + step }
    stitches.push(last)
  }

  (stitches, false)
}

fn spin_of(closed: [Stitch]) -> Spin {
  var area = 0.0
  for i in 1..closed.size { area += closed[i - 1].place.turn_to(closed[i].place) }
  if area > 0.0 { :clockwise } else { :counterclockwise }
}

pub fn Ribbon.seconds(self) -> F64 { @stitches.last()?.seconds else 0.0 }

// Where something is that has ridden the ribbon for this long, starting over whenever it ends.
pub fn Ribbon.place_after(self, seconds: F64) -> Vector {
  time = seconds.floor_mod(@seconds())
  next = @stitches.partition_point(it => it.seconds <= time).clamp(1, @stitches.size - 1)
  (from, to) = (@stitches[next - 1], @stitches[next])
  from.place + (to.place - from.place) * ((time - from.seconds) / (to.seconds - from.seconds))
}
