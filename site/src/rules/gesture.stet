// What a press on the yard means. Nothing changes until it's let go, so one that's interrupted can
// simply be dropped.
import math { tau }
import ./game { PinChange }
import ./ground
import ./pin { Pin }
import ./vector { Vector }
import ./wind { Spin }

// These grow with the zoom, since a finger covers more of a small yard.
const grab_radius = 34.0
const tap_radius = 12.0

// How much of a circle has to be drawn to count as a loop.
const least_turns = 0.7

// `held` is the pin that the press began on, if there was one.
pub type Gesture {
  pub readonly held: Int?,
  pub readonly trail: List<Vector>,
  start: Vector,
  zoom: F64,
}

pub fn Gesture.new(start: Vector, pins: [Pin], zoom: F64) -> Gesture {
  Gesture { held: pin_under(start, pins, zoom), trail: [start], start, zoom }
}

pub fn pin_under(place: Vector, pins: [Pin], zoom: F64) -> Int? {
  distances = pins.map(it => it.place.distance_to(place))
  nearest = try distances.min()
  if nearest <= grab_radius * zoom { distances.find(nearest) } else { none }
}

pub fn Gesture.reach(edit self, place: Vector) { @trail.push(place) }

// What letting go now would do. A tap on bare ground places a pin with the given spin.
pub fn Gesture.outcome(self, pins: [Pin], spin: Spin) -> PinChange? {
  // It never names a pin that isn't there, whatever has become of the pins since it began.
  claim if result is some(:move(i, _) | :flip(i) | :remove(i)) { 0 <= i < pins.size }

  end = @trail.last() else @start
  strayed = @trail.map(place => place.distance_to(@start)).max() else 0.0
  if @held is some(index) {
    held_pin = try pins.get(index)
    if strayed <= tap_radius * @zoom { return :flip(index) }
    if not ground.holds(end) { return :remove(index) }
    return :move(index, held_pin.place + (end - @start))
  }

  if strayed <= 2.0 * tap_radius * @zoom { return :add(Pin { place: @start, spin }) }
  :add(try looped_pin(@trail))
}

// A loop stands for a pin at its center that spins the way that it was drawn.
fn looped_pin(trail: [Vector]) -> Pin? {
  (xs, ys) = (trail.map(place => place.x), trail.map(place => place.y))
  center = Vector { x: (try xs.min()) + (try xs.max()), y: (try ys.min()) + (try ys.max()) } / 2.0
  offsets = trail.map(place => place - center)
  var angle = 0.0, area = 0.0
  for i in 1..offsets.size {
    (from, to) = (offsets[i - 1], offsets[i])
    angle += from.angle_to(to)
    area += from.turn_to(to) / 2.0
  }

  // A line that's scribbled to and fro also goes round its center, but it encloses next to nothing.
  radius = try offsets.map(offset => offset.length()).max()
  if angle.abs() < least_turns * tau or area.abs() < 0.6 * radius * radius { return none }
  Pin { place: center, spin: if angle > 0.0 { :clockwise } else { :counterclockwise } }
}
