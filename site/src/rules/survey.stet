// Finds the places where the combined wind stands still, and tells which of them are eyes.
import math { tau }
import ./ground
import ./vector { Vector }
import ./wind { Spin, Wind }

// The still center of a whirlwind. The eyes are a round's answers.
pub data Eye { place: Vector, spin: Spin }

// A place where winds meet and slide apart, along the line of `exit`, whose length is 1.
pub data Parting { place: Vector, exit: Vector }

// A lull is nearly still, or too faint to call, so a player couldn't be sure what it was.
pub data Survey { eyes: List<Eye> = [], partings: List<Parting> = [], lulls: List<Vector> = [] }

// The survey looks beyond the fence, since a whirlwind that's just outside still shows inside.
const overreach = 75.0
const grid_spacing = 25.0
const grid_size = ((ground.side + 2.0 * overreach) / grid_spacing).to_int_clamped() + 1

const still_speed = 0.001
const lull_speed = 16.0

// The least that the wind has to twist or stretch round a still place, in radians a second.
const faintest_rate = 0.3

// The whole wind blows there at less than a tenth of a millimeter a second.
pub spec fn is_still(wind: Wind, place: Vector) -> Bool { wind.velocity_at(place).length() < 0.005 }

pub fn survey(wind: Wind) -> Survey {
  claim every eye in result.eyes { is_still(wind, eye.place) }
  claim every parting in result.partings { is_still(wind, parting.place) }

  grid = sample(wind)
  slowest = slowest_places(grid)
  var found = Survey {}, seen = List<Vector>()
  for start in slowest + contrary_places(grid) {
    place = still_place_near(wind, start) else continue
    if seen.any(other => other.distance_to(place) < 1.0) { continue }
    seen.push(place)
    found.add(place, wind)
  }

  found.lulls.append(slowest.filter(place => {
    wind.velocity_at(place).length() < lull_speed and still_place_near(wind, place) is none
  }))

  found
}

fn Survey.add(edit self, place: Vector, wind: Wind) {
  slope = slope_at(wind, place)
  if slope.determinant().abs() < faintest_rate * faintest_rate or not stands_alone(place, wind) {
    @lulls.push(place)
  } else if slope.determinant() > 0.0 {
    @eyes.push(Eye { place, spin: slope.spin() })
  } else {
    @partings.push(Parting { place, exit: slope.exit() })
  }
}

// An eye and a parting can be closer together than the grid can tell. The wind's direction makes
// one whole turn on a walk round either of them, but none on a walk round both.
fn stands_alone(place: Vector, wind: Wind) -> Bool {
  walk = List.filled_by(25, i => {
    wind.velocity_at(place + Vector.polar(tau * F64(i) / 24.0, 2.0 * grid_spacing))
  })

  var angle = 0.0
  for i in 1..walk.size { angle += walk[i - 1].angle_to(walk[i]) }
  angle.abs() > tau / 2.0
}

fn grid_place(row: Int, column: Int) -> Vector {
  Vector { x: F64(column) * grid_spacing - overreach, y: F64(row) * grid_spacing - overreach }
}

// The wind at each point of a grid, by row and then by column.
type Grid = List<List<Vector>>

fn sample(wind: Wind) -> Grid {
  List.filled_by(grid_size, row => {
    List.filled_by(grid_size, column => wind.velocity_at(grid_place(row, column)))
  })
}

// The middles of the squares whose corners blow both left and right, and both up and down.
fn contrary_places(grid: Grid) -> List<Vector> {
  var places = List<Vector>()
  for row in 1..grid_size {
    for column in 1..grid_size {
      (above, here) = (grid[row - 1], grid[row])
      corners = [above[column - 1], above[column], here[column - 1], here[column]]
      if 0 < corners.count(it => it.x > 0.0) < 4 and 0 < corners.count(it => it.y > 0.0) < 4 {
        places.push((grid_place(row - 1, column - 1) + grid_place(row, column)) / 2.0)
      }
    }
  }

  places
}

// The points where the wind is no faster than at the four points next to them.
fn slowest_places(grid: Grid) -> List<Vector> {
  speeds = grid.map(row => row.map(velocity => velocity.length()))
  var places = List<Vector>()
  for row in 1..grid_size - 1 {
    for column in 1..grid_size - 1 {
      beside = min(speeds[row][column - 1], speeds[row][column + 1])
      above_or_below = min(speeds[row - 1][column], speeds[row + 1][column])
      if speeds[row][column] <= min(beside, above_or_below) { places.push(grid_place(row, column)) }
    }
  }

  places
}

// This is Newton's method. It gives up if it strays, since a far place has a grid point of its own.
fn still_place_near(wind: Wind, start: Vector) -> Vector? {
  var place = start
  for _ in 0..12 {
    velocity = wind.velocity_at(place)
    if velocity.length() < still_speed { return place }
    slope = slope_at(wind, place)
    step = Vector { x: velocity.turn_to(slope.downward), y: slope.rightward.turn_to(velocity) }
    place -= step / slope.determinant()

    // It's written this way round to catch the NaN that a flat slope gives.
    if not (place.distance_to(start) < 3.0 * grid_spacing) { return none }
  }

  none
}

// How the velocity changes for a unit's step to the right, and for one down.
type Slope { rightward: Vector, downward: Vector }

fn slope_at(wind: Wind, place: Vector) -> Slope {
  (right, down) = (Vector { x: 0.5 }, Vector { y: 0.5 })
  Slope {
    rightward: wind.velocity_at(place + right) - wind.velocity_at(place - right),
    downward: wind.velocity_at(place + down) - wind.velocity_at(place - down),
  }
}

// This is positive where air goes round a still place, and negative where it slides past.
fn Slope.determinant(self) -> F64 { @rightward.turn_to(@downward) }

fn Slope.spin(self) -> Spin {
  if @rightward.y > @downward.x { :clockwise } else { :counterclockwise }
}

// The line along which air leaves a parting, which is the eigenvector that grows. Either column
// below lies along it, but one of them may be zero.
fn Slope.exit(self) -> Vector {
  growth = (-@determinant()).sqrt()
  (first, second) = (@rightward + Vector { x: growth }, @downward + Vector { y: growth })
  (if first.length() > second.length() { first } else { second }).with_length(1.0)
}
