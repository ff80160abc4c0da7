// A scrap is something that the wind carries, which shows for a moment during the look.
import ./ground
import ./vector { Vector }
import ./wind { Wind }

pub const look_seconds = 7.0

// A scrap's track has a point for each tick.
const tick_seconds = 0.05

// Each kind usually shows for this many tenths of a second.
pub table Kind | usual_tenths: Int {
  dust         | 9
  straw        | 11
  hat          | 15
}

// How much of its usual time a scrap shows for.
pub table Glimpse | twelfths: Int {
  whole           | 12
  three_quarters  | 9
  half            | 6
  third           | 4
}

fn Kind.tenths(self, glimpse: Glimpse) -> Int {
  // It's to the nearest tenth of a second, and halves go up.
  claim -6 < 12 * result - @usual_tenths * glimpse.twelfths <= 6

  (@usual_tenths * glimpse.twelfths + 6) / 12
}

pub fn Kind.seconds(self, glimpse: Glimpse) -> F64 { F64(2 * @tenths(glimpse)) * tick_seconds }

// It shows from `appears` seconds into the look.
pub data Scrap { kind: Kind, glimpse: Glimpse, appears: F64, track: List<Vector> }
  where track.size >= 2

pub fn Scrap.seconds(self) -> F64 { @kind.seconds(@glimpse) }

// A scrap that the wind carries through `place`, halfway through the time that it shows.
pub fn Scrap.through(
  place: Vector,
  wind: Wind,
  kind: Kind,
  glimpse: Glimpse,
  appears: F64,
) -> Scrap {
  // A tenth of a second is one tick on each side of the middle.
  half_ticks = kind.tenths(glimpse)
  var track: List<Vector> = [place], at = place
  for _ in 0..half_ticks {
    at = wind.carry(at, -tick_seconds)
    track.insert(0, at)
  }

  at = place
  for _ in 0..half_ticks {
    at = wind.carry(at, tick_seconds)
    track.push(at)
  }

  Scrap { kind, glimpse, appears, track }
}

// How far it is through its showing at this time in the look. It shows between 0 and 1.
pub fn Scrap.progress(self, seconds: F64) -> F64 { (seconds - @appears) / @seconds() }

pub fn Scrap.place_at(self, progress: F64) -> Vector {
  position = progress.clamp(0.0, 1.0) * F64(@track.size - 1)
  tick = position.floor().to_int_clamped(0, @track.size - 2)
  @track[tick] + (@track[tick + 1] - @track[tick]) * (position - F64(tick))
}

// Whether all of its showing is inside the fence and within the look.
pub fn Scrap.is_seen_whole(self) -> Bool {
  0.0 <= @appears <= look_seconds - @seconds()
    and @track.all(place => ground.holds(place, margin: 25.0))
}
