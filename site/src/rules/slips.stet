// What fooled the player. A reveal and a trial's end both go by this, so that they agree.
import ./card { Card }
import ./game { Game }
import ./pin { Pin }
import ./weather { Weather }

// Why a pin that claims no whirl might have been put where it is.
pub type Stray = second_pin | at_bend | at_parting | near_nothing

// A stray that's within this many units of a decoy was probably fooled by it.
const fooling_distance = 110.0

pub fn kind_of_stray(stray: Pin, shown: Weather) -> Stray {
  if shown.eyes.any(eye => stray.can_claim(eye)) { return :second_pin }
  near = shown.decoys().filter(decoy => decoy.distance_to(stray.place) <= fooling_distance)
  decoy = near.min_by(it => it.distance_to(stray.place)) else return :near_nothing
  if shown.bends.any(bend => bend.place == decoy) { :at_bend } else { :at_parting }
}

pub data Slips {
  whirls_missed: Int = 0,
  wrong_spins: Int = 0,
  strays_at_bends: Int = 0,
  strays_at_partings: Int = 0,
  strays_elsewhere: Int = 0,
}

pub fn count_in(played: Game) -> Slips {
  var slips = Slips {}
  for round, marked in played.cards { slips.add_yard(marked, played.yard_in(round).weather) }
  slips
}

fn Slips.add_yard(edit self, marked: Card, shown: Weather) {
  for whirl in 0..marked.whirls {
    if not marked.is_claimed(whirl) { @whirls_missed += 1 }
  }

  for mark in marked.marks {
    if mark.hit is some(hit) {
      if not hit.is_spin_right { @wrong_spins += 1 }
      continue
    }

    match kind_of_stray(mark.pin, shown) {
      :at_bend => @strays_at_bends += 1
      :at_parting => @strays_at_partings += 1
      :second_pin | :near_nothing => @strays_elsewhere += 1
    }
  }
}
