// A player's way through a course or a trial. Each change is refused unless it's the time for it,
// so a button that's pressed twice or a gesture that ends late can't do any harm.
import json { Json }
import ./card { Card }
import ./course { Number, rounds }
import ./ground
import ./pin { Pin }
import ./survey { Eye }
import ./trial { Step }
import ./vector { Vector }
import ./wind { Spin }
import ./yard { Yard }

// There are more pins than whirls, so the number of pins is no hint.
pub const most_pins = 5
pub const looks_per_yard = 3

const pin_margin = 30.0

pub type Pins = List<Pin> where it.size <= most_pins

pub type Stage = guessing | revealed | finished
pub Stage is Json

pub type Game {
  pub readonly number: Number,
  pub readonly round: Size = 0,
  pub readonly stage: Stage = :guessing,
  pub readonly looks_left: Int = looks_per_yard,
  pub readonly pins: List<Pin> = [],
  pub readonly cards: List<Card> = [],
  // In a trial, the step of each yard so far. A course has none.
  pub readonly steps: List<Step>? = none,
}
  claim @pins.size <= most_pins and 0 <= @looks_left <= looks_per_yard
  // Each yard is marked exactly once, and none is skipped.
  claim @cards.size == if @stage == :guessing { @round } else { @round + 1 }
  claim if @steps is none {
    @round < rounds and (if @stage == :finished { @cards.size == rounds })
  }
  // A trial's steps are exactly what its marked yards give.
  claim if @steps is some(steps) {
    steps.size == @round + 1 and steps[0] == 5 and every round in 0..@round {
      steps[round + 1] == trial.step_after(steps[round], @cards[round])
    }
  }
  // A trial ends with its twelfth yard that has whirls, and no sooner.
  claim if @steps is not none {
    @cards[..@round].count(it => it.whirls > 0) < 12
      and (if @stage == :finished { @cards.count(it => it.whirls > 0) == 12 })
  }
  // A yard's marking is never changed or lost.
  claim every method {
    @number == old @number
      and (@steps is none) == (old @steps is none)
      and @cards.size >= old @cards.size
      and identical(@cards[..old @cards.size], old @cards)
  }
  // Once the wind has been seen, the pins stay as they are for as long as that yard does.
  claim every method {
    if old @stage != :guessing and @round == old @round {
      @stage != :guessing and identical(@pins, old @pins)
    }
  }
  // No look is given back.
  claim every method {
    if @round == old @round { @looks_left <= old @looks_left }
  }

pub Game is Json

pub fn Game.new(number: Number) -> Game {
  claim result.number == number and result.round == 0 and result.is_at_start_of_yard()
  claim result.steps is none

  Game { number }
}

pub fn Game.new_trial(number: Number) -> Game {
  claim result.number == number and result.round == 0 and result.is_at_start_of_yard()
  claim result.steps is not none

  Game { number, steps: [trial.first_step] }
}

pub fn Game.is_trial(self) -> Bool { @steps is not none }

// The number that a link to these yards has. No link leads to a trial.
pub fn Game.link_number(self) -> Number? {
  if @is_trial() { none } else { @number }
}

// The step of a yard that a trial has reached. It's none in a course.
pub fn Game.step_in(self, round: Size) -> Step? { (try @steps)[round] }

pub fn Game.yard_in(self, round: Size) -> Yard {
  claim if @steps is none { identical(result, course.deal(@number, round)) }
  claim if @steps is some(steps) { identical(result, trial.deal(@number, round, steps[round])) }

  deal(@number, round, @step_in(round))
}

// A yard that has a step is a trial's, and any other is a course's.
pub fn deal(number: Number, round: Size, step: Step?) -> Yard {
  if step is some(reached) {
    trial.deal(number, round, reached)
  } else {
    course.deal(number, round)
  }
}

spec fn Game.is_at_start_of_yard(self) -> Bool {
  @stage == :guessing and @pins.is_empty() and @looks_left == 3
}

// Returns false if there's no look to take.
pub fn Game.take_look(edit self) -> Bool {
  claim result == (@stage == :guessing and old @looks_left > 0)
  claim identical(self, Game { ..old self, looks_left: @looks_left })
  claim @looks_left == old @looks_left - (if result { 1 } else { 0 })

  if @stage != :guessing or @looks_left == 0 { return false }
  @looks_left -= 1
  true
}

pub type PinChange = add(Pin) | move(Int, Vector) | flip(Int) | remove(Int)

// Returns false if the change is refused.
pub fn Game.change_pins(edit self, change: PinChange) -> Bool {
  // Nobody can change their answer once they've seen the wind.
  claim if old @stage != :guessing { not result }
  claim if not result { identical(self, old self) }
  claim identical(self, Game { ..old self, pins: @pins })
  claim if old @stage == :guessing { result == is_possible(change, old @pins) }
  claim if result { is_made(change, old @pins, @pins) }

  if @stage != :guessing { return false }
  match change {
    :add(pin) if @pins.size < most_pins => @pins.push(Pin { ..pin, place: in_yard(pin.place) })
    :move(i, place) if 0 <= i < @pins.size => @pins[i].place = in_yard(place)
    :flip(i) if 0 <= i < @pins.size => @pins[i].spin = @pins[i].spin.reversed()
    :remove(i) if 0 <= i < @pins.size => _ = @pins.remove(i)
    else => return false
  }

  true
}

// Returns false once the wind has been seen.
pub fn Game.restore_pins(edit self, earlier: Pins) -> Bool {
  claim result == (old @stage == :guessing)
  claim identical(self, if result { Game { ..old self, pins: earlier } } else { old self })

  if @stage != :guessing { return false }
  @pins = earlier
  true
}

pub spec fn is_possible(change: PinChange, pins: [Pin]) -> Bool {
  match change {
    :add(_) => pins.size < 5
    :move(i, _) | :flip(i) | :remove(i) => 0 <= i < pins.size
  }
}

// The change does what was asked to one pin, and leaves the others alone.
pub spec fn is_made(change: PinChange, before: [Pin], after: [Pin]) -> Bool {
  require is_possible(change, before)

  match change {
    :add(pin) => identical(after, before + [Pin { place: in_yard(pin.place), spin: pin.spin }])
    :move(i, place) =>
      identical(after, before.with_item_at(i, Pin { place: in_yard(place), spin: before[i].spin }))
    :flip(i) => any spin: Spin {
      spin != before[i].spin and identical(after, before.with_item_at(i, Pin { ..before[i], spin }))
    }
    :remove(i) => identical(after, before[..i] + before[i + 1..])
  }
}

pub fn in_yard(place: Vector) -> Vector {
  // A pin is only nudged if it's within 0.6 m of the fence, where there's never an eye.
  claim if 30.0 <= place.x <= 970.0 and 30.0 <= place.y <= 970.0 { result == place }
  claim if not place.x.is_nan() and not place.y.is_nan() {
    30.0 <= result.x <= 970.0 and 30.0 <= result.y <= 970.0
  }

  ground.nearest_inside(place, pin_margin)
}

// Returns false if the yard has been marked already. It deals the yard again, which takes a few
// milliseconds, so that no caller can have the pins marked against another.
pub fn Game.reveal(edit self) -> ignorable Bool {
  spec eyes = (old self).yard_in(old @round).weather.eyes
  claim result == (old @stage == :guessing)
  claim identical(self, Game { ..old self, cards: @cards, stage: @stage })
  claim if old @stage == :guessing {
    @stage == :revealed and identical(@cards, old @cards + [card.mark(old @pins, eyes)])
  } else {
    identical(self, old self)
  }

  @mark_against(@yard_in(@round).weather.eyes)
}

fn Game.mark_against(edit self, eyes: [Eye]) -> ignorable Bool {
  if @stage != :guessing { return false }
  @cards.push(card.mark(@pins, eyes))
  @stage = :revealed
  true
}

// Whether the last yard has been revealed.
pub fn Game.is_complete(self) -> Bool {
  claim result
    == if @steps is none { @cards.size == 8 } else { @cards.count(it => it.whirls > 0) == 12 }

  if @is_trial() {
    trial.whirl_yards_in(@cards) == trial.yards_with_whirls
  } else {
    @cards.size == rounds
  }
}

// A trial counts from its last reveal, and so can't be abandoned after that.
pub fn Game.can_be_abandoned(self) -> Bool {
  if @is_trial() { not @is_complete() } else { @stage != :finished }
}

// Returns false unless a yard has just been revealed.
pub fn Game.go_on(edit self) -> ignorable Bool {
  claim identical(@cards, old @cards)
  claim result == (old @stage == :revealed)
  claim if not result { identical(self, old self) }
  claim if result and not (old self).is_complete() {
    @round == old @round + 1 and @is_at_start_of_yard()
  }

  claim if result and (old self).is_complete() {
    identical(self, Game { ..old self, stage: :finished })
  }

  if @stage != :revealed { return false }
  if @is_complete() {
    @stage = :finished
  } else {
    steps = @steps.map(taken => taken + [trial.step_after(taken[@round], @cards[@round])])
    self = Game { number: @number, round: @round + 1, cards: @cards, steps }
  }

  true
}

pub fn Game.points(self) -> Int {
  claim result == @cards.map(it => it.points).sum()

  @cards.sum(it => it.points)
}

pub fn Game.possible_points(self) -> Int {
  claim result == @cards.map(it => it.possible_points()).sum()

  @cards.sum(it => it.possible_points())
}

// The least evidence from which the player has read a yard. A calm yard doesn't count, since
// anyone who placed no pins would read that. Nor does any yard of a trial.
pub fn Game.fewest_scraps(self) -> Int? {
  claim if @is_trial() { result is none }
  claim every round, it in @cards {
    if not @is_trial() and it.is_read() and it.whirls > 0 {
      result is some(fewest) and fewest <= course.scraps_in(round)
    }
  }

  claim if result is some(fewest) {
    any round, it in @cards {
      it.is_read() and it.whirls > 0 and fewest == course.scraps_in(round)
    }
  }

  if @is_trial() { return none }
  round = try @cards.find_last_where(it => it.is_read() and not it.is_calm())
  course.scraps_in(round)
}

// The limit that a trial's marked yards give. A course has none.
pub fn Game.limit(self) -> Step? {
  claim result == if @steps is some(steps) { trial.limit(steps, @cards) } else { none }

  trial.limit(try @steps, @cards)
}
