// How much smoke is in each place. The air decides how it would like to move, but only this file
// can move it, and it does so in whole units that are all accounted for.
import ./doors { Doors }
import ./house { Place, Step, place_count }
import ./outlook { Percent }

// This much fills a room.
pub const roomful = 1_000_000

// A share, in ten-thousandths.
pub const whole = 10_000
pub type Share = Int where 0 <= it <= whole

// The air that goes one way through an opening in a tick, as a share of the room that it leaves.
pub data Draft { step: Step, share: Share }

// Some smoke that has taken a step.
pub data Puff { step: Step, amount: Int }

// What has left the house is counted in the place outdoors that it went to, and stays there.
pub type Smoke { amounts: List<Int>, pub readonly made: Int }
  claim @amounts.size == place_count and every amount in @amounts { amount >= 0 }
  claim @amounts.sum() == @made

pub fn Smoke.new() -> Smoke { Smoke { amounts: List.filled(place_count, 0), made: 0 } }

pub fn Smoke.amount(self, place: Place) -> Int { @amounts[place.index()] }

// How thick it is to someone who stands there. Outdoors it blows away.
pub fn Smoke.thickness(self, place: Place) -> Percent {
  if place.is_indoors() { min(@amount(place) / (roomful / 100), 100) } else { 0 }
}

// Adds what a fire gives off.
pub fn Smoke.add(edit self, place: Place, amount: Size) {
  claim every other: Place {
    @amount(other) == (old self).amount(other) + if other == place { amount } else { 0 }
  }

  @amounts[place.index()] += amount
  @made += amount
}

spec fn gain(place: Place, puff: Puff) -> Int {
  (if puff.step.to == place { puff.amount } else { 0 })
    - (if puff.step.from == place { puff.amount } else { 0 })
}

pub spec fn net_gain(place: Place, puffs: [Puff]) -> Int { puffs.sum(puff => gain(place, puff)) }

// Lets the drafts carry smoke, and returns all that moved.
pub fn Smoke.drift(edit self, doors: Doors, drafts: [Draft]) -> List<Puff> {
  claim every puff in result { doors.is_open(puff.step.through) and puff.amount > 0 }
  claim every place: Place {
    @amount(place) == (old self).amount(place) + net_gain(place, result)
  }

  claim @made == old @made

  // Whoever has shut themselves in gets no more smoke, whatever the drafts are.
  claim every place: Place {
    if is_sealed(doors, place) { @amount(place) == (old self).amount(place) }
  }

  var puffs = List<Puff>()
  for draft in drafts {
    step = draft.step
    if not step.from.is_indoors() or not doors.is_open(step.through) { continue }
    amount = @amount(step.from) * draft.share / whole
    if amount == 0 { continue }
    @amounts[step.from.index()] -= amount
    @amounts[step.to.index()] += amount
    puffs.push(Puff { step, amount })
  }

  puffs
}

pub spec fn is_sealed(doors: Doors, place: Place) -> Bool {
  every opening: house.Opening {
    if opening.ends().0 == place or opening.ends().1 == place { not doors.is_open(opening) }
  }
}
