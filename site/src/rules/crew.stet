// The crew, and how orders are shared among them.
import ./building { Building }
import ./crew_routes
import ./doors { Doors }
import ./engine_ladder { EngineLadder }
import ./fire { Fire }
import ./firefighter { Firefighter, Others }
import ./hose { Hose }
import ./house { HighFlat, Opening, Place }
import ./orders { Order }
import ./outlook { Way }
import ./radio { Message }
import ./resident { Resident }
import ./roll { Roll }

pub type Number = Int where 0 <= it < 3

pub type Crew { pub readonly members: List<Firefighter> }
  claim @members.size == 3 and every i, member in @members { member.number == i }
  // No two orders are about the same door, knock, shout or person, the hose or the ladder.
  claim every i, first in @members {
    every j, second in @members {
      every a, one in first.orders {
        every b, other in second.orders { one.subject() != other.subject() or (i == j and a == b) }
      }
    }
  }

// The order goes at the end of one list. Every other stays where it was, unless it's replaced.
pub spec fn Crew.was_given(self, before: Crew, order: Order, chosen: Int) -> Bool {
  every i, member in @members {
    kept = before.members[i].orders.filter(older => older.subject() != order.subject())
    member.orders == if i == chosen { kept + [order] } else { kept }
  }
}

// This one can get to one of those places if anyone can. Of those who can, or else of them all,
// nobody had fewer orders than this one did before their latest.
pub spec fn Crew.was_freest(self, chosen: Int, goals: [Place], building: Building) -> Bool {
  0 <= chosen < @members.size and every member in @members {
    is_no_freer = member.orders.size >= @members[chosen].orders.size - 1
    if @members[chosen].can_get_to(goals, building) {
      is_no_freer or not member.can_get_to(goals, building)
    } else {
      is_no_freer and not member.can_get_to(goals, building)
    }
  }
}

// That order is off every list, and the rest are as they were.
pub spec fn Crew.was_spared(self, before: Crew, order: Order) -> Bool {
  every i, member in @members {
    member.orders == before.members[i].orders.filter(other => other != order)
  }
}

// Each has the orders that they had, but for a first one that has ended.
pub spec fn Crew.has_kept_orders(self, before: Crew) -> Bool {
  every i, member in @members { member.has_kept_orders(before.members[i]) }
}

// The hose has changed by one length at most, at its nozzle, where a firefighter is.
pub spec fn Crew.accounts_for_hose(self, before: Hose, after: Hose) -> Bool {
  after == before or any member in @members { member.has_moved_hose(before, after) }
}

// The ladder has only changed by a tick's work, from one of them who's standing in the street.
pub spec fn Crew.accounts_for_engine_ladder(
  self,
  before: EngineLadder,
  after: EngineLadder,
) -> Bool {
  after == before or any member in @members { member.has_worked_engine_ladder(before, after) }
}

pub spec fn Crew.is_borne_by(self, ladder: EngineLadder) -> Bool {
  every member in @members { member.walker.is_borne_by(ladder) }
}

// The fire has only changed in a burning room that one of them is spraying.
spec fn Crew.accounts_for_water(self, before: Fire, building: Building) -> Bool {
  every room: Place {
    identical(building.fire.burn(room), before.burn(room))
      or (@is_spraying(room, building.doors)
        and before.is_alight(room)
        and building.fire.has_reached(room))
  }
}

pub spec fn Crew.is_spraying(self, room: Place, doors: Doors) -> Bool {
  any member in @members { member.is_spraying(room, doors) }
}

// Everyone who follows a guide is beside one of the crew.
pub spec fn Crew.is_with_parties(self, roll: Roll) -> Bool {
  @are_the_only_guides(roll) and every member in @members { member.is_with_party(roll) }
}

spec fn Crew.are_the_only_guides(self, roll: Roll) -> Bool {
  every resident in roll.residents {
    if resident.activity is :following(guide) { 0 <= guide < @members.size }
  }
}

pub spec fn Crew.has_moved_nobody(self, before: Crew, roll: Roll, earlier: Roll) -> Bool {
  roll.has_same_past(earlier)
    and roll.has_same_walkers(earlier)
    and every i, member in @members { member.walker == before.members[i].walker }
}

pub fn Crew.new() -> Crew {
  Crew { members: List.filled_by(firefighter.surnames.size, i => Firefighter(i)) }
}

// The door that's being held open for the jet, if the water's going through one.
pub fn Crew.jet_door(self) -> Opening? {
  member = try @members.first_where(member => member.aim is not none)
  house.steps_from(member.place()).first_where(step => member.aim == step.to)?.through
}

// The flat that the engine's ladder is on order for.
fn Crew.raising(self) -> HighFlat? { @members.filter_map(member => member.raising()).first() }

// The window that a guide who was sent for them now would wait to see that ladder at.
pub fn Crew.window_awaited(self, resident: Resident, way: Way) -> HighFlat? {
  firefighter.window_awaited(resident, way, @raising())
}

// Adds an order to someone's list, and returns whose. With no number, it goes to the freest.
pub fn Crew.give(
  edit self,
  order: Order,
  number: Number?,
  building: Building,
  edit roll: Roll,
) -> Number {
  proved require @is_with_parties(roll)
  claim @is_with_parties(roll) and @has_moved_nobody(old self, roll, old roll)
  claim @was_given(old self, order, result)
  claim if number is some(picked) {
    result == picked
  } else {
    @was_freest(result, (old self).site_of(order, building, old roll).goals, building)
  }

  site = @site_of(order, building, roll)
  @make_way_for(order, edit roll)
  chosen = number else @freest(site, building)
  @members[chosen].give(order)
  chosen
}

// Takes back any older order about the same thing.
fn Crew.make_way_for(edit self, order: Order, edit roll: Roll) {
  proved require @is_with_parties(roll)
  claim @is_with_parties(roll) and @has_moved_nobody(old self, roll, old roll)
  claim every i, member in @members {
    member.orders == (old @members)[i].orders.filter(older => older.subject() != order.subject())
  }

  for edit member in @members {
    invariant @is_with_parties(roll)

    if member.orders.find_where(older => order.replaces(older)) is some(index) {
      member.drop(index, edit roll)
    }
  }
}

// Whoever has the fewest orders of those who can get there, or else of all, and of those the
// nearest.
fn Crew.freest(self, site: Site, building: Building) -> Number {
  ranks = @members.map(member => {
    is_barred = not member.can_get_to(site.goals, building)
    steps = crew_routes.distance(building, member.walker.destination(), site.mark)
    (is_barred, member.orders.size, steps, member.number)
  })

  ranks.min()?.3 else panic("the crew is never empty")
}

// Where an order's work is. Whoever can get to any of `goals` can do it, and the nearest of them is
// whoever is nearest to `mark`.
pub data Site { goals: List<Place>, mark: Place }

fn Site.at(place: Place) -> Site { Site { goals: [place], mark: place } }

pub fn Crew.site_of(self, order: Order, building: Building, roll: Roll) -> Site {
  match order {
    // A door is worked from either side, and marked by the lower, or the one nearer the stair.
    :open(opening) | :shut(opening) => {
      (first, second) = opening.ends()
      Site { goals: [first, second], mark: first }
    }

    // A guide meets someone where their step ends, or waits in the street for the engine's ladder.
    // The mark is where they count as being, which is where that step began.
    :guide(person, way) => {
      resident = roll.of(person)
      meeting = resident.walker.destination()
      is_to_wait = @window_awaited(resident, way) is not none
      Site {
        goals: if is_to_wait { [meeting, :street] } else { [meeting] },
        mark: resident.place(),
      }
    }
    :knock(flat) => Site.at(:hall(flat))
    :lay_hose(_, _) | :take_up_hose => Site.at(building.doors.hose.nozzle())
    :shout(_) | :raise_engine_ladder(_) | :lower_engine_ladder => Site.at(:street)
  }
}

// Takes back an order, if it's still on someone's list.
pub fn Crew.cancel(edit self, order: Order, edit roll: Roll) {
  proved require @is_with_parties(roll)
  claim @is_with_parties(roll) and @has_moved_nobody(old self, roll, old roll)
  claim @was_spared(old self, order)

  for edit member in @members {
    invariant @is_with_parties(roll)

    if member.orders.find(order) is some(index) { member.drop(index, edit roll) }
  }
}

// Nobody waits for a ladder that they're to raise themselves, so their own order is left out.
fn Crew.others_than(self, number: Int) -> Others {
  Others {
    are_on_engine_ladder: @members.any(
      member => member.number != number and member.walker.is_on_engine_ladder()
    ),
    raising: if @members[number].raising() is none { @raising() } else { none },
  }
}

pub fn Crew.tick(edit self, edit building: Building, edit roll: Roll, now: Int) -> List<Message> {
  proved require every member in @members { member.walker.will_have_way_open(building.doors) }
  proved require @are_the_only_guides(roll)
  proved require every member in @members { member.is_a_tick_behind_party(roll) }
  proved require @is_borne_by(building.engine_ladder) and roll.is_borne_by(building.engine_ladder)
  claim @is_borne_by(building.engine_ladder) and roll.is_borne_by(building.engine_ladder)
  claim @accounts_for_engine_ladder((old building).engine_ladder, building.engine_ladder)
  claim @is_with_parties(roll)
  claim every i, resident in roll.residents {
    resident.walker == (old roll).residents[i].walker or resident.activity is :following(_)
  }

  claim roll.has_same_past(old roll) and building.is_at_same_moment(old building)
  claim @has_kept_orders(old self)
  claim every member in @members { member.walker.has_way_open(building.doors) }
  claim @accounts_for_hose((old building).doors.hose, building.doors.hose)
  claim @accounts_for_water((old building).fire, building)

  var said = List<Message>()

  // Only one of them can have an order for the hose, and one for the ladder. These are who, once
  // their turns have come.
  spec var holder = -1
  spec var raiser = -1
  for turn in 0..@members.size {
    invariant every i in turn..@members.size { identical(@members[i], (old @members)[i]) }
    invariant every i in 0..turn { @members[i].walker.has_way_open(building.doors) }
    invariant @are_the_only_guides(roll)
    invariant every i in 0..turn { @members[i].is_with_party(roll) }
    invariant every i in turn..@members.size { @members[i].is_a_tick_behind_party(roll) }
    invariant every i, resident in roll.residents {
      resident.walker == (old roll).residents[i].walker
        or (resident.activity is :following(guide) and guide < turn)
    }

    invariant if holder == -1 {
      building.has_same_hose_and_fire(old building)
    } else {
      0 <= holder < turn
        and (old @members)[holder].is_on_hose_duty()
        and @members[holder].accounts_for_hose_and_water(old building, building)
    }

    invariant @is_borne_by(building.engine_ladder) and roll.is_borne_by(building.engine_ladder)
    invariant building.engine_ladder == (old building).engine_ladder
      or (0 <= raiser < turn
        and (old @members)[raiser].is_on_engine_ladder_duty()
        and @members[raiser].has_worked_engine_ladder(
          (old building).engine_ladder,
          building.engine_ladder,
        ))

    // This is asked afresh for each, since the last may have just set foot on the ladder.
    others = @others_than(turn)
    spec holder = if @members[turn].is_on_hose_duty() { turn } else { holder }
    spec raiser = if @members[turn].is_on_engine_ladder_duty() { turn } else { raiser }
    if @members[turn].tick(others, edit building, edit roll, now) is some(message) {
      said.push(message)
    }
  }

  said
}
