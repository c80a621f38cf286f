// One call, from the engine's arrival to the end.
import ./building { Building }
import ./calls { Call }
import ./clock
import ./crew { Crew, Number }
import ./firefighter
import ./house { Place }
import ./lookout
import ./orders { Order }
import ./radio { Message }
import ./roll { Roll }
import ./walker { an_idle_engine_ladder_bears_nobody }

// The next engine arrives after this long, and takes over.
pub const time_limit = clock.seconds(180)

pub type Game {
  pub readonly call: Call,
  pub readonly building: Building,
  pub readonly roll: Roll = Roll(),
  pub readonly crew: Crew = Crew(),
  pub readonly radio: List<Message> = [],
  pub readonly ticks: Int = 0,
}
  // A party is always beside its guide.
  claim @crew.is_with_parties(@roll)
  // Nobody passes through a shut door.
  claim @roll.has_ways_open(@building.doors)
  claim every member in @crew.members { member.walker.has_way_open(@building.doors) }
  // Nobody is on the ladder, or in a window that needs it, unless it's serving that window.
  claim @roll.is_borne_by(@building.engine_ladder) and @crew.is_borne_by(@building.engine_ladder)
  // Whatever the page does, tracks only grow, and whoever is out stays out.
  claim every method { @roll.goes_on_from(old @roll) }
  // Giving an order or taking one back moves nobody, and changes nothing in the house.
  claim every method except [tick] {
    @crew.has_moved_nobody(old @crew, @roll, old @roll)
      and identical(@building, old @building)
      and @ticks == old @ticks
  }

pub fn Game.new(call: Call) -> Game {
  var building = Building(:kitchen(call.origin))
  for opening in calls.left_open(call) { building.doors.open(opening) }
  for _ in 0..clock.seconds(call.head_start) { building.tick() }
  Game { call, building }
}

pub fn Game.is_over(self) -> Bool {
  // A call never ends early while someone's inside or a room is alight, and never runs late.
  claim result
    == (@ticks >= 3 * 60 * clock.ticks_a_second
      or ((every resident in @roll.residents { resident.walker.tracks.end() == :street })
        and every room in house.rooms { not @building.fire.is_alight(room) }))

  @ticks >= time_limit or (@roll.is_everyone_out() and @building.fire.is_out())
}

// Returns who got the order.
pub fn Game.give(edit self, order: Order, number: Number? = none) -> Number {
  claim @crew.was_given(old @crew, order, result)
  claim if number is some(picked) {
    result == picked
  } else {
    @crew.was_freest(result, (old @crew).site_of(order, @building, old @roll).goals, @building)
  }

  @crew.give(order, number, @building, edit @roll)
}

pub fn Game.cancel(edit self, order: Order) {
  claim @crew.was_spared(old @crew, order)

  @crew.cancel(order, edit @roll)
}

// The residents finish their steps before the crew act, and choose new ones afterward. So a guide
// can catch someone who's on the move.
pub fn Game.tick(edit self) {
  claim if (old self).is_over() { identical(self, old self) } else { @ticks == old @ticks + 1 }
  claim @crew.has_kept_orders(old @crew)

  // The hose changes only at its nozzle, where a firefighter is.
  claim @crew.accounts_for_hose(old @building.doors.hose, @building.doors.hose)

  // The ladder is worked from the street, and never moves while anyone is on it.
  claim @crew.accounts_for_engine_ladder(old @building.engine_ladder, @building.engine_ladder)
  claim if @building.engine_ladder.height != old @building.engine_ladder.height {
    (every resident in @roll.residents { resident.walker.keeps_off_engine_ladder() })
      and every member in @crew.members { member.walker.keeps_off_engine_ladder() }
  }

  // Whoever has started down its rungs, or a fire escape's ladder, takes no harm until the foot.
  claim @roll.has_spared_those_climbing_down(old @roll)

  // A room that the flames have reached never counts as saved again.
  claim every room: Place {
    @building.fire.has_reached(room) or not (old @building).fire.has_reached(room)
  }

  // Only the hose puts a room out.
  claim every room: Place {
    if (old @building).fire.is_alight(room) {
      @building.fire.is_alight(room) or @crew.is_spraying(room, @building.doors)
    }
  }

  // The rule about smoke holds for the whole tick, whatever anyone does in it.
  claim if not (old self).is_over() { @building.has_smoke_drifted_from(old @building) }

  // Everyone who's free to act does as they choose. Only those who are waiting may put that off,
  // and then only until the next whole second.
  claim if not (old self).is_over() {
    every resident in @roll.residents {
      if resident.is_on_their_own() and resident.walker.is_standing() {
        resident.activity is :sheltering | :calling | :waiting
          and (@ticks % clock.ticks_a_second != 0 or resident.does_as_chosen())
      }
    }
  }

  // Nobody waits unheard past a whole second.
  claim if not (old self).is_over() and @ticks % clock.ticks_a_second == 0 {
    every resident in @roll.residents {
      if resident.is_on_their_own() { resident.is_moving_or_heard() }
    }
  }

  // Nor does anyone who could climb out go on burning beside a fire escape.
  claim if not (old self).is_over() and @ticks % clock.ticks_a_second == 0 {
    every resident in @roll.residents {
      if resident.is_on_their_own() and resident.has_cause_to_climb(@building.fire) {
        not resident.is_beside_clear_escape()
      }
    }
  }

  // Nor does anyone who knows the fire escape, from a shout or otherwise, go on waiting beside it.
  claim if not (old self).is_over() and @ticks % clock.ticks_a_second == 0 {
    every resident in @roll.residents {
      if resident.is_on_their_own() and resident.knows_escape() {
        not resident.is_beside_clear_escape()
      }
    }
  }

  // Without a guide, people only set off if they're fit to, and on the route that they choose.
  claim if not (old self).is_over() {
    every resident in @roll.residents {
      if resident.activity is not :following(_) and resident.walker.new_step() is some(step) {
        resident.is_on_their_own()
          and resident.does_as_chosen()
          and resident.may_take_alone(step, @building.fire)
      }
    }
  }

  // Whoever has just had a choice to make knew of the ladder just if they could climb it from
  // there.
  claim if not (old self).is_over() {
    every resident in @roll.residents {
      has_had_choice = resident.walker.is_standing() or resident.walker.new_step() is not none
      if resident.is_on_their_own() and has_had_choice {
        resident.knows_engine_ladder_if_beside(@building.engine_ladder)
      }
    }
  }

  if @is_over() { return }

  before = lookout.glance(@building, @roll)
  @ticks += 1
  @building.tick()
  @roll.tick(@building, @ticks)
  prove @roll.has_ways_open(@building.doors)
  @radio += @crew.tick(edit @building, edit @roll, @ticks)
  prove every resident in @roll.residents {
    if resident.activity is :following(guide) {
      resident.walker.is_beside(@crew.members[guide].walker)
    }
  }

  prove @roll.has_ways_open(@building.doors)
  prove every resident in @roll.residents {
    if resident.has_cause_to_climb(@building.fire) { resident.knows_escape() }
  }

  spec led = @roll
  @roll.act(edit @building, @ticks)
  prove every i, resident in @roll.residents {
    resident.activity is not :following(_) or identical(resident, led.residents[i])
  }

  prove @crew.is_with_parties(@roll)
  prove @building.engine_ladder.height == old @building.engine_ladder.height
    or @building.engine_ladder.serving is none
  proof an_idle_engine_ladder_bears_nobody(@building.engine_ladder)
  @radio += lookout.news(before, lookout.glance(@building, @roll), @ticks)
}
