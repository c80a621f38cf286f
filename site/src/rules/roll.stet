// The roll of residents. Nobody is ever added to it or dropped from it.
import ./building { Building }
import ./clock
import ./doors { Doors }
import ./engine_ladder { EngineLadder }
import ./house { Flat, Place, Step }
import ./people { Person }
import ./resident { Resident, looking_first_is_safe }
import ./walker { Stride }

pub table Status | label: Str {
  asleep         | "asleep"
  moving         | "on the move"
  waiting        | "waiting for help"
  guided         | "with the crew"
  overcome       | "overcome"
  out            | "out"
}

pub fn status_of(resident: Resident) -> Status {
  claim (result == :out) == (resident.walker.tracks.end() == :street)
  claim if resident.is_calling() { result == :waiting }

  if resident.is_out() { return :out }
  match resident.activity {
    :following(_) => :guided
    _ if resident.is_overcome() => :overcome
    :asleep => :asleep
    :leaving | :retreating => :moving
    :sheltering | :calling | :waiting => :waiting
  }
}

pub type Roll { pub readonly residents: List<Resident> }
  claim @residents.size == Person.all.size
  claim every i, resident in @residents { resident.person == Person.all[i] }
  // Only the passing of time moves anyone or harms them.
  claim every method except [tick] { @has_same_past(old self) }

pub spec fn Roll.has_same_past(self, before: Roll) -> Bool {
  every i, resident in @residents { resident.has_same_past(before.residents[i]) }
}

pub spec fn Roll.goes_on_from(self, before: Roll) -> Bool {
  every i, resident in @residents { resident.goes_on_from(before.residents[i]) }
}

pub spec fn Roll.was_left_or_led_by(self, before: Roll, guide: Int) -> Bool {
  every i, resident in @residents { resident.was_left_or_led_by(before.residents[i], guide) }
}

pub spec fn Roll.has_same_walkers(self, before: Roll) -> Bool {
  every i, resident in @residents { resident.walker == before.residents[i].walker }
}

pub spec fn Roll.is_at_most_woken(self, before: Roll) -> Bool {
  @has_same_walkers(before)
    and every i, resident in @residents { resident.is_at_most_woken(before.residents[i]) }
}

pub spec fn Roll.is_after_shout(self, before: Roll, flat: Flat) -> Bool {
  every i, resident in @residents { resident.is_after_shout(before.residents[i], flat) }
}

pub spec fn Roll.has_spared_those_climbing_down(self, before: Roll) -> Bool {
  every i, earlier in before.residents {
    if earlier.walker.has_left_platform_above() { @residents[i].dose == earlier.dose }
  }
}

pub spec fn Roll.has_ways_open(self, doors: Doors) -> Bool {
  every resident in @residents { resident.walker.has_way_open(doors) }
}

pub spec fn Roll.is_borne_by(self, ladder: EngineLadder) -> Bool {
  every resident in @residents { resident.walker.is_borne_by(ladder) }
}

pub fn Roll.new() -> Roll {
  Roll { residents: Person.all.map(person => Resident(person)) }
}

pub fn Roll.of(self, person: Person) -> read Resident {
  claim result.person == person

  @residents[Int(person)]
}

pub fn Roll.count(self, status: Status) -> Int {
  @residents.count(resident => status_of(resident) == status)
}

// The counts that the page shows always add up to everyone who lives here.
pub proof fn everyone_is_counted_once(roll: Roll) {
  claim roll.count(:asleep)
      + roll.count(:moving)
      + roll.count(:waiting)
      + roll.count(:guided)
      + roll.count(:overcome)
      + roll.count(:out)
    == Person.all.size
}

pub fn Roll.is_everyone_out(self) -> Bool { @residents.all(resident => resident.is_out()) }

pub fn Roll.is_anyone_on_engine_ladder(self) -> Bool {
  @residents.any(resident => resident.walker.is_on_engine_ladder())
}

pub fn Roll.hurt_count(self) -> Int { @residents.count(resident => resident.is_hurt()) }

pub fn Roll.tick(edit self, building: Building, now: Int) {
  claim @goes_on_from(old self)
  claim if (old self).is_borne_by(building.engine_ladder) { @is_borne_by(building.engine_ladder) }
  claim every i, resident in @residents {
    before = (old @residents)[i]
    resident.walker.is_a_tick_after(before.walker) and resident.is_at_most_woken(before)
  }

  claim @has_spared_those_climbing_down(old self)
  claim every resident in @residents {
    if resident.has_cause_to_climb(building.fire) { resident.knows_escape() }
  }

  for edit resident in @residents { resident.tick(building, now) }
}

// Those who are waiting think again once a second. Everyone looks before anyone opens a door, so
// that a family sees the same things and stays together.
pub fn Roll.act(edit self, edit building: Building, now: Int) {
  claim building.is_at_same_moment(old building) and building.has_same_hose_and_fire(old building)
  claim every i, resident in @residents {
    resident.has_had_turn((old @residents)[i], old building, now)
  }

  claim if (old self).has_ways_open((old building).doors) { @has_ways_open(building.doors) }
  claim building.engine_ladder == (old building).engine_ladder
  claim if (old self).is_borne_by(building.engine_ladder) { @is_borne_by(building.engine_ladder) }

  for edit resident in @residents { resident.look_around(building) }
  spec looked = @residents
  prove every i, resident in looked { resident.has_only_looked((old @residents)[i], old building) }
  for done, edit resident in @residents {
    invariant every i in 0..done {
      @residents[i].walker == looked[i].walker or @residents[i].walker.has_way_open(building.doors)
    }

    invariant every i in done..looked.size { identical(@residents[i], looked[i]) }
    invariant every i in 0..done {
      @residents[i].has_had_turn((old @residents)[i], old building, now)
    }

    if status_of(resident) != :waiting or now % clock.ticks_a_second == 0 {
      resident.act(edit building)
      proof if looked[done].is_free_to_act() {
        looking_first_is_safe((old @residents)[done], resident, old building)
      }
    }
  }
}

// Returns how many were inside to hear it.
pub fn Roll.knock(edit self, flat: Flat, building: Building) -> Int {
  claim @is_at_most_woken(old self)

  var heard = 0
  for edit resident in @residents {
    if resident.place().flat() == flat and not resident.is_overcome() {
      resident.hear_knock(building)
      heard += 1
    }
  }

  heard
}

// Returns those who heeded it.
pub fn Roll.shout(edit self, flat: Flat) -> List<Resident> {
  claim @is_after_shout(old self, flat) and @is_at_most_woken(old self)
  claim result.is_empty() == not any resident in old @residents { resident.would_heed_shout(flat) }

  for edit resident in @residents {
    if resident.would_heed_shout(flat) { resident.hear_shout() }
  }

  @residents.filter(resident => resident.would_heed_shout(flat))
}

// Nobody sleeps on with a firefighter in the room.
pub fn Roll.rouse(edit self, place: Place) {
  claim @is_at_most_woken(old self)
  claim if place == :street { identical(self, old self) }

  for edit resident in @residents {
    if resident.place() == place { resident.wake() }
  }
}

pub fn Roll.party(self, guide: Int) -> List<Resident> {
  @residents.filter(resident => resident.is_following(guide))
}

// Everyone who's standing there without a guide goes with this one.
pub fn Roll.gather(edit self, guide: Int, place: Place) {
  claim @has_same_walkers(old self)
  claim every i, before in old @residents {
    does_join = before.walker.is_standing()
      and before.place() == place
      and before.activity is not :following(_)
    @residents[i].activity == if does_join { :following(guide) } else { before.activity }
  }

  for edit resident in @residents {
    is_free = resident.walker.is_standing() and resident.activity is not :following(_)
    if is_free and resident.place() == place { resident.join(guide) }
  }
}

pub fn Roll.lead(edit self, guide: Int, step: Step, duration: Size) {
  proved require step.from != :street
  claim every i, before in old @residents {
    resident = @residents[i]
    resident.activity == before.activity
      and if before.is_following(guide) {
        resident.walker.stride == Stride { step, duration }
      } else {
        resident.walker == before.walker
      }
  }

  for edit resident in @residents {
    if resident.is_following(guide) { resident.follow(step, duration) }
  }
}

pub fn Roll.let_go(edit self, guide: Int) {
  claim @has_same_walkers(old self)
  claim if not any resident in old @residents { resident.is_following(guide) } {
    identical(self, old self)
  }

  claim every i, before in old @residents {
    @residents[i].activity == if before.is_following(guide) { :waiting } else { before.activity }
  }

  for edit resident in @residents {
    if resident.is_following(guide) { resident.let_go() }
  }
}
