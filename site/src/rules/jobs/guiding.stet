// Going for someone, and leading them out with whoever else is met.
part of firefighter

fn Firefighter.guide(
  edit self,
  person: Person,
  way: Way,
  others: Others,
  edit building: Building,
  edit roll: Roll,
) -> Progress {
  proved require @walker.is_standing() and @is_with_party(roll)
  proved require @orders.first() == Order.guide(person, way)
  claim @has_guided(old self, building, old building, roll, old roll, result)

  resident = copy roll.of(person)
  if resident.is_following(@number) { return @lead(way, edit building, edit roll) }
  if resident.is_out() { return :done("{person.title} is already out.") }
  if resident.activity is :following(_) { return :done("{person.title} already has a guide.") }
  if window_awaited(resident, way, others.raising) is not none {
    return @wait_for_engine_ladder(edit building)
  }

  meeting = resident.walker.destination()
  if meeting != @place() { return @head_for([meeting], edit building) }
  if resident.walker.is_standing() { roll.gather(@number, meeting) }
  :going
}

// The window that a guide waits to see the engine's ladder at, before going for someone. They wait
// only if they're sent by it, and it's on order for the flat that the person is in or just outside,
// or else for their own.
pub fn window_awaited(resident: Resident, way: Way, raising: HighFlat?) -> HighFlat? {
  if way != :engine_ladder { return none }
  ordered = try raising
  flat: Flat = match resident.place() {
    :engine_ladder_top(beside) => beside
    else => resident.place().flat() else resident.person.flat()
  }

  if flat == ordered { ordered } else { none }
}

// They wait in the street, or where they are if they'd need the ladder to get there.
fn Firefighter.wait_for_engine_ladder(edit self, edit building: Building) -> Progress {
  if crew_routes.quickest_route(building, @place(), :street)?.steps.first() is some(step) {
    _ = @walk(step, :running, edit building)
  }

  :going
}

// Takes the party a step nearer the street, with anyone else who's met on the way.
fn Firefighter.lead(edit self, way: Way, edit building: Building, edit roll: Roll) -> Progress {
  proved require @walker.is_standing() and @is_with_party(roll) and @is_guiding(roll)
  claim @has_guided(old self, building, old building, roll, old roll, result)

  here = @place()
  if here != :street { roll.gather(@number, here) }
  party = roll.party(@number)
  who = names.of_people(party.map(resident => resident.person))
  if here == :street { return :done("I'm out with {who}.") }

  step = @trail.lead_on(building, here, way)
    else return :failed("I'm cut off in the {names.of_place(here)} with {who}.")
  is_carrying = party.any(resident => resident.is_overcome() or resident.person.habit == :frail)
  duration = @walk(step, if is_carrying { :carrying } else { :guiding }, edit building)
  roll.lead(@number, step, duration)
  :going
}

// Their first order is to guide someone who's following them.
spec fn Firefighter.is_guiding(self, roll: Roll) -> Bool {
  @orders.first() is some(:guide(person, _)) and roll.residents[Int(person)].is_following(@number)
}

// Their party goes with them step for step, and they carry whoever can't walk it.
pub spec fn Firefighter.is_with_party(self, roll: Roll) -> Bool {
  every resident in roll.residents {
    if resident.is_following(@number) {
      must_be_carried = resident.dose >= overcoming_dose or resident.person.habit == :frail
      @is_guiding(roll)
        and resident.walker.is_beside(@walker)
        and (@pace == :carrying or not must_be_carried or @walker.new_step() is none)
    }
  }
}

// Their party has had this tick, and they haven't yet.
pub spec fn Firefighter.is_a_tick_behind_party(self, roll: Roll) -> Bool {
  every resident in roll.residents {
    if resident.is_following(@number) {
      @is_guiding(roll) and resident.walker.is_a_tick_ahead_of(@walker)
    }
  }
}

// Any step that they've just set off on is the next on their party's trail, which is otherwise as
// it was.
spec fn Firefighter.has_kept_trail(self, before: Firefighter, building: Building) -> Bool {
  step = @walker.new_step() else return identical(@trail, before.trail)
  @trail.has_gone_on_from(before.trail, step, building)
}

// A guide with a party ends that order only in the street, or where all ways out are barred. Until
// then, they never lead it back to where it has been, while flames and ladder stay the same.
spec fn Firefighter.has_stood_by_party(
  self,
  before: Firefighter,
  building: Building,
  earlier: Building,
  earlier_roll: Roll,
  is_going_on: Bool,
) -> Bool {
  if not before.is_guiding(earlier_roll) { return true }
  if is_going_on { return @has_kept_trail(before, earlier) }
  @place() == :street or crew_routes.is_cut_off(building, @place())
}

// A guide who's still going has their party with them, and one who has finished has moved nobody.
spec fn Firefighter.has_guided(
  self,
  before: Firefighter,
  building: Building,
  earlier: Building,
  roll: Roll,
  earlier_roll: Roll,
  progress: Progress,
) -> Bool {
  @has_kept_footing(before, building, earlier)
    and building.has_same_hose_and_fire(earlier)
    and roll.has_same_past(earlier_roll)
    and roll.was_left_or_led_by(earlier_roll, @number)
    and @has_stood_by_party(before, building, earlier, earlier_roll, progress == :going)
    and if progress == :going { @is_with_party(roll) } else { roll.has_same_walkers(earlier_roll) }
}
