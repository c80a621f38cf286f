// Laying the hose, putting water on the fire and taking the hose up.
part of firefighter

// The jet's door is held afresh on every tick, but holds are counted down before the crew act. With
// a hold of one tick, it would seem shut to anyone whose turn came before that of whoever has the
// jet.
const jet_hold_ticks = 2

fn Firefighter.lay_hose(edit self, goal: Place, way: Way, edit building: Building) -> Progress {
  proved require @walker.is_standing()

  route = crew_routes.hose_route(goal, way) else return :failed("No hose can go that way.")
  @work_hose(route, edit building)
}

// Takes the hose back to where it leaves `route`, and then along that, putting out what it meets.
fn Firefighter.work_hose(edit self, route: Path, edit building: Building) -> Progress {
  proved require @walker.is_standing()
  claim @has_kept_footing(old self, building, old building)
  claim if result == :going {
    @accounts_for_hose_and_water(old building, building)
  } else {
    identical(building, old building)
  }

  @aim = none
  nozzle = building.doors.hose.nozzle()
  if @place() != nozzle { return @head_for([nozzle], edit building) }

  if not building.doors.hose.line.is_start_of(route) {
    laid = building.doors.hose.take_up() else panic("an empty line is the start of every route")
    _ = @walk(laid.reversed(), :taking_up, edit building)
    return :going
  }

  if building.fire.is_alight(nozzle) { return @spray(nozzle, edit building) }
  if route.steps.get(building.doors.hose.line.steps.size) is some(step)
      and building.doors.hose.lay(step) {
    _ = @walk(step, :laying_hose, edit building)
    return :going
  }

  doorway = doorway_to_fire(building, nozzle) else return hose_outcome(building, route)
  building.doors.hold(doorway.through, jet_hold_ticks)
  @spray(doorway.to, edit building)
}

fn Firefighter.spray(edit self, room: Place, edit building: Building) -> Progress {
  @aim = room
  building.fire.douse(room)
  :going
}

// The jet reaches one room beyond the nozzle, through a door.
pub fn doorway_to_fire(building: Building, nozzle: Place) -> Step? {
  house.steps_from(nozzle)
    .first_where(step => step.through.is_door() and building.fire.is_alight(step.to))
}

fn hose_outcome(building: Building, route: Path) -> Progress {
  nozzle = building.doors.hose.nozzle()
  if route.steps.is_empty() { return :done("The hose is back on the engine.") }
  if building.fire.is_out() { return :done("The fire's out.") }
  if nozzle != route.end() {
    return :failed("The hose ends in the {names.of_place(nozzle)}. That's every length.")
  }

  :failed("Nothing's alight within reach of the {names.of_place(nozzle)}, but the fire isn't out.")
}

pub spec fn Firefighter.is_on_hose_duty(self) -> Bool {
  @orders.size > 0 and @orders[0].subject() == :hose
}

// They stand where the nozzle was, and have just set off with it: on by one length, or back by one.
pub spec fn Firefighter.has_moved_hose(self, before: Hose, after: Hose) -> Bool {
  step = @walker.new_step() else return false
  @place() == before.nozzle()
    and (after.line.steps == before.line.steps + [step]
      or before.line.steps == after.line.steps + [step.reversed()])
}

// They hold the nozzle, in that room or next to it with the door between them held open.
pub spec fn Firefighter.is_spraying(self, room: Place, doors: Doors) -> Bool {
  here = @place()
  @aim == room
    and @walker.is_standing()
    and here == doors.hose.nozzle()
    and (room == here or any step: Step {
      step.from == here
        and step.to == room
        and step.through.is_door()
        and doors.held_for(step.through) > 0
        and doors.is_open(step.through)
    })
}

// The hose only moves with them, and water never goes through a wall or a shut door.
pub spec fn Firefighter.accounts_for_hose_and_water(
  self,
  before: Building,
  after: Building,
) -> Bool {
  (after.doors.hose == before.doors.hose or @has_moved_hose(before.doors.hose, after.doors.hose))
    and every room: Place {
      identical(after.fire.burn(room), before.fire.burn(room))
        or (@is_spraying(room, after.doors)
          and before.fire.is_alight(room)
          and after.fire.has_reached(room))
    }
}

// Nobody touches the hose or the fire without an order for the hose, and whoever does accounts for
// it.
spec fn Firefighter.has_minded_hose(
  self,
  before: Firefighter,
  building: Building,
  earlier: Building,
) -> Bool {
  (before.is_on_hose_duty() or building.has_same_hose_and_fire(earlier))
    and @accounts_for_hose_and_water(earlier, building)
}
