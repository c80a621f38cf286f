// Opening and shutting a door, a window or the roof hatch.
part of firefighter

// How long it takes to open or shut one, once they're there.
const door_ticks = 5
const hatch_ticks = 20

fn Firefighter.work_door(
  edit self,
  opening: Opening,
  is_opening: Bool,
  edit building: Building,
) -> Progress {
  proved require @walker.is_standing()
  claim @has_run_errand(old self, building, old building, result)

  // Nobody calls in that a door is shut while smoke can pass it.
  claim if result == :done("The {names.of_opening(opening)} is shut.") {
    not building.doors.is_open(opening)
  }

  (first, second) = opening.ends()
  if @place() != first and @place() != second { return @head_for([first, second], edit building) }
  if not @work_for(if opening == :hatch { hatch_ticks } else { door_ticks }) { return :going }

  name = names.of_opening(opening)
  if is_opening {
    building.doors.open(opening)
    return :done("The {name} is open.")
  }

  if building.doors.shut(opening) {
    if building.doors.is_open(opening) { return :done("The {name} will shut once it's clear.") }
    return :done("The {name} is shut.")
  }

  reason = if building.doors.leaf(opening) == :burnt {
    "It's burnt through"
  } else {
    "The hose is in it"
  }

  :failed("The {name} won't shut. {reason}.")
}
