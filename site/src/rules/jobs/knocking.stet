// Knocking at a flat, to wake it and say how things stand.
part of firefighter

const knocking_ticks = 12

fn Firefighter.knock(edit self, flat: Flat, edit building: Building, edit roll: Roll) -> Progress {
  proved require @walker.is_standing()
  claim roll.is_at_most_woken(old roll) and roll.has_same_past(old roll)
  claim @has_run_errand(old self, building, old building, result)

  if @place() != :hall(flat) { return @head_for([:hall(flat)], edit building) }
  if not @work_for(knocking_ticks) { return :going }

  heard = roll.knock(flat, building)
  :done(
    if heard == 0 {
      "No answer at {flat.name()}."
    } else {
      "{flat.name()} is awake, and knows how things stand."
    }
  )
}
