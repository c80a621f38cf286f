// Raising and lowering the engine's ladder, and keeping to it.
part of firefighter

// Takes the ladder to a window, or down with none.
fn Firefighter.work_engine_ladder(
  edit self,
  goal: HighFlat?,
  others: Others,
  edit building: Building,
  roll: Roll,
) -> Progress {
  if @place() != :street { return @head_for([:street], edit building) }
  @effort += 1

  // Nobody can get on once it has moved, so if it's held up at all, that's from the first tick.
  if building.engine_ladder.ticks_to(goal) > 0
      and (others.are_on_engine_ladder or roll.is_anyone_on_engine_ladder()) {
    return if @effort == 1 { :held_up("I can't move the ladder until it's clear.") } else { :going }
  }

  if not building.engine_ladder.work(goal) { return :going }
  flat = goal else return :done("The ladder is down.")
  :done("The ladder is at the {flat.name()} window.")
}

// The flat that they have an order to raise the ladder to, now or later.
pub fn Firefighter.raising(self) -> HighFlat? {
  @orders.filter_map(order => if order is :raise_engine_ladder(flat) { flat } else { none }).first()
}

pub spec fn Firefighter.is_on_engine_ladder_duty(self) -> Bool {
  @orders.size > 0 and @orders[0].subject() == :engine_ladder
}

// They're standing in the street, and have done a tick's work on the ladder.
pub spec fn Firefighter.has_worked_engine_ladder(
  self,
  before: EngineLadder,
  after: EngineLadder,
) -> Bool {
  @place() == :street and @walker.is_standing() and after.is_a_tick_after(before)
}

// They've left the ladder as it was, and haven't set off by it unless it's there.
spec fn Firefighter.has_kept_to_engine_ladder(self, before: Building, after: Building) -> Bool {
  after.engine_ladder == before.engine_ladder
    and if @walker.stride is some(stride) { after.engine_ladder.permits(stride.step) }
}

// They only step onto it where it is, and with no orders they never stay at its top.
spec fn Firefighter.has_climbed_safely(
  self,
  before: Firefighter,
  ladder: EngineLadder,
  earlier: EngineLadder,
) -> Bool {
  is_idle_at_top = before.orders.is_empty() and @place() is :engine_ladder_top(_)
  (if before.walker.is_borne_by(earlier) { @walker.is_borne_by(ladder) })
    and not (is_idle_at_top and @walker.is_standing())
}

// They only work it on an order, and from the street, and never move it while anyone is on it.
spec fn Firefighter.has_minded_engine_ladder(
  self,
  before: Firefighter,
  building: Building,
  earlier: Building,
  others: Others,
  earlier_roll: Roll,
) -> Bool {
  (ladder, was) = (building.engine_ladder, earlier.engine_ladder)
  is_anyone_on_it = others.are_on_engine_ladder or earlier_roll.is_anyone_on_engine_ladder()
  (ladder == was or (before.is_on_engine_ladder_duty() and @has_worked_engine_ladder(was, ladder)))
    and if is_anyone_on_it { ladder.height == was.height }
}
