// One firefighter, who works through a list of orders. Each kind of order has a part in jobs/.
import ./building { Building }
import ./clock
import ./crew_routes
import ./doors { Doors }
import ./engine_ladder { EngineLadder }
import ./hose { Hose }
import ./house { Flat, HighFlat, Opening, Place, Step }
import ./names
import ./orders { Order }
import ./outlook { Way, seconds_through }
import ./path { Path }
import ./people { Person }
import ./radio { Message }
import ./resident { Reply, Resident, overcoming_dose }
import ./roll { Roll }
import ./trail { Trail }
import ./walker { Walker }

part jobs/doors, jobs/engine_ladder, jobs/guiding, jobs/hose, jobs/knocking, jobs/shouting

pub const surnames: List<Text> = ["Ruiz", "Novak", "Chen"]

// `ticks` is how long this pace takes over what a resident would walk in a second.
pub table Pace | ticks: Int {
  running      | 4
  guiding      | 6
  carrying     | 9
  laying_hose  | 12
  taking_up    | 5
}

// How an order stands after a tick's work. All but the first have something to say on the radio,
// and all but the first two end the order.
type Progress = going | held_up(Text) | done(Text) | done_with_bad_news(Text) | failed(Text)

fn Progress.message(self, speaker: Str, now: Int) -> Message? {
  :held_up(text) | :done(text) | :done_with_bad_news(text) | :failed(text) = self else return none
  Message { at: now, speaker, text, is_alarm: self is not :done(_) }
}

// What a firefighter needs to know of the other two.
pub data Others {
  are_on_engine_ladder: Bool = false,
  // The flat that one of them has an order to raise the ladder to.
  raising: HighFlat? = none,
}

pub type Firefighter {
  pub readonly number: Int,
  pub readonly walker: Walker = Walker(:street),
  pub readonly orders: List<Order> = [],
  pub readonly pace: Pace = :running,
  // The ticks that have been spent on the spot, at the first order.
  pub readonly effort: Int = 0,
  // The room that they're putting water on.
  pub readonly aim: Place? = none,
  // Where they've led the party of their first order.
  trail: Trail = Trail(),
}

pub fn Firefighter.new(number: Int) -> Firefighter { Firefighter { number } }

pub fn Firefighter.place(self) -> Place { @walker.place() }

// Whether they could walk to any of those places just now, from where their step ends.
pub fn Firefighter.can_get_to(self, goals: [Place], building: Building) -> Bool {
  claim result == any goal in goals {
    crew_routes.can_crew_walk(building, @walker.destination(), goal)
  }

  goals.any(goal => crew_routes.quickest_route(building, @walker.destination(), goal) is not none)
}

pub fn Firefighter.give(edit self, order: Order) {
  claim identical(self, Firefighter { ..old self, orders: @orders })
  claim @orders == old @orders + [order]

  @orders.push(order)
}

// Takes back an order. Anyone who was being guided under it is left to themselves.
pub fn Firefighter.drop(edit self, index: Int, edit roll: Roll) {
  claim @number == old @number and @walker == old @walker
  claim @orders == (old @orders)[..index] + (old @orders)[index + 1..]
  claim roll.has_same_past(old roll) and roll.has_same_walkers(old roll)
  claim roll.was_left_or_led_by(old roll, @number)
  claim if not any resident in (old roll).residents { resident.is_following(@number) } {
    identical(roll, old roll)
  }

  claim if index == 0 or (old self).is_with_party(old roll) { @is_with_party(roll) }
  claim index == 0 or identical(@trail, old @trail)

  _ = @orders.remove(index)
  if index > 0 { return }
  @effort = 0
  @aim = none
  @trail = Trail()
  roll.let_go(@number)
}

// Returns what they call in, if an order has just ended or been held up.
pub fn Firefighter.tick(
  edit self,
  others: Others,
  edit building: Building,
  edit roll: Roll,
  now: Int,
) -> Message? {
  proved require @is_a_tick_behind_party(roll)
  claim @number == old @number and @has_kept_orders(old self) and @has_called_in(old self, result)
  claim roll.has_same_past(old roll) and building.is_at_same_moment(old building)
  claim @has_kept_way_open(old self, building.doors, (old building).doors)

  // Each of these is worded beside its job, and holds whichever job they're at.
  claim @is_with_party(roll) and roll.was_left_or_led_by(old roll, @number)
  claim @has_stood_by_party(old self, building, old building, old roll, result is none)
  claim @has_minded_hose(old self, building, old building)
  claim @has_climbed_safely(old self, building.engine_ladder, (old building).engine_ladder)
  claim @has_minded_engine_ladder(old self, building, old building, others, old roll)
  claim @has_only_shouted(old self, building, old building, roll, old roll, result is none)

  @walker.tick()
  if not @walker.is_standing() { return none }
  roll.rouse(@place())

  if @orders.is_empty() and @place() is :engine_ladder_top(flat) {
    _ = @walk(Opening.engine_rungs(flat).onward().reversed(), :running, edit building)
  }

  progress = match try @orders.first() {
    :open(opening) => @work_door(opening, true, edit building)
    :shut(opening) => @work_door(opening, false, edit building)
    :knock(flat) => @knock(flat, edit building, edit roll)
    :shout(flat) => @shout(flat, edit building, edit roll)
    :guide(person, way) => @guide(person, way, others, edit building, edit roll)
    :lay_hose(goal, way) => @lay_hose(goal, way, edit building)
    :take_up_hose => @work_hose(Path(:street), edit building)
    :raise_engine_ladder(flat) => @work_engine_ladder(flat, others, edit building, roll)
    :lower_engine_ladder => @work_engine_ladder(none, others, edit building, roll)
  }

  // Saying this before the order ends keeps the search short.
  prove if (old @walker).is_borne_by((old building).engine_ladder) {
    @walker.is_borne_by(building.engine_ladder)
  }

  message = try progress.message(surnames[@number], now)
  if progress is :held_up(_) { return message }

  @drop(0, edit roll)
  message
}

// Returns how many ticks the step will take.
fn Firefighter.walk(edit self, step: Step, pace: Pace, edit building: Building) -> Size {
  duration = seconds_through(step.through) * pace.ticks
  @walker.set_off(step, duration)
  @pace = pace
  building.doors.hold(step.through, duration)
  duration
}

// Takes a step toward the nearest of some places, none of which is here.
fn Firefighter.head_for(edit self, goals: [Place], edit building: Building) -> Progress {
  route = crew_routes.route_to_nearest(building, @place(), goals)
    else return :failed("Flames are in the way. I can't reach the {names.of_place(goals[0])}.")
  _ = @walk(route.steps[0], :running, edit building)
  :going
}

// Spends a tick on the spot, and returns whether that's been enough.
fn Firefighter.work_for(edit self, ticks: Int) -> Bool {
  @effort += 1
  @effort >= ticks
}

pub spec fn Firefighter.has_kept_orders(self, before: Firefighter) -> Bool {
  @orders == before.orders or (before.orders.size > 0 and @orders == before.orders[1..])
}

// Every order that ends is called in. Only one for the engine's ladder is ever called in before it
// ends.
spec fn Firefighter.has_called_in(self, before: Firefighter, said: Message?) -> Bool {
  if @orders.size == before.orders.size {
    said is none or @is_on_engine_ladder_duty()
  } else {
    said is not none
  }
}

// The door that they're in stays held for them, and so is any that they've set off through.
spec fn Firefighter.has_kept_way_open(
  self,
  before: Firefighter,
  doors: Doors,
  earlier: Doors,
) -> Bool {
  if before.walker.will_have_way_open(earlier) { @walker.has_way_open(doors) }
}

// What's true after a tick's work at any job but the engine's ladder. They've at most set off on a
// step, with its door held open and that ladder there if it's needed.
spec fn Firefighter.has_kept_footing(
  self,
  before: Firefighter,
  building: Building,
  earlier: Building,
) -> Bool {
  @number == before.number
    and @orders == before.orders
    and @walker.tracks == before.walker.tracks
    and @walker.has_way_open(building.doors)
    and @has_kept_to_engine_ladder(earlier, building)
    and building.is_at_same_moment(earlier)
}

// A door, a knock or a shout also leaves the hose and the fire alone, and is never held up.
spec fn Firefighter.has_run_errand(
  self,
  before: Firefighter,
  building: Building,
  earlier: Building,
  progress: Progress,
) -> Bool {
  @has_kept_footing(before, building, earlier)
    and building.has_same_hose_and_fire(earlier)
    and progress is not :held_up(_)
}
