// One firefighter, who works through a list of orders.
import ./building { Building }
import ./clock
import ./doors { Doors }
import ./hose { Hose }
import ./house { Flat, HighFlat, Opening, Place, Step }
import ./engine_ladder { EngineLadder }
import ./names
import ./orders { Order }
import ./outlook { Way, seconds_through }
import ./path { Path }
import ./people { Person }
import ./radio { Message }
import ./resident { Reply, Resident, overcoming_dose }
import ./roll { Roll }
import ./trail { Trail }
import ./walker { Walker }
import ./crew_routes

// `ticks` is how long this pace takes over what a resident would walk in a second.
pub table Pace | ticks: Int {
  running      | 4
  guiding      | 6
  carrying     | 9
  laying_hose  | 12
  taking_up    | 5
}

const knocking_ticks = 12
const shouting_ticks = 15

// How an order stands after a tick's work. All but the first have something to say on the radio,
// and all but the first two end the order.
type Progress = going | held_up(Text) | done(Text) | done_with_bad_news(Text) | failed(Text)

fn Progress.message(self, speaker: Str, now: Int) -> Message? {
  match self {
    :going => none
    :done(text) => Message { at: now, speaker, text, is_alarm: false }
    :held_up(text) | :done_with_bad_news(text) | :failed(text) => Message {
      at: now,
      speaker,
      text,
      is_alarm: true,
    }
  }
}

// What a firefighter needs to know of the other two.
pub data Others {
  are_on_engine_ladder: Bool = false,
  // The flat that one of them has an order to raise the ladder to.
  raising: HighFlat? = none,
}

pub type Firefighter {
  pub readonly number: Int,
  pub readonly walker: Walker = Walker(:street),
  pub readonly orders: List<Order> = [],
  pub readonly pace: Pace = :running,
  // The ticks that have been spent on the spot, at the first order.
  pub readonly effort: Int = 0,
  // The room that they're putting water on.
  pub readonly aim: Place? = none,
  // Where they've led the party of their first order.
  trail: Trail = Trail(),
}

pub fn Firefighter.new(number: Int) -> Firefighter { Firefighter { number } }

pub fn Firefighter.place(self) -> Place { @walker.place() }

// Whether they could walk to any of those places just now, from where their step ends.
pub fn Firefighter.can_get_to(self, goals: [Place], building: Building) -> Bool {
  claim result == any goal in goals {
    crew_routes.can_crew_walk(building, @walker.destination(), goal)
  }

  goals.any(goal => crew_routes.quickest_route(building, @walker.destination(), goal) is not none)
}

pub fn Firefighter.give(edit self, order: Order) {
  claim identical(self, Firefighter { ..old self, orders: @orders })
  claim @orders == old @orders + [order]

  @orders.push(order)
}

// The flat that they have an order to raise the ladder to, now or later.
pub fn Firefighter.raising(self) -> HighFlat? {
  @orders.filter_map(order => if order is :raise_engine_ladder(flat) { flat } else { none }).first()
}

// Takes back an order. Anyone who was being guided under it is left to themselves.
pub fn Firefighter.drop(edit self, index: Int, edit roll: Roll) {
  claim @number == old @number and @walker == old @walker
  claim @orders == (old @orders)[..index] + (old @orders)[index + 1..]
  claim roll.has_same_past(old roll) and roll.has_same_walkers(old roll)
  claim roll.was_left_or_led_by(old roll, @number)
  claim if not any resident in (old roll).residents { resident.is_following(@number) } {
    identical(roll, old roll)
  }

  claim if index == 0 or (old self).is_with_party(old roll) { @is_with_party(roll) }
  claim index == 0 or identical(@trail, old @trail)

  _ = @orders.remove(index)
  if index > 0 { return }
  @effort = 0
  @aim = none
  @trail = Trail()
  roll.let_go(@number)
}

pub spec fn Firefighter.has_kept_orders(self, before: Firefighter) -> Bool {
  @orders == before.orders or (before.orders.size > 0 and @orders == before.orders[1..])
}

// They stand where the nozzle was, and have just set off with it: on by one length, or back by one.
pub spec fn Firefighter.has_moved_hose(self, before: Hose, after: Hose) -> Bool {
  step = @walker.new_step() else return false
  @place() == before.nozzle()
    and (after.line.steps == before.line.steps + [step]
      or before.line.steps == after.line.steps + [step.reversed()])
}

// They hold the nozzle, in that room or next to it with the door between them held open.
pub spec fn Firefighter.is_spraying(self, room: Place, doors: Doors) -> Bool {
  here = @place()
  @aim == room
    and @walker.is_standing()
    and here == doors.hose.nozzle()
    and (room == here or any step: Step {
      step.from == here
        and step.to == room
        and step.through.is_door()
        and doors.held_for(step.through) > 0
        and doors.is_open(step.through)
    })
}

// Their first order is to guide someone who's following them.
spec fn Firefighter.is_guiding(self, roll: Roll) -> Bool {
  @orders.first() is some(:guide(person, _)) and roll.residents[Int(person)].is_following(@number)
}

// Their party goes with them step for step, and they carry whoever can't walk it.
pub spec fn Firefighter.is_with_party(self, roll: Roll) -> Bool {
  every resident in roll.residents {
    if resident.is_following(@number) {
      must_be_carried = resident.dose >= overcoming_dose or resident.person.habit == :frail
      @is_guiding(roll)
        and resident.walker.is_beside(@walker)
        and (@pace == :carrying or not must_be_carried or @walker.new_step() is none)
    }
  }
}

// Their party has had this tick, and they haven't yet.
pub spec fn Firefighter.is_a_tick_behind_party(self, roll: Roll) -> Bool {
  every resident in roll.residents {
    if resident.is_following(@number) {
      @is_guiding(roll) and resident.walker.is_a_tick_ahead_of(@walker)
    }
  }
}

// Any step that they've just set off on is the next on their party's trail, which is otherwise as
// it was.
spec fn Firefighter.has_kept_trail(self, before: Firefighter, building: Building) -> Bool {
  step = @walker.new_step() else return identical(@trail, before.trail)
  @trail.has_gone_on_from(before.trail, step, building)
}

pub spec fn Firefighter.is_on_hose_duty(self) -> Bool {
  @orders.size > 0 and @orders[0].subject() == :hose
}

pub spec fn Firefighter.is_on_engine_ladder_duty(self) -> Bool {
  @orders.size > 0 and @orders[0].subject() == :engine_ladder
}

// They're standing in the street, and have done a tick's work on the ladder.
pub spec fn Firefighter.has_worked_engine_ladder(
  self,
  before: EngineLadder,
  after: EngineLadder,
) -> Bool {
  @place() == :street and @walker.is_standing() and after.is_a_tick_after(before)
}

// They've left the ladder as it was, and haven't set off by it unless it's there.
spec fn Firefighter.has_kept_to_engine_ladder(self, before: Building, after: Building) -> Bool {
  after.engine_ladder == before.engine_ladder
    and if @walker.stride is some(stride) { after.engine_ladder.permits(stride.step) }
}

// The hose only moves with them, and water never goes through a wall or a shut door.
pub spec fn Firefighter.accounts_for_hose_and_water(
  self,
  before: Building,
  after: Building,
) -> Bool {
  (after.doors.hose == before.doors.hose or @has_moved_hose(before.doors.hose, after.doors.hose))
    and every room: Place {
      identical(after.fire.burn(room), before.fire.burn(room))
        or (@is_spraying(room, after.doors)
          and before.fire.is_alight(room)
          and after.fire.has_reached(room))
    }
}

// Returns what they call in, if an order has just ended or been held up.
pub fn Firefighter.tick(
  edit self,
  others: Others,
  edit building: Building,
  edit roll: Roll,
  now: Int,
) -> Message? {
  proved require @is_a_tick_behind_party(roll)
  claim @is_with_party(roll) and roll.was_left_or_led_by(old roll, @number)
  claim roll.has_same_past(old roll) and building.is_at_same_moment(old building)
  claim @number == old @number and @has_kept_orders(old self)

  // Every order that ends is called in. Only the ladder's is ever called in before it ends.
  claim result is not none or @orders.size == old @orders.size
  claim if result is not none and @orders.size == old @orders.size { @is_on_engine_ladder_duty() }

  claim if (old @walker).will_have_way_open((old building).doors) {
    @walker.has_way_open(building.doors)
  }

  // A guide with a party ends that order only in the street, or where all ways out are in flames.
  claim if (old self).is_guiding(old roll) and result is not none {
    @place() == :street or crew_routes.is_cut_off(building, @place())
  }

  // Until then, they never lead it back to where it has been, while flames and ladder stay the
  // same.
  claim if (old self).is_guiding(old roll) and result is none {
    @has_kept_trail(old self, old building)
  }

  claim (old self).is_on_hose_duty() or building.has_same_hose_and_fire(old building)
  claim @accounts_for_hose_and_water(old building, building)

  // They only step onto a ladder that's there, and only move one that nobody is on.
  claim if (old @walker).is_borne_by((old building).engine_ladder) {
    @walker.is_borne_by(building.engine_ladder)
  }

  claim building.engine_ladder == (old building).engine_ladder
    or ((old self).is_on_engine_ladder_duty()
      and @has_worked_engine_ladder((old building).engine_ladder, building.engine_ladder))
  claim if others.are_on_engine_ladder or (old roll).is_anyone_on_engine_ladder() {
    building.engine_ladder.height == (old building).engine_ladder.height
  }

  // A shout does nothing until it's over, and then nothing to the house or to anyone who isn't
  // signaling from that window.
  claim if old @orders.first() is some(:shout(flat)) and @place() == :street {
    identical(building, old building)
      and if result is none {
        identical(roll, old roll)
      } else {
        roll.is_after_shout(old roll, flat)
      }
  }

  // With no orders, they never stay at the top of it.
  claim if old @orders.is_empty() and @place() is :engine_ladder_top(_) {
    not @walker.is_standing()
  }

  @walker.tick()
  if not @walker.is_standing() { return none }
  roll.rouse(@place())

  if @orders.is_empty() and @place() is :engine_ladder_top(flat) {
    _ = @walk(Opening.engine_rungs(flat).onward().reversed(), :running, edit building)
  }

  progress = match try @orders.first() {
    :open(opening) => @work_door(opening, true, edit building)
    :shut(opening) => @work_door(opening, false, edit building)
    :knock(flat) => @knock(flat, edit building, edit roll)
    :shout(flat) => @shout(flat, edit building, edit roll)
    :guide(person, way) => @guide(person, way, others, edit building, edit roll)
    :lay_hose(goal, way) => @lay_hose(goal, way, edit building)
    :take_up_hose => @work_hose(Path(:street), edit building)
    :raise_engine_ladder(flat) => @work_engine_ladder(flat, others, edit building, roll)
    :lower_engine_ladder => @work_engine_ladder(none, others, edit building, roll)
  }

  // Saying this before the order ends keeps the search short.
  prove if (old @walker).is_borne_by((old building).engine_ladder) {
    @walker.is_borne_by(building.engine_ladder)
  }

  message = try progress.message(surnames[@number], now)
  if progress is :held_up(_) { return message }
  prove if @orders[0] is :shout(flat) {
    (if @place() == :street { roll.is_after_shout(old roll, flat) })
      and not any resident in roll.residents { resident.is_following(@number) }
  }

  @drop(0, edit roll)
  message
}

// Returns how many ticks the step will take.
fn Firefighter.walk(edit self, step: Step, pace: Pace, edit building: Building) -> Size {
  duration = seconds_through(step.through) * pace.ticks
  @walker.set_off(step, duration)
  @pace = pace
  building.doors.hold(step.through, duration)
  duration
}

// Takes a step toward the nearest of some places, none of which is here.
fn Firefighter.head_for(edit self, goals: [Place], edit building: Building) -> Progress {
  route = crew_routes.route_to_nearest(building, @place(), goals)
    else return :failed("Flames are in the way. I can't reach the {names.of_place(goals[0])}.")
  _ = @walk(route.steps[0], :running, edit building)
  :going
}

// Spends a tick on the spot, and returns whether that's been enough.
fn Firefighter.work_for(edit self, ticks: Int) -> Bool {
  @effort += 1
  @effort >= ticks
}

// They've at most set off on a step or worked a door, and left the hose and the ladder alone.
spec fn Firefighter.has_run_errand(
  self,
  before: Firefighter,
  building: Building,
  earlier: Building,
  progress: Progress,
) -> Bool {
  @number == before.number
    and @orders == before.orders
    and @walker.tracks == before.walker.tracks
    and @walker.has_way_open(building.doors)
    and @has_kept_to_engine_ladder(earlier, building)
    and building.is_at_same_moment(earlier)
    and building.has_same_hose_and_fire(earlier)
    and progress is not :held_up(_)
}

fn Firefighter.work_door(
  edit self,
  opening: Opening,
  is_opening: Bool,
  edit building: Building,
) -> Progress {
  proved require @walker.is_standing()
  claim @has_run_errand(old self, building, old building, result)

  // Nobody calls in that a door is shut while smoke can pass it.
  claim if result == :done("The {names.of_opening(opening)} is shut.") {
    not building.doors.is_open(opening)
  }

  (first, second) = opening.ends()
  if @place() != first and @place() != second { return @head_for([first, second], edit building) }
  if not @work_for(if opening == :hatch { 20 } else { 5 }) { return :going }

  name = names.of_opening(opening)
  if is_opening {
    building.doors.open(opening)
    return :done("The {name} is open.")
  }

  if building.doors.shut(opening) {
    if building.doors.is_open(opening) { return :done("The {name} will shut once it's clear.") }
    return :done("The {name} is shut.")
  }

  reason = if building.doors.leaf(opening) == :burnt {
    "It's burnt through"
  } else {
    "The hose is in it"
  }

  :failed("The {name} won't shut. {reason}.")
}

fn Firefighter.knock(edit self, flat: Flat, edit building: Building, edit roll: Roll) -> Progress {
  proved require @walker.is_standing()
  claim roll.is_at_most_woken(old roll) and roll.has_same_past(old roll)
  claim @has_run_errand(old self, building, old building, result)

  if @place() != :hall(flat) { return @head_for([:hall(flat)], edit building) }
  if not @work_for(knocking_ticks) { return :going }

  heard = roll.knock(flat, building)
  :done(
    if heard == 0 {
      "No answer at {flat.name()}."
    } else {
      "{flat.name()} is awake, and knows how things stand."
    }
  )
}

fn Firefighter.shout(edit self, flat: Flat, edit building: Building, edit roll: Roll) -> Progress {
  proved require @walker.is_standing()
  claim roll.is_at_most_woken(old roll) and roll.has_same_past(old roll)
  claim @has_run_errand(old self, building, old building, result)

  // It's heard just from the street, and after three seconds.
  claim if @place() != :street {
    identical(roll, old roll)
  } else if @effort < 3 * clock.ticks_a_second {
    result == :going and identical(roll, old roll) and identical(building, old building)
  } else {
    result != :going and roll.is_after_shout(old roll, flat) and identical(building, old building)
  }

  if @place() != :street { return @head_for([:street], edit building) }
  if not @work_for(shouting_ticks) { return :going }

  heeding = roll.shout(flat)
  if heeding.is_empty() { return :done("No answer from the {flat.name()} window.") }
  text = Reply.all.filter_map(reply => about_reply(reply, heeding)).join(" ")
  is_anyone_staying = heeding.any(resident => resident.reply_to_shout() == :staying)
  if is_anyone_staying { :done_with_bad_news(text) } else { :done(text) }
}

// What's said on the radio of those who gave that reply, if any did.
fn about_reply(reply: Reply, heeding: [Resident]) -> Text? {
  who = heeding.filter(it => it.reply_to_shout() == reply).map(resident => resident.person)
  if who.is_empty() { return none }
  match reply {
    :by_escape => "{names.people_are(who)} coming down the fire escape."
    :by_stairs => "{names.people_are(who)} taking the stairs instead."
    :staying => "{names.of_people(who)} won't take the fire escape, for fear of flames."
  }
}

// Takes the ladder to a window, or down with none.
fn Firefighter.work_engine_ladder(
  edit self,
  goal: HighFlat?,
  others: Others,
  edit building: Building,
  roll: Roll,
) -> Progress {
  if @place() != :street { return @head_for([:street], edit building) }
  @effort += 1

  // Nobody can get on once it has moved, so if it's held up at all, that's from the first tick.
  if building.engine_ladder.ticks_to(goal) > 0
      and (others.are_on_engine_ladder or roll.is_anyone_on_engine_ladder()) {
    return if @effort == 1 { :held_up("I can't move the ladder until it's clear.") } else { :going }
  }

  if not building.engine_ladder.work(goal) { return :going }
  flat = goal else return :done("The ladder is down.")
  :done("The ladder is at the {flat.name()} window.")
}

// A guide who's still going has their party with them, and one who has finished has moved nobody.
spec fn Firefighter.has_guided(
  self,
  before: Firefighter,
  roll: Roll,
  earlier: Roll,
  progress: Progress,
) -> Bool {
  @number == before.number
    and @orders == before.orders
    and roll.has_same_past(earlier)
    and roll.was_left_or_led_by(earlier, @number)
    and if progress == :going { @is_with_party(roll) } else { roll.has_same_walkers(earlier) }
}

fn Firefighter.guide(
  edit self,
  person: Person,
  way: Way,
  others: Others,
  edit building: Building,
  edit roll: Roll,
) -> Progress {
  proved require @walker.is_standing() and @is_with_party(roll)
  proved require @orders.first() == Order.guide(person, way)
  claim @has_guided(old self, roll, old roll, result)
  claim building.is_at_same_moment(old building) and building.has_same_hose_and_fire(old building)
  claim @walker.has_way_open(building.doors) and @has_kept_to_engine_ladder(old building, building)
  claim @walker.tracks == old @walker.tracks
  claim if (old self).is_guiding(old roll) and result != :going {
    @place() == :street or crew_routes.is_cut_off(building, @place())
  }

  claim if (old self).is_guiding(old roll) and result == :going {
    @has_kept_trail(old self, old building)
  }

  resident = copy roll.of(person)
  if resident.is_following(@number) { return @lead(way, edit building, edit roll) }
  if resident.is_out() { return :done("{person.title} is already out.") }
  if resident.activity is :following(_) { return :done("{person.title} already has a guide.") }
  if window_awaited(resident, way, others.raising) is not none {
    return @wait_for_engine_ladder(edit building)
  }

  meeting = resident.walker.destination()
  if meeting != @place() { return @head_for([meeting], edit building) }
  if resident.walker.is_standing() { roll.gather(@number, meeting) }
  :going
}

// The window that a guide waits to see the engine's ladder at, before going for someone. They wait
// only if they're sent by it, and it's on order for the flat that the person is in or just outside,
// or else for their own.
pub fn window_awaited(resident: Resident, way: Way, raising: HighFlat?) -> HighFlat? {
  if way != :engine_ladder { return none }
  ordered = try raising
  flat: Flat = match resident.place() {
    :engine_ladder_top(beside) => beside
    else => resident.place().flat() else resident.person.flat()
  }

  if flat == ordered { ordered } else { none }
}

// They wait in the street, or where they are if they'd need the ladder to get there.
fn Firefighter.wait_for_engine_ladder(edit self, edit building: Building) -> Progress {
  if crew_routes.quickest_route(building, @place(), :street)?.steps.first() is some(step) {
    _ = @walk(step, :running, edit building)
  }

  :going
}

// Takes the party a step nearer the street, with anyone else who's met on the way.
fn Firefighter.lead(edit self, way: Way, edit building: Building, edit roll: Roll) -> Progress {
  proved require @walker.is_standing() and @is_with_party(roll) and @is_guiding(roll)
  claim @has_guided(old self, roll, old roll, result)
  claim building.is_at_same_moment(old building) and building.has_same_hose_and_fire(old building)
  claim @walker.has_way_open(building.doors) and @has_kept_to_engine_ladder(old building, building)
  claim @walker.tracks == old @walker.tracks
  claim result == :going or @place() == :street or crew_routes.is_cut_off(building, @place())
  claim if result == :going { @has_kept_trail(old self, old building) }

  here = @place()
  if here != :street { roll.gather(@number, here) }
  party = roll.party(@number)
  who = names.of_people(party.map(resident => resident.person))
  if here == :street { return :done("I'm out with {who}.") }

  step = @trail.lead_on(building, here, way)
    else return :failed("I'm cut off in the {names.of_place(here)} with {who}.")
  is_carrying = party.any(resident => resident.is_overcome() or resident.person.habit == :frail)
  duration = @walk(step, if is_carrying { :carrying } else { :guiding }, edit building)
  roll.lead(@number, step, duration)
  :going
}

fn Firefighter.lay_hose(edit self, goal: Place, way: Way, edit building: Building) -> Progress {
  proved require @walker.is_standing()

  route = crew_routes.hose_route(goal, way) else return :failed("No hose can go that way.")
  @work_hose(route, edit building)
}

// Takes the hose back to where it leaves `route`, and then along that, putting out what it meets.
fn Firefighter.work_hose(edit self, route: Path, edit building: Building) -> Progress {
  proved require @walker.is_standing()
  claim @number == old @number and @orders == old @orders
  claim building.is_at_same_moment(old building) and @walker.has_way_open(building.doors)
  claim @has_kept_to_engine_ladder(old building, building) and @walker.tracks == old @walker.tracks
  claim if result == :going {
    @accounts_for_hose_and_water(old building, building)
  } else {
    identical(building, old building)
  }

  @aim = none
  nozzle = building.doors.hose.nozzle()
  if @place() != nozzle { return @head_for([nozzle], edit building) }

  if not building.doors.hose.line.is_start_of(route) {
    laid = building.doors.hose.take_up() else panic("an empty line is the start of every route")
    _ = @walk(laid.reversed(), :taking_up, edit building)
    return :going
  }

  if building.fire.is_alight(nozzle) { return @spray(nozzle, edit building) }
  if route.steps.get(building.doors.hose.line.steps.size) is some(step)
      and building.doors.hose.lay(step) {
    _ = @walk(step, :laying_hose, edit building)
    return :going
  }

  doorway = doorway_to_fire(building, nozzle) else return hose_outcome(building, route)
  building.doors.hold(doorway.through, 2)
  @spray(doorway.to, edit building)
}

fn Firefighter.spray(edit self, room: Place, edit building: Building) -> Progress {
  @aim = room
  building.fire.douse(room)
  :going
}

// The jet reaches one room beyond the nozzle, through a door.
pub fn doorway_to_fire(building: Building, nozzle: Place) -> Step? {
  house.steps_from(nozzle)
    .first_where(step => step.through.is_door() and building.fire.is_alight(step.to))
}

fn hose_outcome(building: Building, route: Path) -> Progress {
  nozzle = building.doors.hose.nozzle()
  if route.steps.is_empty() { return :done("The hose is back on the engine.") }
  if building.fire.is_out() { return :done("The fire's out.") }
  if nozzle != route.end() {
    return :failed("The hose ends in the {names.of_place(nozzle)}. That's every length.")
  }

  :failed("Nothing's alight within reach of the {names.of_place(nozzle)}, but the fire isn't out.")
}

pub const surnames: List<Text> = ["Ruiz", "Novak", "Chen"]
