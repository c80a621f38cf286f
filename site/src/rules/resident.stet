// One resident: how they wake, what they see and breathe, and what they do about it.
import ./building { Building }
import ./choice
import ./clock
import ./engine_ladder { EngineLadder }
import ./escape
import ./fire { Fire }
import ./house { Flat, HighFlat, Place, Step }
import ./outlook { FixedWay, Outlook, seconds_through, way_of }
import ./path { Path }
import ./people { Person }
import ./routes { is_route }
import ./walker { Walker }

// A dose is smoke's thickness times the ticks for which it's breathed. A haze does no harm.
const harmless_thickness = 6
const flame_dose = 160
pub const hurt_dose = 3_500
pub const overcoming_dose = 12_000

// Whoever is waiting has just woken or been let go, and has yet to choose.
pub type Activity =
  | asleep
  | leaving
  | retreating
  | sheltering
  | calling
  | waiting
  | following(guide: Int)

// What someone does about a shout from the street.
pub type Reply = by_escape | by_stairs | staying

pub type Resident {
  pub readonly person: Person,
  pub readonly walker: Walker,
  pub readonly activity: Activity = :asleep,
  pub readonly dose: Int = 0,
  pub readonly was_guided: Bool = false,
  // The tick at which they reached the street.
  pub readonly out_at: Int? = none,
  outlook: Outlook,
}
  // Their tracks lead all the way from their own bed.
  claim @walker.tracks.start == :bedroom(@person.flat())
  claim (@out_at is not none) == (@walker.tracks.end() == :street)
  // Nobody who's out sets off again.
  claim @walker.tracks.end() != :street or @walker.stride is none
  // Whoever is asleep is still in bed.
  claim if @activity == :asleep { @walker.tracks.steps.is_empty() and @walker.stride is none }
  // Whoever calls for help isn't out, and stays where they are.
  claim if @activity == :calling { @walker.tracks.end() != :street and @walker.stride is none }
  // They can only let themselves into their own flat, and the frail have no way down of their own.
  claim @outlook.home == @person.flat()
  claim @person.habit != :frail
    or (@outlook.fixed_ways.is_empty() and @outlook.engine_ladder is none)
  // Everyone else knows the stairs, and any fire escape that they've gone by, alone or with a
  // guide. So nobody who can climb is stranded for not knowing the fire escape that they're on.
  claim if @person.habit != :frail {
    @outlook.fixed_ways.has(:stairs)
      and (every step in @walker.tracks.steps { @outlook.knows_way_of(step) })
      and if @walker.stride is some(stride) { @outlook.knows_way_of(stride.step) }
  }
  // They've never seen smoke outdoors, so it can't put them off a fire escape.
  claim escape.expects_fresh_air(@outlook)
  // Nobody forgets where they saw flames or smoke, until they look again or are told.
  claim every method except [look_around, hear_knock] { @outlook.sights == old @outlook.sights }
  // Nobody forgets the fire escape, or learns of it but from flames, a knock, a shout or a guide.
  claim every method { @knows_escape() or not (old self).knows_escape() }
  claim every method except [tick, hear_knock, hear_shout, follow, learn_of_escape] {
    @outlook.fixed_ways == old @outlook.fixed_ways
  }
  // Only their own eyes tell them of the engine's ladder, and never a knock.
  claim every method except [look_around] { @outlook.engine_ladder == old @outlook.engine_ladder }

pub fn Resident.new(person: Person) -> Resident {
  fixed_ways: List<FixedWay> = match person.habit {
    :frail => []
    :prepared => [:stairs, :escape]
    else => [:stairs]
  }

  home = person.flat()
  Resident { person, walker: Walker(:bedroom(home)), outlook: Outlook { fixed_ways, home } }
}

pub fn Resident.place(self) -> Place { @walker.place() }

pub fn Resident.is_out(self) -> Bool { @place() == :street }

pub fn Resident.is_hurt(self) -> Bool { @dose >= hurt_dose }

pub fn Resident.is_overcome(self) -> Bool { @dose >= overcoming_dose }

// Whoever is overcome keeps their last activity, but falls silent.
pub fn Resident.is_calling(self) -> Bool { @activity == :calling and not @is_overcome() }

pub fn Resident.is_following(self, guide: Int) -> Bool { @activity == :following(guide) }

// They can climb, and the bedroom that they're in is alight.
pub spec fn Resident.has_cause_to_climb(self, fire: Fire) -> Bool {
  @person.habit != :frail and @place() is :bedroom(_) and fire.is_alight(@place())
}

pub spec fn Resident.knows_escape(self) -> Bool { @outlook.fixed_ways.has(:escape) }

// Nothing has happened to them yet, whatever they've been told or have set out to do, and they
// haven't forgotten the fire escape.
pub spec fn Resident.has_same_past(self, before: Resident) -> Bool {
  @person == before.person
    and @walker.tracks == before.walker.tracks
    and @dose == before.dose
    and @out_at == before.out_at
    and (@knows_escape() or not before.knows_escape())
}

// Their tracks only grow, by the step that they were taking, and harm is never undone. Whoever is
// out stays out, and comes to no more harm.
pub spec fn Resident.goes_on_from(self, before: Resident) -> Bool {
  if before.place() == :street { return @has_same_past(before) }
  (tracks, earlier) = (@walker.tracks, before.walker.tracks)
  has_stepped =
    before.walker.stride is some(stride) and tracks.steps == earlier.steps + [stride.step]
  @person == before.person and @dose >= before.dose and (tracks == earlier or has_stepped)
}

// A firefighter leaves another's party alone, and nobody sets off but in their own.
pub spec fn Resident.was_left_or_led_by(self, before: Resident, guide: Int) -> Bool {
  has_other_guide = (before.activity is :following(was) and was != guide)
    or (@activity is :following(now) and now != guide)
  (@walker == before.walker or @activity == :following(guide))
    and (not has_other_guide or @activity == before.activity)
}

pub spec fn Resident.is_at_most_woken(self, before: Resident) -> Bool {
  @activity == before.activity or (before.activity == :asleep and @activity == :waiting)
}

pub spec fn Resident.knows_the_same(self, before: Resident) -> Bool { @outlook == before.outlook }

pub fn Resident.wake(edit self) {
  if @activity == :asleep { @activity = :waiting }
}

// A firefighter at the door says how things stand all through the house, and points out the fire
// escape.
pub fn Resident.hear_knock(edit self, building: Building) {
  claim @has_same_past(old self) and @walker == old @walker
  claim @activity == if old @activity == :asleep { :waiting } else { old @activity }
  claim every step in house.steps { @outlook.sight(step.to) == building.sight(step.to) }
  claim if @person.habit != :frail {
    @outlook.fixed_ways.has(:stairs) and @outlook.fixed_ways.has(:escape)
  }

  @wake()
  for step in house.steps { @outlook.see(step.to, building.sight(step.to)) }
  @learn_of_escape()
}

pub spec fn Resident.is_signaling_from(self, flat: Flat) -> Bool {
  @activity == :sheltering and @walker.tracks.end() == :bedroom(flat)
}

// Whoever heeds a shout knows the fire escape, and nothing else about them has changed. For anyone
// else, nothing has at all.
pub spec fn Resident.is_after_shout(self, before: Resident, flat: Flat) -> Bool {
  opaque

  if not before.would_heed_shout(flat) { return identical(self, before) }
  @knows_escape()
    and identical(self, Resident { ..before, outlook: @outlook })
    and identical(@outlook, Outlook { ..before.outlook, fixed_ways: @outlook.fixed_ways })
}

// They're signaling from that flat's window, and can climb.
pub fn Resident.would_heed_shout(self, flat: Flat) -> Bool {
  claim result == (@is_signaling_from(flat) and @person.habit != :frail and @dose < overcoming_dose)

  @activity == :sheltering
    and @place() == :bedroom(flat)
    and @person.habit != :frail
    and not @is_overcome()
}

// A shout only points out the fire escape. They choose as ever, on the next whole second.
pub fn Resident.hear_shout(edit self) { @learn_of_escape() }

// Only flames that they know of, or a stair that has just come to seem safer, keep them off it.
pub fn Resident.reply_to_shout(self) -> Reply {
  claim if @knows_escape() and @is_beside_clear_escape() { result != :staying }

  :leave(route) = choice.choose(@outlook, @place(), @person.flat()) else return :staying
  if route.steps[0].through is :window(_) { :by_escape } else { :by_stairs }
}

fn Resident.learn_of_escape(edit self) {
  if @person.habit != :frail { @outlook.fixed_ways = [:stairs, :escape] }
}

pub fn Resident.join(edit self, guide: Int) {
  @activity = :following(guide)
  @was_guided = true
}

// Whoever is led onto a fire escape knows it from then on.
pub fn Resident.follow(edit self, step: Step, duration: Size) {
  proved require step.from != :street and @activity is :following(_)

  if way_of(step.through) == :escape { @learn_of_escape() }
  @walker.set_off(step, duration)
}

pub fn Resident.let_go(edit self) { @activity = :waiting }

// The part of a tick that isn't up to them: a step goes on, and they breathe. A burning bedroom
// makes them think of the fire escape, even in the middle of a step or behind a guide.
pub fn Resident.tick(edit self, building: Building, now: Int) {
  claim @person == old @person
  claim if (old self).is_out() {
    identical(self, old self)
  } else {
    @walker.is_a_tick_after(old @walker)
  }

  claim @goes_on_from(old self)
  claim @is_at_most_woken(old self)

  // Whoever has started down a ladder takes no harm until its foot, whatever is burning. Anyone
  // else who's on a platform is harmed just when it's in flames.
  claim if (old @walker).has_left_platform_above() { @dose == old @dose }
  claim if not (old @walker).has_left_platform_above()
      and @place() is :balcony(_) | :engine_ladder_top(_) {
    (@dose > old @dose) == (building.sight(@place()) is :flames)
  }

  // Neither smoke nor flames anywhere else teach them.
  claim if @has_cause_to_climb(building.fire) { @knows_escape() } else { @knows_the_same(old self) }

  if @is_out() { return }

  @walker.tick()
  if @walker.place() == :street { @out_at = now }

  // Whoever is climbing down counts as being at the top, but is out of reach of any flames there.
  if not @is_out() and not @walker.is_climbing_down() { @dose += @breath(building) }
  if @is_woken(building, now) { @wake() }
  if @place() is :bedroom(_) and building.fire.is_alight(@place()) { @learn_of_escape() }
}

fn Resident.breath(self, building: Building) -> Int {
  :smoke(thickness) = building.sight(@place()) else return flame_dose
  harm = max(thickness - harmless_thickness, 0)
  is_at_open_window = @activity == :sheltering and building.doors.is_open(:window(@person.flat()))

  // A guide keeps people low, where the air is better.
  if is_at_open_window or @activity is :following(_) { harm / 2 } else { harm }
}

fn Resident.is_woken(self, building: Building, now: Int) -> Bool {
  :smoke(thickness) = building.sight(@place()) else return true
  if @person.habit == :deep_sleeper { return thickness >= 60 }
  thickness >= 10 or now >= clock.seconds(@person.wakes)
}

// They're awake, on their feet and still inside, and have no guide.
pub spec fn Resident.is_on_their_own(self) -> Bool {
  @activity is :leaving | :retreating | :sheltering | :calling | :waiting
    and @dose < overcoming_dose
    and @walker.tracks.end() != :street
}

pub fn Resident.is_free_to_act(self) -> Bool {
  claim result == (@is_on_their_own() and @walker.stride is none)

  @walker.is_standing()
    and not @is_out()
    and not @is_overcome()
    and @activity is not (:asleep | :following(_))
}

// They've just set off along the route that they'd choose, or are signaling if that's home. With no
// route, they're calling for help.
pub spec fn Resident.does_as_chosen(self) -> Bool {
  is_allowed = if @walker.new_step() is some(step) {
    house.steps.has(step) and @outlook.allows(step)
  } else {
    true
  }

  is_allowed and match choice.choose(@outlook, @place(), @person.flat()) {
    :leave(route) => @activity == :leaving and @walker.has_just_begun(route)
    :shelter(route) if route.steps.is_empty() => {
      @activity == :sheltering and @walker.is_standing() and @place() == :bedroom(@person.flat())
    }
    :shelter(route) => @activity == :retreating and @walker.has_just_begun(route)
    :stay_put => @activity == :calling and @walker.is_standing()
  }
}

// They know no way to the street, or to their own bedroom.
spec fn Resident.knows_no_way(self) -> Bool {
  every path: Path {
    not is_route(@outlook, path, @place(), :street)
      and not is_route(@outlook, path, @place(), :bedroom(@person.flat()))
  }
}

// If they're standing still, they call for help if they're stranded, or else signal from home.
pub spec fn Resident.is_moving_or_heard(self) -> Bool {
  opaque

  if not @walker.is_standing() { return true }
  if @knows_no_way() { return @is_calling() }
  @activity == :sheltering and @place() == :bedroom(@person.flat())
}

// They're standing in a bedroom, with a fire escape outside that they don't know to be in flames.
pub spec fn Resident.is_beside_clear_escape(self) -> Bool {
  @walker.is_standing() and @place() is :bedroom(flat) and escape.seems_clear(@outlook, flat)
}

// Nobody walks into a burning room or lets themselves into a neighbor's flat, and the frail keep to
// the floor that they're on.
pub spec fn Resident.may_take_alone(self, step: Step, fire: Fire) -> Bool {
  is_on_the_level = step.through is :stair_door(_) | :flat_door(_) | :bedroom_door(_)
  entered = step.to.flat()
  not (step.to.is_indoors() and fire.is_alight(step.to))
    and (entered is none or entered == @person.flat() or entered == step.from.flat())
    and (is_on_the_level or @person.habit != :frail)
}

// Whoever is free looks about and chooses, though one who's waiting only chooses on the second.
pub spec fn Resident.has_had_turn(self, before: Resident, building: Building, now: Int) -> Bool {
  if not before.is_free_to_act() { return identical(self, before) }
  is_due = before.activity is :leaving | :retreating or now % clock.ticks_a_second == 0
  is_step_safe = if @walker.new_step() is some(step) {
    @may_take_alone(step, building.fire) and building.engine_ladder.permits(step)
  } else {
    true
  }

  @has_looked(before, building)
    and is_step_safe
    and if is_due {
      @does_as_chosen()
        and @is_moving_or_heard()
        and not (@knows_escape() and @is_beside_clear_escape())
    } else {
      @walker == before.walker and @activity == before.activity
    }
}

// Whoever has just looked about knows enough to choose a safe first step, since flames are felt
// even through a shut door.
pub proof fn looking_first_is_safe(before: Resident, after: Resident, building: Building) {
  require before.is_free_to_act() and after.has_same_past(before)
  require after.has_looked(before, building) and after.does_as_chosen()

  claim if after.walker.new_step() is some(step) {
    after.may_take_alone(step, building.fire) and building.engine_ladder.permits(step)
  }

  if after.walker.new_step() is some(step) {
    prove house.steps.has(step) and after.outlook.allows(step) and step.from == before.place()
  }
}

// Takes the first step of whatever seems best.
pub fn Resident.act(edit self, edit building: Building) {
  claim @has_same_past(old self) and @knows_the_same(old self)
  claim @walker == old @walker or @walker.has_way_open(building.doors)
  claim building.is_at_same_moment(old building) and building.has_same_hose_and_fire(old building)
  claim building.engine_ladder == (old building).engine_ladder

  // Someone who's overcome does nothing at all, and nor does anyone who's asleep, out or being led.
  claim if old @dose >= overcoming_dose
      or old @activity is :asleep | :following(_)
      or old @place() == :street {
    identical(self, old self) and identical(building, old building)
  }

  claim if (old self).is_free_to_act() { @does_as_chosen() } else { identical(self, old self) }
  claim if (old self).is_free_to_act() { @is_moving_or_heard() }
  claim if (old self).is_free_to_act() and @knows_escape() { not @is_beside_clear_escape() }

  // Calling for help opens and shuts nothing.
  claim if @activity == :calling { identical(building, old building) }

  if not @is_free_to_act() { return }
  match choice.choose(@outlook, @place(), @person.flat()) {
    :leave(route) => @walk(route.steps[0], :leaving, edit building)
    :shelter(route) if route.steps.is_empty() => @shelter(edit building)
    :shelter(route) => @walk(route.steps[0], :retreating, edit building)
    :stay_put => @activity = :calling
  }
}

// Whether they can tell from where they stand how a place is now.
spec fn Resident.notices(self, building: Building, place: Place) -> Bool {
  is_or_was_in_flames = building.sight(place) is :flames or @outlook.sight(place) is :flames
  place == @place() or (@place() is :stair(_) and place is :stair(_)) or any step in house.steps {
    step.from == @place()
      and step.to == place
      and (building.doors.is_open(step.through) or is_or_was_in_flames)
  }
}

// They know of the engine's ladder just if they can climb, and are on it or in the bedroom that it
// serves.
pub spec fn Resident.knows_engine_ladder_if_beside(self, ladder: EngineLadder) -> Bool {
  if ladder.serving is some(flat)
      and @person.habit != :frail
      and (@place() == :bedroom(flat) or @place() == :engine_ladder_top(flat)) {
    @outlook.engine_ladder == flat
  } else {
    @outlook.engine_ladder is none
  }
}

// They've learned the truth about all that they could notice, and nothing about anywhere else.
pub spec fn Resident.has_looked(self, before: Resident, building: Building) -> Bool {
  @knows_engine_ladder_if_beside(building.engine_ladder)
    and @has_learned_only_truth(before, building)
    and every place: Place {
      if before.notices(building, place) { @outlook.sight(place) == building.sight(place) }
    }
}

spec fn Resident.has_learned_only_truth(self, before: Resident, building: Building) -> Bool {
  every place: Place {
    @outlook.sight(place) == before.outlook.sight(place)
      or (before.notices(building, place) and @outlook.sight(place) == building.sight(place))
  }
}

pub spec fn Resident.has_only_looked(self, before: Resident, building: Building) -> Bool {
  if not before.is_free_to_act() { return identical(self, before) }
  identical(self, Resident { ..before, outlook: @outlook })
    and (@outlook.fixed_ways, @outlook.home) == (before.outlook.fixed_ways, before.outlook.home)
    and @has_looked(before, building)
}

// They see through whatever's open, and feel the heat of a fire behind a door, or that it has gone.
// From the stair they can see up and down the whole well.
pub fn Resident.look_around(edit self, building: Building) {
  claim @has_only_looked(old self, building)

  if not @is_free_to_act() { return }
  here = @place()
  @outlook.engine_ladder = @engine_ladder_to_hand(building.engine_ladder)
  @outlook.see(here, building.sight(here))
  exits = house.steps_from(here)
  for done, step in exits {
    invariant @has_learned_only_truth(old self, building)
    invariant @outlook.sight(here) == building.sight(here)
    invariant every tried in exits[..done] {
      if building.doors.is_open(tried.through)
          or building.sight(tried.to) is :flames
          or (old @outlook).sight(tried.to) is :flames {
        @outlook.sight(tried.to) == building.sight(tried.to)
      }
    }

    sight = building.sight(step.to)
    has_cooled = @outlook.sight(step.to) is :flames
    if building.doors.is_open(step.through) or sight is :flames or has_cooled {
      @outlook.see(step.to, sight)
    }
  }

  if here is not :stair(_) { return }
  for floor in 1..=house.top_floor { @outlook.see(:stair(floor), building.sight(:stair(floor))) }
}

fn Resident.engine_ladder_to_hand(self, ladder: EngineLadder) -> HighFlat? {
  flat = try ladder.serving
  is_beside = @place() == :bedroom(flat) or @place() == :engine_ladder_top(flat)
  if is_beside and @person.habit != :frail { flat } else { none }
}

fn Resident.walk(edit self, step: Step, activity: Activity, edit building: Building) {
  proved require not @is_out() and @outlook.knows_way_of(step)
  proved require activity is :leaving | :retreating

  duration = clock.seconds(seconds_through(step.through))
  @walker.set_off(step, duration)
  @activity = activity
  building.doors.hold(step.through, duration)

  // A stair door has a spring, but the hasty leave their own doors wide.
  is_own_door = step.through is :flat_door(_) | :bedroom_door(_)
  if step.through is :window(_) or (is_own_door and @person.habit == :hasty) {
    building.doors.open(step.through)
  }
}

// They shut the door and open the window just once, so the crew can overrule them.
fn Resident.shelter(edit self, edit building: Building) {
  if @activity == :sheltering { return }
  @activity = :sheltering
  _ = building.doors.shut(:bedroom_door(@person.flat()))
  building.doors.open(:window(@person.flat()))
}
