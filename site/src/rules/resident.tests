import ./house { Opening }
import ./routes
import ./testing/cast { east_2, west_2 }
import ./testing/play { burn_for }

fn live_through(edit resident: Resident, edit building: Building, seconds: Int) {
  for now in 0..clock.seconds(seconds) {
    building.tick()
    resident.tick(building, now)
    resident.look_around(building)
    resident.act(edit building)
  }
}

// The fire's doors are open, so the stair is thick with smoke from the second floor up.
fn smoke_logged() -> Building {
  var building = Building(:kitchen(east_2))
  building.doors.open(:flat_door(east_2))
  building.doors.open(:stair_door(east_2))
  burn_for(edit building, 50)
  building
}

fn used(resident: Resident, opening: Opening) -> Bool {
  resident.walker.tracks.steps.any(step => step.through == opening)
}

test "someone wakes in their own time, and walks down clear stairs unharmed" {
  var lena = Resident(:lena), building = Building(:kitchen(east_2))
  live_through(edit lena, edit building, 75)

  // She wakes at 52 s, and has three doors of 2 s, four flights of 3 s and the street door to pass.
  expect lena.out_at == clock.seconds(52 + 6 + 12 + 3) and lena.dose == 0
  expect not building.doors.is_open(:flat_door(Person.lena.flat()))
}

test "someone who meets thick smoke goes back, shuts the door and opens the window" {
  var lena = Resident(:lena), building = smoke_logged()
  lena.wake()
  live_through(edit lena, edit building, 20)
  home = Person.lena.flat()
  expect lena.activity == :sheltering and lena.place() == :bedroom(home)
  expect lena.walker.tracks.places().has(:stair(5))
  expect building.doors.is_open(:window(home)) and not building.doors.is_open(:bedroom_door(home))
}

test "a knock wakes a deep sleeper, and sends him round the smoke by the fire escape" {
  var yusuf = Resident(:yusuf), building = smoke_logged()
  live_through(edit yusuf, edit building, 5)
  expect yusuf.activity == :asleep
  yusuf.hear_knock(building)
  live_through(edit yusuf, edit building, 40)
  expect yusuf.is_out() and used(yusuf, :window(Person.yusuf.flat())) and yusuf.dose == 0
}

test "someone whose kitchen is alight leaves by the window without opening the door" {
  var dev = Resident(:dev), building = Building(:kitchen(east_2))
  live_through(edit dev, edit building, 20)
  expect dev.is_out() and not used(dev, :bedroom_door(east_2))
}

test "the frail wait at the window even after a knock" {
  var okafor = Resident(:okafor), building = Building(:kitchen(east_2))
  okafor.hear_knock(building)
  live_through(edit okafor, edit building, 20)
  expect okafor.activity == :sheltering and okafor.walker.tracks.steps.is_empty()
}

test "the hasty leave their own doors open, but not the stair's" {
  var hana = Resident(:hana), building = Building(:kitchen(east_2))
  live_through(edit hana, edit building, 45)
  home = Person.hana.flat()
  expect building.doors.is_open(:flat_door(home)) and not building.doors.is_open(:stair_door(home))
}

test "someone who can't get away from the smoke is hurt, and then overcome" {
  var okafor = Resident(:okafor), building = Building(:bedroom(Person.okafor.flat()))
  live_through(edit okafor, edit building, 60)
  expect okafor.is_hurt() and okafor.is_overcome() and not okafor.is_out()
}

// Lena, after some ticks in a burning room, and then 30 s in a house whose stair is clear.
fn lena_after_flames(ticks: Int) -> Resident {
  var lena = Resident(:lena), building = Building(:kitchen(east_2))
  for _ in 0..ticks { lena.tick(Building(:bedroom(Person.lena.flat())), 0) }
  live_through(edit lena, edit building, 30)
  lena
}

test "someone who's hurt can still walk out, but someone who's overcome can't" {
  // Flames hurt in 22 ticks, and overcome in 75.
  expect not lena_after_flames(21).is_hurt() and lena_after_flames(22).is_hurt()
  expect lena_after_flames(74).is_out() and not lena_after_flames(74).is_overcome()
  fallen = lena_after_flames(75)
  expect fallen.is_overcome() and fallen.walker == Resident(:lena).walker
}

// Whether Bea, who thinks that her hall is alight, takes the fire escape past a burning bedroom.
fn climbs_past_fire(is_window_open: Bool) -> Bool {
  below = west_2
  var bea = Resident(:bea), building = Building(:bedroom(below))
  if is_window_open { building.doors.open(:window(below)) }
  building.tick()
  bea.hear_knock(building)
  bea.outlook.see(:hall(Person.bea.flat()), :flames)
  live_through(edit bea, edit building, 25)
  expect bea.is_out() or bea.activity == :sheltering
  bea.walker.tracks.places().has(:balcony(below))
}

test "nobody climbs down past an open window that flames are coming from" {
  expect climbs_past_fire(false) and not climbs_past_fire(true)
}

test "someone who's cut off learns that the fire behind their shut door is out, and leaves" {
  home = Person.greta.flat()
  var greta = Resident(:greta), building = Building(:kitchen(home))
  greta.wake()
  live_through(edit greta, edit building, 2)
  expect greta.activity == :sheltering and greta.outlook.sight(:kitchen(home)) == :flames

  while not building.fire.is_out() { building.fire.douse(:kitchen(home)) }
  greta.look_around(building)
  expect not building.doors.is_open(:bedroom_door(home))
  expect greta.outlook.sight(:kitchen(home)) is :smoke(_)
  live_through(edit greta, edit building, 30)
  expect greta.is_out()
}

test "smoke behind a shut door isn't seen, but all of the stair is seen from any landing" {
  home = Person.lena.flat()
  var lena = Resident(:lena), building = smoke_logged()
  lena.wake()
  live_through(edit lena, edit building, 5)
  expect lena.place() == :hall(home) and lena.outlook.sight(:stair(5)) == :smoke(0)

  while not lena.walker.is_standing() { lena.tick(building, 0) }
  lena.look_around(building)
  expect lena.outlook.sight(:stair(2)) == building.sight(:stair(2))
  expect lena.outlook.thickness(:stair(2)) > 20 and lena.outlook.sight(:hall(east_2)) == :smoke(0)
}

// The 3E kitchen fills by its air shaft, and its bedroom fills from there.
fn walters_room_at(thickness: Int) -> Building {
  home = Person.walter.flat()
  var building = Building(:kitchen(east_2))
  building.doors.open(:bedroom_door(home))
  while building.smoke.thickness(:bedroom(home)) < thickness { building.tick() }
  expect building.smoke.thickness(:bedroom(home)) == thickness
  building
}

fn a_tick_later(take resident: Resident, building: Building) -> Resident {
  resident.tick(building, 0)
  resident
}

test "a haze does no harm, and a guide or an open window halves what smoke does" {
  walter = Resident(:walter)
  expect a_tick_later(walter, walters_room_at(6)).dose == 0

  var building = walters_room_at(26)
  sheltering = Resident { ..walter, activity: :sheltering }
  expect a_tick_later(walter, building).dose == 20 and a_tick_later(sheltering, building).dose == 20
  expect a_tick_later(Resident { ..walter, activity: :following(0) }, building).dose == 10
  building.doors.open(:window(Person.walter.flat()))
  expect a_tick_later(walter, building).dose == 20 and a_tick_later(sheltering, building).dose == 10
}

// Checks that they sleep on as smoke fills their room, until it's this thick.
fn expect_woken_at(person: Person, thickness: Int) {
  (sleeper, home) = (Resident(person), person.flat())
  var building = Building(:kitchen(home))
  building.doors.open(:bedroom_door(home))
  while building.smoke.thickness(:bedroom(home)) < thickness {
    expect a_tick_later(sleeper, building).activity == :asleep
    building.tick()
  }

  expect a_tick_later(sleeper, building).activity == :waiting
}

test "a little smoke wakes most people, but a deep sleeper needs thick smoke or flames" {
  expect_woken_at(:hana, 10)
  expect_woken_at(:walter, 60)
  expect a_tick_later(Resident(:walter), Building(:bedroom(Person.walter.flat()))).activity
    == :waiting
}

test "someone who shelters shuts their door and opens their window once, and can be overruled" {
  (door, window) =
    (Opening.bedroom_door(Person.okafor.flat()), Opening.window(Person.okafor.flat()))
  var okafor = Resident(:okafor), building = Building(:kitchen(east_2))
  building.doors.open(door)
  okafor.wake()
  live_through(edit okafor, edit building, 1)
  expect not building.doors.is_open(door) and building.doors.is_open(window)

  building.doors.open(door)
  expect building.doors.shut(window)
  live_through(edit okafor, edit building, 2)
  expect building.doors.is_open(door) and not building.doors.is_open(window)
}

test "a window that someone climbs out of is left open" {
  var dev = Resident(:dev), building = Building(:kitchen(east_2))
  live_through(edit dev, edit building, 20)
  expect dev.is_out() and building.doors.leaf(:window(east_2)) == :open
}

fn has_learned_escape(resident: Resident) -> Bool { resident.outlook.fixed_ways.has(:escape) }

test "a burning bedroom teaches all but the frail the fire escape, and nothing else" {
  for person in Person.all {
    before = Resident(person)
    after = a_tick_later(before, Building(:bedroom(person.flat())))
    expect has_learned_escape(after) == (person.habit != :frail)
    expect after.outlook.sights == before.outlook.sights
    expect a_tick_later(after, Building(:kitchen(east_2))).outlook == after.outlook
  }
}

test "thick smoke doesn't teach the fire escape, nor do flames next door or in a kitchen" {
  home = Person.walter.flat()
  var walter = Resident(:walter)
  expect not has_learned_escape(a_tick_later(walter, walters_room_at(60)))
  expect not has_learned_escape(a_tick_later(walter, Building(:kitchen(home))))

  walter.join(0)
  walter.follow(Opening.bedroom_door(home).onward().reversed(), 1)
  walter.tick(Building(:kitchen(home)), 0)
  expect walter.place() == :kitchen(home) and not has_learned_escape(walter)
}

test "a neighbor's bedroom teaches it too, even to someone who's being led out of it" {
  opposite = Person.yusuf.flat()
  burning = Building(:bedroom(opposite))
  var greta = left_at(:greta, :bedroom(opposite))
  greta.join(0)
  greta.follow(Opening.bedroom_door(opposite).onward().reversed(), 10)
  expect not has_learned_escape(greta) and has_learned_escape(a_tick_later(greta, burning))
}

// Their bedroom is alight, and they think that the stairs are cut off.
fn cornered(person: Person) -> (Resident, Building) {
  var resident = Resident(person)
  resident.outlook.see(:hall(person.flat()), :flames)
  (resident, Building(:bedroom(person.flat())))
}

fn after_five_seconds(take resident: Resident, take building: Building) -> Resident {
  live_through(edit resident, edit building, 5)
  resident
}

test "someone who's cornered by flames climbs out if there's a fire escape, or else signals" {
  for person in Person.all {
    (resident, building) = cornered(person)
    later = after_five_seconds(resident, building)
    if person is :greta | :tomas | :ines | :pia | :okafor | :alvarez {
      expect later.activity == :sheltering and later.walker == resident.walker
    } else {
      expect later.activity == :leaving and later.place() == :balcony(person.flat())
    }
  }
}

test "someone who's cornered goes on signaling if they know of flames on the way down" {
  (lena, building) = cornered(:lena)
  var flaming = copy building
  flaming.doors.open(:window(Person.lena.flat()))
  expect after_five_seconds(lena, flaming).activity == :sheltering

  var warned = copy lena
  warned.outlook.see(:balcony(Person.yusuf.flat()), :flames)
  expect after_five_seconds(warned, building).activity == :leaving
  warned.outlook.see(:balcony(Person.otto.flat()), :flames)
  expect after_five_seconds(warned, building).activity == :sheltering
}

test "someone whose bedroom is alight still takes the stairs if they seem safer" {
  lena = lena_after_flames(1)
  expect has_learned_escape(lena) and used(lena, :street_door)
}

// They've been led there from their bed, and let go.
fn left_at(person: Person, place: Place) -> Resident {
  var resident = Resident(person)
  route = routes.safest(Outlook { fixed_ways: [:stairs, :escape] }, resident.place(), place)
    else panic("nobody can be led there")
  resident.join(0)
  for step in route.steps {
    resident.follow(step, 1)
    resident.tick(Building(:kitchen(east_2)), 0)
  }

  resident.let_go()
  resident
}

test "the frail call from a neighbor's floor or their own fire escape, and touch no door" {
  home = Person.alvarez.flat()
  place = each(Place.balcony(home), Place.stair(3), Place.bedroom(Person.hana.flat()))
  var alvarez = left_at(:alvarez, place), building = Building(:kitchen(east_2))
  building.doors.open(:bedroom_door(home))
  doors = copy building.doors
  expect not alvarez.is_calling()
  alvarez.act(edit building)
  expect alvarez.is_calling() and alvarez.walker == left_at(:alvarez, place).walker
  expect building.doors == doors
}

test "calling doesn't ease the smoke, even with their own window open" {
  var okafor = left_at(:okafor, :stair(3)), building = smoke_logged()
  building.doors.open(:window(Person.okafor.flat()))
  okafor.act(edit building)
  thickness = building.smoke.thickness(:stair(3))
  expect okafor.is_calling() and thickness > 20
  expect a_tick_later(okafor, building).dose == thickness - 6
}

test "someone stops calling in the tick that they're overcome" {
  hall = Place.hall(Person.walter.flat())
  var okafor = left_at(:okafor, hall), building = Building(hall)
  okafor.act(edit building)
  for _ in 0..74 { okafor.tick(building, 0) }
  expect okafor.is_calling()
  okafor.tick(building, 0)
  expect okafor.is_overcome() and not okafor.is_calling()
}

test "someone who's driven onto a fire escape calls if it's barred below, until it clears" {
  (home, below) = (Person.hana.flat(), Person.alvarez.flat())
  var hana = cornered(:hana).0, building = Building(:bedroom(below))
  hana.tick(Building(:bedroom(home)), 0)
  hana.look_around(Building(:bedroom(home)))
  hana.act(edit building)
  while not hana.walker.is_standing() { hana.tick(building, 0) }

  // She sees the flames below, and remembers those behind her.
  hana.outlook.see(:balcony(below), :flames)
  hana.act(edit building)
  expect hana.is_calling() and hana.place() == :balcony(home)

  // The window below is shut when she looks again.
  hana.look_around(building)
  hana.act(edit building)
  expect not hana.is_calling() and hana.walker.destination() == :balcony(below)
}

// A house with the engine's ladder at a window, and a fire in a room.
fn with_engine_ladder_at(flat: HighFlat, origin: Place) -> Building {
  var building = Building(origin)
  while not building.engine_ladder.work(flat) { continue }
  building
}

fn sees_engine_ladder(take resident: Resident, building: Building) -> Bool {
  resident.look_around(building)
  resident.outlook.engine_ladder is not none
}

test "the engine's ladder is known from the bedroom that it serves, and a knock doesn't tell of it" {
  home = Person.pia.flat()
  var building = with_engine_ladder_at(home, :kitchen(east_2))
  expect sees_engine_ladder(left_at(:pia, :bedroom(home)), building)
  expect sees_engine_ladder(left_at(:lena, :bedroom(home)), building)
  expect not sees_engine_ladder(left_at(:okafor, :bedroom(home)), building)
  expect not sees_engine_ladder(left_at(:greta, :bedroom(Person.greta.flat())), building)

  var pia = left_at(:pia, :kitchen(home))
  pia.hear_knock(building)
  live_through(edit pia, edit building, 30)
  expect pia.is_out() and used(pia, :street_door)
}

test "the engine's ladder teaches nobody the fire escape" {
  home = Person.greta.flat()
  var greta = Resident(:greta), building = with_engine_ladder_at(home, :kitchen(east_2))
  greta.join(0)
  greta.follow(Opening.window(home).onward(), 1)
  greta.let_go()
  live_through(edit greta, edit building, 13)
  expect greta.is_out() and not has_learned_escape(greta)
}

test "someone who's cornered takes the engine's ladder, unless its top is in flames" {
  home = Person.greta.flat()
  greta = cornered(:greta).0
  var building = with_engine_ladder_at(home, :bedroom(home))
  expect after_five_seconds(greta, building).place() == :engine_ladder_top(home)
  building.doors.open(:window(home))
  expect after_five_seconds(greta, building).activity == :sheltering
}

// The harm in each tick of a three-tick step, while flames are on the 4W fire escape.
fn harm_along(step: Step) -> List<Int> {
  var building = Building(:bedroom(Person.bea.flat())), resident = left_at(:lena, step.from)
  building.tick()
  building.doors.open(:window(Person.bea.flat()))
  resident.join(0)
  resident.follow(step, 3)
  List.filled_by(3, _ => {
    before = resident.dose
    resident.tick(building, 0)
    resident.dose - before
  })
}

test "a burning platform spares those who go down from it, but not who arrive or leave another way" {
  (below, above) =
    (Opening.escape_ladder(Person.bea.flat()), Opening.escape_ladder(Person.lena.flat()))
  expect harm_along(below.onward().reversed()) == [0, 0, 0]
  expect harm_along(above.onward().reversed()) == [0, 0, 160]
  expect harm_along(below.onward()) == [0, 0, 160]
  expect harm_along(above.onward()) == [160, 160, 0]
  expect harm_along(Opening.window(Person.bea.flat()).onward().reversed()) == [160, 160, 160]
}
