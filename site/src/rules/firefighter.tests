import ./clock
import ./crew_routes
import ./testing/cast { east_2, east_4, east_6, west_4, west_5 }

// One firefighter at a fire that stands still, among residents who do only as they're led.
data Drill {
  firefighter: Firefighter = Firefighter(0),
  building: Building = Building(:kitchen(east_2)),
  roll: Roll = Roll(),
  ticks: Int = 0,
}

fn Drill.carry_out(edit self, order: Order) -> Text {
  @firefighter.give(order)
  @finish()
}

fn Drill.tick(edit self) -> Message? {
  @ticks += 1
  @building.doors.tick()
  @roll.tick(@building, 0)
  @firefighter.tick(Others {}, edit @building, edit @roll, @ticks)
}

fn Drill.finish(edit self) -> Text {
  for _ in 0..clock.seconds(200) {
    if @tick() is some(message) { return message.text }
  }

  panic("the order never ended")
}

test "opening the hatch takes a climb of the whole stair" {
  var drill = Drill {}
  expect drill.carry_out(:open(:hatch)) == "The roof hatch is open."
  expect drill.building.doors.is_open(:hatch) and not drill.building.doors.is_open(:street_door)

  // Six steps of 3 s at a run, and then 4 s of work.
  expect drill.ticks == 6 * 3 * 4 + 20
}

test "the door of a burning room is shut from outside it" {
  var drill = Drill {}
  drill.building.doors.open(:flat_door(east_2))
  expect drill.carry_out(:shut(:flat_door(east_2))) == "The 2E front door is shut."
  expect drill.firefighter.place() == :hall(east_2)
}

test "a knock is answered only if someone's at home" {
  var drill = Drill {}
  expect drill.carry_out(:knock(east_4)) == "4E is awake, and knows how things stand."
  expect drill.carry_out(:guide(:okafor, :stairs)) == "I'm out with Mr. Okafor."
  expect drill.carry_out(:knock(east_4)) == "No answer at 4E."
  expect drill.carry_out(:guide(:okafor, :stairs)) == "Mr. Okafor is already out."
}

test "a guide leads a family across the landing to the other side's fire escape" {
  var drill = Drill {}
  expect drill.carry_out(:guide(:pia, :escape)) == "I'm out with Tomas, Inês, Pia and Lena."
  expect drill.roll.of(:tomas).walker.tracks.places().has(:balcony(west_5))
  expect drill.roll.count(:out) == 4
}

test "a guide takes the other way if the one that was ordered is in flames" {
  var drill = Drill {}
  expect drill.carry_out(:guide(:dev, :stairs)) == "I'm out with Dev."
  expect not drill.roll.of(:dev).walker.tracks.places().has(:kitchen(east_2))
}

test "a guide who finds the fire escape barred below goes back in, and round it by the stairs" {
  below = west_4
  var drill = Drill { building: Building(:bedroom(below)) }
  drill.building.tick()
  drill.firefighter.give(:guide(:yusuf, :escape))
  while drill.roll.of(:yusuf).walker.destination() is not :balcony(_) {
    expect drill.tick() is none
  }

  drill.building.doors.open(:window(below))

  // Below the flames they take to the fire escape again, through Hana's flat.
  expect drill.finish() == "I'm out with Yusuf, Hana and Kenji."
  places = drill.roll.of(:yusuf).walker.tracks.places()
  expect places.has(:stair(4)) and not places.has(:balcony(below))
}

test "nobody can be reached behind a fire where there's no fire escape" {
  var drill = Drill { building: Building(:kitchen(east_4)) }
  expect drill.carry_out(:guide(:okafor, :stairs))
    == "Flames are in the way. I can't reach the 4E bedroom."
}

test "a hose up the stairs puts the fire out, and holds three doors open" {
  var drill = Drill {}
  expect drill.carry_out(:lay_hose(:kitchen(east_2), :stairs)) == "The fire's out."
  expect drill.building.doors.hose.spare == 3
  expect drill.carry_out(:shut(:stair_door(east_2)))
    == "The 2E stair door won't shut. The hose is in it."
  expect open_doors(drill) == [Opening.street_door, :stair_door(east_2), :flat_door(east_2)]

  expect drill.carry_out(:take_up_hose) == "The hose is back on the engine."
  expect drill.building.doors.hose.spare == 7 and open_doors(drill).is_empty()
}

fn open_doors(drill: Drill) -> List<Opening> {
  house.openings.filter(opening => opening.is_door() and drill.building.doors.is_open(opening))
}

test "a hose that's sent another way is first taken back, and then leaves the stair shut" {
  var drill = Drill {}
  expect drill.carry_out(:lay_hose(:stair(4), :stairs))
    == "Nothing's alight within reach of the floor 4 landing, but the fire isn't out."
  expect drill.carry_out(:lay_hose(:kitchen(east_2), :escape)) == "The fire's out."
  expect open_doors(drill) == [Opening.bedroom_door(east_2), :window(east_2)]
}

test "the jet reaches one room past the last length, and no further" {
  var drill = Drill { building: Building(:kitchen(east_6)) }
  expect drill.carry_out(:lay_hose(:kitchen(east_6), :stairs)) == "The fire's out."
  expect drill.building.doors.hose.nozzle() == :hall(east_6)

  drill = Drill { building: Building(:bedroom(east_6)) }
  expect drill.carry_out(:lay_hose(:bedroom(east_6), :stairs))
    == "The hose ends in the 6E hall. That's every length."
  expect drill.building.fire.is_alight(:bedroom(east_6))
}

test "a hose that's dragged through a bedroom wakes whoever is in it" {
  var drill = Drill { building: Building(:kitchen(Person.otto.flat())) }
  expect drill.carry_out(:lay_hose(:kitchen(Person.otto.flat()), :escape)) == "The fire's out."
  expect drill.roll.of(:otto).activity != :asleep
}

// The ticks that it takes to fetch someone down the stairs.
fn ticks_to_fetch(take drill: Drill, person: Person) -> Int {
  _ = drill.carry_out(:guide(person, :stairs))
  expect drill.roll.of(person).is_out()
  drill.ticks
}

test "the overcome and the frail are carried, which is slower than guiding" {
  // From the street to a first-floor bedroom is 9 s at a walk. It takes a tick to gather them, and
  // one to report.
  expect ticks_to_fetch(Drill {}, :otto) == 9 * 4 + 9 * 6 + 2

  var drill = Drill {}
  for _ in 0..75 { drill.roll.tick(Building(:bedroom(Person.otto.flat())), 0) }
  expect drill.roll.of(:otto).is_overcome()
  expect ticks_to_fetch(drill, :otto) == 9 * 4 + 9 * 9 + 2
  expect ticks_to_fetch(Drill {}, :alvarez) == 12 * 4 + 12 * 9 + 2
}

test "a knock is made from the flat's own hall, and each job on the spot takes its full time" {
  var drill = Drill {}
  _ = drill.carry_out(:knock(east_2))

  // It's 8 s to the hall at a walk, and the knock takes 12 ticks.
  expect drill.firefighter.place() == :hall(east_2) and drill.ticks == 8 * 4 + 12
  _ = drill.carry_out(:open(:stair_door(east_2)))
  expect drill.ticks == 8 * 4 + 12 + 5
}

test "the hose is walked back to the engine as it's taken up" {
  var drill = Drill {}
  _ = drill.carry_out(:lay_hose(:stair(3), :stairs))
  expect drill.ticks == 9 * 12 + 1
  _ = drill.carry_out(:take_up_hose)
  expect drill.firefighter.place() == :street and drill.ticks == 9 * 12 + 1 + 9 * 5 + 1
}

test "a firefighter follows the hose into flames, to take over the nozzle" {
  var drill = Drill { building: Building(:kitchen(east_4)) }
  route = crew_routes.hose_route(:kitchen(east_4), :stairs) else panic("the stairs go there")
  for step in route.steps { expect drill.building.doors.hose.lay(step) }
  expect drill.carry_out(:lay_hose(:kitchen(east_4), :stairs)) == "The fire's out."
}

test "a door that has burnt through won't shut" {
  var drill = Drill {}
  drill.building.doors.burn_through(:stair_door(east_2))
  expect drill.carry_out(:shut(:stair_door(east_2)))
    == "The 2E stair door won't shut. It's burnt through."
}
