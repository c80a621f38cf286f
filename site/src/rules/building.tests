import ./clock
import ./house
import ./testing/cast { east_1, east_2, east_3, east_5, east_6 }
import ./testing/play { burn_for }

// The doors that a hose would hold open on its way up the stairs to the fire.
const hose_doors: List<Opening> = [:street_door, :stair_door(east_2), :flat_door(east_2)]

fn after(seconds: Int, open: [Opening]) -> Building {
  var building = Building(:kitchen(east_2))
  for opening in open { building.doors.open(opening) }
  burn_for(edit building, seconds)
  building
}

test "behind shut doors, smoke gets out only by the air shaft" {
  building = after(40, [])
  expect building.smoke.thickness(:kitchen(east_2)) > 90
  expect building.smoke.thickness(:kitchen(east_3)) > 10
  expect house.indoors.all(place => place is :kitchen(_) or building.smoke.amount(place) == 0)
}

test "doors that are propped for a hose spoil the stair above, and not below" {
  smoke = after(60, hose_doors).smoke
  expect smoke.thickness(:stair(6)) > 80 and smoke.thickness(:stair(4)) > 40
  expect smoke.thickness(:stair(1)) < 10
}

test "the roof hatch clears most of it" {
  smoke = after(60, hose_doors + [Opening.hatch]).smoke
  expect smoke.thickness(:stair(6)) < 40 and smoke.thickness(:stair(4)) < 40
  expect smoke.amount(:sky) > 3 * roomful
}

test "a new fire fills a tenth of its room in a tick, and a room that catches starts small" {
  var building = after(0, [:bedroom_door(east_2)])
  building.tick()

  // Its flame of 0.3 gives 0.65 of a full fire's 0.8 roomfuls a second, for a fifth of a second.
  expect (building.smoke.made - 104_000).abs() <= 1
  while not building.fire.is_alight(:bedroom(east_2)) { building.tick() }
  expect building.fire.flame(:bedroom(east_2)) == 0.12
}

test "a fire that's given air burns harder" {
  expect after(45, hose_doors).fire.flame(:kitchen(east_2))
    > 1.5 * after(45, []).fire.flame(:kitchen(east_2))
}

test "a shut door holds the fire back until it burns through" {
  expect after(55, [:bedroom_door(east_2)]).fire.is_alight(:bedroom(east_2))
  expect not after(55, []).fire.has_reached(:bedroom(east_2))
  late = after(200, [])
  expect late.doors.leaf(:bedroom_door(east_2)) == :burnt and late.fire.is_alight(:bedroom(east_2))
}

test "fire climbs the air shaft, and doesn't go down it" {
  fire = after(200, []).fire
  expect fire.is_alight(:kitchen(east_3)) and not fire.has_reached(:kitchen(east_1))
}

test "a room that's put out stays out, and isn't counted as saved" {
  var building = after(10, [])
  for _ in 0..clock.seconds(40) {
    building.fire.douse(:kitchen(east_2))
    building.tick()
  }

  expect building.fire.is_out() and building.condition(:kitchen(east_2)) == :burnt
  expect building.rooms_saved() == 35
}

test "flames bar the fire escape outside a window that's open, once they've taken hold" {
  var building = Building(:bedroom(east_2))
  building.doors.open(:window(east_2))
  expect building.sight(:balcony(east_2)) == :smoke(0)
  building.tick()
  expect building.sight(:balcony(east_2)) == :flames
    and building.sight(:balcony(east_3)) == :smoke(0)
  expect building.doors.shut(:window(east_2)) and building.sight(:balcony(east_2)) == :smoke(0)
}

test "the stair is stone, and never catches" {
  fire = after(200, hose_doors).fire
  expect fire.is_alight(:hall(east_2)) and not fire.has_reached(:stair(2))
}

test "water on a room that isn't burning doesn't lose it" {
  var building = after(0, [])
  building.fire.douse(:hall(east_2))
  expect building.condition(:hall(east_2)) == :clean
}

test "a room that's been half full of smoke stays stained, but is saved" {
  var building = after(0, [:flat_door(east_2)])
  while building.smoke.thickness(:hall(east_2)) < 50 {
    expect building.condition(:hall(east_2)) == :clean
    building.tick()
  }

  while not building.fire.is_out() { building.fire.douse(:kitchen(east_2)) }
  for opening in hose_doors + [Opening.hatch] { building.doors.open(opening) }
  burn_for(edit building, 60)
  expect building.smoke.thickness(:hall(east_2)) < 10
  expect building.condition(:hall(east_2)) == :smoke_stained and building.rooms_saved() == 35
}

// How long a door lasts beside a fire that's left to burn.
fn seconds_to_burn_through(door: Opening, room: Place) -> Int {
  var building = Building(room)
  for ticks in 0..clock.seconds(400) {
    if building.doors.leaf(door) == :burnt { return ticks / clock.ticks_a_second }
    building.tick()
  }

  panic("the door never burnt through")
}

test "every kind of door burns through in the end, the window first and the stair's last" {
  window = seconds_to_burn_through(:window(east_2), :bedroom(east_2))
  bedroom_door = seconds_to_burn_through(:bedroom_door(east_2), :kitchen(east_2))
  flat_door = seconds_to_burn_through(:flat_door(east_2), :kitchen(east_2))
  stair_door = seconds_to_burn_through(:stair_door(east_2), :hall(east_2))
  expect 15 <= window < bedroom_door < flat_door < stair_door < 240
}

test "the top of the engine's ladder has fresh air, until flames come from its own window" {
  var building = Building(:bedroom(east_5))
  building.doors.open(:window(east_5))
  expect building.sight(:engine_ladder_top(east_5)) == :smoke(0)
  for _ in 0..10 { building.tick() }
  expect building.sight(:engine_ladder_top(east_5)) == :flames
  expect building.sight(:engine_ladder_top(east_6)) == :smoke(0)
  expect building.doors.shut(:window(east_5))
    and building.sight(:engine_ladder_top(east_5)) == :smoke(0)
}
