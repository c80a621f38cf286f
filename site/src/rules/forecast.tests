import ./calls { Call }
import ./game { wedged }
import ./house { Opening }
import ./testing/cast { east_2, ruiz }
import ./testing/play { play_until, play_while }
import ./testing/scenes { spraying_from_hall }

fn points_at(found: [Change], place: Place) -> Int {
  found.first_where(change => change.place == place)?.points else 0
}

test "a hose on the stairs is forecast to smoke the landings above, and one on the fire escape isn't" {
  (game, kitchen) = (Game(:chip_pan), Place.kitchen(east_2))
  by_stairs = changes(game, :lay_hose(kitchen, :stairs))
  expect points_at(by_stairs, :stair(3)) > 20 and points_at(by_stairs, :stair(1)) < 10
  expect changes(game, :lay_hose(kitchen, :escape)).all(change => change.place is not :stair(_))
}

test "the hatch is forecast to clear the top of a smoky stair, and to do nothing for a clear one" {
  expect points_at(changes(Game(:wedged_door), :open(:hatch)), :stair(6)) < -30
  expect changes(Game(:chip_pan), :open(:hatch)).all(change => change.place is not :stair(_))
}

test "a hose that stops outside the fire is forecast to let smoke by the door that its jet needs" {
  hall = Place.hall(Call.chip_pan.origin)
  var game = Game(:chip_pan)
  found = changes(game, :lay_hose(hall, :stairs))
  expect points_at(found, hall) > 20 and points_at(found, :stair(3)) > 20

  // That's what happens, and a hose that stops a room short of there does no such thing.
  expect changes(game, :lay_hose(:stair(2), :stairs)).is_empty()
  _ = game.give(:lay_hose(hall, :stairs))
  play_while(edit game, it => it.crew.members[ruiz].aim is none)
  play_until(edit game, game.ticks / clock.ticks_a_second + seconds_ahead)
  expect game.building.smoke.thickness(:stair(3)) > 20
}

test "while the jet holds a door, opening that changes nothing, and taking up the hose shuts it" {
  (game, home) = (spraying_from_hall(:chip_pan), Call.chip_pan.origin)
  expect changes(game, :open(:flat_door(home))) == []
  expect changes(game, :lay_hose(:hall(home), :stairs)) == []
  expect points_at(changes(game, :take_up_hose), :stair(3)) < -20
}

type Door = Opening where it.is_door()

test "the forecast for any door is the same whether the jet or a wedge keeps the fire's door open" (
  call: Call,
  door: Door,
) {
  game = spraying_from_hall(call)
  jet_door = Opening.flat_door(call.origin)
  order = if game.building.doors.leaf(door) == :shut { Order.open(door) } else { Order.shut(door) }
  expected = if door == jet_door { [] } else { changes(wedged(game, jet_door), order) }
  expect changes(game, order) == expected
}

test "a hose that ends in a burning room is forecast to leave the door beyond it shut" {
  home = Call.chip_pan.origin
  var building = Building(:kitchen(home))
  building.doors.open(:bedroom_door(home))
  while not building.fire.is_alight(:bedroom(home)) { building.tick() }
  expect building.doors.shut(:bedroom_door(home))
  set_doors(edit building, :lay_hose(:kitchen(home), :stairs))
  expect building.doors.is_open(:flat_door(home))
    and not building.doors.is_open(:bedroom_door(home))
}

test "a guide's route goes down the ladder once that's up, or on order for the flat" {
  (home, order) = (Call.high_up.origin, Order.guide(:okafor, :engine_ladder))
  down: List<Place> = [:bedroom(home), :engine_ladder_top(home), :street]
  var game = Game(:high_up)
  expect route_of(game, order) is none
  _ = game.give(:raise_engine_ladder(home))
  expect route_of(game, order)?.places() == down
  expect route_of(game, :guide(:okafor, :stairs)) is none
    and route_of(game, :guide(:pia, :engine_ladder)) is none
  play_until(edit game, 9)
  expect route_of(game, order)?.places() == down
}
