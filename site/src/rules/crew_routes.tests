import ./game { Game }
import ./testing/cast { chen, east_4, east_5, east_6, ruiz, west_4, west_6 }
import ./testing/play { order_at, play_until, said_by }
import ./testing/scenes { raised_to_4e }

test "a window is worked from the side that's fewer steps away, even if that's the slower" {
  (flat, side, said) = each(
    (west_4, Place.balcony(west_4), "0:17 The 4W window is open."),
    (west_6, Place.bedroom(west_6), "0:20 The 6W window is open."),
  )
  var game = Game(:chip_pan)
  expect game.give(:open(:window(flat))) == ruiz
  play_until(edit game, 30)
  expect said_by(game, ruiz) == [said] and game.crew.members[ruiz].place() == side
  expect game.crew.members[ruiz].walker.tracks.places().has(:stair(1)) == (flat == west_6)
}

test "the crew take the ladder only when it's quicker, however few its steps" {
  building = raised_to_4e().building
  sides = [Place.kitchen(east_4), :bedroom(east_4)]

  // From the street it's 12 s by the ladder and 16 by the stairs, and from floor 1 it's 15 and 13.
  expect route_to_nearest(building, :street, sides)?.steps.size == 2
  expect route_to_nearest(building, :stair(1), sides)?.steps.size == 5
}

test "someone on the landing is nearer a flat than someone at the foot of its ladder" {
  var game = raised_to_4e()
  order_at(edit game, 10, chen, :open(:stair_door(east_4)))
  play_until(edit game, 25)
  expect game.crew.members[chen].place() == :stair(4)
  expect game.give(:guide(:okafor, :stairs)) == chen
}

test "wherever the ladder is, heading for the nearer side of a door gets there" {
  set_time_limit(120s)
  var building = copy Game(:chip_pan).building
  flat = each(east_4, east_5, east_6)
  while not building.engine_ladder.work(flat) { continue }
  for door in house.openings.filter(opening => opening.is_door()) {
    sides = [door.ends().0, door.ends().1]
    var firsts = Map<Place, Place>()
    for start in Set.of(house.steps.map(step => step.from)) {
      step = route_to_nearest(building, start, sides)?.steps.first() else continue
      firsts[start] = step.to
    }

    for start, _ in firsts {
      var here = start
      for _ in 0..house.place_count { here = firsts.get(here) else here }
      expect sides.has(here)
    }
  }
}
