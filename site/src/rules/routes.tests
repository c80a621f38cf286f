import ./house { Flat }
import ./testing/cast { east_3, east_4, east_5, east_6, west_3, west_5 }

fn way_out(outlook: Outlook, flat: Flat) -> List<Place>? {
  (try safest(outlook, :bedroom(flat), :street)).places()
}

const by_stairs: List<Place> = [
  :bedroom(west_3),
  :kitchen(west_3),
  :hall(west_3),
  :stair(3),
  :stair(2),
  :stair(1),
  :street,
]

test "in clear air the stairs are the safest way, since they're the quickest" {
  expect way_out(Outlook { fixed_ways: [:stairs, :escape] }, west_3) == by_stairs
}

test "smoke on the stairs sends someone to the fire escape, but only if they know of it" {
  var outlook = Outlook { fixed_ways: [:stairs] }
  outlook.see(:stair(2), :smoke(30))
  expect way_out(outlook, west_3) == by_stairs

  outlook.fixed_ways.push(:escape)
  expect way_out(outlook, west_3) is some([_, :balcony(_), :balcony(_), :balcony(_), :street])
}

test "there's no route through flames" {
  var outlook = Outlook { fixed_ways: [:stairs] }
  outlook.see(:kitchen(west_3), :flames)
  expect way_out(outlook, west_3) is none
}

test "only the crew can cross a neighbor's flat to reach a fire escape" {
  expect way_out(Outlook { fixed_ways: [:escape], home: east_5 }, east_5) is none
  places = way_out(Outlook { fixed_ways: [:escape] }, east_5) else panic("the crew found no route")
  expect places.has(:bedroom(west_5))
}

// The proof is about the listed steps, so this checks that none was left off the list.
test "every step that a person could take is listed" (opening: house.Opening) {
  if not opening.is_walkable() { return }
  expect house.steps.has(opening.onward()) and house.steps.has(opening.onward().reversed())
}

test "a route never comes back to a place, whatever has been seen" (
  outlook: Outlook,
  start: Place,
  goal: Place,
) {
  if safest(outlook, start, goal) is some(route) {
    expect Set.of(route.places()).size == route.steps.size + 1
  }
}

test "someone who's been left in a neighbor's flat can find their own way out of it" {
  expect way_out(Outlook { fixed_ways: [:stairs], home: east_5 }, west_3) == by_stairs
}

test "the engine's ladder is a way out only from the window where it's known to be" {
  expect way_out(Outlook { fixed_ways: [:stairs], engine_ladder: east_5 }, east_5)
    == [Place.bedroom(east_5), :engine_ladder_top(east_5), :street]
  expect way_out(Outlook { fixed_ways: [], engine_ladder: east_6 }, east_5) is none
}

test "flames at the ladder's own window bar it, and those at other windows don't" {
  var outlook = Outlook { fixed_ways: [], engine_ladder: east_5 }
  outlook.see(:engine_ladder_top(east_4), :flames)
  outlook.see(:balcony(east_3), :flames)
  route = safest(outlook, :bedroom(east_5), :street) else panic("the ladder is clear")

  // The window takes 4 s, and five floors of rungs take 10.
  expect outlook.total_risk(route.steps) == 14
  outlook.see(:engine_ladder_top(east_5), :flames)
  expect way_out(outlook, east_5) is none
}
