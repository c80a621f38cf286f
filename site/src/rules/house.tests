import ./testing/cast { east_1, east_2, east_3, east_4, west_6 }

test "the house has six floors of two flats, with three rooms to each" {
  expect flats.map(flat => flat.name()).join(" ") == "1W 1E 2W 2E 3W 3E 4W 4E 5W 5E 6W 6E"
  expect rooms.size == 36 and Set.of(indoors).size == 42
  expect indoors.all(place => place.is_indoors())
}

test "every opening is listed once, but for the ladders that were never built" (opening: Opening) {
  is_missing = opening is :escape_ladder(Flat { floor: 4..=6, side: :east })
  expect openings.count(listed => listed == opening) == if is_missing { 0 } else { 1 }
}

test "a kitchen opens on its hall, its bedroom, and the kitchens above and below" {
  expect steps_from(:kitchen(east_2)).map(step => step.to)
    == [Place.kitchen(east_1), Place.hall(east_2), Place.bedroom(east_2), Place.kitchen(east_3)]
}

test "the east fire escape stops at the third floor" {
  expect Opening.escape_ladder(east_3).is_walkable()
  expect not Opening.escape_ladder(east_4).is_walkable()
  expect Opening.escape_ladder(west_6).is_walkable()
}

test "just the three windows above it need the engine's ladder" {
  needy = flats.filter(flat => Opening.window(flat).needs_engine_ladder_at() is not none)
  expect needy.map(flat => flat.name()) == ["4E", "5E", "6E"]
  expect needy.all(flat => Opening.window(flat).ends().1 == :engine_ladder_top(flat))
}
