import ./house { Opening }
import ./testing/cast { west_2 }

fn half_through(opening: Opening) -> List<Draft> {
  [Draft { step: opening.onward(), share: whole / 2 }]
}

test "a draft carries its share through an open door, and nothing through a shut one" {
  var smoke = Smoke(), doors = Doors()
  smoke.add(:kitchen(west_2), roomful)
  expect smoke.drift(doors, half_through(:bedroom_door(west_2))).is_empty()

  doors.open(:bedroom_door(west_2))
  expect smoke.drift(doors, half_through(:bedroom_door(west_2))).map(puff => puff.amount)
    == [500_000]
  expect smoke.thickness(:kitchen(west_2)) == 50 and smoke.thickness(:bedroom(west_2)) == 50
}

test "smoke that has left by a window doesn't come back" {
  var smoke = Smoke(), doors = Doors()
  doors.open(:window(west_2))
  smoke.add(:bedroom(west_2), roomful)
  _ = smoke.drift(doors, half_through(:window(west_2)))
  inward = Draft { step: Opening.window(west_2).onward().reversed(), share: whole }
  expect smoke.drift(doors, [inward]).is_empty()
  expect smoke.thickness(:bedroom(west_2)) == 50 and smoke.thickness(:balcony(west_2)) == 0
}
