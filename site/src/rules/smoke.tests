import ./house { Flat, Opening }

const flat = Flat { floor: 2, side: :west }

fn half_through(opening: Opening) -> List<Draft> {
  [Draft { step: opening.onward(), share: whole / 2 }]
}

test "a draft carries its share through an open door, and nothing through a shut one" {
  var smoke = Smoke(), doors = Doors()
  smoke.add(:kitchen(flat), roomful)
  expect smoke.drift(doors, half_through(:bedroom_door(flat))).is_empty()

  doors.open(:bedroom_door(flat))
  expect smoke.drift(doors, half_through(:bedroom_door(flat))).map(puff => puff.amount) == [500_000]
  expect smoke.thickness(:kitchen(flat)) == 50 and smoke.thickness(:bedroom(flat)) == 50
}

test "smoke that has left by a window doesn't come back" {
  var smoke = Smoke(), doors = Doors()
  doors.open(:window(flat))
  smoke.add(:bedroom(flat), roomful)
  _ = smoke.drift(doors, half_through(:window(flat)))
  inward = Draft { step: Opening.window(flat).onward().reversed(), share: whole }
  expect smoke.drift(doors, [inward]).is_empty()
  expect smoke.thickness(:bedroom(flat)) == 50 and smoke.thickness(:balcony(flat)) == 0
}
