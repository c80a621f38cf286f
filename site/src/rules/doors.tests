test "a door can't be shut on the hose, and falls shut once the hose is taken up" {
  var doors = Doors()
  expect not doors.is_open(:street_door)
  expect doors.hose.lay(Opening.street_door.onward())
  expect not doors.shut(:street_door) and doors.is_open(:street_door)
  _ = doors.hose.take_up()
  expect not doors.is_open(:street_door)
}

test "a door that's held for someone shuts behind them" {
  var doors = Doors()
  doors.hold(:street_door, 2)
  doors.tick()
  expect doors.is_open(:street_door)
  doors.tick()
  expect not doors.is_open(:street_door)
}

test "a burnt door and a flight of stairs can't be shut" {
  var doors = Doors()
  doors.burn_through(:hatch)
  doors.open(:hatch)
  expect not doors.shut(:hatch) and doors.is_open(:hatch)
  expect not doors.shut(:flight(1)) and doors.is_open(:flight(1))
}
