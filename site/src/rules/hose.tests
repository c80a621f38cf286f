import ./house { Flat }

test "seven lengths reach a fifth-floor kitchen, and no further" {
  flat = Flat { floor: 5, side: :east }
  var hose = Hose()
  expect hose.lay(Opening.street_door.onward())
  for floor in 1..5 { expect hose.lay(Opening.flight(floor).onward()) }
  expect hose.lay(Opening.stair_door(flat).onward()) and hose.lay(Opening.flat_door(flat).onward())
  expect not hose.lay(Opening.bedroom_door(flat).onward())
  expect hose.nozzle() == :kitchen(flat) and hose.spare == 0

  expect hose.take_up()?.through == Opening.flat_door(flat)
  expect hose.nozzle() == :hall(flat) and hose.spare == 1
}

test "a length can't be laid away from the nozzle, or taken up from the engine" {
  var hose = Hose()
  expect not hose.lay(Opening.flight(1).onward())
  expect hose.take_up() is none and hose.spare == 7
}

test "a length can't be laid up the engine's ladder" {
  var hose = Hose()
  expect not hose.lay(Opening.rungs(Flat { floor: 4, side: :east }).onward()) and hose.spare == 7
}
