import ./house
import ./testing/cast { east_4, east_5 }

test "seven lengths reach a fifth-floor kitchen, and no further" {
  var hose = Hose()
  expect hose.lay(Opening.street_door.onward())
  for floor in 1..5 { expect hose.lay(Opening.flight(floor).onward()) }
  expect hose.lay(Opening.stair_door(east_5).onward())
    and hose.lay(Opening.flat_door(east_5).onward())
  expect not hose.lay(Opening.bedroom_door(east_5).onward())
  expect hose.nozzle() == :kitchen(east_5) and hose.spare == 0

  expect hose.take_up()?.through == Opening.flat_door(east_5)
  expect hose.nozzle() == :hall(east_5) and hose.spare == 1
}

test "a length can't be laid away from the nozzle, or taken up from the engine" {
  var hose = Hose()
  expect not hose.lay(Opening.flight(1).onward())
  expect hose.take_up() is none and hose.spare == 7
}

test "a length can't be laid up the engine's ladder" {
  var hose = Hose()
  expect not hose.lay(Opening.engine_rungs(east_4).onward()) and hose.spare == 7
}
