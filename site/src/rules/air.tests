import ./house { Flat }
import ./testing/cast { west_1, west_6 }

fn settled(open: [Opening]) -> Air {
  var air = Air(), doors = Doors()
  for opening in open { doors.open(opening) }
  for _ in 0..100 { _ = air.circulate(doors) }
  air
}

fn open_to_stair(floor: house.Floor) -> List<Opening> {
  flat = Flat { floor, side: :west }
  [:stair_door(flat), :flat_door(flat), :bedroom_door(flat), :window(flat)]
}

test "the stair draws only when it's open at both the top and the bottom" {
  expect settled([:hatch]).wind(:flight(3)).abs() < 0.02
  expect settled([:street_door]).wind(:flight(3)).abs() < 0.02
  expect settled([:hatch, :street_door]).wind(:flight(3)) > 0.2
}

test "with the stair drawing, air comes in at a low window and goes out at a high one" {
  chimney: List<Opening> = [:hatch, :street_door]
  expect settled(chimney + open_to_stair(1)).wind(:window(west_1)) < 0.0
  expect settled(chimney + open_to_stair(6)).wind(:window(west_6)) > 0.0
}

test "heat climbs the stair more than it sinks" {
  var air = Air()
  for _ in 0..100 {
    air.burn(:stair(3), 1.0)
    _ = air.circulate(Doors())
  }

  expect air.heat(:stair(4)) > 2.0 * air.heat(:stair(2))
}

test "heat and oxygen stay in range, whatever is open" (open: List<Opening>, room: Place) {
  var air = Air(), doors = Doors()
  for opening in open { doors.open(opening) }
  for _ in 0..30 {
    air.burn(room, 1.0)
    _ = air.circulate(doors)
  }

  expect house.indoors.all(
    place => 0.0 <= air.heat(place) <= 1.0 and 0.0 <= air.oxygen(place) <= 1.0
  )
}
