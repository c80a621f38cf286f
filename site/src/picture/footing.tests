import ../rules/house
import ../rules/testing/cast { east_1 }

test "halfway through a door is halfway between the two rooms" {
  var walker = Walker(:kitchen(east_1))
  walker.set_off(Opening.flat_door(east_1).onward().reversed(), 10)
  for _ in 0..5 { walker.tick() }
  expect position(walker) == Point(168.0, 720.0) and faces_west(walker)
}

test "every step's line runs from the place that it leaves to the one that it enters" {
  for step in house.steps {
    if not step.through.is_walkable() { continue }
    line = line_of(step)
    expect step.from == :street or line[0] == spot(step.from)
    expect step.to == :street or end_of(line) == spot(step.to)
  }
}
