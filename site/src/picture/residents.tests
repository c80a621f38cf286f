import ../rules/testing/cast { family }
import ../rules/testing/play { called_off, play_until, played }

test "a stranded family all wave side by side where they are" {
  var game = called_off(:wedged_door, :guide(:pia, :escape), 10, 58)
  play_until(edit game, 90)
  stranded = family.map(person => game.roll.of(person))
  expect stranded.all(resident => pose_of(resident) == :waving and has_cloth(resident))
  expect stranded.map(position_of)
    == [Point(-475.0, 616.0), Point(-487.0, 616.0), Point(-499.0, 616.0)]
}

test "someone who was carried west turns to wave, away from the guide beside them" {
  var game = called_off(:chip_pan, :guide(:okafor, :stairs), 0, 28)
  expect faces_west(game.roll.of(:okafor))
  play_until(edit game, 31)
  expect not faces_west(game.roll.of(:okafor))
}

test "at their own window, a family has one cloth" {
  roll = played(:wedged_door, []).roll
  expect family.map(person => has_cloth(roll.of(person))) == [true, false, false]
}
