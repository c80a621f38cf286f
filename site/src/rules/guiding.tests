import ./people
import ./game { Game, order_at, play_until, time_of }
import ./house { Flat }

const ruiz = 0
const novak = 1
const chen = 2

const east_3 = Flat { floor: 3, side: :east }
const east_6 = Flat { floor: 6, side: :east }

test "a family that's led round the smoke comes to no place twice, and gets out" {
  var game = Game(:wedged_door)
  order_at(edit game, 0, chen, :open(:hatch))
  order_at(edit game, 3, ruiz, :knock(east_3))
  order_at(edit game, 4, novak, :knock(east_6))
  order_at(edit game, 49, chen, :guide(:tomas, :ladder))
  order_at(edit game, 66, ruiz, :raise_ladder(east_6))
  order_at(edit game, 66, ruiz, :guide(:yusuf, :stairs))
  play_until(edit game, 88)
  expect time_of(game, "The ladder is at the 6E window.") == "1:27"

  taken = game.roll.of(:tomas).walker.tracks.steps.size
  play_until(edit game, 150)
  since = game.roll.of(:tomas).walker.tracks.steps[taken..].map(step => step.to)
  expect Set.of(since).size == since.size
  expect [people.Person.tomas, :ines, :pia].all(person => game.roll.of(person).is_out())
}
