import ./calls { Call }
import ./game { Game, order_at, out_at, play_until, said_by, time_of }
import ./house { Flat }

const ruiz = 0
const novak = 1
const chen = 2

const west_6 = Flat { floor: 6, side: :west }

// "The chip pan" at 1:10, when Ruiz has no orders and can't get past the flames in 3E.
fn ruiz_cut_off() -> Game {
  var game = Game(:chip_pan)
  play_until(edit game, 54)
  expect game.give(:guide(:walter, :escape)) == ruiz
  play_until(edit game, 70)
  expect said_by(game, ruiz).size == 1 and said_by(game, ruiz)[0].contains("I'm cut off")
  game
}

test "orders that are left to the crew pass over someone who's cut off, however free" {
  var game = ruiz_cut_off()
  expect game.give(:guide(:okafor, :stairs)) == novak
  expect game.give(:open(:hatch)) == chen
  expect game.give(:knock(west_6)) != ruiz and game.crew.members[ruiz].orders.is_empty()
  play_until(edit game, 180)
  expect time_of(game, "I'm out with Mr. Okafor.") == "1:57"
  expect time_of(game, "The roof hatch is open.") == "1:28"
  expect time_of(game, "6W is awake, and knows how things stand.") is not none
}

test "someone who's picked gets the order though they're cut off, and nobody else goes" {
  var game = ruiz_cut_off()
  order_at(edit game, 70, ruiz, :guide(:okafor, :stairs))
  play_until(edit game, 180)
  expect said_by(game, ruiz)[1..] == ["1:10 Flames are in the way. I can't reach the 4E bedroom."]
  expect said_by(game, novak) == [] and said_by(game, chen) == [] and out_at(game, :okafor) is none
}
