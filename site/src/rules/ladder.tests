import ./clock
import ./crew
import ./game { Game, play_until }
import ./house { Flat, Opening, Place }
import ./orders { Order }

const ruiz = 0
const novak = 1
const chen = 2

const east_4: HighFlat = Flat { floor: 4, side: :east }
const east_5: HighFlat = Flat { floor: 5, side: :east }
const east_6: HighFlat = Flat { floor: 6, side: :east }

// Plays on to a second of the call, and then gives an order.
fn order_at(edit game: Game, second: Int, number: crew.Number, order: Order) {
  play_until(edit game, second)
  _ = game.give(order, number: number)
}

// What a firefighter has said, and when.
fn said_by(game: Game, number: crew.Number) -> List<Text> {
  game.radio
    .filter(message => message.speaker == crew.surnames[number])
    .map(message => "{clock.shown(message.at)} {message.text}")
}

// "The chip pan", ten seconds in, when Ruiz has raised the ladder to 4E.
fn raised_to_4e() -> Game {
  var game = Game(:chip_pan)
  order_at(edit game, 0, ruiz, :raise_ladder(east_4))
  play_until(edit game, 10)
  game
}

test "it moves a floor in two seconds from wherever it is, and serves a window only at rest" {
  var game = raised_to_4e()
  expect game.building.ladder.serving == east_4
  order_at(edit game, 10, ruiz, :raise_ladder(east_6))
  expect game.building.ladder.serving == east_4
  game.tick()
  expect game.building.ladder.serving is none
  order_at(edit game, 20, ruiz, :raise_ladder(east_5))
  order_at(edit game, 30, ruiz, :lower_ladder)
  play_until(edit game, 41)
  expect game.building.ladder == Ladder()
    and said_by(game, ruiz) == [
      "0:08 The ladder is at the 4E window.",
      "0:14 The ladder is at the 6E window.",
      "0:22 The ladder is at the 5E window.",
      "0:40 The ladder is down.",
    ]
}

test "a new ladder order replaces any older one, whoever has it" {
  var game = Game(:chip_pan)
  order_at(edit game, 0, ruiz, :raise_ladder(east_6))
  order_at(edit game, 3, novak, :raise_ladder(east_4))
  order_at(edit game, 5, chen, :lower_ladder)
  expect game.crew.members.map(member => member.orders) == [[], [], [Order.lower_ladder]]
  play_until(edit game, 11)
  expect said_by(game, chen) == ["0:10 The ladder is down."]
}

test "raising it opens nothing and wakes nobody" {
  var game = Game(:chip_pan), left_alone = Game(:chip_pan)
  order_at(edit game, 0, ruiz, :raise_ladder(east_5))
  play_until(edit game, 30)
  play_until(edit left_alone, 30)
  expect game.building.ladder.serving == east_5
  expect game.building.doors == left_alone.building.doors and game.roll == left_alone.roll
}

test "it's worked from the street, so whoever is upstairs comes down first" {
  var game = Game(:chip_pan)
  order_at(edit game, 0, ruiz, :open(:hatch))
  order_at(edit game, 0, ruiz, :raise_ladder(east_4))

  // The stair takes 14.4 s each way, and the hatch 4 s.
  play_until(edit game, 32)
  expect not game.building.ladder.is_out()
  play_until(edit game, 42)
  expect said_by(game, ruiz)[1] == "0:41 The ladder is at the 4E window."
}

test "a firefighter works a window from the top, and then climbs down for want of orders" {
  var game = raised_to_4e()
  order_at(edit game, 10, novak, :open(:window(east_4)))
  play_until(edit game, 30)
  expect said_by(game, novak) == ["0:17 The 4E window is open."]
  expect game.crew.members[novak].walker.tracks.places()
    == [Place.street, :ladder_top(east_4), :street]
}

test "it waits for a firefighter who set foot on it in the same tick, and that's said once" {
  var game = raised_to_4e()
  order_at(edit game, 10, ruiz, :open(:window(east_4)))
  order_at(edit game, 10, novak, :lower_ladder)
  play_until(edit game, 40)
  expect said_by(game, novak)
    == ["0:10 I can't move the ladder until it's clear.", "0:32 The ladder is down."]
}

test "nobody sets foot on it in the tick that it begins to move" {
  var game = raised_to_4e()
  order_at(edit game, 10, ruiz, :lower_ladder)
  order_at(edit game, 10, novak, :open(:window(east_4)))
  play_until(edit game, 40)
  expect said_by(game, ruiz)[1..] == ["0:18 The ladder is down."]
  expect not game.crew.members[novak].walker.tracks.needs_ladder()
}

test "it waits for someone in its window, but not once they've gone inside" {
  var game = raised_to_4e()
  order_at(edit game, 10, novak, :open(:bedroom_door(east_4)))
  order_at(edit game, 18, ruiz, :lower_ladder)
  play_until(edit game, 40)
  expect game.crew.members[novak].place() == :bedroom(east_4)
  expect said_by(game, ruiz)[1..]
    == ["0:18 I can't move the ladder until it's clear.", "0:28 The ladder is down."]
}

test "an order to raise it to where it is needs no move, so it doesn't wait" {
  var game = raised_to_4e()
  order_at(edit game, 10, novak, :open(:window(east_4)))
  order_at(edit game, 12, ruiz, :raise_ladder(east_4))
  game.tick()
  expect said_by(game, ruiz)[1..] == ["0:12 The ladder is at the 4E window."]
}

test "the crew take the ladder only when it's quicker, however few its steps" {
  building = raised_to_4e().building
  sides = [Place.kitchen(east_4), :bedroom(east_4)]

  // From the street it's 12 s by the ladder and 16 by the stairs, and from floor 1 it's 15 and 13.
  expect orders.route_to_nearest(building, :street, sides)?.steps.size == 2
  expect orders.route_to_nearest(building, :stair(1), sides)?.steps.size == 5
}

test "wherever the ladder is, heading for the nearer side of a door gets there" {
  set_time_limit(120s)
  var building = copy Game(:chip_pan).building
  flat = each(east_4, east_5, east_6)
  while not building.ladder.work(flat) { continue }
  for door in house.openings.filter(opening => opening.is_door()) {
    sides = [door.ends().0, door.ends().1]
    var firsts = Map<Place, Place>()
    for start in Set.of(house.steps.map(step => step.from)) {
      step = orders.route_to_nearest(building, start, sides)?.steps.first() else continue
      firsts[start] = step.to
    }

    for start, _ in firsts {
      var here = start
      for _ in 0..house.place_count { here = firsts.get(here) else here }
      expect sides.has(here)
    }
  }
}
