import ./building { Building }
import ./calls { Call }
import ./game { doused }
import ./testing/play { called_off, play_until, play_while, played }
import ./testing/scenes { fetching_okafor, good_plan, okafor_left_at_top }

test "a good plan earns three stars, and doing nothing earns none" (call: Call) {
  expect stars(played(call, good_plan(call))) == 3 and stars(played(call, [])) == 0
}

test "README.md's example still earns three stars if the clock has run for up to two seconds" {
  var game = Game(:chip_pan)
  for _ in 0..each(1..=10) { game.tick() }
  for number, list in good_plan(:chip_pan) {
    for order in list { _ = game.give(order, number: number) }
  }

  play_until(edit game, 180)
  expect stars(game) == 3
}

test "rooms don't count as a goal met while the fire still burns" {
  game = Game(:chip_pan)
  expect tally(game, :house_saved) == "35 of 36 saved, still alight"
    and not is_met(game, :house_saved)
}

fn story(game: Game, person: Person) -> Text {
  "{ending(game.roll.of(person))}: {remarks(game.roll.of(person)).join(", ")}"
}

test "each story tells what happened" {
  game = played(:chip_pan, [
    [:lay_hose(:kitchen(Call.chip_pan.origin), :stairs)],
    [:guide(:alvarez, :escape)],
  ])
  expect story(game, :priya) == "Stairs: " and story(game, :dev) == "East fire escape: "
  expect story(game, :alvarez) == "West fire escape: guided"
  expect story(game, :bea) == "West fire escape: turned back"
  expect story(game, :pia) == "Still in the 5E bedroom: at the window, turned back"
  expect story(game, :walter) == "Still in the 3E bedroom: never woke, hurt"
}

test "a fire that's put out one room too late earns no star for the house" {
  var game = Game(:chip_pan)
  expect is_met(doused(game), :house_saved)
  play_while(edit game, it => it.building.rooms_saved() == 35)
  expect tally(doused(game), :house_saved) == "34 of 36 saved"
    and not is_met(doused(game), :house_saved)
}

test "someone who's driven out by flames is said to have come by the fire escape" {
  expect story(played(:wedged_door, []), :otto) == "West fire escape: hurt"
}

test "someone who's left stranded is said to be calling for help, unless they're overcome" {
  var game = called_off(:chip_pan, :guide(:alvarez, :escape), 0, 20)
  play_until(edit game, 180)
  expect story(game, :alvarez) == "Still on the 1W fire escape: calling for help, guided"

  var alvarez = copy game.roll.of(:alvarez), burning = Building(:bedroom(Person.otto.flat()))
  burning.doors.open(:window(Person.otto.flat()))
  burning.tick()
  for _ in 0..75 { alvarez.tick(burning, 0) }
  expect remarks(alvarez) == ["guided", "overcome"]
}

test "someone who's left on a landing is said to be still on it" {
  var game = called_off(:chip_pan, :guide(:okafor, :stairs), 0, 28)
  play_until(edit game, 180)
  expect story(game, :okafor) == "Still on the floor 3 landing: calling for help, guided"
}

test "the engine's ladder is a way out, and whoever is anywhere on it is still on it" {
  var game = fetching_okafor(), endings = List<Text>()
  for second in [17, 20, 30, 180] {
    play_until(edit game, second)
    endings.push(ending(game.roll.of(:okafor)))
  }

  expect endings
    == ["Still in the 4E bedroom", "Still on the ladder", "Still on the ladder", "Engine's ladder"]

  game = okafor_left_at_top()
  play_until(edit game, 60)
  expect story(game, :okafor) == "Still on the ladder: calling for help, guided"
}
