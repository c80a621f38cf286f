// Who's harmed, and who isn't, when flames come out above them on a fire escape or the engine's
// ladder.
import ./clock
import ./game { Game }
import ./house { Opening }
import ./people { Person }
import ./testing/cast { east_5, novak, ruiz, west_1 }
import ./testing/play { order_at, out_at, play_until, play_while, said_of }
import ./testing/scenes { okafor_unfetched }

// Plays on until they're out. The 1W fire escape has to be in flames while they're below it.
fn climb_below_flames(edit game: Game, person: Person) {
  var were_flames_above = false
  while not game.roll.of(person).is_out() {
    expect not game.is_over()
    is_on_last_escape_ladder =
      game.roll.of(person).walker.stride?.step.through == Opening.escape_ladder(west_1)
    if is_on_last_escape_ladder and game.building.sight(:balcony(west_1)) is :flames {
      were_flames_above = true
    }

    game.tick()
  }

  expect were_flames_above
}

test "Hana and Kenji pass the 1W fire escape as it catches, and come out unhurt" {
  person = each(Person.hana, Person.kenji)
  var game = Game(:wedged_door)
  play_until(edit game, 46)
  _ = game.give(:shout(Person.hana.flat()))
  climb_below_flames(edit game, person)
  expect not game.roll.of(person).is_hurt() and out_at(game, person) == "1:08"
}

test "Yusuf is guided past the 1W fire escape as it catches, and comes out unhurt" {
  var game = Game(:wedged_door)
  play_until(edit game, 12)
  _ = game.give(:guide(:yusuf, :escape))
  climb_below_flames(edit game, :yusuf)
  expect not game.roll.of(:yusuf).is_hurt() and out_at(game, :yusuf) == "1:12"
}

// Plays on until someone is down the rungs, and returns when they started. The top has to catch in
// between, and do them no harm.
fn descend_from_flames(edit game: Game, person: Person) -> Text {
  play_while(edit game, it => it.roll.of(person).walker.destination() != :street)
  (started, dose) = (clock.shown(game.ticks), game.roll.of(person).dose)
  var has_top_caught = false
  while not game.roll.of(person).is_out() {
    if game.building.sight(person.flat().outside()) is :flames { has_top_caught = true }
    game.tick()
  }

  expect has_top_caught and game.roll.of(person).dose == dose
  started
}

test "a family that has started down the rungs takes no more harm when the top catches" {
  person = each(Person.tomas, Person.ines, Person.pia)
  var game = Game(:five_up)
  order_at(edit game, 54, ruiz, :raise_engine_ladder(east_5))
  expect descend_from_flames(edit game, person) == "1:09"
  expect out_at(game, person) == "1:19"
  expect game.roll.of(person).is_hurt() and not game.roll.of(person).is_overcome()
  expect said_of(game, person) == ["0:25 Tomas, Inês and Pia are signaling from a window."]
}

test "someone who's being carried down the rungs takes no more harm when the top catches" {
  var game = okafor_unfetched()
  order_at(edit game, 64, novak, :guide(:okafor, :engine_ladder))
  expect descend_from_flames(edit game, :okafor) == "1:21"
}

test "someone who's left at the top, short of the rungs, is still harmed when it catches" {
  var game = okafor_unfetched()
  order_at(edit game, 64, novak, :guide(:okafor, :engine_ladder))
  play_until(edit game, 78)
  game.cancel(:guide(:okafor, :engine_ladder))
  play_until(edit game, 88)
  expect not game.roll.of(:okafor).is_overcome()
  play_until(edit game, 110)
  expect game.roll.of(:okafor).is_overcome()
    and game.roll.of(:okafor).place() is :engine_ladder_top(_)
}
