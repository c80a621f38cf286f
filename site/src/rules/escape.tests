import ./game { Game }
import ./people { Person }
import ./testing/cast { west_1 }
import ./testing/play { out_at, play_until }

// Plays on until they're out. The 1W fire escape has to be in flames while they're below it.
fn climb_below_flames(edit game: Game, person: Person) {
  var were_flames_above = false
  while not game.roll.of(person).is_out() {
    expect not game.is_over()
    is_on_last_ladder = game.roll.of(person).walker.stride?.step.through == Opening.ladder(west_1)
    if is_on_last_ladder and game.building.sight(:balcony(west_1)) is :flames {
      were_flames_above = true
    }

    game.tick()
  }

  expect were_flames_above
}

test "Hana and Kenji pass the 1W fire escape as it catches, and come out unhurt" {
  person = each(Person.hana, Person.kenji)
  var game = Game(:wedged_door)
  play_until(edit game, 46)
  _ = game.give(:shout(Person.hana.flat()))
  climb_below_flames(edit game, person)
  expect not game.roll.of(person).is_hurt() and out_at(game, person) == "1:08"
}

test "so does Yusuf, with a guide" {
  var game = Game(:wedged_door)
  play_until(edit game, 12)
  _ = game.give(:guide(:yusuf, :escape))
  climb_below_flames(edit game, :yusuf)
  expect not game.roll.of(:yusuf).is_hurt() and out_at(game, :yusuf) == "1:12"
}
