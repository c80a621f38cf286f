// Games that tests rig by hand. These are here, and not in testing/, because they change fields
// that only game.stet may.
import ./house { Opening }
import ./people { Person }

// The same game, with every room put out at once.
pub fn doused(take game: Game) -> Game {
  for room in house.rooms {
    while game.building.fire.is_alight(room) { game.building.fire.douse(room) }
  }

  game
}

// The same game, with a door wedged open at once.
pub fn wedged(take game: Game, door: Opening) -> Game {
  game.building.doors.open(door)
  game
}

// The same game, with someone overcome in their bed at once.
pub fn with_overcome(take game: Game, person: Person) -> Game {
  burning = Building(:bedroom(person.flat()))
  while not game.roll.of(person).is_overcome() { game.roll.tick(burning, 0) }
  game
}
