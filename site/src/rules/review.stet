// How a call went: its three goals, and what became of each resident.
import ./game { Game }
import ./house { Step }
import ./names
import ./people { Person }
import ./resident { Resident }

pub type Goal = everyone_out | nobody_hurt | house_saved

pub fn is_met(game: Game, goal: Goal) -> Bool {
  // Nobody is told that everyone's out while someone is still inside.
  claim if goal == :everyone_out {
    result == every person: Person { game.roll.of(person).walker.tracks.end() == :street }
  }

  claim if goal == :nobody_hurt {
    result == every person: Person { game.roll.of(person).dose < resident.hurt_dose }
  }

  claim if goal == :house_saved {
    untouched = house.rooms.count(room => game.building.fire.burn(room) is :unlit(_))
    result
      == (untouched >= game.call.par
        and every room in house.rooms { game.building.fire.burn(room) is not :alight(_) })
  }

  match goal {
    :everyone_out => game.roll.is_everyone_out()
    :nobody_hurt => game.roll.hurt_count() == 0
    :house_saved => game.building.fire.is_out() and game.building.rooms_saved() >= game.call.par
  }
}

pub fn stars(game: Game) -> Int { Goal.all.count(goal => is_met(game, goal)) }

pub fn wording(goal: Goal, par: Int) -> Text {
  match goal {
    :everyone_out => "Get everyone out"
    :nobody_hurt => "Let nobody be hurt"
    :house_saved => "Put it out, and save {par} rooms"
  }
}

pub fn tally(game: Game, goal: Goal) -> Text {
  match goal {
    :everyone_out => "{game.roll.count(:out)} of {Person.all.size} out"
    :nobody_hurt => "{game.roll.hurt_count()} hurt"
    :house_saved => {
      saved = "{game.building.rooms_saved()} of {house.rooms.size} saved"
      if game.building.fire.is_out() { saved } else { "{saved}, still alight" }
    }
  }
}

// The way that someone came out, or where they were left.
pub fn ending(resident: Resident) -> Text {
  if resident.walker.is_on_engine_ladder() { return "Still on the ladder" }
  if not resident.is_out() {
    preposition = if resident.place() is :stair(_) | :balcony(_) { "on" } else { "in" }
    return "Still {preposition} the {names.of_place(resident.place())}"
  }

  last = resident.walker.tracks.steps.last() else panic("nobody begins in the street")
  match last.through {
    :escape_ladder(flat) => "{names.capitalized(flat.side.name)} fire escape"
    :engine_rungs(_) => "Engine's ladder"
    else => "Stairs"
  }
}

// Whatever else there is to say of their night.
pub fn remarks(resident: Resident) -> List<Text> {
  steps = resident.walker.tracks.steps
  var found = List<Text>()
  if resident.activity == :asleep { found.push("never woke") }
  if resident.activity == :sheltering { found.push("at the window") }
  if resident.is_calling() { found.push("calling for help") }
  if has_turned_back(steps) { found.push("turned back") }
  if resident.was_guided { found.push("guided") }
  if resident.is_hurt() {
    found.push(if resident.is_overcome() { "overcome" } else { "hurt" })
  }

  found
}

fn has_turned_back(steps: [Step]) -> Bool { steps.any(step => steps.has(step.reversed())) }
