// The orders that make sense for something that the player has pointed at.
import ./clock
import ./crew_routes
import ./game { Game }
import ./hose
import ./house { Flat, HighFlat, Opening, Place }
import ./names
import ./orders { Order }
import ./outlook { Percent, Way }
import ./resident { Resident }

pub type Target = place(Place) | opening(Opening)

pub data Offer { order: Order, label: Text, note: Text, is_possible: Bool = true }

pub fn Target.name(self) -> Text {
  match self {
    :place(:street) => "Engine"
    :place(place) => names.capitalized(names.of_place(place))
    :opening(opening) => names.capitalized(names.of_opening(opening))
  }
}

// How it stands now, in a few words.
pub fn state_of(game: Game, target: Target) -> Text {
  // A door is called shut just when no smoke can pass it.
  claim if target is :opening(door) { (result == "Shut") == not game.building.doors.is_open(door) }

  doors = game.building.doors
  match target {
    :opening(opening) if not doors.is_open(opening) => "Shut"
    :opening(opening) if doors.leaf(opening) == :burnt => "Burnt through"
    :opening(opening) if doors.hose.passes(opening) => "Held open by the hose"
    :opening(opening) if game.crew.jet_door() == opening => "Held open by the jet"
    :opening(opening) => if doors.leaf(opening) == :open { "Open" } else { "Open for a moment" }
    :place(:street) => "{doors.hose.spare} of {hose.lengths} lengths spare"
    :place(place) => match game.building.sight(place) {
      :flames => "Alight"
      :smoke(0) => "Clear"
      :smoke(percent) => "{percent}% smoke"
    }
  }
}

pub fn for_target(game: Game, target: Target) -> List<Offer> {
  match target {
    :opening(:window(flat)) => door_offers(game, :window(flat))
      + people_offers(game, :bedroom(flat))
      + shout_offers(game, :bedroom(flat))
      + engine_ladder_offers(game, :bedroom(flat))
    :opening(opening) => door_offers(game, opening)
    :place(:street) => engine_offers(game)
    :place(place) => {
      for_people =
        people_offers(game, place) + shout_offers(game, place) + engine_ladder_offers(game, place)
      is_alight = game.building.fire.is_alight(place)
      if is_alight { hose_offers(place) + for_people } else { for_people + hose_offers(place) }
    }
  }
}

fn people_offers(game: Game, place: Place) -> List<Offer> {
  knock_offers(game, place) + guide_offers(game, place)
}

fn engine_offers(game: Game) -> List<Offer> {
  var found = List<Offer>()
  if game.building.doors.hose.spare < hose.lengths { found.push(take_up()) }
  if game.building.engine_ladder.is_out() {
    found.push(Offer {
      order: :lower_engine_ladder,
      label: "Lower the ladder",
      note: engine_ladder_note(game, none),
    })
  }

  found
}

fn shout_offers(game: Game, place: Place) -> List<Offer> {
  :bedroom(flat) = place else return []
  if not flat.has_escape() { return [] }
  if not game.roll.residents.any(resident => resident.would_heed_shout(flat)) { return [] }
  order = Order.shout(flat)
  [Offer { order, label: order.text(), note: "Sends them down the fire escape" }]
}

fn engine_ladder_offers(game: Game, place: Place) -> List<Offer> {
  :bedroom(flat) = place else return []
  if flat.has_escape() { return [] }
  [
    Offer {
      order: :raise_engine_ladder(flat),
      label: "Raise the ladder here",
      note: engine_ladder_note(game, flat),
    },
  ]
}

fn engine_ladder_note(game: Game, goal: HighFlat?) -> Text {
  seconds = game.building.engine_ladder.ticks_to(goal).ceil_div(clock.ticks_a_second)
  if seconds > 0 {
    return "Takes {seconds.with_noun("second", "seconds")}, from the street"
  }

  if game.building.engine_ladder.serving is none {
    "It's level with the window"
  } else {
    "It's here now"
  }
}

fn take_up() -> Offer {
  Offer { order: :take_up_hose, label: "Take up the hose", note: "Frees every door that it's in" }
}

fn door_offers(game: Game, opening: Opening) -> List<Offer> {
  if game.building.doors.hose.passes(opening) { return [take_up()] }
  match game.building.doors.leaf(opening) {
    :shut => {
      label = if game.building.doors.is_open(opening) { "Keep it open" } else { "Open it" }
      [Offer { order: :open(opening), label, note: "" }]
    }
    :open => [Offer { order: :shut(opening), label: "Shut it", note: "" }]
    :burnt => []
  }
}

// Pointing at any room of a flat, or just outside it, finds whoever is inside. Someone who's
// between two places is found in both.
fn residents_near(game: Game, place: Place) -> List<Resident> {
  flat: Flat? = match place {
    :hall(outside) | :balcony(outside) => outside
    :engine_ladder_top(outside) => outside
    else => place.flat()
  }

  game.roll.residents.filter(resident => {
    is_here = resident.place() == place or resident.walker.destination() == place
    is_near = is_here or (flat is not none and resident.place().flat() == flat)
    is_near and resident.activity is not :following(_)
  })
}

fn knock_offers(game: Game, place: Place) -> List<Offer> {
  can_act = residents_near(game, place)
    .filter(resident => resident.person.habit != :frail and not resident.is_overcome())
  flat = can_act.filter_map(resident => resident.place().flat()).first() else return []
  [
    Offer {
      order: :knock(flat),
      label: "Knock at {flat.name()}",
      note: "Wakes them, and tells them the safest way",
    },
  ]
}

// A guide is sent for one person, and only their own household is sure to stay with them, so each
// has its own offers. Whoever is in the very place that was pointed at comes first.
fn guide_offers(game: Game, place: Place) -> List<Offer> {
  near = residents_near(game, place).sorted_by(resident => resident.place() != place)
  near.flat_map(resident => {
    household = near.filter(other => other.person.flat() == resident.person.flat())
    if household[0].person == resident.person { household_offers(game, household) } else { [] }
  })
}

fn household_offers(game: Game, household: [Resident]) -> List<Offer> {
  first = household[0]
  who = names.of_people(household.map(resident => resident.person))
  Way.all
    .filter(way => way != :engine_ladder or is_in_engine_ladders_reach(first))
    .map(way => Offer {
      order: :guide(first.person, way),
      label: "Guide {who} by the {names.of_way(way)}",
      note: route_note(game, first, way),
    })
}

fn is_in_engine_ladders_reach(resident: Resident) -> Bool {
  resident.walker.is_on_engine_ladder()
    or resident.place().flat() is some(flat) and not flat.has_escape()
}

// They're stepping into it, or a guide who's sent that way would lead them into it from there.
spec fn is_ahead(game: Game, resident: Resident, way: Way, place: Place) -> Bool {
  route =
    crew_routes.guided_route(game.building, resident.walker.destination(), [way]) else return false
  resident.walker.stride?.step.to == place or any step in route.steps { step.to == place }
}

fn route_note(game: Game, resident: Resident, way: Way) -> Text {
  // It never gives less smoke than there is anywhere on the way ahead.
  claim every place: Place {
    if is_ahead(game, resident, way, place) {
      smoke = game.building.smoke.thickness(place)
      (result != "Clear all the way" or smoke == 0) and every given: Percent {
        result != "Up to {given}% smoke on the way" or smoke <= given
      }
    }
  }

  if game.crew.window_awaited(resident, way) is not none { return "Once the ladder is up" }

  start = resident.walker.destination()
  can_get_in = game.crew.members.any(member => member.can_get_to([start], game.building))
  can_get_out = crew_routes.guided_route(game.building, start, Way.all) is not none
  if not (can_get_in and can_get_out) { return "Cut off by flames for now" }

  route = crew_routes.guided_route(game.building, start, [way])
    else return "No such way from there, so they'd take another"
  ahead = if resident.walker.stride is some(stride) {
    [stride.step].list() + route.steps
  } else {
    route.steps
  }

  worst = ahead.map(step => game.building.smoke.thickness(step.to)).max() else 0
  if worst == 0 { "Clear all the way" } else { "Up to {worst}% smoke on the way" }
}

fn hose_offers(place: Place) -> List<Offer> {
  if not place.is_indoors() { return [] }
  Way.all.filter_map(way => {
    needed = (try crew_routes.hose_route(place, way)).steps.size
    is_in_jet_range = needed == hose.lengths + 1 and place is not :stair(_)
    Offer {
      order: :lay_hose(place, way),
      label: "Lay hose by the {names.of_way(way)}",
      note: if needed <= hose.lengths {
        "Takes {needed} of {hose.lengths} lengths"
      } else if is_in_jet_range {
        "Takes all {hose.lengths}, and reaches from the doorway"
      } else {
        "Too far: needs {needed} lengths of {hose.lengths}"
      },
      is_possible: needed <= hose.lengths or is_in_jet_range,
    }
  })
}
