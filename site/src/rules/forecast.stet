// What an order would do to the smoke, found by running the fire on with and without it.
import ./building { Building }
import ./clock
import ./crew_routes
import ./firefighter
import ./game { Game }
import ./hose
import ./house { Place }
import ./orders { Order }
import ./path { Path }

pub const seconds_ahead = 20

// A smaller difference in thickness isn't worth showing.
const least_change = 4

// `points` is how much thicker the smoke would be, so it's negative where the air would clear.
pub data Change { place: Place, points: Int }

// The doors are set as the order would leave them, at once, and that includes the one that a jet
// would need. A jet that's on keeps its door, unless the order is for the hose. Nobody moves, and
// there's no water.
pub fn changes(game: Game, order: Order) -> List<Change> {
  var as_is = copy game.building
  if game.crew.jet_door() is some(door) { as_is.doors.hold(door, clock.seconds(seconds_ahead)) }

  var ordered = if order is :lay_hose(_, _) | :take_up_hose {
    copy game.building
  } else {
    copy as_is
  }

  set_doors(edit ordered, order)
  if ordered.doors == as_is.doors { return [] }

  (with_order, without) = (run_on(ordered), run_on(as_is))
  house.indoors
    .map(place => Change {
      place,
      points: with_order.smoke.thickness(place) - without.smoke.thickness(place),
    })
    .filter(change => change.points.abs() >= least_change)
}

fn run_on(take building: Building) -> Building {
  for _ in 0..clock.seconds(seconds_ahead) { building.tick() }
  building
}

fn set_doors(edit building: Building, order: Order) {
  match order {
    :open(opening) => building.doors.open(opening)
    :shut(opening) => _ = building.doors.shut(opening)
    :knock(_) | :shout(_) | :guide(_, _) | :raise_engine_ladder(_) | :lower_engine_ladder => return
    :take_up_hose => building.doors.hose = hose.Hose()
    :lay_hose(goal, way) => {
      building.doors.hose = hose.Hose()
      route = crew_routes.hose_route(goal, way) else return
      for step in route.steps { _ = building.doors.hose.lay(step) }
      nozzle = building.doors.hose.nozzle()
      if building.fire.is_alight(nozzle) { return }
      doorway = firefighter.doorway_to_fire(building, nozzle) else return
      building.doors.hold(doorway.through, clock.seconds(seconds_ahead))
    }
  }
}

// The way that the hose, or a guide's party, would go. A guide meets someone where their step ends,
// and waits for a ladder that's on order for them.
pub fn route_of(game: Game, order: Order) -> Path? {
  match order {
    :lay_hose(goal, way) => crew_routes.hose_route(goal, way)
    :guide(person, way) => {
      resident = game.roll.of(person)
      var building = copy game.building
      if game.crew.window_awaited(resident, way) is some(flat) {
        while not building.engine_ladder.work(flat) { continue }
      }

      crew_routes.guided_route(building, resident.walker.destination(), [way])
    }
    else => none
  }
}
