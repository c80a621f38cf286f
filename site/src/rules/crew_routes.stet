// The routes that the crew plan: for themselves, for a party that they're guiding and for the hose.
import ./building { Building }
import ./house { Place }
import ./outlook { Outlook, Way, seconds_through }
import ./path { Path }
import ./routes

// It's in flames, and there's no hose to follow into it.
spec fn bars_crew(building: Building, place: Place) -> Bool {
  building.sight(place) is :flames
    and every laid in building.doors.hose.line.steps { laid.to != place }
}

// Nothing bars some way between the two, which needs the engine's ladder only where it is.
pub spec fn can_crew_walk(building: Building, start: Place, goal: Place) -> Bool {
  opaque

  any way: Path {
    way.start == start and way.end() == goal and every step in way.steps {
      building.engine_ladder.permits(step) and not bars_crew(building, step.to)
    }
  }
}

// The crew have air on their backs, so only flames turn them aside, and not even those if they can
// follow the hose.
pub fn quickest_route(building: Building, start: Place, goal: Place) -> Path? {
  claim if result is some(route) { building.engine_ladder.permits_all(route) }
  claim (result is not none) == can_crew_walk(building, start, goal)

  var outlook = Outlook.of_crew(Way.all, building.engine_ladder.serving)
  for done, step in house.steps {
    invariant every place: Place {
      outlook.sight(place) is not :flames or building.sight(place) is :flames
    }

    invariant every seen in house.steps[..done] {
      outlook.sight(seen.to) is :flames or building.sight(seen.to) is not :flames
    }

    if building.sight(step.to) is :flames { outlook.see(step.to, :flames) }
  }

  spec unhosed = outlook
  for done, step in building.doors.hose.line.steps {
    invariant every place: Place {
      (outlook.sight(place) is :flames)
        == (unhosed.sight(place) is :flames
          and every laid in building.doors.hose.line.steps[..done] { laid.to != place })
    }

    outlook.see(step.to, :smoke(0))
  }

  prove every step in house.steps {
    (outlook.sight(step.to) is :flames) == bars_crew(building, step.to)
  }

  // Saying just which steps the search may take keeps the proof short.
  prove every step in house.steps {
    outlook.allows(step)
      == (step.through.is_walkable()
        and building.engine_ladder.permits(step)
        and not bars_crew(building, step.to))
  }

  proof path.every_path_is_listed()
  routes.safest(outlook, start, goal)
}

// Every way from there to the street, by any stairs, ladders and windows, leads into flames, or
// needs the engine's ladder where it isn't.
pub spec fn is_cut_off(building: Building, start: Place) -> Bool {
  every way_out: Path {
    if way_out.start == start and way_out.end() == :street {
      any step in way_out.steps {
        building.sight(step.to) is :flames or not building.engine_ladder.permits(step)
      }
    }
  }
}

// It runs from there to the street, meets no flames and none of those places, and needs the
// engine's ladder only where it is.
pub spec fn is_way_out(building: Building, way: Path, start: Place, avoided: [Place]) -> Bool {
  way.start == start and way.end() == :street and every step in way.steps {
    building.sight(step.to) is not :flames
      and building.engine_ladder.permits(step)
      and not avoided.has(step.to)
  }
}

// A guide minds the smoke, for the sake of those who follow, and goes round a place that's avoided
// as if it were in flames.
pub fn guided_route(building: Building, start: Place, ways: [Way], avoided: [Place] = []) -> Path? {
  claim if result is some(route) {
    is_way_out(building, route, start, avoided) and not route.comes_back()
  }

  claim if result is none and ways.has(:stairs) and ways.has(:escape) and ways.has(:engine_ladder) {
    every way: Path { not is_way_out(building, way, start, avoided) }
  }

  var outlook = Outlook.of_crew(ways, building.engine_ladder.serving)
  for step in house.steps {
    outlook.see(step.to, if avoided.has(step.to) { :flames } else { building.sight(step.to) })
  }

  proof path.every_path_is_listed()
  routes.safest(outlook, start, :street)
}

// The line that a hose would take from the street, however many lengths that needs.
pub fn hose_route(goal: Place, way: Way) -> Path? {
  routes.safest(Outlook.of_crew([way], none), :street, goal)
}

// "Nearest" has three measures, and each is for its own question. They disagree, so using one in
// place of another would change where the crew go, or who's sent.

// Which side of a door is the nearer? This is the one that's fewer steps away, even if they're
// slower ones, as a fire escape's are.
fn step_count(route: Path) -> Int { route.steps.size }

// And which is, if the engine's ladder leads to either? Its rungs are one step to any floor, so by
// steps it would win even where the stairs are quicker.
fn seconds_along(route: Path) -> Int { route.steps.sum(step => Int(seconds_through(step.through))) }

// Which firefighter is the nearer? Some may have a route by the engine's ladder and some not, so
// this puts all on one scale, with a step for each floor of rungs, as on a fire escape.
fn steps_by_floor(route: Path) -> Int {
  route.steps.sum(step => if step.through is :engine_rungs(flat) { Int(flat.floor) } else { 1 })
}

// The quickest route to the nearest of some places, such as the two sides of a door.
pub fn route_to_nearest(building: Building, start: Place, goals: [Place]) -> Path? {
  claim if result is some(route) { building.engine_ladder.permits_all(route) }

  found = goals.filter_map(goal => quickest_route(building, start, goal))
  if found.any(route => route.needs_engine_ladder()) {
    found.min_by(seconds_along)
  } else {
    found.min_by(step_count)
  }
}

// How far a firefighter is from some work. It ignores flames, so that there's a nearest even of a
// crew who are all cut off.
pub fn distance(building: Building, start: Place, goal: Place) -> Int {
  outlook = Outlook.of_crew(Way.all, building.engine_ladder.serving)
  route = routes.safest(outlook, start, goal) else return Int.max_value()
  steps_by_floor(route)
}
