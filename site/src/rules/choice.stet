// What a resident decides to do, from what they know.
import ./escape
import ./house { Flat, Place }
import ./outlook { Outlook }
import ./path { Path }
import ./routes { is_route, risk_along }

// Anyone will run this much risk to get out, sooner than wait in a clear room.
const nerve = 230

// Waiting at a window is reckoned as this many seconds of breathing the air there.
const waiting_seconds = 30

pub type Choice = leave(Path) | shelter(Path) | stay_put

// What it would take to wait at one's own window, on top of getting there.
fn risk_of_waiting(outlook: Outlook, home: Flat) -> Int {
  nerve + waiting_seconds * outlook.thickness(:bedroom(home))
}

// They're in a bedroom, and know of a clear fire escape outside it.
spec fn can_flee(outlook: Outlook, here: Place) -> Bool {
  here is :bedroom(flat)
    and outlook.fixed_ways.has(:escape)
    and escape.seems_clear(outlook, flat)
    and escape.expects_fresh_air(outlook)
}

pub fn choose(outlook: Outlook, here: Place, home: Flat) -> Choice {
  claim terminates
  claim never panics

  // Whoever leaves takes the safest route that they know.
  claim if result is :leave(route) {
    is_route(outlook, route, here, :street) and every rival: Path {
      if is_route(outlook, rival, here, :street) {
        risk_along(outlook, route.steps) <= risk_along(outlook, rival.steps)
      }
    }
  }

  // Whoever shelters goes to their own window, and knows of no way out that's as safe.
  claim if result is :shelter(route) {
    is_route(outlook, route, here, :bedroom(home)) and every rival: Path {
      if is_route(outlook, rival, here, :street) {
        risk_along(outlook, rival.steps)
          > risk_along(outlook, route.steps) + risk_of_waiting(outlook, home)
      }
    }
  }

  // They go there by the safest route that they know, too.
  claim if result is :shelter(route) {
    every rival: Path {
      if is_route(outlook, rival, here, :bedroom(home)) {
        risk_along(outlook, route.steps) <= risk_along(outlook, rival.steps)
      }
    }
  }

  // Only someone who knows no way to either place stays where they are.
  claim if result is :stay_put {
    every rival: Path {
      not is_route(outlook, rival, here, :street)
        and not is_route(outlook, rival, here, :bedroom(home))
    }
  }

  // Nobody sets off toward a place that they've seen in flames.
  claim if result is :leave(route) | :shelter(route) {
    every step in route.steps { outlook.sight(step.to) is not :flames }
  }

  // Nobody chooses to burn, or even to wait, beside a fire escape.
  claim if can_flee(outlook, here) { result is :leave(route) and route.steps.size > 0 }

  proof if here is :bedroom(flat) and can_flee(outlook, here) {
    escape.a_clear_escape_is_a_route(outlook, flat)
  }

  way_out = routes.safest(outlook, here, :street)
  way_home = routes.safest(outlook, here, :bedroom(home))
  match (way_out, way_home) {
    (some(out), some(back)) => {
      sheltering = outlook.total_risk(back.steps) + risk_of_waiting(outlook, home)
      if outlook.total_risk(out.steps) <= sheltering { :leave(out) } else { :shelter(back) }
    }
    (some(out), none) => :leave(out)
    (none, some(back)) => :shelter(back)
    (none, none) => :stay_put
  }
}
