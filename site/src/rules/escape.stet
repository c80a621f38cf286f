// That a clear fire escape is a way out, and hardly a risky one. Only proofs use this.
import ./house { Flat, Opening, Place, Step }
import ./outlook { Outlook }
import ./path { Path }
import ./routes { is_route, risk_along }

// There's a fire escape outside that flat, and they know of no flames from there to the street.
pub spec fn seems_clear(outlook: Outlook, flat: Flat) -> Bool {
  opaque

  flat.has_escape() and outlook.sight(:street) is not :flames and every lower: Flat {
    if lower.side == flat.side and lower.floor <= flat.floor {
      outlook.sight(:balcony(lower)) is not :flames
    }
  }
}

pub spec fn expects_fresh_air(outlook: Outlook) -> Bool {
  every place: Place {
    place.is_indoors() or outlook.sight(place) is :flames | :smoke(0)
  }
}

// In fresh air a step's risk is its seconds: 4 for the window, and 5 for each of up to six ladders.
pub proof fn a_clear_escape_is_a_route(outlook: Outlook, flat: Flat) {
  require outlook.fixed_ways.has(:escape)
    and seems_clear(outlook, flat)
    and expects_fresh_air(outlook)

  claim any route: Path {
    is_route(outlook, route, :bedroom(flat), :street) and risk_along(outlook, route.steps) <= 34
  }

  step = Opening.window(flat).onward()
  house.every_walkable_step_is_listed(step)
  the_escape_ladders_lead_down(outlook, Path(:bedroom(flat)).then(step), flat)
}

proof fn the_escape_ladders_lead_down(outlook: Outlook, so_far: Path, flat: Flat) {
  require outlook.fixed_ways.has(:escape)
    and seems_clear(outlook, flat)
    and expects_fresh_air(outlook)
  require is_route(outlook, so_far, so_far.start, :balcony(flat))
  require so_far.steps.size + flat.floor <= house.top_floor + 1
  decreases flat.floor

  claim any route: Path {
    is_route(outlook, route, so_far.start, :street)
      and risk_along(outlook, route.steps) == risk_along(outlook, so_far.steps) + 5 * flat.floor
  }

  step = Opening.escape_ladder(flat).onward().reversed()
  house.every_walkable_step_is_listed(step)
  longer = so_far.then(step)
  prove is_route(outlook, longer, so_far.start, step.to)
  prove risk_along(outlook, longer.steps) == risk_along(outlook, so_far.steps) + 5
  if flat.below() is some(lower) { the_escape_ladders_lead_down(outlook, longer, lower) }
}
