// Where a guide has led their party. Smoke shifts as they open doors, so without this two ways
// could each look the better from the other.
import ./building { Building }
import ./crew_routes
import ./house { HighFlat, Place, Step }
import ./orders
import ./outlook { Way }
import ./path { Path }

// What a guide has to go round. The trail starts afresh when this changes, since the only way out
// may then be back.
data Bars { flames: List<Place> = [], served: HighFlat? = none }

fn bars_in(building: Building) -> Bars {
  claim result.served == building.engine_ladder.serving
  claim every step in house.steps {
    result.flames.has(step.to) == (building.sight(step.to) is :flames)
  }

  flames = house.steps.map(step => step.to).filter(place => building.sight(place) is :flames)
  Bars { flames, served: building.engine_ladder.serving }
}

spec fn Bars.permits(self, step: Step) -> Bool {
  not @flames.has(step.to)
    and if step.through.needs_engine_ladder_at() is some(flat) { @served == flat }
}

// `behind` has the places that they've set off from, and `end` is where their last step leads.
pub type Trail { behind: List<Place> = [], end: Place = :street, bars: Bars = Bars {} }
  claim not @behind.has(@end)
  // It never leads into a corner: there's still a way out that doesn't go back over it.
  claim @behind.is_empty() or any way: Path { leads_out(way, @end, @behind, @bars) }

spec fn leads_out(way: Path, start: Place, behind: [Place], bars: Bars) -> Bool {
  way.start == start
    and way.end() == :street
    and every step in way.steps { bars.permits(step) and not behind.has(step.to) }
}

pub fn Trail.new() -> Trail { Trail {} }

spec fn Trail.holds_in(self, building: Building) -> Bool { @bars == bars_in(building) }

// Nothing else makes a guide forget where they've been, and least of all smoke.
pub proof fn it_holds_while_flames_and_engine_ladder_stay(
  trail: Trail,
  before: Building,
  after: Building,
) {
  require trail.holds_in(before) and before.engine_ladder.serving == after.engine_ladder.serving
  require every place: Place {
    (before.sight(place) is :flames) == (after.sight(place) is :flames)
  }

  claim trail.holds_in(after)

  proof filter_same(
    house.steps.map(step => step.to),
    place => before.sight(place) is :flames,
    place => after.sight(place) is :flames,
  )
}

// It has grown by where that step began, and the step leads to no place that's on it.
pub spec fn Trail.has_gone_on_from(self, before: Trail, step: Step, building: Building) -> Bool {
  opaque

  @holds_in(building)
    and @behind == (if before.holds_in(building) { before.behind } else { [] }) + [step.from]
    and not @behind.has(step.to)
}

// Returns the party's next step from `here`. That's by the way that was ordered, or if that's
// barred, by any other.
pub fn Trail.lead_on(edit self, building: Building, here: Place, way: Way) -> Step? {
  require @behind.is_empty() or here == @end
  proved require here != :street
  claim (result is none) == crew_routes.is_cut_off(building, here)
  claim if result is some(step) {
    step.from == here
      and step.through.is_walkable()
      and building.engine_ladder.permits(step)
      and @has_gone_on_from(old self, step, building)
  }

  bars = bars_in(building)
  avoided: List<Place> = if bars == @bars { @behind } else { [] }
  proof path.every_path_is_listed()
  prove every out: Path {
    leads_out(out, here, avoided, bars) == crew_routes.is_way_out(building, out, here, avoided)
  }

  route = try (crew_routes.guided_route(building, here, [way], avoided: avoided)
    else crew_routes.guided_route(building, here, Way.all, avoided: avoided))
  step = route.steps[0]
  prove leads_out(route.rest(), step.to, avoided + [here], bars)
  self = Trail { behind: avoided + [here], end: step.to, bars }
  step
}
