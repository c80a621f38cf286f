// What someone knows of the house, and so what each step would cost them.
import ./house { Flat, HighFlat, Opening, Place, Step, place_count }

pub type Percent = Int where 0 <= it <= 100

// How a place looked when it was last seen.
pub type Sight = smoke(Percent) | flames

// How a guide or a hose can be sent.
pub type Way = stairs | escape | engine_ladder

// One that's a part of the house, so that whoever knows of it knows where it is.
pub type FixedWay = Way where it != :engine_ladder

const every_fixed_way: List<FixedWay> = [:stairs, :escape]

pub data Outlook {
  // Until they see otherwise, people take a place to be clear.
  sights: [Sight; place_count] = [Sight.smoke(0); place_count],
  fixed_ways: List<FixedWay>,
  // The engine's ladder moves, so to know the way by it is to know the window that it's at.
  engine_ladder: HighFlat? = none,
  // The one flat that they can let themselves into. The crew, who can force any door, have none.
  home: Flat? = none,
}

// The outlook of one of the crew who's to keep to those ways, and has seen nothing yet. `served` is
// the window that the engine's ladder is at.
pub fn Outlook.of_crew(ways: [Way], served: HighFlat?) -> Outlook {
  Outlook {
    fixed_ways: every_fixed_way.filter(way => ways.has(way)),
    engine_ladder: if ways.has(:engine_ladder) { served } else { none },
  }
}

pub fn Outlook.sight(self, place: Place) -> Sight { @sights[place.index()] }

pub fn Outlook.thickness(self, place: Place) -> Percent {
  if @sight(place) is :smoke(percent) { percent } else { 100 }
}

pub fn Outlook.see(edit self, place: Place, sight: Sight) { @sights[place.index()] = sight }

// The stairs or the fire escape, if an opening is a part of either.
pub fn way_of(opening: Opening) -> FixedWay? {
  match opening {
    :street_door | :flight(_) => :stairs
    :window(flat) | :escape_ladder(flat) if flat.has_escape() => :escape
    else => none
  }
}

pub spec fn Outlook.knows_way_of(self, step: Step) -> Bool {
  if way_of(step.through) is some(way) { @fixed_ways.has(way) }
}

fn Outlook.is_locked_out(self, step: Step) -> Bool {
  home = @home else return false
  entered = step.to.flat() else return false
  entered != home and step.from.flat() != entered
}

pub fn Outlook.allows(self, step: Step) -> Bool {
  if way_of(step.through) is some(way) and not @fixed_ways.has(way) { return false }
  if step.through.needs_engine_ladder_at() is some(flat) and @engine_ladder != flat { return false }
  step.through.is_walkable() and @sight(step.to) is not :flames and not @is_locked_out(step)
}

pub type Seconds = Int where 1 <= it <= 12

// How long it takes to pass through, at an ordinary pace.
pub table seconds_through(opening: Opening) -> Seconds {
  :engine_rungs(flat)        => 2 * flat.floor
  :escape_ladder(_)          => 5
  :window(_)                 => 4
  :flight(_) or :street_door => 3
  else                       => 2
}

// A step's risk is the smoke that would be breathed on it. Each second counts for a little even in
// clear air, so that the quicker of two clear routes is the safer.
pub fn Outlook.risk(self, step: Step) -> Int {
  claim 1 <= result <= 1212

  seconds_through(step.through) * (1 + @thickness(step.to))
}

pub proof fn thicker_smoke_is_riskier(clearer: Outlook, smokier: Outlook, step: Step) {
  require clearer.thickness(step.to) < smokier.thickness(step.to)

  claim clearer.risk(step) < smokier.risk(step)
}

pub fn Outlook.total_risk(self, steps: [Step]) -> Int { steps.sum(step => @risk(step)) }
