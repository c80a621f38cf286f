// How the air moves. Warm air is lighter, so it pushes up through every vertical opening, and the
// pressure in each room settles where as much air leaves it as enters. That's why an open hatch
// draws air in at the street door, and why a window can let air either in or out.
//
// Flows are in roomfuls a second. Heat runs from 0 for a cool room to 1 for one that's all alight.
import ./clock { tick_seconds }
import ./doors { Doors }
import ./house { Opening, Place, Step, opening_count, place_count }
import ./smoke { Draft }

// The house is warmer than the night, so its stair draws a little even without a fire.
const house_warmth = 0.08

// Air seeps through the walls, though smoke doesn't. Without this a shut room has no one pressure.
const seepage = 0.01
const cooling = 0.045
const pressure_sweeps = 8

const exits: List<(Place, List<Step>)> =
  house.indoors.map(place => (place, house.steps_from(place)))

pub type Air {
  heats: [F64; place_count] = [0.0; place_count],
  oxygens: [F64; place_count] = [1.0; place_count],
  pressures: [F64; place_count] = [0.0; place_count],
  winds: [F64; opening_count] = [0.0; opening_count],
}

pub fn Air.new() -> Air { Air {} }

pub fn Air.heat(self, place: Place) -> F64 { @heats[place.index()] }

pub fn Air.oxygen(self, place: Place) -> F64 { @oxygens[place.index()] }

// The net flow from an opening's first end to its second.
pub fn Air.wind(self, opening: Opening) -> F64 { @winds[opening.index()] }

// Heats a burning room for a tick, and uses up some of its oxygen.
pub fn Air.burn(edit self, room: Place, flame: F64) {
  @heats[room.index()] += (1.0 - @heat(room)) * 0.3 * flame * tick_seconds
  @oxygens[room.index()] *= 1.0 - 0.14 * flame * tick_seconds
}

// Moves the air on by a tick, and returns the drafts that did it.
pub fn Air.circulate(edit self, doors: Doors) -> List<Draft> {
  var widths = [0.0; opening_count], lifts = [0.0; opening_count]
  for opening in house.openings {
    if doors.is_open(opening) { widths[opening.index()] = width_of(opening) }
    lifts[opening.index()] = @lift(opening)
  }

  for _ in 0..pressure_sweeps { @balance_pressures(widths, lifts) }

  var drafts = List<Draft>()
  for opening in house.openings {
    (step, width) = (opening.onward(), widths[opening.index()])
    push = @pressures[step.from.index()] - @pressures[step.to.index()] + lifts[opening.index()]
    wind = width * push
    @winds[opening.index()] = wind
    if width == 0.0 { continue }

    (onward, back) = @eddies(opening)
    drafts.push(draft(step, max(wind, 0.0) + onward))
    drafts.push(draft(step.reversed(), max(-wind, 0.0) + back))
  }

  @mix(drafts)
  drafts
}

// How freely air passes when it's open.
table width_of(opening: Opening) -> F64 {
  :flight(_)                            => 4.0
  :hatch                                => 2.0
  :street_door                          => 1.5
  :window(_)                            => 0.8
  :shaft(_)                             => 0.022
  :escape_ladder(_) or :engine_rungs(_) => 0.0
  else                                  => 1.0
}

fn Air.lift(self, opening: Opening) -> F64 {
  if not opening.is_vertical() { return 0.0 }
  (lower, upper) = opening.ends()
  house_warmth + (@heat(lower) + @heat(upper)) / 2.0
}

// One Gauss-Seidel sweep. A few are enough, since each tick starts from the last one's answer.
fn Air.balance_pressures(edit self, widths: [F64], lifts: [F64]) {
  for (place, steps) in exits {
    var inflow = 0.0, total_width = seepage
    for step in steps {
      at = step.through.index()
      lift = if step.is_onward() { -lifts[at] } else { lifts[at] }
      inflow += widths[at] * (@pressures[step.to.index()] + lift)
      total_width += widths[at]
    }

    @pressures[place.index()] = inflow / total_width
  }
}

// Even with no wind, hot air rolls out along the top of a doorway while cool air creeps in below.
// These are those two flows, onward and back. Up a flight, far more rises than sinks.
fn Air.eddies(self, opening: Opening) -> (F64, F64) {
  (first, second) = opening.ends()
  stir = 0.12 + 0.7 * (@heat(first) - @heat(second)).abs()
  match opening {
    :flight(_) | :hatch => (0.07 + 0.9 * @heat(first), 0.03)
    :shaft(_) => (0.0, 0.0)
    :window(_) => (stir + 0.04, stir + 0.04)
    else => (stir, stir)
  }
}

fn draft(step: Step, flow: F64) -> Draft {
  share = flow * tick_seconds * F64(smoke.whole)
  Draft { step, share: share.to_int_clamped(0, smoke.whole / 2) }
}

// Each draft brings its heat and its oxygen with it. Outdoors stays cool and fresh.
fn Air.mix(edit self, drafts: [Draft]) {
  for draft in drafts {
    if not draft.step.to.is_indoors() { continue }
    (from, to) = (draft.step.from.index(), draft.step.to.index())
    part = F64(draft.share) / F64(smoke.whole)
    @heats[to] += part * (@heats[from] - @heats[to])
    @oxygens[to] += part * (@oxygens[from] - @oxygens[to])
  }

  for edit heat in @heats { heat *= 1.0 - cooling * tick_seconds }
}
