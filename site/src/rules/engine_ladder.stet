// The engine's ladder: how far it's out, and the window that it serves.
import ./house { HighFlat, Step }
import ./path { Path }

pub const ticks_a_floor = 10

// `height` is how many ticks it would take to lower.
pub type EngineLadder { pub readonly height: Int = 0, pub readonly serving: HighFlat? = none }
  claim 0 <= @height <= house.top_floor * ticks_a_floor
  claim if @serving is some(flat) { @height == flat.floor * ticks_a_floor }

pub fn EngineLadder.new() -> EngineLadder { EngineLadder {} }

pub fn EngineLadder.is_out(self) -> Bool { @height > 0 }

// How many ticks it would have to move to reach a window. With none, that's to be down.
pub fn EngineLadder.ticks_to(self, goal: HighFlat?) -> Int { (height_of(goal) - @height).abs() }

fn height_of(goal: HighFlat?) -> Int { (goal?.floor else 0) * ticks_a_floor }

// Whether it's where it has to be for that step, if the step needs it at all.
pub spec fn EngineLadder.permits(self, step: Step) -> Bool {
  if step.through.needs_engine_ladder_at() is some(flat) { @serving == flat }
}

pub spec fn EngineLadder.permits_all(self, route: Path) -> Bool {
  every step in route.steps { @permits(step) }
}

// It has moved by a tenth of a floor and serves no window, or else stayed and left none.
pub spec fn EngineLadder.is_a_tick_after(self, before: EngineLadder) -> Bool {
  if @height == before.height {
    @serving == before.serving or before.serving is none
  } else {
    (@height - before.height).abs() == 1 and @serving is none
  }
}

// Moves it for a tick toward a window, or down with none. If it's there already, this settles it
// instead, and returns true.
pub fn EngineLadder.work(edit self, goal: HighFlat?) -> Bool {
  claim result == ((old self).ticks_to(goal) == 0)
  claim @is_a_tick_after(old self)
  claim if result {
    @height == old @height and @serving == goal
  } else {
    @ticks_to(goal) < (old self).ticks_to(goal)
  }

  if @height == height_of(goal) {
    @serving = goal
    return true
  }

  @serving = none
  @height += if @height < height_of(goal) { 1 } else { -1 }
  false
}
