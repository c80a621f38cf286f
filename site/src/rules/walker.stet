// Someone on foot. They're always in just one place, and their tracks say how they got there.
import ./doors { Doors }
import ./engine_ladder { EngineLadder }
import ./house { HighFlat, Place, Step }
import ./path { Path }

// A step that's under way, in ticks.
pub data Stride { step: Step, duration: Size, elapsed: Size = 0 }

pub type Walker { pub readonly tracks: Path, pub readonly stride: Stride? = none }
  claim if @stride is some(stride) { @tracks.can_take(stride.step) }

pub fn Walker.new(start: Place) -> Walker { Walker { tracks: Path(start) } }

// Until a step is finished, they count as being where it began.
pub fn Walker.place(self) -> Place { @tracks.end() }

pub fn Walker.destination(self) -> Place { @stride?.step.to else @place() }

pub fn Walker.is_standing(self) -> Bool { @stride is none }

// The flat at which they're on the engine's ladder: at its top, on its rungs or in its window.
pub fn Walker.on_engine_ladder_at(self) -> HighFlat? {
  if @place() is :engine_ladder_top(flat) { return flat }
  (try @stride).step.through.needs_engine_ladder_at()
}

pub fn Walker.is_on_engine_ladder(self) -> Bool { @on_engine_ladder_at() is not none }

// On the engine's rungs, or on one of a fire escape's ladders.
pub fn Walker.is_climbing_down(self) -> Bool {
  step = @stride?.step else return false
  step.through is :engine_rungs(_) | :escape_ladder(_) and not step.is_onward()
}

// They're going down the engine's rungs or a fire escape's ladder, and this tick won't land them on
// a platform.
pub spec fn Walker.has_left_platform_above(self) -> Bool {
  stride = @stride else return false
  match stride.step.through {
    :engine_rungs(_) => true
    :escape_ladder(flat) => {
      stride.step.from == :balcony(flat)
        and (stride.elapsed + 1 < stride.duration or stride.step.to == :street)
    }
    else => false
  }
}

// The step that they've set off on in this very tick, if any.
pub spec fn Walker.new_step(self) -> Step? {
  if @stride is some(stride) and stride.elapsed == 0 { stride.step } else { none }
}

pub spec fn Walker.has_just_begun(self, route: Path) -> Bool {
  @new_step() is some(step) and route.steps.first() == step
}

// The door that they're in is held open until they're through it.
pub spec fn Walker.has_way_open(self, doors: Doors) -> Bool {
  stride = @stride else return true
  doors.held_for(stride.step.through) >= max(stride.duration - stride.elapsed, 1)
}

// The same will be true once they've had the tick that the doors have just had.
pub spec fn Walker.will_have_way_open(self, doors: Doors) -> Bool {
  stride = @stride else return true
  doors.held_for(stride.step.through) >= stride.duration - stride.elapsed - 1
}

// If they're at the top of the engine's ladder, on its rungs or in a window that has no fire
// escape, the ladder is serving that very window.
pub spec fn Walker.is_borne_by(self, ladder: EngineLadder) -> Bool {
  (if @place() is :engine_ladder_top(flat) { ladder.serving == flat })
    and if @stride is some(stride) { ladder.permits(stride.step) }
}

// They aren't at its top, or on their way to or from there by the rungs or the window.
pub spec fn Walker.keeps_off_engine_ladder(self) -> Bool {
  @place() is not :engine_ladder_top(_) and @destination() is not :engine_ladder_top(_)
}

pub proof fn an_idle_engine_ladder_bears_nobody(ladder: EngineLadder) {
  claim every walker: Walker {
    if ladder.serving is none and walker.is_borne_by(ladder) { walker.keeps_off_engine_ladder() }
  }
}

pub fn Walker.set_off(edit self, step: Step, duration: Size) {
  require @is_standing() and @tracks.can_take(step)
  claim @tracks == old @tracks

  @stride = Stride { step, duration }
}

// A step that's under way goes on for a tick, and joins the tracks when its time is up.
pub spec fn Walker.is_a_tick_after(self, before: Walker) -> Bool {
  match before.stride {
    none => self == before
    some(stride) if stride.elapsed + 1 < stride.duration => {
      @tracks == before.tracks
        and @stride is some(later)
        and (later.step, later.duration) == (stride.step, stride.duration)
        and later.elapsed == stride.elapsed + 1
    }
    some(stride) => {
      @stride is none
        and @tracks.start == before.tracks.start
        and @tracks.steps == before.tracks.steps + [stride.step]
    }
  }
}

pub spec fn Walker.is_beside(self, other: Walker) -> Bool {
  @place() == other.place() and @stride == other.stride
}

// The other will be beside them once they've had a tick too.
pub spec fn Walker.is_a_tick_ahead_of(self, other: Walker) -> Bool {
  match other.stride {
    none => @is_beside(other)
    some(stride) if stride.elapsed + 1 < stride.duration => {
      @place() == other.place()
        and @stride is some(later)
        and (later.step, later.duration) == (stride.step, stride.duration)
        and later.elapsed == stride.elapsed + 1
    }
    some(stride) => @stride is none and @place() == stride.step.to
  }
}

pub fn Walker.tick(edit self) {
  claim @is_a_tick_after(old self)
  claim @tracks.start == old @tracks.start
  claim @tracks == old @tracks
    or old @stride is some(stride) and @tracks.steps == old @tracks.steps + [stride.step]

  stride = @stride else return
  if stride.elapsed + 1 < stride.duration {
    @stride = Stride { ..stride, elapsed: stride.elapsed + 1 }
  } else {
    @tracks.extend(stride.step)
    @stride = none
  }
}
