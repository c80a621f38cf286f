// The crew's one hose. It's fed from the street, and takes a length for each opening it goes
// through.
import ./house { Opening, Place, Step }
import ./path { Path }

pub const lengths = 7

pub type Hose { pub readonly line: Path, pub readonly spare: Int }
  claim @line.start == :street
  claim @spare >= 0 and @line.steps.size + @spare == lengths
  // It never goes up the engine's ladder.
  claim every step in @line.steps { step.through.needs_engine_ladder_at() is none }

pub fn Hose.new() -> Hose { Hose { line: Path(:street), spare: lengths } }

pub fn Hose.nozzle(self) -> Place { @line.end() }

pub fn Hose.passes(self, opening: Opening) -> Bool {
  @line.steps.any(step => step.through == opening)
}

// Returns false if the lengths have run out, or the step isn't one that leads on from the nozzle,
// or is on the engine's ladder.
pub fn Hose.lay(edit self, step: Step) -> Bool {
  claim result
    == (old @line.steps.size < lengths
      and (old @line).can_take(step)
      and step.through.needs_engine_ladder_at() is none)
  claim if result { @line.steps == old @line.steps + [step] } else { identical(self, old self) }

  if @spare == 0 or not @line.can_take(step) { return false }
  if step.through.needs_engine_ladder_at() is not none { return false }
  @line.extend(step)
  @spare -= 1
  true
}

// Takes up the last length, and returns the step that it had been laid along.
pub fn Hose.take_up(edit self) -> Step? {
  claim result == old @line.steps.last()
  claim @line.steps == (old @line.steps)[..max(old @line.steps.size - 1, 0)]

  step = try @line.retract()
  @spare += 1
  step
}
