// A way through the house. It serves for a planned route, a person's tracks and the hose.
import ./house { Place, Step }

pub type Path { pub readonly start: Place, pub readonly steps: List<Step> }
  // Each step begins where the last one ended, and goes through something that a person fits.
  claim every i, step in @steps {
    step.through.is_walkable() and step.from == if i == 0 { @start } else { @steps[i - 1].to }
  }

pub proof fn every_path_is_listed() {
  claim every path: Path {
    every step in path.steps { house.steps.has(step) }
  }

  prove every path: Path {
    every step in path.steps { house.steps.has(step) }
  } by {
    house.every_walkable_step_is_listed(step)
  }
}

pub fn Path.new(start: Place) -> Path { Path { start, steps: [] } }

pub fn Path.end(self) -> Place { @steps.last()?.to else @start }

pub fn Path.places(self) -> List<Place> { [@start].list() + @steps.map(step => step.to) }

pub fn Path.needs_engine_ladder(self) -> Bool {
  @steps.any(step => step.through.needs_engine_ladder_at() is not none)
}

pub spec fn Path.comes_back(self) -> Bool {
  any step in @steps { step.to == @start }
}

pub fn Path.can_take(self, step: Step) -> Bool {
  step.from == @end() and step.through.is_walkable()
}

pub fn Path.extend(edit self, step: Step) {
  proved require @can_take(step)
  claim @start == old @start and @steps == old @steps + [step]

  @steps.push(step)
}

// The same path, with one more step. A proof can only add to a list whose size has some limit.
pub spec fn Path.then(self, step: Step) -> Path {
  require @can_take(step) and @steps.size <= house.top_floor

  Path { start: @start, steps: @steps + [step] }
}

// The same path, from where its first step ends.
pub spec fn Path.rest(self) -> Path {
  require @steps.size > 0

  Path { start: @steps[0].to, steps: @steps[1..] }
}

pub fn Path.retract(edit self) -> Step? {
  claim @start == old @start and result == old @steps.last()
  claim @steps == (old @steps)[..max(old @steps.size - 1, 0)]

  @steps.pop()
}

// Whether this goes the way that `other` does, for as far as it goes.
pub fn Path.is_start_of(self, other: Path) -> Bool {
  @start == other.start and @steps.size <= other.steps.size and @steps == other.steps[..@steps.size]
}
