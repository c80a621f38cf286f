// Which openings are open. A window and the roof hatch count as doors.
import ./hose { Hose }
import ./house { Opening, opening_count }

// How a door stands when nobody and nothing is in it.
pub type Leaf = shut | open | burnt

pub type Doors {
  leaves: [Leaf; opening_count] = [Leaf.shut; opening_count],
  // The ticks for which each is still held by someone who's passing through.
  holds: [Size; opening_count] = [0; opening_count],
  pub hose: Hose = Hose(),
}

pub fn Doors.new() -> Doors { Doors {} }

pub fn Doors.leaf(self, opening: Opening) -> Leaf { @leaves[opening.index()] }

pub spec fn Doors.held_for(self, opening: Opening) -> Int { @holds[opening.index()] }

pub fn Doors.is_open(self, opening: Opening) -> Bool {
  not opening.is_door()
    or @leaf(opening) != :shut
    or @holds[opening.index()] > 0
    or @hose.passes(opening)
}

// This holds for any Doors at all, so nothing that's done to them can shut a door on the hose.
pub proof fn the_hose_holds_doors_open(doors: Doors) {
  claim every step in doors.hose.line.steps { doors.is_open(step.through) }
}

pub proof fn a_held_door_is_open(doors: Doors, door: Opening) {
  claim if doors.held_for(door) > 0 { doors.is_open(door) }
}

// Nothing else keeps a door open, so one that's shut and left alone stops all smoke.
pub proof fn a_shut_door_is_shut(doors: Doors, door: Opening) {
  require door.is_door() and doors.leaf(door) == :shut and doors.holds[door.index()] == 0
  require every step in doors.hose.line.steps { step.through != door }

  claim not doors.is_open(door)
}

pub fn Doors.open(edit self, opening: Opening) {
  claim @is_open(opening)
  claim every other: Opening {
    other == opening or @is_open(other) == (old self).is_open(other)
  }

  if @leaf(opening) == :shut { @leaves[opening.index()] = :open }
}

pub fn Doors.can_shut(self, opening: Opening) -> Bool {
  opening.is_door() and @leaf(opening) != :burnt and not @hose.passes(opening)
}

// Returns false if it can't be shut. If someone is passing through, it shuts behind them.
pub fn Doors.shut(edit self, opening: Opening) -> Bool {
  claim if @hose.passes(opening) { not result }
  claim if result and @holds[opening.index()] == 0 { not @is_open(opening) }
  claim every other: Opening {
    other == opening or @is_open(other) == (old self).is_open(other)
  }

  if not @can_shut(opening) { return false }
  @leaves[opening.index()] = :shut
  true
}

pub fn Doors.burn_through(edit self, opening: Opening) { @leaves[opening.index()] = :burnt }

// Keeps a door open for a while, after which it goes back to how it stood.
pub fn Doors.hold(edit self, opening: Opening, ticks: Size) {
  @holds[opening.index()] = max(@holds[opening.index()], ticks)
}

pub fn Doors.tick(edit self) {
  for edit hold in @holds {
    if hold > 0 { hold -= 1 }
  }
}
