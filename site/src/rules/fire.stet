// How the fire grows, spreads and is put out. A flame runs from 0 for none to 1 for a whole room.
import ./air { Air }
import ./clock { tick_seconds }
import ./doors { Doors }
import ./house { Opening, Place, Step, opening_count, place_count }

const first_flame = 0.12
const growth = 0.05
const seconds_to_douse = 28.0

// A fire that's starved of air dies down to this, and waits for a door to open.
const smolder = 0.22

pub type Burn = unlit(exposure: F64) | alight(flame: F64) | doused

pub type Fire {
  burns: [Burn; place_count] = [Burn.unlit(0.0); place_count],
  // How far each door is toward burning through, from 0 to 1.
  chars: [F64; opening_count] = [0.0; opening_count],
}

pub fn Fire.new(origin: Place) -> Fire {
  var fire = Fire {}
  fire.burns[origin.index()] = :alight(0.3)
  fire
}

pub spec fn Fire.burn(self, place: Place) -> Burn { @burns[place.index()] }

pub fn Fire.is_alight(self, place: Place) -> Bool { @burns[place.index()] is :alight(_) }

pub fn Fire.has_reached(self, place: Place) -> Bool { @burns[place.index()] is not :unlit(_) }

pub fn Fire.flame(self, place: Place) -> F64 {
  if @burns[place.index()] is :alight(flame) { flame } else { 0.0 }
}

// How near a room is to catching, from 0 to 1.
pub fn Fire.exposure(self, place: Place) -> F64 {
  if @burns[place.index()] is :unlit(exposure) { exposure } else { 0.0 }
}

pub fn Fire.char(self, opening: Opening) -> F64 { @chars[opening.index()] }

pub fn Fire.rooms_alight(self) -> List<Place> { house.rooms.filter(room => @is_alight(room)) }

pub fn Fire.is_out(self) -> Bool { not house.rooms.any(room => @is_alight(room)) }

// Puts a tick's water on a room. One that's been put out is too wet to catch again.
pub fn Fire.douse(edit self, room: Place) {
  if not @is_alight(room) { return }
  left = @flame(room) - tick_seconds / seconds_to_douse
  @burns[room.index()] = if left > 0.0 { :alight(left) } else { :doused }
}

// No fire goes out by itself, and none that's been put out catches again.
pub spec fn Fire.has_only_spread_from(self, before: Fire) -> Bool {
  every place: Place {
    match before.burn(place) {
      :unlit(_) => @burn(place) is not :doused
      :alight(_) => @burn(place) is :alight(_)
      :doused => @burn(place) is :doused
    }
  }
}

pub fn Fire.tick(edit self, edit air: Air, edit doors: Doors) {
  claim @has_only_spread_from(old self) and doors.hose == (old doors).hose
  claim every opening: Opening { doors.held_for(opening) == (old doors).held_for(opening) }

  for room in @rooms_alight() {
    flame = @flame(room)
    limit = max(air.oxygen(room) * 1.6, smolder).clamp(0.0, 1.0)
    @burns[room.index()] =
      :alight(flame + growth * (limit - flame) * min(flame * 2.0, 1.0) * tick_seconds)
    air.burn(room, flame)
    for step in house.steps_from(room) { @attack(step, flame, edit doors) }
  }
}

// Flames eat at a door, and once it's open they heat the room beyond.
fn Fire.attack(edit self, step: Step, flame: F64, edit doors: Doors) {
  opening = step.through
  if opening.is_door() {
    @chars[opening.index()] = min(@char(opening) + flame * tick_seconds / endurance(opening), 1.0)
    if @char(opening) >= 1.0 { doors.burn_through(opening) }
  }

  is_downward = opening.is_vertical() and not step.is_onward()
  if is_downward or not doors.is_open(opening) or not house.rooms.has(step.to) { return }
  :unlit(exposure) = @burns[step.to.index()] else return
  heated = exposure + flame * tick_seconds / seconds_to_cross(opening)
  @burns[step.to.index()] = if heated < 1.0 { :unlit(heated) } else { :alight(first_flame) }
}

// How many seconds a door lasts beside a room that's all alight.
table endurance(opening: Opening) -> F64 {
  :window(_)       => 15.0
  :bedroom_door(_) => 26.0
  :flat_door(_)    => 40.0
  else             => 70.0
}

fn seconds_to_cross(opening: Opening) -> F64 {
  if opening is :shaft(_) { 60.0 } else { 24.0 }
}
