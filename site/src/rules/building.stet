// The house as it burns, without the people.
import ./air { Air }
import ./clock { tick_seconds }
import ./doors { Doors }
import ./engine_ladder { EngineLadder }
import ./fire { Fire }
import ./house { Flat, Opening, Place, place_count }
import ./outlook { Sight }
import ./smoke { Puff, Smoke, roomful }

// The roomfuls of smoke that a room gives off in a second when it's all alight. The smallest
// flame gives half as much.
const smokiness = 0.8

// Smoke that gets this thick ruins what's in a room.
const staining_thickness = 50

pub type Condition = clean | smoke_stained | burnt

pub type Building {
  pub doors: Doors = Doors(),
  pub fire: Fire,
  pub engine_ladder: EngineLadder = EngineLadder(),
  pub readonly air: Air = Air(),
  pub readonly smoke: Smoke = Smoke(),
  // The smoke that moved in the last tick.
  pub readonly puffs: List<Puff> = [],
  stains: [Bool; place_count] = [false; place_count],
}

pub fn Building.new(origin: Place) -> Building { Building { fire: Fire(origin) } }

// A room that isn't burning gains or loses smoke only by what passes its openings, which were open.
pub spec fn Building.has_smoke_drifted_from(self, before: Building) -> Bool {
  (every puff in @puffs { before.doors.is_open(puff.step.through) }) and every place: Place {
    if not before.fire.is_alight(place) {
      @smoke.amount(place) == before.smoke.amount(place) + smoke.net_gain(place, @puffs)
    }
  }
}

// No time has passed, so no smoke has moved, and no door has been let go.
pub spec fn Building.is_at_same_moment(self, before: Building) -> Bool {
  @smoke == before.smoke
    and @puffs == before.puffs
    and every opening: Opening { @doors.held_for(opening) >= before.doors.held_for(opening) }
}

pub spec fn Building.has_same_hose_and_fire(self, before: Building) -> Bool {
  @doors.hose == before.doors.hose and identical(@fire, before.fire)
}

pub fn Building.tick(edit self) {
  claim @has_smoke_drifted_from(old self)
  claim @doors.hose == old @doors.hose and @fire.has_only_spread_from(old @fire)
  claim @engine_ladder == old @engine_ladder
  claim every opening: Opening {
    @doors.held_for(opening) == max((old @doors).held_for(opening) - 1, 0)
  }

  give_off_smoke(edit @smoke, @fire)
  @puffs = @smoke.drift(@doors, @air.circulate(@doors))
  @fire.tick(edit @air, edit @doors)
  @doors.tick()
  for room in house.rooms {
    if @smoke.thickness(room) >= staining_thickness { @stains[room.index()] = true }
  }
}

fn give_off_smoke(edit smoke: Smoke, fire: Fire) {
  claim every place: Place {
    fire.is_alight(place) or smoke.amount(place) == (old smoke).amount(place)
  }

  for room in fire.rooms_alight() {
    space = max(roomful - smoke.amount(room), 0)
    made = (0.5 + fire.flame(room) / 2.0) * smokiness * tick_seconds * F64(roomful)
    smoke.add(room, made.to_int_clamped(0, space))
  }
}

// What someone would see if they looked in there now.
pub fn Building.sight(self, place: Place) -> Sight {
  // A burning room never looks like mere smoke, and smoke looks as thick as it is.
  claim if place is not (:balcony(_) | :engine_ladder_top(_)) {
    (result is :flames) == @fire.is_alight(place)
  }

  claim if result is :smoke(thickness) { thickness == @smoke.thickness(place) }

  // Flames that have taken hold of a bedroom bar the fire escape or the top of the ladder, just
  // while its window is open.
  claim every flat: Flat {
    if place == :balcony(flat) or place == flat.outside() {
      (result is :flames) == (@doors.is_open(:window(flat)) and @fire.flame(:bedroom(flat)) > 0.3)
    }
  }

  is_in_flames = match place {
    :balcony(flat) => @has_flames_at_window(flat)
    :engine_ladder_top(flat) => @has_flames_at_window(flat)
    else => @fire.is_alight(place)
  }

  if is_in_flames { :flames } else { :smoke(@smoke.thickness(place)) }
}

fn Building.has_flames_at_window(self, flat: Flat) -> Bool {
  @fire.flame(:bedroom(flat)) > 0.3 and @doors.is_open(:window(flat))
}

pub fn Building.condition(self, room: Place) -> Condition {
  if @fire.has_reached(room) { return :burnt }
  if @stains[room.index()] { :smoke_stained } else { :clean }
}

pub fn Building.rooms_saved(self) -> Int { house.rooms.count(room => @condition(room) != :burnt) }
