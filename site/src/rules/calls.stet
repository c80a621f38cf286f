// The nights that can be played.
import ./house { Flat, Opening }

// `head_start` is how many seconds the fire has had when the engine arrives, and `par` is how many
// rooms a good crew would save.
pub table Call | title: Str          | origin: Flat                   | head_start: Int | par: Int {
  chip_pan     | "The chip pan"      | Flat { floor: 2, side: :east } | 45              | 35
  wedged_door  | "The wedged door"   | Flat { floor: 1, side: :west } | 20              | 34
  high_up      | "Above the ladders" | Flat { floor: 4, side: :east } | 20              | 35
  five_up      | "Five floors up"    | Flat { floor: 5, side: :east } | 35              | 35
}

pub table briefing(call: Call) -> Str {
  :chip_pan    => "The kitchen of 2E is alight behind shut doors, and the stair is clear. It won't be once a hose props those doors open."
  :wedged_door => "Otto is asleep beside a fire in 1W, and the doors to the stair are wedged open. It's filling from the bottom."
  :high_up     => "A fire in 4E has Mr. Okafor cut off, one floor above the last east ladder. A family sleeps overhead."
  :five_up     => "A family is asleep behind a fire in 5E, and the hose won't be in time. Mind their window: air feeds the fire."
}

// The doors that stand open when the fire starts.
pub fn left_open(call: Call) -> List<Opening> {
  origin = call.origin
  above = origin.above() else panic("no call is on the top floor")
  match call {
    :chip_pan => [:bedroom_door(above)]
    :wedged_door => [:flat_door(origin), :stair_door(origin), :bedroom_door(above)]
    :high_up | :five_up => [:bedroom_door(above)]
  }
}
