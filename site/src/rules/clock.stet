// The game's time moves in ticks.

pub const ticks_a_second = 5
pub const tick_seconds = 0.2

pub fn seconds(count: Int) -> Int { count * ticks_a_second }

// Minutes and seconds, as in 1:05.
pub fn shown(ticks: Int) -> Text {
  whole = ticks / ticks_a_second
  "{whole / 60}:{(whole % 60).zero_pad(2)}"
}

expect shown(0) == "0:00" and shown(seconds(65) + 4) == "1:05"
