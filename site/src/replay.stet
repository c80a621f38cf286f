// A copy of the game from each second of the call, for watching it again afterward.
import ./rules/clock
import ./rules/game { Game }
import ./session

var frames: List<Frozen<Game>> = []

// The frame that's being looked at, if it isn't the end.
var position: Int? = none

pub var is_playing = false

pub live last_frame = @frames.size
pub live frame = @position else @last_frame

// The game that the picture shows.
pub live shown: Game = if @frames.get(@frame) is some(earlier) {
  earlier.value
} else {
  session.game
}

// Call this before each tick.
pub fn record(game: Game) {
  if game.ticks % clock.ticks_a_second == 0 { @frames.push(Frozen.of(game)) }
}

pub fn forget() {
  @frames = []
  @position = none
  @is_playing = false
}

pub fn seek(frame: Int) {
  @position = frame
  @is_playing = false
}

pub fn toggle_playing() {
  if @frame == @last_frame { @position = 0 }
  @is_playing = not @is_playing
}

// It runs at five times the real speed.
task play {
  run while @is_playing

  while @frame < @last_frame {
    await sleep(1s / clock.ticks_a_second)
    @position = @frame + 1
  }

  @is_playing = false
}
