// The call that's being played, and its clock.
import ./command
import ./records
import ./replay
import ./rules/calls { Call }
import ./rules/clock
import ./rules/crew { Number }
import ./rules/game { Game }
import ./rules/orders { Order }
import ./rules/review

pub type Phase = briefing | playing | over

pub var game = Game(:chip_pan)
pub var is_paused = false
pub var is_fast = false
var has_begun = false

pub live phase: Phase = if @game.is_over() {
  :over
} else if @has_begun {
  :playing
} else {
  :briefing
}

// The clock also waits while the player chooses an order.
live is_running = @phase == :playing and not @is_paused and command.target is none

// The real time that a tick takes.
pub live tick_time =
  1s / clock.ticks_a_second / (if @is_fast and @phase == :playing { 4 } else { 1 })

pub fn brief(call: Call) {
  @game = Game(call)
  @has_begun = false
  @is_paused = false
  @is_fast = false
  command.clear()
  replay.forget()
}

pub fn begin() { @has_begun = true }

// Giving an order during the briefing takes the call.
pub fn give(order: Order, number: Number?) {
  begin()
  _ = @game.give(order, number: number)
}

pub fn cancel(order: Order) { @game.cancel(order) }

pub fn pause() { @is_paused = true }

pub fn toggle_pause() { @is_paused = not @is_paused }

pub fn toggle_speed() { @is_fast = not @is_fast }

// The crew finish the orders that they have, and get no more.
pub fn play_out() {
  while not @game.is_over() { tick() }
}

fn tick() {
  replay.record(@game)
  @game.tick()
  if @game.is_over() { records.note(@game.call, review.stars(@game)) }
}

task run_clock {
  run while @is_running
  restart on @tick_time

  loop {
    await sleep(@tick_time)
    tick()
  }
}

// The fire waits for someone who has gone to another tab.
task pause_when_hidden {
  run while @is_running

  loop {
    await Window.wait_for(["visibilitychange"])
    if not Window.is_visible() { pause() }
  }
}
