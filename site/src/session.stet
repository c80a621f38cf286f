// The call that's being played, and its clock.
import ./rules/clock
import ./rules/game { Game }

pub var game = Game(:wedged_door)

task run_clock {
  run while not @game.is_over()

  loop {
    await sleep(1s / clock.ticks_a_second)
    @game.tick()
  }
}
