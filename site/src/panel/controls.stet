// The clock, and the buttons that stop and hurry it.
import icons { Icon }
import widgets/dialog
import ../rules/clock
import ../rules/game { time_limit }
import ../session

pub view Controls() {
  live pause_label = if session.is_paused { "Resume" } else { "Pause" }

  <div class="controls">
    <p>
      <strong role="timer">{clock.shown(session.game.ticks)}</strong>" of {clock.shown(time_limit)}"
    </p>
    <button class.primary={session.is_paused} on.click={session.toggle_pause()}>
      <Icon name={if session.is_paused { icons.play } else { icons.pause }}/>{@pause_label}
    </button>
    <button
      class="icon"
      aria-label="Fast forward"
      data-tip="Fast forward"
      aria-pressed={session.is_fast}
      on.click={session.toggle_speed()}
    >
      <Icon name={icons.fast_forward}/>
    </button>
    <button
      class="icon"
      aria-label="Skip to the end"
      data-tip="Skip to the end"
      on.click={await skip_to_end()}
    >
      <Icon name={icons.skip_forward}/>
    </button>
    <button
      class="icon"
      aria-label="Start over"
      data-tip="Start over"
      on.click={await start_over()}
    >
      <Icon name={icons.rotate_ccw}/>
    </button>
    <progress
      aria-label="Time until the next engine takes over"
      max={time_limit}
      value={session.game.ticks}
    ></progress>
  </div>
}

fn start_over() {
  session.pause()
  if await dialog.confirm("Give up this call and start over?", accept: "Give up") {
    session.brief(session.game.call)
  }
}

fn skip_to_end() {
  session.pause()
  detail = "The crew will finish the orders that they have, and get no more."
  if await dialog.confirm("Skip to the end?", detail: detail, accept: "Skip") { session.play_out() }
}
