// The last few things that were said on the radio, with the newest on top.
import ../rules/clock
import ../session

const lines_shown = 4

pub view Radio() {
  live count = session.game.radio.size

  <section aria-label="Radio">
    <h2>"Radio"</h2>
    <div role="log">
      for at in reverse max(@count - lines_shown, 0)..@count {
        message = session.game.radio.get(at) else continue
        <p class.alarm={message.is_alarm}>
          <time>{clock.shown(message.at)}</time>
          <span><b>"{message.speaker}: "</b>{message.text}</span>
        </p>
      }
      if @count == 0 {
        <p class="hint">
          "Click any room, door or window to give an order. The clock waits while you choose."
        </p>
      }
    </div>
  </section>
}
