// Who's doing what, and who gets the next order.
import icons { Icon }
import ../command
import ../rules/crew
import ../rules/firefighter { Firefighter }
import ../rules/names
import ../session
import ./order_menu { OrderIcon }

pub view CrewBoard() {
  <section aria-label="Crew">
    <div class="title">
      <h2>"Crew"</h2>
      <p id="next-order">
        if command.picked is some(number) {
          "Orders go to {firefighter.surnames[number]}"
        } else {
          "Orders go to whoever is freest"
        }
      </p>
    </div>
    for member in session.game.crew.members key member.number { <Card member={member}/> }
  </section>
}

view Card(member: Firefighter) {
  live surname = firefighter.surnames[member.number]

  <div class="member" id="member-{member.number}" class.picked={command.picked == member.number}>
    <button
      class="plain who"
      aria-label={@surname}
      aria-pressed={command.picked == member.number}
      on.click={command.toggle_pick(member.number)}
    >
      <span class="helmet">"{member.number + 1}"</span>{@surname}
    </button>
    <ol>
      for order in member.orders key order.text() {
        <li>
          <OrderIcon order={order}/>
          <span>{order.text()}</span>
          <button
            class="plain cancel"
            aria-label="Cancel: {order.text()}"
            on.click={session.cancel(order)}
          >
            <Icon name={icons.x}/>
          </button>
        </li>
      }
      if member.orders.is_empty() {
        <li class="idle"><span>"Standing by: {names.of_place(member.place())}"</span></li>
      }
    </ol>
  </div>
}
