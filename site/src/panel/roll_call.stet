// Where everyone is, laid out like the house.
import icons { Icon }
import ../command
import ../rules/house { Flat }
import ../rules/names
import ../rules/people
import ../rules/resident { Resident }
import ../rules/roll { Status, status_of }
import ../session

pub view RollCall() {
  <section aria-label="Roll call">
    <div class="title">
      <h2>"Roll call"</h2>
      <p id="headcount">
        "{session.game.roll.count(:out)} of {people.Person.all.size} out, {session.game.roll.hurt_count()} hurt"
      </p>
    </div>
    <div class="floors">
      for floor in reverse 1..=house.top_floor {
        <Household flat={Flat { floor, side: :west }}/>
        <span class="floor">"{floor}"</span>
        <Household flat={Flat { floor, side: :east }}/>
      }
    </div>
    <ul class="tally">
      for status in Status.all {
        count = session.game.roll.count(status)
        if count > 0 {
          <li class="is-{status.name}"><StatusIcon status={status}/>"{count} {status.label}"</li>
        }
      }
    </ul>
  </section>
}

view Household(flat: Flat) {
  <div class="household side-{flat.side.name}">
    for person in people.living_in(flat) { <Chip resident={session.game.roll.of(person)}/> }
  </div>
}

// Pressing it opens the orders for wherever they are.
view Chip(resident: Resident) {
  live status = status_of(resident)
  live whereabouts = "{resident.person.title}: {@status.label}, {names.of_place(resident.place())}"

  <button
    class="plain person is-{@status.name}"
    class.hurt={resident.is_hurt()}
    aria-label={@whereabouts}
    data-tip="{resident.person.habit.note}{if resident.is_hurt() { ". Hurt by smoke" } else { "" }}"
    disabled={@status == :out}
    on.click={command.point_at(:place(resident.place()))}
  >
    <StatusIcon status={@status}/>{resident.person.title}
  </button>
}

view StatusIcon(status: Status) {
  <Icon
    name={match status {
      :asleep => icons.moon
      :moving => icons.footprints
      :waiting => icons.hand
      :guided => icons.hard_hat
      :overcome => icons.heart_pulse
      :out => icons.check
    }}
  />
}
