// How to play: a short version for the briefing, and a dialog with the rest.
import icons { Icon }
import widgets/dialog
import widgets/shortcuts
import ../keys

pub view Basics() {
  <ul class="points">
    <li>
      <Icon name={icons.mouse_pointer_click}/>
      <span>
        <b>"Click a room, a door or a window"</b>
        " to give an order. The clock waits while you choose."
      </span>
    </li>
    <li>
      <Icon name={icons.wind}/>
      <span>
        <b>"Smoke rises, and only passes what's open."</b>
        " Each door's menu shows where it would go."
      </span>
    </li>
    <li>
      <Icon name={icons.droplets}/>
      <span>
        <b>"The hose holds open every door it's in."</b>
        " The roof hatch can let that smoke out again."
      </span>
    </li>
    <li>
      <Icon name={icons.bell_ring}/>
      <span>
        <b>"Knock for sleepers, and guide the frail."</b>
        " The rest will go if they think it's safe."
      </span>
    </li>
  </ul>
}

pub view Help(on.close) {
  <dialog.Dialog aria-label="How to play" on.close={on.close()}>
    <div class="help">
      <h2 tabindex="-1" autofocus>"How to play"</h2>
      <Basics/>
      <h3>"Worth knowing"</h3>
      <ul>
        <li>
          "Someone who has turned back won't try again while their room is bearable. A knock tells them that the stair has cleared, and points out the fire escape."
        </li>
        <li>
          "If someone who can climb is signaling beside a fire escape, click their bedroom or its window to shout up from the street, and send them down it. Unlike a knock, that wakes nobody, and doesn't warn them of flames below."
        </li>
        <li>
          "The hatch draws best with the street door open. Gray arrows are smoke, and blue ones are fresh air."
        </li>
        <li>
          "Smoke and fire also climb the air shafts between the kitchens, which can't be shut. Air feeds the fire, and doors burn through in the end."
        </li>
        <li>
          "A hose can go up a fire escape and leave the stair shut, but it's slow. The east escape stops at the third floor."
        </li>
        <li>
          "A guide takes along anyone who's met on the way, and carries those who are overcome."
        </li>
      </ul>
      <h3>"The engine's ladder"</h3>
      <ul>
        <li>
          "It reaches the 4E, 5E and 6E windows. Click one of those, or its bedroom, to raise it, and the engine to lower it. A firefighter works it from the street, at a floor in two seconds, and can't move it while anyone is on it."
        </li>
        <li>
          "Residents only know of it from the bedroom that it serves, and raising it wakes nobody. The frail have to be carried. No hose goes up it, and flames at its window bar it."
        </li>
        <li>
          "Those who climb out alone leave the window open, but a guide leaves it as it stood. A guide who's sent by the ladder waits in the street while someone else raises it."
        </li>
      </ul>
      <h3>"Keys"</h3>
      <p>
        "Tab to the house, move about it with the arrows, and press Enter for orders. During a call:"
      </p>
      <shortcuts.Sheet commands={keys.during_a_call}/>
      <button class="primary" on.click={on.close()}>"Close"</button>
    </div>
  </dialog.Dialog>
}
