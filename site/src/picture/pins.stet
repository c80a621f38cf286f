// A pin for each order that's still to be finished, with the number of whoever has it.
import ../rules/game { Game }
import ../rules/orders { Order }
import ./layout { Point }

fn point_of(order: Order, game: Game) -> Point? {
  match order {
    :open(opening) | :shut(opening) => layout.middle_of(opening).moved(0.0, -14.0)
    :knock(flat) => layout.middle_of(:flat_door(flat)).moved(0.0, 22.0)
    :shout(flat) => layout.on_floor(flat, 510.0).moved(0.0, -42.0)
    :lay_hose(place, _) => layout.box_of(place).middle().moved(24.0, -12.0)
    :raise_engine_ladder(flat) => layout.middle_of(:window(flat)).moved(34.0, 0.0)
    :take_up_hose | :lower_engine_ladder => none
    :guide(person, _) => {
      resident = game.roll.of(person)
      if resident.activity is :following(_) { return none }
      layout.box_of(resident.place()).middle().moved(-12.0, -12.0)
    }
  }
}

pub view Pins(game: Game) {
  for member in game.crew.members key member.number {
    for turn, order in member.orders key order.text() {
      at = point_of(order, game) else continue
      <g class="pin" class.later={turn > 0} transform="translate({at.text()})">
        <path d="M 0 0 l -8 -11 a 11 11 0 1 1 16 0 Z"/>
        <text y="-13.5">"{member.number + 1}"</text>
      </g>
    }
  }
}
