// The menu that opens beside whatever was pointed at.
import icons { Icon }
import widgets/floating
import widgets/menus
import ../command
import ../picture/targets
import ../rules/offers { Target }
import ../rules/orders { Order }
import ../session

pub view OrderMenu(target: Target) {
  <menus.ContextMenu
    anchor={:element("#target-{targets.number_of(target)}")}
    popup_label="Orders"
    popup_class="order-menu"
    placement={floating.Placement { side: :bottom, align: :center }}
    on.close={command.close_menu()}
  >
    <p class="heading">
      <strong>{target.name()}</strong><span>{offers.state_of(session.game, target)}</span>
    </p>
    for offer in command.offered key offer.label {
      <menus.MenuItem
        aria-label={offer.label}
        disabled={not offer.is_possible}
        on.click={command.give(offer.order)}
      >
        <OrderIcon order={offer.order}/>
        <span class="words">{offer.label}<small>{offer.note}</small></span>
      </menus.MenuItem>
    }
    if command.offered.is_empty() { <p class="nothing">"There's nothing to be done here."</p> }
  </menus.ContextMenu>
}

pub view OrderIcon(order: Order) {
  <Icon
    name={match order {
      :open(_) => icons.door_open
      :shut(_) => icons.door_closed
      :knock(_) => icons.bell_ring
      :guide(_, _) => icons.footprints
      :lay_hose(_, _) => icons.droplets
      :take_up_hose => icons.undo_2
    }}
  />
}
