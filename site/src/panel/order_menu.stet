// The menu that opens beside whatever was pointed at.
import icons { Icon }
import widgets/floating
import widgets/menus
import ../command
import ../picture/layout
import ../picture/targets
import ../rules/forecast
import ../rules/offers { Target }
import ../rules/orders { Order }
import ../session

// The menu keeps off the stair, where most of a forecast is.
fn placement_for(target: Target) -> floating.Placement {
  x = targets.box_of(target).middle().x
  if x.abs() < 50.0 { return floating.Placement { side: :right, gap: 40 } }
  floating.Placement { side: :bottom, align: if x < 0.0 { :end } else { :start } }
}

pub view OrderMenu(target: Target) {
  // On a phone it would cover most of the house, so there it opens below.
  var is_narrow = Window.matches_media("(max-width: 820px)")

  // Hung from its target, it would hide a route down the ladder, so then it opens over the panel.
  live would_hide_engine_ladder = targets.box_of(target).middle().x > layout.hall_wall
    and command.offered.any(offer => offer.order is :guide(_, :engine_ladder))

  live hanging: (Text, floating.Placement) = if @is_narrow {
    (".stage", floating.Placement { align: :center })
  } else if @would_hide_engine_ladder {
    (".stage-edge", floating.Placement { side: :right, align: :center })
  } else {
    ("#target-{targets.number_of(target)}", placement_for(target))
  }

  <menus.ContextMenu
    anchor={:element(@hanging.0)}
    popup_label="Orders"
    popup_class="order-menu"
    placement={@hanging.1}
    on.close={command.close_menu()}
  >
    <p class="heading">
      <strong>{target.name()}</strong><span>{offers.state_of(session.game, target)}</span>
    </p>
    for offer in command.offered key offer.label {
      <menus.MenuItem
        aria-label={offer.label}
        disabled={not offer.is_possible}
        on.focus={command.highlight(offer.order)}
        on.click={command.give(offer.order)}
      >
        <OrderIcon order={offer.order}/>
        <span class="words">{offer.label}<small>{offer.note}</small></span>
      </menus.MenuItem>
    }
    <p class="outlook" aria-live="polite">{outlook()}</p>
  </menus.ContextMenu>
}

// The picture's preview, in words.
fn outlook() -> Text {
  if command.offered.is_empty() { return "There's nothing to be done here." }
  if not command.is_about_doors {
    return if command.route is none {
      ""
    } else {
      "The dotted line is the way they'd go from here."
    }
  }

  worse = command.changes.count(change => change.points > 0)
  better = command.changes.size - worse
  effect = match (worse, better) {
    (0, 0) => "little change in the smoke"
    (_, 0) => "more smoke in {worse.with_noun("place", "places")}"
    (0, _) => "less smoke in {better.with_noun("place", "places")}"
    else => "more smoke in {worse.with_noun("place", "places")}, and less in {better}"
  }

  "After {forecast.seconds_ahead} seconds like that: {effect}."
}

pub view OrderIcon(order: Order) {
  <Icon
    name={match order {
      :open(_) => icons.door_open
      :shut(_) => icons.door_closed
      :knock(_) => icons.bell_ring
      :shout(_) => icons.megaphone
      :guide(_, _) => icons.footprints
      :lay_hose(_, _) => icons.droplets
      :take_up_hose => icons.undo_2
      :raise_engine_ladder(_) => icons.arrow_up_to_line
      :lower_engine_ladder => icons.arrow_down_to_line
    }}
  />
}
