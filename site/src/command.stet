// What the player is in the middle of ordering.
import ./rules/crew { Number }
import ./rules/forecast
import ./rules/offers { Target }
import ./rules/orders { Order }
import ./session

// What the menu of orders is open for.
pub var target: Target? = none

// Who gets the next orders. With none, the crew share them out.
pub var picked: Number? = none

pub live offered = if @target is some(target) {
  offers.for_target(session.game, target)
} else {
  []
}

// The order that's previewed in the picture. Until the player moves to another, it's the first.
var highlighted: Order? = none
live previewed = @highlighted else @offered.first_where(offer => offer.is_possible)?.order

pub live is_about_doors =
  @previewed is some(order) and order is :open(_) | :shut(_) | :lay_hose(_, _) | :take_up_hose

pub live changes = if @previewed is some(order) {
  forecast.changes(session.game, order)
} else {
  []
}

pub live route = if @previewed is some(order) {
  forecast.route_of(session.game, order)
} else {
  none
}

pub fn highlight(order: Order) { @highlighted = order }

pub fn point_at(target: Target) { @target = target }

pub fn close_menu() {
  @target = none
  @highlighted = none
}

pub fn toggle_pick(number: Number) {
  @picked = if @picked == number { none } else { number }
}

pub fn give(order: Order) { session.give(order, @picked) }

pub fn clear() {
  close_menu()
  @picked = none
}
