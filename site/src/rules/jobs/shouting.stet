// Shouting up from the street, to send those at a window down the fire escape.
part of firefighter

const shouting_ticks = 15

fn Firefighter.shout(edit self, flat: Flat, edit building: Building, edit roll: Roll) -> Progress {
  proved require @walker.is_standing()
  claim roll.is_at_most_woken(old roll) and roll.has_same_past(old roll)
  claim @has_run_errand(old self, building, old building, result)

  // It's heard just from the street, and after three seconds.
  claim if @place() != :street {
    identical(roll, old roll)
  } else if @effort < 3 * clock.ticks_a_second {
    result == :going and identical(roll, old roll) and identical(building, old building)
  } else {
    result != :going and roll.is_after_shout(old roll, flat) and identical(building, old building)
  }

  if @place() != :street { return @head_for([:street], edit building) }
  if not @work_for(shouting_ticks) { return :going }

  heeding = roll.shout(flat)
  if heeding.is_empty() { return :done("No answer from the {flat.name()} window.") }
  text = Reply.all.filter_map(reply => about_reply(reply, heeding)).join(" ")
  is_anyone_staying = heeding.any(resident => resident.reply_to_shout() == :staying)
  if is_anyone_staying { :done_with_bad_news(text) } else { :done(text) }
}

// What's said on the radio of those who gave that reply, if any did.
fn about_reply(reply: Reply, heeding: [Resident]) -> Text? {
  who = heeding.filter(it => it.reply_to_shout() == reply).map(resident => resident.person)
  if who.is_empty() { return none }
  match reply {
    :by_escape => "{names.people_are(who)} coming down the fire escape."
    :by_stairs => "{names.people_are(who)} taking the stairs instead."
    :staying => "{names.of_people(who)} won't take the fire escape, for fear of flames."
  }
}

// A shout does nothing until it's over, and then nothing to the house or to anyone who isn't
// signaling from that window.
spec fn Firefighter.has_only_shouted(
  self,
  before: Firefighter,
  building: Building,
  earlier: Building,
  roll: Roll,
  earlier_roll: Roll,
  is_going_on: Bool,
) -> Bool {
  if before.orders.first() is some(:shout(flat)) and @place() == :street {
    identical(building, earlier)
      and if is_going_on {
        identical(roll, earlier_roll)
      } else {
        roll.is_after_shout(earlier_roll, flat)
      }
  }
}
