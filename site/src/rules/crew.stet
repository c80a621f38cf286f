// The crew, and how orders are shared among them.
import ./building { Building }
import ./firefighter { Firefighter, Report }
import ./house { Place }
import ./orders { Order }
import ./roll { Roll }

pub const surnames: List<Text> = ["Ruiz", "Novak", "Chen"]

pub type Number = Int where 0 <= it < 3

pub type Crew { pub readonly members: List<Firefighter> }

pub fn Crew.new() -> Crew {
  Crew { members: List.filled_by(surnames.size, i => Firefighter(i)) }
}

// Adds an order to someone's list, and returns whose. With no number, it goes to whoever has the
// least to do, and of those the nearest.
pub fn Crew.give(
  edit self,
  order: Order,
  number: Number?,
  building: Building,
  edit roll: Roll,
) -> Number {
  claim roll.has_same_past(old roll)

  for edit member in @members {
    if member.orders.find_where(older => order.replaces(older)) is some(index) {
      member.drop(index, edit roll)
    }
  }

  chosen = number else @readiest(site_of(order, building, roll))
  @members[chosen].give(order)
  chosen
}

fn Crew.readiest(self, site: Place) -> Number {
  ranks = @members.map(member => {
    (member.orders.size, orders.steps_between(member.walker.destination(), site), member.number)
  })

  ranks.min()?.2 else panic("the crew is never empty")
}

// Where the work on an order begins.
fn site_of(order: Order, building: Building, roll: Roll) -> Place {
  match order {
    :open(opening) | :shut(opening) => opening.ends().0
    :knock(flat) => :hall(flat)
    :guide(person, _) => roll.of(person).place()
    :lay_hose(_, _) | :take_up_hose => building.doors.hose.nozzle()
  }
}

// Takes back an order, if it's still on someone's list.
pub fn Crew.cancel(edit self, order: Order, edit roll: Roll) {
  claim roll.has_same_past(old roll)

  for edit member in @members {
    if member.orders.find(order) is some(index) { member.drop(index, edit roll) }
  }
}

pub fn Crew.tick(edit self, edit building: Building, edit roll: Roll) -> List<Report> {
  claim roll.has_same_past(old roll) and building.has_same_smoke(old building)

  var reports = List<Report>()
  for edit member in @members {
    if member.tick(edit building, edit roll) is some(report) { reports.push(report) }
  }

  reports
}
