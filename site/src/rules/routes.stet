// Finding the safest route between two places, by the Bellman-Ford method.
import ./house { Place, Step, place_count }
import ./outlook { Outlook }
import ./path { Path }

// What's been found of the way from one place to the goal: its risk, and how it begins.
data Lead { risk: Int, first: Step? }

type Leads = [Lead?; place_count]

// Whether `path` runs from `start` to `goal`, by steps that someone with this outlook would take.
pub spec fn is_route(outlook: Outlook, path: Path, start: Place, goal: Place) -> Bool {
  path.start == start
    and path.end() == goal
    and every step in path.steps { house.steps.has(step) and outlook.allows(step) }
}

pub spec fn risk_along(outlook: Outlook, steps: [Step]) -> Int {
  steps.sum(step => outlook.risk(step))
}

// Returns none only if the outlook allows no route at all.
pub fn safest(outlook: Outlook, start: Place, goal: Place) -> Path? {
  claim terminates
  claim never panics
  claim if result is some(route) {
    is_route(outlook, route, start, goal) and not route.comes_back()
  }

  claim every rival: Path {
    if is_route(outlook, rival, start, goal) {
      result is some(route) and risk_along(outlook, route.steps) <= risk_along(outlook, rival.steps)
    }
  }

  leads = find_leads(outlook, goal)
  prove every rival: Path {
    if is_route(outlook, rival, start, goal) {
      leads[start.index()] is some(lead) and lead.risk <= risk_along(outlook, rival.steps)
    }
  } by {
    if is_route(outlook, rival, start, goal) { no_route_beats(leads, outlook, rival, goal, 0) }
  }

  spec best = leads[start.index()]?.risk else 0
  var route = Path(start)
  loop {
    decreases leads[route.end().index()]?.risk else 0
    invariant is_route(outlook, route, start, route.end())
    invariant if route.steps.size > 0 {
      leads[route.end().index()] is not none and leads[start.index()] is not none
    }

    invariant if leads[route.end().index()] is some(lead) {
      risk_along(outlook, route.steps) + lead.risk <= best
    }

    lead = try leads[route.end().index()]
    step = lead.first else return route
    route.extend(step)
  }
}

// Each lead begins with a step that's allowed, and doesn't understate the risk of following it.
spec fn are_honest(leads: Leads, outlook: Outlook, goal: Place) -> Bool {
  leads[goal.index()] == Lead { risk: 0, first: none } and every place: Place {
    if leads[place.index()] is some(lead) {
      lead.risk >= 0 and match lead.first {
        none => place == goal
        some(step) => {
          step.from == place
            and house.steps.has(step)
            and outlook.allows(step)
            and leads[step.to.index()] is some(next)
            and lead.risk >= outlook.risk(step) + next.risk
        }
      }
    }
  }
}

// Taking this step first would be no safer than the lead that's been found.
spec fn is_settled(leads: Leads, outlook: Outlook, step: Step) -> Bool {
  if outlook.allows(step) and leads[step.to.index()] is some(next) {
    leads[step.from.index()] is some(lead) and lead.risk <= outlook.risk(step) + next.risk
  }
}

// No step is riskier than 1212, so a lead is within that much for each place that has one.
spec fn are_bounded(leads: Leads) -> Bool {
  every found in leads {
    if found is some(lead) { 0 <= lead.risk <= 1212 * leads.count(it => it is not none) }
  }
}

// Each improvement makes this smaller, which is why the search ends.
spec fn slack(leads: Leads) -> Int {
  leads.sum(lead => lead?.risk else (1212 * (place_count + 1)))
}

fn find_leads(outlook: Outlook, goal: Place) -> Leads {
  claim terminates
  claim never panics
  claim are_bounded(result)
  claim are_honest(result, outlook, goal)
  claim every step in house.steps { is_settled(result, outlook, step) }

  var leads: Leads = [none; place_count]
  leads[goal.index()] = Lead { risk: 0, first: none }
  loop {
    decreases slack(leads)
    invariant are_honest(leads, outlook, goal) and are_bounded(leads)

    spec earlier = slack(leads)
    var has_improved = false
    for done, step in house.steps {
      invariant are_honest(leads, outlook, goal) and are_bounded(leads)
      invariant if has_improved { slack(leads) < earlier } else { slack(leads) == earlier }
      invariant has_improved
        or every tried in house.steps[..done] { is_settled(leads, outlook, tried) }

      if improve(edit leads, outlook, step) { has_improved = true }
    }

    if not has_improved { return leads }
  }
}

// Makes `step` the lead from its place if that's safer, and returns whether it did.
fn improve(edit leads: Leads, outlook: Outlook, step: Step) -> Bool {
  proved require are_bounded(leads)
  claim are_bounded(leads)
  claim if result { slack(leads) < slack(old leads) } else { leads == old leads }

  next = leads[step.to.index()] else return false
  risk = outlook.risk(step) + next.risk
  if leads[step.from.index()] is some(lead) and lead.risk <= risk { return false }
  if not outlook.allows(step) { return false }

  leads[step.from.index()] = Lead { risk, first: step }
  true
}

// Once every step is settled, what's left of any route is at least as risky as the lead from there.
proof fn no_route_beats(leads: Leads, outlook: Outlook, rival: Path, goal: Place, taken: Int) {
  require leads[goal.index()] == Lead { risk: 0, first: none }
  require every step in house.steps { is_settled(leads, outlook, step) }
  require is_route(outlook, rival, rival.start, goal) and 0 <= taken <= rival.steps.size

  spec here = if taken == 0 { rival.start } else { rival.steps[taken - 1].to }
  claim leads[here.index()] is some(lead) and lead.risk <= risk_along(outlook, rival.steps[taken..])

  if taken < rival.steps.size { no_route_beats(leads, outlook, rival, goal, taken + 1) }
}
