// Finds the chain of pieces that takes a register to the present in the fewest bytes. Versions are
// the nodes of a graph whose edges all point forward, so one pass from the present backward prices
// them all.
import ./prices { Version }

// A piece, as far as routing is concerned.
pub data Leg { from: Version, to: Version, bytes: Size } where from < to

// A piece that starts from the empty list holds a whole price list.
pub fn Leg.is_snapshot(self) -> Bool { @from == 0 }

// ## What a route is

// The version that a register has once it has taken `count` steps.
pub spec fn reached(start: Int, route: [Leg], count: Int) -> Int {
  if 1 <= count <= route.size { route[count - 1].to } else { start }
}

// Each step is one of `legs`, and either starts where the register is or is a snapshot.
pub spec fn is_route(route: [Leg], legs: [Leg], start: Int, end: Int) -> Bool {
  reached(start, route, route.size) == end and every i, leg in route {
    legs.has(leg) and (leg.from == 0 or leg.from == reached(start, route, i))
  }
}

pub spec fn cost(route: [Leg]) -> Int { route.sum(leg => leg.bytes) }

// A leg is recent if it ends after `recent`. This says that one of those goes on from `version`.
pub spec fn goes_on(version: Int, legs: [Leg], present: Int, recent: Int) -> Bool {
  version == present or any leg in legs { leg.from == version and recent < leg.to <= present }
}

// The recent legs include a snapshot, and have no dead end.
pub spec fn are_connected(legs: [Leg], present: Int, recent: Int) -> Bool {
  goes_on(0, legs, present, recent) and every leg in legs {
    if leg.to > recent { goes_on(leg.to, legs, present, recent) }
  }
}

// ## Finding one

// The first leg of the cheapest unbroken chain from some version, and that whole chain's bytes.
data Choice { leg: Leg, total: Size }

type Choices = Map<Version, Choice>

pub type Planner { pub readonly legs: List<Leg>, pub readonly present: Version, choices: Choices }
  claim are_followable(@choices, @legs, @present)
  claim every leg in @legs { is_no_shortcut(leg, @choices, @present) }

fn chain_cost(choices: Choices, from: Version, present: Version) -> Size? {
  if from == present { 0 } else { choices.get(from)?.total }
}

// Each choice leads on to the present, for the total that it says.
spec fn are_followable(choices: Choices, legs: [Leg], present: Version) -> Bool {
  every from, choice in choices {
    from != present
      and legs.has(choice.leg)
      and choice.leg.from == from
      and chain_cost(choices, choice.leg.to, present) is some(rest)
      and choice.total == choice.leg.bytes + rest
  }
}

spec fn is_no_shortcut(leg: Leg, choices: Choices, present: Version) -> Bool {
  rest = chain_cost(choices, leg.to, present) else return true
  chain_cost(choices, leg.from, present) is some(total) and total <= leg.bytes + rest
}

pub fn Planner.new(take legs: List<Leg>, present: Version) -> Planner {
  claim result.legs == old legs and result.present == present

  // In this order, a version's cost is final before any leg that ends there is tried.
  ordered = legs.sorted_by(leg => -leg.to)
  var choices = Choices()
  for done, leg in ordered {
    invariant are_followable(choices, legs, present)
    invariant every _, choice in choices { done > 0 and choice.leg.to >= ordered[done - 1].to }
    invariant every i in 0..done { is_no_shortcut(ordered[i], choices, present) }

    total = leg.bytes + (chain_cost(choices, leg.to, present) else continue)
    if chain_cost(choices, leg.from, present) is some(best) and best <= total { continue }
    choices[leg.from] = Choice { leg, total }
  }

  Planner { legs, present, choices }
}

// Returns none if no chain of legs reaches the present.
pub fn Planner.route_from(self, start: Version) -> List<Leg>? {
  claim if result is some(route) { is_route(route, @legs, start, @present) }

  // It finds a route if there is any, and no other takes fewer bytes.
  claim every other: List<Leg> {
    if is_route(other, @legs, start, @present) {
      result is some(route) and cost(route) <= cost(other)
    }
  }

  claim every recent: Version {
    if start <= @present and are_connected(@legs, @present, recent) { result is not none }
  }

  prove every recent: Version {
    if are_connected(@legs, @present, recent) { chain_cost(@choices, 0, @present) is not none }
  } by {
    recent_legs_reach_the_present(self, 0, recent)
  }

  prove every other: List<Leg> {
    if is_route(other, @legs, start, @present) {
      @least_cost(start) is some(least) and least <= cost(other)
    }
  } by {
    no_route_is_cheaper(self, other, start)
  }

  var route = List<Leg>(), at = @origin(start)
  while at != @present {
    invariant if route.size > 0 { is_route(route, @legs, start, at) } else { at == @origin(start) }
    invariant if @least_cost(start) is some(least) {
      chain_cost(@choices, at, @present) is some(rest) and cost(route) + rest == least
    }

    leg = (try @choices.get(at)).leg
    route.push(leg)
    at = leg.to
  }

  route
}

// Where the cheapest chain begins: at the register's own version, or at 0 to start over from a
// snapshot. A snapshot can't help later in a route, since it wastes all the steps before it.
fn Planner.origin(self, start: Version) -> Version {
  from_snapshot = @choices.get(0) else return start
  if chain_cost(@choices, start, @present) is some(own) and own <= from_snapshot.total {
    start
  } else {
    0
  }
}

spec fn Planner.least_cost(self, start: Version) -> Size? {
  chain_cost(@choices, @origin(start), @present)
}

proof fn no_route_is_cheaper(planner: Planner, route: [Leg], start: Version) {
  require is_route(route, planner.legs, start, planner.present)
  claim planner.least_cost(start) is some(least) and least <= cost(route)

  if route.first() is some(first) { no_route_is_cheaper(planner, route[1..], first.to) }
}

proof fn recent_legs_reach_the_present(planner: Planner, from: Version, recent: Version) {
  require are_connected(planner.legs, planner.present, recent)
  require goes_on(from, planner.legs, planner.present, recent)
  claim chain_cost(planner.choices, from, planner.present) is not none
  decreases planner.present - from

  if planner.legs.first_where(leg => leg.from == from and recent < leg.to <= planner.present)
      is some(next) {
    recent_legs_reach_the_present(planner, next.to, recent)
  }
}
