// Decides which pieces have to be kept.
import ./prices { Version }
import ./routes { Leg, Planner }

// Keeps the cheapest route from each acknowledged position, and from a blank register. It also
// keeps every piece that ends after `recent`, for registers that are further on than they've said
// so far.
pub fn needed(planner: Planner, positions: [Version], recent: Version) -> Set<Leg> {
  claim every leg in planner.legs {
    if leg.to > recent { result.has(leg) }
  }

  claim keeps_route(result, planner.route_from(0))
  claim every position in positions { keeps_route(result, planner.route_from(position)) }

  var kept = Set.of(planner.legs.filter(leg => leg.to > recent))
  keep_route(edit kept, planner, 0)
  for position in positions { keep_route(edit kept, planner, position) }

  kept
}

fn keep_route(edit kept: Set<Leg>, planner: Planner, start: Version) {
  if planner.route_from(start) is some(route) { kept.extend(route) }
}

pub spec fn keeps_route(kept: Set<Leg>, route: List<Leg>?) -> Bool {
  if route is some(legs) {
    every leg in legs { kept.has(leg) }
  } else {
    true
  }
}
