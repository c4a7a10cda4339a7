// Decides which pieces have to be kept.
import ./prices { Store, Version }
import ./registers { Positions }
import ./routes { Leg, Planner, cost, is_route }

// The route from `start` is one that cleanup has to keep for this store.
pub spec fn is_protected(positions: Positions, store: Store?, start: Version) -> Bool {
  start == 0
    or (store is some(name) and positions.get(name) is some(versions) and versions.has(start))
}

pub fn positions_of(positions: Positions, store: Store?) -> List<Version> {
  claim every start: Version {
    is_protected(positions, store, start) == (start == 0 or result.has(start))
  }

  if store is some(name) and positions.get(name) is some(versions) { versions.keys() } else { [] }
}

// Keeps one store's cheapest route from each acknowledged position, and from a blank register.
pub fn needed(planner: Planner, positions: [Version]) -> Set<Leg> {
  claim keeps_route(result, planner.route_from(0))
  claim every position in positions { keeps_route(result, planner.route_from(position)) }
  claim every start: Version {
    if start == 0 or positions.has(start) { has_cheapest_route(result, planner, start) }
  }

  var kept = Set<Leg>()
  keep_route(edit kept, planner, 0)
  for position in positions { keep_route(edit kept, planner, position) }

  kept
}

fn keep_route(edit kept: Set<Leg>, planner: Planner, start: Version) {
  claim has_cheapest_route(kept, planner, start)
  claim keeps_route(kept, planner.route_from(start))
  claim every leg in old kept { kept.has(leg) }

  if planner.route_from(start) is some(route) { kept.extend(route) }
}

pub spec fn keeps_route(kept: Set<Leg>, route: List<Leg>?) -> Bool {
  if route is some(legs) {
    every leg in legs { kept.has(leg) }
  } else {
    true
  }
}

// No route from `start` is cheaper than the best one that has only kept legs.
pub spec fn has_cheapest_route(kept: Set<Leg>, planner: Planner, start: Version) -> Bool {
  every other: List<Leg> {
    if is_route(other, planner.legs, start, planner.present) {
      any route: List<Leg> {
        is_route(route, planner.legs, start, planner.present)
          and cost(route) <= cost(other)
          and every leg in route { kept.has(leg) }
      }
    }
  }
}
