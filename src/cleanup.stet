// Decides which pieces can be deleted.
import ./pieces { Piece, PieceKey, key_of, legs_for }
import ./prices { Store, Version }
import ./registers { Positions }
import ./routes { Leg, Planner, cost, is_route }

// ## What has to be kept

// The route from `start` is one that cleanup has to keep for this store.
pub spec fn is_protected(positions: Positions, store: Store?, start: Version) -> Bool {
  start == 0
    or (store is some(name) and positions.get(name) is some(versions) and versions.has(start))
}

pub spec fn avoids(route: [Leg], doomed: Set<PieceKey>) -> Bool {
  every leg in route { not doomed.has(key_of(leg)) }
}

// A register at `start` loses nothing if these pieces are deleted. That has two parts:
// - The very route that's planned for it is left whole, and not just one that ties with it.
// - Whatever route it had, one that costs no more is left. The rules on what's saved need this, and
//   can't get it from the first, since a proof only knows about the planner's calls that return.
pub spec fn spares(
  doomed: Set<PieceKey>,
  legs: List<Leg>,
  start: Version,
  present: Version,
) -> Bool {
  (if Planner(legs, present).route_from(start) is some(route) { avoids(route, doomed) })
    and every was: List<Leg> {
      if is_route(was, legs, start, present) {
        any now: List<Leg> {
          is_route(now, legs, start, present) and cost(now) <= cost(was) and avoids(now, doomed)
        }
      }
    }
}

// ## Finding the rest

// Each store keeps its cheapest routes, from blank and from its acknowledged `positions`. Pieces
// that end after `recent` are kept too, for registers that are further on than they've said so far.
pub fn unneeded(
  retained: [Piece],
  positions: Positions,
  recent: Version,
  present: Version,
) -> Set<PieceKey> {
  claim every key in result { key.0 <= recent }
  claim every store: Store?, start: Version {
    if is_protected(positions, store, start) {
      spares(result, legs_for(retained, store), start, present)
    }
  }

  var doomed = Set.of(retained.map(piece => key_of(piece.leg)).filter(key => key.0 <= recent))
  spare_routes(edit doomed, retained, positions, none, present)
  if doomed.is_empty() { return doomed }

  // Any other store needs just the blank route, and has the same one as the chain.
  stores = Set.of(positions.keys()).union(pieces.stores_in(retained))
  for name in stores {
    invariant every key in doomed { key.0 <= recent }
    invariant every store: Store?, start: Version {
      is_done = if store is some(other) { stores.has(other) and not _rest.has(other) } else { true }
      if is_done and is_protected(positions, store, start) {
        spares(doomed, legs_for(retained, store), start, present)
      }
    }

    spare_routes(edit doomed, retained, positions, name, present)
  }

  prove every store: Store {
    stores.has(store) or legs_for(retained, store) == legs_for(retained, none)
  }

  doomed
}

fn spare_routes(
  edit doomed: Set<PieceKey>,
  retained: [Piece],
  positions: Positions,
  store: Store?,
  present: Version,
) {
  claim every key in doomed { (old doomed).has(key) }
  claim every start: Version {
    if is_protected(positions, store, start) {
      spares(doomed, legs_for(retained, store), start, present)
    }
  }

  if doomed.is_empty() { return }
  planner = Planner(legs_for(retained, store), present)
  starts = protected_starts(positions, store)
  for done, start in starts {
    invariant every key in doomed { (old doomed).has(key) }
    invariant every earlier in starts[..done] { spares(doomed, planner.legs, earlier, present) }

    if planner.route_from(start) is some(route) { spare(edit doomed, route) }
  }
}

fn spare(edit doomed: Set<PieceKey>, route: [Leg]) {
  claim every key in doomed { (old doomed).has(key) }
  claim avoids(route, doomed)

  for leg in route { doomed.swap_remove(key_of(leg)) }
}

fn protected_starts(positions: Positions, store: Store?) -> List<Version> {
  claim every start: Version { result.has(start) == is_protected(positions, store, start) }

  var starts: List<Version> = [0]
  if store is some(name) and positions.get(name) is some(versions) { starts += versions.keys() }
  starts
}
