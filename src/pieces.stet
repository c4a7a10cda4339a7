// A piece is all that differs between two versions. It holds one step for each store.
import ./diffs { Diff, Move, follow_with, records }
import ./history { price_at }
import ./prices { ChangeSet, Item, OwnKey, Store, Version }
import ./routes { Leg }
import ./step_text { ChainStep }
import ./steps { Exceptions, Overlay, Step, move_with }
import ./wire

pub data Piece {
  leg: Leg,            // Its bytes are those of the chain's step.
  level: Size,         // 0 unless it was merged, and then one more than its parts' level.
  diff: Frozen<Diff>,  // The chain's. It's shared with every connection that's sending it.

  // For just the stores whose step isn't the chain's.
  overlays: Frozen<Overlays> = Frozen.of(Map()),
  own_bytes: Size = 0,  // The size of all those stores' own lines.
}

// A piece's `to`, and then its `from`.
pub type PieceKey = (Version, Version)

pub fn key_of(leg: Leg) -> PieceKey { (leg.to, leg.from) }

pub type Overlays = Map<Store, Frozen<Overlay>>

pub type StoreExceptions = Map<Store, Exceptions>

pub fn Piece.new(
  from: Version,
  to: Version,
  take diff: Diff,
  level: Size = 0,
  exceptions: StoreExceptions = Map(),
) -> Piece {
  claim result.leg.from == from and result.leg.to == to and result.is_measured()
  claim identical(result.diff.value, old diff)
  claim every item: Item, store: Store {
    result.move(item, store) == move_given(old diff, exceptions, item, store)
  }

  chain = ChainStep(from, to, diff)
  overlays = overlays_for(chain, exceptions)
  own_bytes = overlays.values().sum(overlay => overlay.lines(diff).own_bytes())
  leg = Leg { from, to, bytes: chain.bytes() }
  Piece { leg, level, diff: Frozen.of(diff), overlays: Frozen.of(overlays), own_bytes }
}

fn overlays_for(chain: ChainStep, exceptions: StoreExceptions) -> Overlays {
  claim every store: Store {
    if result.get(store) is some(overlay) { overlay.is_measured(chain) }
  }

  claim every item: Item, store: Store {
    move_in(chain.diff, result, item, store) == move_given(chain.diff, exceptions, item, store)
  }

  var overlays = Overlays()
  for name, moves in exceptions {
    invariant every store: Store {
      if _rest.has(store) { not overlays.has(store) }
    }

    invariant every item: Item, store: Store {
      _rest.has(store)
        or move_in(chain.diff, overlays, item, store)
          == move_given(chain.diff, exceptions, item, store)
    }

    overlay = Overlay(chain, moves) else continue
    overlays[name] = Frozen.of(overlay)
  }

  overlays
}

pub fn add_exception(edit exceptions: StoreExceptions, key: OwnKey, move: Move?) {
  claim every chain: Diff, item: Item, store: Store {
    move_given(chain, exceptions, item, store)
      == if key == (item, store) { move } else { move_given(chain, old exceptions, item, store) }
  }

  (moved, name) = key
  exceptions.get_or_insert(name, Map())[moved] = move
}

fn Piece.overlay(self, store: Store?) -> read Frozen<Overlay>? { @overlays.get(try store) }

pub fn Piece.leg_for(self, store: Store?) -> Leg {
  Leg { ..@leg, bytes: @overlay(store)?.bytes else @leg.bytes }
}

pub fn legs_for(pieces: [Piece], store: Store?) -> List<Leg> {
  pieces.map(piece => piece.leg_for(store))
}

pub fn Piece.step_for(self, store: Store?) -> Step {
  Step { leg: @leg_for(store), chain: @diff, overlay: @overlay(store) else Frozen.of(Overlay {}) }
}

pub spec fn Piece.move(self, item: Item, store: Store?) -> Move? {
  name = store else return @diff.get(item)
  move_in(@diff.value, @overlays.value, item, name)
}

spec fn move_in(chain: Diff, overlays: Overlays, item: Item, store: Store) -> Move? {
  overlay = overlays.get(store) else return chain.get(item)
  overlay.move(chain, item)
}

fn Piece.exceptions(self, store: Store?) -> Exceptions {
  claim every item: Item { move_with(@diff.value, result, item) == @move(item, store) }

  if @overlay(store) is some(overlay) { overlay.exceptions(@diff.value) } else { Map() }
}

// Returns the stores that have a step of their own in any of these.
pub fn stores_in(pieces: [Piece]) -> Set<Store> {
  claim every store: Store {
    result.has(store) or every piece in pieces { not piece.overlays.has(store) }
  }

  var stores = Set<Store>()
  for piece in pieces {
    for store, _ in piece.overlays.value { stores.add(store) }
  }

  stores
}

// ## What a piece means

pub spec fn move_given(
  chain: Diff,
  exceptions: StoreExceptions,
  item: Item,
  store: Store,
) -> Move? {
  if exceptions.get(store) is some(moves) and moves.get(item) is some(move) { return move }
  chain.get(item)
}

pub spec fn Piece.is_measured(self) -> Bool {
  every store: Store? { wire.is_measured(@step_for(store)) }
}

pub spec fn Piece.follows(self, history: [ChangeSet]) -> Bool {
  every item: Item, store: Store? {
    records(
      @move(item, store),
      price_at(history, @leg.from, item, store),
      price_at(history, @leg.to, item, store),
    )
  }
}

pub spec fn all_follow(pieces: [Piece], history: [ChangeSet]) -> Bool {
  every piece in pieces { piece.follows(history) }
}

// ## Merging

// Makes one piece that has the effect of several adjacent ones.
pub fn merge(parts: [Piece]) -> Piece {
  require parts.size > 0
  require every i in 1..parts.size { parts[i - 1].leg.to == parts[i].leg.from }

  claim result.leg.from == parts[0].leg.from and result.leg.to == parts[parts.size - 1].leg.to
  claim result.is_measured()
  claim every history: List<ChangeSet> {
    if all_follow(parts, history) { result.follows(history) }
  }

  diff = chain_net_moves(parts)
  exceptions = store_net_moves(parts)
  prove every item: Item, store: Store {
    move_given(diff, exceptions, item, store) == net_of(parts, item, store)
  } by {
    same_moves_have_same_net(parts, item, store)
  }

  merged =
    Piece(parts[0].leg.from, parts[parts.size - 1].leg.to, diff, parts[0].level + 1, exceptions)
  prove every history: List<ChangeSet>, item: Item, store: Store? {
    if all_follow(parts, history) {
      records(
        merged.move(item, store),
        price_at(history, merged.leg.from, item, store),
        price_at(history, merged.leg.to, item, store),
      )
    }
  } by {
    net_follows(parts, history, item, store)
  }

  merged
}

spec fn net_of(parts: [Piece], item: Item, store: Store?) -> Move? {
  last = parts.last() else return none
  earlier = net_of(parts[..parts.size - 1], item, store)
  if last.move(item, store) is some(move) { move.since(earlier) } else { earlier }
}

proof fn net_follows(parts: [Piece], history: [ChangeSet], item: Item, store: Store?) {
  require parts.size > 0 and all_follow(parts, history)
  require every i in 1..parts.size { parts[i - 1].leg.to == parts[i].leg.from }
  claim records(
    net_of(parts, item, store),
    price_at(history, parts[0].leg.from, item, store),
    price_at(history, parts[parts.size - 1].leg.to, item, store),
  )

  last = parts[parts.size - 1]
  prove records(
    last.move(item, store),
    price_at(history, last.leg.from, item, store),
    price_at(history, last.leg.to, item, store),
  )
  if parts.size > 1 { net_follows(parts[..parts.size - 1], history, item, store) }
}

proof fn same_moves_have_same_net(parts: [Piece], item: Item, store: Store) {
  claim if every part in parts { part.move(item, store) == part.move(item, none) } {
    net_of(parts, item, store) == net_of(parts, item, none)
  }

  if parts.size > 0 {
    same_moves_have_same_net(parts[..parts.size - 1], item, store)
  }
}

fn chain_net_moves(parts: [Piece]) -> Diff {
  claim every item: Item { result.get(item) == net_of(parts, item, none) }

  var diff = Diff()
  for done, part in parts {
    invariant every item: Item { diff.get(item) == net_of(parts[..done], item, none) }

    follow_with(edit diff, part.diff.value)
  }

  diff
}

// Covers each item whose move in a store isn't the chain's in some part.
fn store_net_moves(parts: [Piece]) -> StoreExceptions {
  claim every store: Store {
    if result.get(store) is some(moves) {
      are_net_moves(moves, parts, store) and covers(moves, parts, store)
    } else {
      every part in parts { not part.overlays.has(store) }
    }
  }

  var exceptions = StoreExceptions()
  for store in stores_in(parts) { exceptions[store] = net_moves(parts, store) }

  exceptions
}

spec fn are_net_moves(moves: Exceptions, parts: [Piece], store: Store?) -> Bool {
  every item: Item {
    if moves.get(item) is some(net) { net == net_of(parts, item, store) }
  }
}

spec fn covers(moves: Exceptions, parts: [Piece], store: Store?) -> Bool {
  every item: Item {
    moves.has(item) or every part in parts { part.move(item, store) == part.move(item, none) }
  }
}

fn net_moves(parts: [Piece], store: Store?) -> Exceptions {
  claim are_net_moves(result, parts, store) and covers(result, parts, store)

  by_part = parts.map(part => part.exceptions(store))
  var moves = Exceptions()
  for done, exceptions in by_part {
    invariant are_net_moves(moves, parts, store) and covers(moves, parts[..done], store)

    add_net_moves(edit moves, parts, by_part, exceptions.keys())
  }

  moves
}

// `by_part` has the store's exceptions in each of the parts.
spec fn are_exceptions(by_part: [Exceptions], parts: [Piece], store: Store?) -> Bool {
  by_part.size == parts.size and every i, part in parts {
    every item: Item {
      move_with(part.diff.value, by_part[i], item) == part.move(item, store)
    }
  }
}

fn add_net_moves(edit moves: Exceptions, parts: [Piece], by_part: [Exceptions], items: [Item]) {
  claim every store: Store? {
    if are_exceptions(by_part, parts, store) and are_net_moves(old moves, parts, store) {
      are_net_moves(moves, parts, store)
    }
  }

  claim every item: Item {
    if (old moves).has(item) or items.has(item) { moves.has(item) }
  }

  for item in items {
    if not moves.has(item) { moves[item] = net_move(parts, by_part, item) }
  }
}

fn net_move(parts: [Piece], by_part: [Exceptions], item: Item) -> Move? {
  claim every store: Store? {
    if are_exceptions(by_part, parts, store) { result == net_of(parts, item, store) }
  }

  var net: Move? = none
  for i, part in parts {
    if move_with(part.diff.value, by_part[i], item) is some(move) { net = move.since(net) }
  }

  net
}
