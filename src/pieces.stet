// A piece is all that differs between two versions. It holds one step for each store.
import ./history { price_at }
import ./own { OwnKey }
import ./prices { Cents, ChangeSet, Item, Store, Version }
import ./routes { Leg }
import ./steps { Exceptions, Overlay, Step }
import ./wire

// An item's price at each end of a piece, or none where it isn't on the list.
pub data Move { before: Cents?, after: Cents? }

// An item whose price is the same at both ends is left out.
pub type Diff = Map<Item, Move>

pub data Piece {
  leg: Leg,            // Its bytes are those of the chain's step.
  level: Size,         // 0 unless it was merged, and then one more than its parts' level.
  diff: Frozen<Diff>,  // The chain's. It's shared with every connection that's sending it.

  // For just the stores whose step isn't the chain's.
  overlays: Frozen<Overlays> = Frozen.of(Map()),
  own_bytes: Size = 0,  // The size of all those stores' own lines.
}

pub type Overlays = Map<Store, Frozen<Overlay>>

pub type StoreExceptions = Map<Store, Exceptions>

pub fn Piece.new(
  from: Version,
  to: Version,
  take diff: Diff,
  level: Size = 0,
  exceptions: StoreExceptions = Map(),
) -> Piece {
  claim result.leg.from == from and result.leg.to == to and result.is_measured()
  claim every store: Store?, item: Item {
    result.move(store, item) == move_given(old diff, exceptions, store, item)
  }

  chain_bytes = wire.measure_lines(diff)
  var overlays = Overlays(), own_bytes = 0
  for store, moves in exceptions {
    var overlay = Overlay(diff, moves)
    if overlay.is_empty() { continue }
    overlay.bytes = wire.measure(from, to, diff, chain_bytes, overlay)
    own_bytes += wire.measure_lines(overlay.own)
    overlays[store] = Frozen.of(overlay)
  }

  leg = Leg { from, to, bytes: wire.measure(from, to, diff, chain_bytes, Overlay {}) }
  Piece { leg, level, diff: Frozen.of(diff), overlays: Frozen.of(overlays), own_bytes }
}

pub fn exceptions_at(keys: [OwnKey], move_at: pure fn(OwnKey) -> Move) -> StoreExceptions {
  var exceptions = StoreExceptions()
  for key in keys {
    exceptions.get_or_insert(key.1, Map())[key.0] = move_at(key).since(none)
  }

  exceptions
}

fn Piece.overlay(self, store: Store?) -> read Frozen<Overlay>? { @overlays.get(try store) }

pub fn Piece.leg_for(self, store: Store?) -> Leg {
  Leg { ..@leg, bytes: @overlay(store)?.bytes else @leg.bytes }
}

pub fn Piece.step_for(self, store: Store?) -> Step {
  Step { leg: @leg_for(store), chain: @diff, overlay: @overlay(store) else Frozen.of(Overlay {}) }
}

pub fn Piece.move(self, store: Store?, item: Item) -> Move? {
  overlay = @overlay(store) else return @diff.get(item)
  overlay.move(@diff.value, item)
}

// Returns the stores that have a step of their own in any of these.
pub fn stores_in(pieces: [Piece]) -> Set<Store> {
  claim every store: Store {
    result.has(store) or every piece in pieces { piece.leg_for(store) == piece.leg_for(none) }
  }

  var stores = Set<Store>()
  for piece in pieces {
    for store, _ in piece.overlays.value { stores.add(store) }
  }

  stores
}

// ## What a piece means

// This is right for an item whose price went from `before` to `after`.
pub spec fn records(entry: Move?, before: Cents?, after: Cents?) -> Bool {
  if entry is some(move) { move.before == before and move.after == after } else { before == after }
}

pub spec fn move_given(
  chain: Diff,
  exceptions: StoreExceptions,
  store: Store?,
  item: Item,
) -> Move? {
  if store is some(name) and exceptions.get(name) is some(moves) and moves.get(item) is some(move) {
    move
  } else {
    chain.get(item)
  }
}

pub spec fn Piece.is_measured(self) -> Bool {
  every store: Store? { wire.is_measured(@step_for(store)) }
}

pub spec fn Piece.follows(self, history: [ChangeSet]) -> Bool {
  every store: Store?, item: Item {
    records(
      @move(store, item),
      price_at(history, @leg.from, store, item),
      price_at(history, @leg.to, store, item),
    )
  }
}

pub spec fn all_follow(pieces: [Piece], history: [ChangeSet]) -> Bool {
  every piece in pieces { piece.follows(history) }
}

// ## Merging

// Makes one piece that has the effect of several adjacent ones.
pub fn merge(parts: [Piece]) -> Piece {
  require parts.size > 0
  require every i in 1..parts.size { parts[i - 1].leg.to == parts[i].leg.from }

  claim result.leg.from == parts[0].leg.from and result.leg.to == parts[parts.size - 1].leg.to
  claim result.is_measured()
  claim every history: List<ChangeSet> {
    if all_follow(parts, history) { result.follows(history) }
  }

  var diff = Diff(), exceptions = StoreExceptions()
  for part in parts {
    follow_with(edit diff, part.diff.value)
    for store, overlay in part.overlays.value {
      edit moves = exceptions.get_or_insert(store, Map())
      add_net_moves(edit moves, parts, store, overlay.items(part.diff.value))
    }
  }

  Piece(parts[0].leg.from, parts[parts.size - 1].leg.to, diff, parts[0].level + 1, exceptions)
}

fn add_net_moves(edit moves: Exceptions, parts: [Piece], store: Store?, items: [Item]) {
  for item in items {
    if not moves.has(item) { moves[item] = net_move(parts, store, item) }
  }
}

fn net_move(parts: [Piece], store: Store?, item: Item) -> Move? {
  var net: Move? = none
  for part in parts {
    if part.move(store, item) is some(move) { net = move.since(net) }
  }

  net
}

fn follow_with(edit diff: Diff, later: Diff) {
  claim every item: Item {
    diff.get(item)
      == if later.get(item) is some(move) {
        move.since((old diff).get(item))
      } else {
        (old diff).get(item)
      }
  }

  for item, move in later {
    match move.since(diff.get(item)) {
      some(net) => diff[item] = net
      none => _ = diff.swap_remove(item)
    }
  }
}

// Returns the net effect of an earlier move, if there was one, and then this one. A price that ends
// where it began drops out, so a promotion that has come and gone costs nothing.
pub fn Move.since(self, earlier: Move?) -> Move? {
  before = (earlier else self).before
  if before == @after { none } else { Move { before, after: @after } }
}

// ## Snapshots

// Takes a price list back to how it was before `diff`.
pub fn undo(edit list: Map<Item, Cents>, diff: Diff) {
  claim every item: Item {
    list.get(item) == if diff.get(item) is some(move) { move.before } else { (old list).get(item) }
  }

  for item, move in diff {
    match move.before {
      some(cents) => list[item] = cents
      none => _ = list.swap_remove(item)
    }
  }
}

pub fn from_blank(list: Map<Item, Cents>) -> Diff {
  claim every item: Item { records(result.get(item), none, list.get(item)) }

  var diff = Diff()
  for item, cents in list { diff[item] = Move { before: none, after: cents } }

  diff
}
