// The price feed's stored data, and every way in which it changes. A method that fails may have
// made some of its edits, so each runs on a draft that the store then discards.
import server/store
import ./cleanup
import ./pieces { Diff, Move, Piece }
import ./prices { Cents, Change, ChangeSet, Digest, Item, Version }
import ./refusal { Refusal }
import ./routes { Leg, Planner }

pub const max_items = 250_000

// A piece's `to`, and then its `from`.
type PieceKey = (Version, Version)

fn key_of(leg: Leg) -> PieceKey { (leg.to, leg.from) }

pub type Feed {
  pub readonly latest: Version = 0,   // The number of the last change set.
  pub readonly present: Version = 0,  // The newest version that registers can reach.
  latest_digest: Digest? = none,
  prices: store.Table<Item, Cents> = store.Table(),      // The price list at `latest`.
  unpublished: store.Table<Item, Move> = store.Table(),  // From `present` to `latest`.
  pieces: store.Table<PieceKey, Piece> = store.Table(),
  pub readonly last_snapshot: Version = 0,
  previous_snapshot: Version = 0,
}

pub Feed is store.Tables

pub fn Feed.new() -> Feed { Feed {} }

// ## Appending

// An exact repeat of the last set does nothing, so head office can safely retry after a lost reply.
pub fn Feed.append(edit self, set: ChangeSet, item_quota: Int = max_items) {
  digest = set.digest()
  if set.number == @latest and @latest_digest == digest { return }
  if set.number <= @latest { fail Refusal.conflict }
  if set.number - 1 > @latest { fail Refusal.gap }

  for change in set.changes { @apply(change) }

  if @prices.size() > item_quota { fail Refusal.full }
  @latest = set.number
  @latest_digest = digest
  if not set.is_linked { @publish() }
}

fn Feed.apply(edit self, change: Change) {
  move = Move { before: @prices.get(change.item), after: change.price }
  match move.since(@unpublished.get(change.item)) {
    some(net) => @unpublished.put(change.item, net)
    none => @unpublished.remove(change.item)
  }

  match change.price {
    some(cents) => @prices.put(change.item, cents)
    none => @prices.remove(change.item)
  }
}

// Linked sets become one piece, so there's no version inside a promotion for a step to stop at.
fn Feed.publish(edit self) {
  @retain(Piece(@present, @latest, @unpublished.all().to_map()))
  @unpublished.clear()
  @present = @latest
}

fn Feed.retain(edit self, take piece: Piece) { @pieces.put(key_of(piece.leg), piece) }

// ## Building pieces

// The legs have to be those of adjacent retained pieces.
pub fn Feed.merge(edit self, run: [Leg]) { @retain(pieces.merge(run.map(leg => @piece(leg)))) }

pub fn Feed.take_snapshot(edit self) {
  if @present == @last_snapshot { return }
  @retain(Piece(0, @present, @published_prices()))
  @previous_snapshot = @last_snapshot
  @last_snapshot = @present
}

// Returns the price list at `present`, which has no part of a promotion that's still open.
fn Feed.published_prices(self) -> Diff {
  var diff = Diff()
  for (item, cents) in @prices.all().to_list() { diff[item] = Move { before: none, after: cents } }

  for (item, move) in @unpublished.all().to_list() {
    if move.before is none {
      _ = diff.swap_remove(item)
    } else {
      diff[item] = Move { before: none, after: move.before }
    }
  }

  diff
}

// ## Routing

pub fn Feed.retained(self) -> List<Piece> { @pieces.all().values() }

pub fn Feed.legs(self) -> List<Leg> { @retained().map(piece => piece.leg) }

fn Feed.piece(self, leg: Leg) -> Piece {
  @pieces.get(key_of(leg)) else panic("a leg comes from a retained piece")
}

// Returns the steps that bring a register at `start` to the present in the fewest bytes.
pub fn Feed.route_from(self, start: Version) -> List<Piece> {
  if start > @present { fail Refusal.ahead }
  if start == @present { return [] }  // Most calls end here, without the cost of a plan.

  route = Planner(@legs(), @present).route_from(start)
    else panic("a snapshot always leads to the present")
  route.map(leg => @piece(leg))
}

// ## Cleaning up

// Returns the pieces that can be deleted, given the versions that registers have acknowledged.
pub fn Feed.unneeded(self, positions: [Version]) -> List<Leg> {
  planner = Planner(@legs(), @present)
  needed = cleanup.needed(planner, positions, recent: @previous_snapshot)
  planner.legs.filter(leg => not needed.has(leg))
}

pub fn Feed.clean_up(edit self, positions: [Version]) {
  for leg in @unneeded(positions) { @pieces.remove(key_of(leg)) }
}
