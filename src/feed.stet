// The price feed's stored data, and every way in which it changes. A method that fails may have
// made some of its edits, so each runs on a draft that the store then discards.
import sha256
import server/store as tables
import ./building
import ./chain_prices
import ./cleanup { is_protected }
import ./diffs { Diff, Move, own_move, price_after, price_before, records }
import ./history {
  chain_price_after, chain_price_at, is_inside_promotion, own_price_at, price_at, published_before,
}
import ./own_prices { OwnPrices }
import ./pieces { Piece, PieceKey, key_of }
import ./price_book { Limits, PriceBook }
import ./prices { Cents, Change, ChangeSet, Digest, Item, OwnKey, Store, Version }
import ./publications { Packed, Publication }
import ./reading { Held }
import ./refusal { Refusal }
import ./registers { Positions }
import ./routes { Leg, Planner }
import ./stamps { Checksum, Offsets, Stamp }
import ./steps { Step }
import ./wire

pub type Feed {
  pub readonly latest: Version = 0,   // The number of the last change set.
  pub readonly present: Version = 0,  // The newest version that registers can reach.
  latest_digest: Digest? = none,
  pub readonly book: PriceBook = PriceBook(),
  pieces: tables.Table<PieceKey, Piece> = tables.Table(),
  pub readonly last_snapshot: Version = 0,
  previous_snapshot: Version = 0,  // Cleanup spares every piece that ends after this.

  // Who began the open promotion. Earlier releases didn't save this, so one may have no owner yet.
  pub readonly promotion_owner: Text? = none,

  // For the present, and each version that a piece starts from. Earlier releases didn't save these.
  checksums: tables.Table<Version, Checksum> = tables.Table(),

  // For those of the same versions at which some store's list isn't the chain's.
  offsets: tables.Table<Version, Frozen<Offsets>> = tables.Table(),

  // Has one row, for the present, unless that's 0 or an earlier release published it.
  undoable: tables.Table<Version, Packed> = tables.Table(),
}

// The book's tables were once the feed's own fields, and keep those saved names.
pub Feed is tables.Tables { book as tables.flat }

// ## What always holds
// A new feed has these properties, and each public method that edits one claims to keep them.

// Each piece is under its own key and has its true size, and none goes past the present.
pub spec fn Feed.is_well_formed(self) -> Bool {
  @previous_snapshot <= @last_snapshot <= @present <= @latest and every key: PieceKey {
    if @pieces.row(key) is some(piece) {
      key == key_of(piece.leg) and piece.leg.to <= @present and piece.is_measured()
    }
  }
}

// All that's stored is right, if `history` begins with the sets that have been appended. No piece
// ends inside a promotion.
pub spec fn Feed.follows(self, history: [ChangeSet]) -> Bool {
  @is_well_formed()
    and @remembers(history.get(@latest - 1))
    and not is_inside_promotion(history, @present)
    and @present == published_before(history, @latest + 1)
    and @book.follows(history, @present, @latest)
    and (if @undoable.row(@present) is some(last) {
      last.follows(history, published_before(history, @present), @present)
    })
    and every key: PieceKey {
      if @pieces.row(key) is some(piece) {
        piece.follows(history) and not is_inside_promotion(history, piece.leg.to)
      }
    }
}

// True if this is the latest set, as far as its digest can tell.
pub spec fn Feed.remembers(self, set: ChangeSet?) -> Bool {
  latest = set else return @latest == 0 and @latest_digest is none
  latest.number == @latest and @latest_digest == sha256.sha256_of(latest.spelling())
}

pub spec fn Feed.has_undo(self) -> Bool { @undoable.row(@present) is not none }

// It follows the same sets that `earlier` did, and perhaps one more, whose digest it has saved.
pub spec fn Feed.stays_true(self, earlier: Feed) -> Bool {
  if @latest == earlier.latest {
    every history: List<ChangeSet> {
      if earlier.follows(history) { @follows(history) }
    }
  } else {
    any set: ChangeSet { @adds(set, earlier) }
  }
}

pub spec fn Feed.adds(self, set: ChangeSet, earlier: Feed) -> Bool {
  @remembers(set) and every history: List<ChangeSet> {
    if earlier.follows(history) and history.get(earlier.latest) == set { @follows(history) }
  }
}

// The pieces that end after the previous snapshot lead from a blank register to the present.
pub spec fn Feed.is_connected(self) -> Bool {
  @is_well_formed() and @goes_on_from(0) and every key: PieceKey {
    if @pieces.row(key) is not none and key.0 > @previous_snapshot { @goes_on_from(key.0) }
  }
}

spec fn Feed.goes_on_from(self, version: Version) -> Bool {
  version == @present or any key: PieceKey {
    @pieces.row(key) is not none and key.1 == version and key.0 > @previous_snapshot
  }
}

// Each step is a retained piece, and either starts where the register is or is a snapshot.
pub spec fn Feed.offers(self, store: Store?, route: [Leg], start: Version, end: Version) -> Bool {
  routes.reached(start, route, route.size) == end and every i, leg in route {
    @retains(store, leg) and (leg.from == 0 or leg.from == routes.reached(start, route, i))
  }
}

// A register at `start` can get as far as it could in `earlier`, for no more bytes.
pub spec fn Feed.costs_no_more_than(self, earlier: Feed, store: Store?, start: Version) -> Bool {
  every was: List<Leg> {
    if earlier.offers(store, was, start, earlier.present) {
      any now: List<Leg> {
        @offers(store, now, start, earlier.present) and routes.cost(now) <= routes.cost(was)
      }
    }
  }
}

// A version's saved checksums never change, and are only dropped once no route can start from it.
pub spec fn Feed.keeps_checksums(self, earlier: Feed) -> Bool {
  every version: Version {
    if version <= earlier.present and earlier.checksums.row(version) is some(was) {
      if @checksums.row(version) is some(now) {
        now == was and identical(@offsets.row(version), earlier.offsets.row(version))
      } else {
        version != @present and every key: PieceKey {
          if @pieces.row(key) is some(piece) and key == key_of(piece.leg) {
            piece.leg.from != version
          }
        }
      }
    }
  }
}

pub fn Feed.new() -> Feed {
  claim result.is_connected()
  claim every history: List<ChangeSet> { result.follows(history) }

  Feed {}
}

// ## Appending

// An exact repeat of the last set does nothing, so head office can safely retry after a lost reply.
// `stores` are the names that have a token.
pub fn Feed.append(
  edit self,
  set: ChangeSet,
  sender: Str,
  stores: Set<Store> = Set(),
  limits: Limits = Limits {},
) {
  spec is_next = set.number == old @latest + 1
  spec is_outsider = old @promotion_owner is some(owner) and owner != sender
  spec interrupts = is_outsider or (set.kind is :alone | :undo and old @present < old @latest)
  spec names_stranger = any change in set.changes {
    change.store is some(name)
      and not stores.has(name)
      and (change.price is not none or not own_prices.lists(old @book.own, name))
  }

  spec has_nothing_to_undo = set.kind is :undo and not (old self).has_undo()
  spec has_nothing_to_finish = set.kind is :last and old @present == old @latest
  spec is_missing = names_stranger or has_nothing_to_undo or has_nothing_to_finish

  // Sets are accepted only in order. The next one fails only if it interrupts a promotion, if it
  // gives a price to a name that has no token or drops one for a name that has no prices either, if
  // it has nothing to undo or to finish, or for lack of room, which never stops an undo.
  claim if succeeds {
    @latest == set.number and (is_next or identical(self, old self))
  }

  claim if is_next and (interrupts or is_missing) { fails }
  claim if is_next and fails {
    interrupts
      or is_missing
      or (set.kind is not :undo
        and (@book.chain.size() > limits.items or @book.own.size() > limits.store_prices))
  }

  // No line of a new set is confirmed for a store that doesn't exist, whatever the line does.
  claim every history: List<ChangeSet> {
    if is_next and succeeds and (old self).follows(history) {
      every change in set.changes {
        if change.store is some(name) {
          stores.has(name)
            or any item: Item { own_price_at(history, old @latest, (item, name)) is not none }
        }
      }
    }
  }

  // A promotion belongs to its first set's sender until it's finished, and nothing that another
  // sends meanwhile has any effect.
  claim if is_next and succeeds {
    if set.kind is :linked { @promotion_owner == sender } else { @promotion_owner is none }
  }

  claim if is_outsider { identical(self, old self) }

  // Head office is never told that a set was saved when a different one was.
  claim if succeeds { @remembers(set) }
  claim every history: List<ChangeSet> {
    if succeeds and not is_next and (old self).follows(history) {
      history.get(set.number - 1) is some(saved)
        and (saved == set or prices.is_sha256_collision(saved.spelling(), set.spelling()))
    }
  } by {
    prices.sets_are_spelled_differently(history.get(set.number - 1) else set, set)
  }

  claim if (old self).remembers(set) { succeeds and identical(self, old self) }

  // A promotion's last set is only published in one step with the sets before it, which no other
  // name owns.
  claim every history: List<ChangeSet> {
    if is_next and succeeds and set.kind is :last and (old self).follows(history) {
      is_inside_promotion(history, set.number - 1)
        and old @present == published_before(history, set.number)
        and not is_outsider
    }
  }

  // A set is published at once, unless it's linked to the next.
  claim if is_next and succeeds {
    @present == if set.kind is :linked { old @present } else { set.number }
  }

  claim if succeeds and (@present != old @present or (old self).has_undo()) { @has_undo() }

  claim every store: Store?, start: Version { @costs_no_more_than(old self, store, start) }
  claim if succeeds and (old self).is_connected() { @is_connected() }
  claim every history: List<ChangeSet> {
    if succeeds and (old self).follows(history) and history.get(set.number - 1) == set {
      @follows(history)
    }
  }

  claim if succeeds and is_next { @adds(set, old self) }

  digest = set.digest()
  if set.number == @latest and @latest_digest == digest { return }
  if set.number <= @latest { fail Refusal.conflict }
  if set.number - 1 > @latest { fail Refusal.gap }
  if set.kind is :alone | :undo and @present < @latest { fail Refusal.open }
  if @promotion_owner is some(owner) and owner != sender { fail Refusal.open }
  if set.kind is :last and @present == @latest { fail Refusal.missing }
  if set.changes.any(change => @is_for_unknown_store(change, stores)) { fail Refusal.missing }

  if set.kind is :undo {
    if not @undoable.has(@present) { fail Refusal.missing }
  } else {
    @book.apply(set.changes)
    if @book.exceeds(limits) { fail Refusal.full }
  }

  @latest = set.number
  @latest_digest = digest
  @promotion_owner = if set.kind is :linked { sender } else { none }
  if set.kind is :linked { return }

  @save_checksum()
  publication = if set.kind is :undo {
    @book.take_back(@last_publication())
  } else {
    @book.take_unpublished()
  }

  @publish(publication)
}

// A store that has lost its token can still have its prices dropped.
fn Feed.is_for_unknown_store(self, change: Change, stores: Set<Store>) -> Bool {
  name = change.store else return false
  not stores.has(name)
    and (change.price is not none or not own_prices.has_prices_in(@book.own, name))
}

fn Feed.last_publication(self) -> Publication {
  (@undoable.get(@present) else panic("there's a set to undo")).unpack()
}

// Linked sets become one piece, so there's no version inside a promotion for a step to stop at.
fn Feed.publish(edit self, publication: Publication) {
  piece = building.piece_for(@book, publication, @present, @latest)
  @checksums.put(@latest, stamps.checksum_after(@checksum(), piece.diff.value))
  @save_offsets(piece)
  @undoable.remove(@present)
  @undoable.put(@latest, Packed(publication))
  @retain(piece)
  @present = @latest
}

fn Feed.save_offsets(edit self, piece: Piece) {
  earlier: Offsets = if @offsets.get(piece.leg.from) is some(saved) { saved.value } else { Map() }
  offsets = stamps.offsets_after(earlier, piece)
  if not offsets.is_empty() { @offsets.put(piece.leg.to, Frozen.of(offsets)) }
}

// A piece is never replaced, since some register's cheapest route may go through it.
fn Feed.retain(edit self, take piece: Piece) {
  if not @pieces.has(key_of(piece.leg)) { @pieces.put(key_of(piece.leg), piece) }
}

// ## Building pieces

// The legs have to be those of adjacent retained pieces.
pub fn Feed.merge(edit self, run: [Leg]) {
  claim every store: Store?, start: Version { @costs_no_more_than(old self, store, start) }
  claim if (old self).is_connected() { @is_connected() }
  claim every history: List<ChangeSet> {
    if (old self).follows(history) { @follows(history) }
  }

  @retain(pieces.merge(@pieces_for(run)))
}

pub fn Feed.take_snapshot(edit self) {
  claim every store: Store?, start: Version { @costs_no_more_than(old self, store, start) }
  claim if (old self).is_connected() { @is_connected() }
  claim every history: List<ChangeSet> {
    if (old self).follows(history) { @follows(history) }
  }

  if @present == @last_snapshot { return }
  @retain(building.snapshot(@book, @present))
  @previous_snapshot = @last_snapshot
  @last_snapshot = @present
}

// ## Routing

pub fn Feed.retained(self) -> List<Piece> { @pieces.all().values() }

pub fn Feed.legs(self, store: Store?) -> List<Leg> {
  claim if @is_well_formed() {
    every leg: Leg { result.has(leg) == @retains(store, leg) }
  }

  pieces.legs_for(@retained(), store)
}

pub spec fn Feed.retains(self, store: Store?, leg: Leg) -> Bool {
  @pieces.row(key_of(leg)) is some(piece) and piece.leg_for(store) == leg
}

pub spec fn Feed.has_all(self, store: Store?, route: [Step]) -> Bool {
  every step in route {
    @pieces.row(key_of(step.leg)) is some(piece) and identical(piece.step_for(store), step)
  }
}

fn Feed.pieces_for(self, legs: [Leg]) -> List<Piece> {
  claim result.size == legs.size
  claim every store: Store? {
    if every leg in legs { @retains(store, leg) } {
      result.map(piece => piece.leg_for(store)) == legs
    }
  }

  claim every i, piece in result { identical(@pieces.row(key_of(legs[i])), some(piece)) }

  legs.map(leg => @pieces.get(key_of(leg)) else panic("a leg comes from a retained piece"))
}

// Returns the steps that bring a register at `start` to the present in the fewest bytes.
pub fn Feed.route_from(self, store: Store?, start: Version) -> List<Step> {
  claim fails == (start > @present)

  // The register ends with the prices that all the changes, applied in order, would give.
  claim every history: List<ChangeSet>, item: Item {
    if succeeds and @follows(history) {
      steps.price_after_steps(price_at(history, start, item, store), result, item)
        == price_at(history, @present, item, store)
    }
  } by {
    steps.every_route_agrees(result, history, start, @present, item, store)
  }

  // That's so of the text too, when it's read as README.md says.
  claim every history: List<ChangeSet>, item: Item {
    if succeeds and @follows(history) {
      held = Held { version: start, price: price_at(history, start, item, store) }
      reading.after_text(held, wire.text_of_steps(result), item.bytes)
        == Held { version: @present, price: price_at(history, @present, item, store) }
    }
  } by {
    steps.every_route_agrees(result, history, start, @present, item, store)
    reading.steps_read_back(
      result,
      start,
      @present,
      price_at(history, start, item, store),
      item,
      [],
    )
  }

  // Each step has just the items that differ for this store, and none leaves it with just a part
  // of a promotion.
  claim every history: List<ChangeSet> {
    if succeeds and @follows(history) {
      every step in result {
        step.follows(history, store) and not is_inside_promotion(history, step.leg.to)
      }
    }
  }

  // It's a route through the retained pieces, and no other takes fewer bytes.
  claim if succeeds and @is_well_formed() {
    routes.is_route(result.map(step => step.leg), @legs(store), start, @present)
  }

  claim every other: List<Leg> {
    if succeeds and @is_well_formed() and routes.is_route(other, @legs(store), start, @present) {
      routes.cost(result.map(step => step.leg)) <= routes.cost(other)
    }
  }

  // Those bytes are the ones in its text.
  claim if succeeds and @is_well_formed() { wire.are_measured(result) }
  claim every other: List<Step> {
    if succeeds
        and @is_well_formed()
        and @has_all(store, other)
        and steps.leads(other, start, @present) {
      wire.text_of_steps(result).size <= wire.text_of_steps(other).size
    }
  } by {
    prove routes.is_route(other.map(step => step.leg), @legs(store), start, @present)
    wire.cost_is_size(result)
    wire.cost_is_size(other)
  }

  if start > @present { fail Refusal.ahead }
  if start == @present { return [] }  // Most calls end here, without the cost of a plan.

  route = @pieces_for(@plan(store, start) else panic("the feed is connected"))
    .map(piece => piece.step_for(store))
  prove if @is_well_formed() { steps.leads(route, start, @present) }
  prove every history: List<ChangeSet> {
    if @follows(history) {
      every step in route { step.follows(history, store) }
    }
  }

  route
}

fn Feed.plan(self, store: Store?, start: Version) -> List<Leg>? {
  // Every register has a route, whether or not it has ever acknowledged anything.
  claim if @is_connected() and start <= @present { result is not none }

  legs = @legs(store)
  prove every key: PieceKey {
    if @is_well_formed() and @pieces.row(key) is some(piece) { legs.has(piece.leg_for(store)) }
  }

  prove if @is_connected() { routes.are_connected(legs, @present, @previous_snapshot) }
  Planner(legs, @present).route_from(start)
}

// ## Stamps

// The chain's present checksum has to be worked out from the whole list, until it has been saved.
fn Feed.checksum(self) -> Checksum {
  @checksums.get(@present)
    else stamps.checksum_after(stamps.blank, chain_prices.present_list(@book.chain))
}

pub fn Feed.save_checksum(edit self) {
  claim every store: Store?, start: Version { @costs_no_more_than(old self, store, start) }
  claim if (old self).is_connected() { @is_connected() }
  claim every history: List<ChangeSet> {
    if (old self).follows(history) { @follows(history) }
  }

  if not @checksums.has(@present) { @checksums.put(@present, @checksum()) }
}

pub fn Feed.stamp(self, store: Store?) -> Stamp { @stamp_with(@checksum(), store, @present) }

fn Feed.stamp_at(self, store: Store?, version: Version) -> Stamp? {
  if version == @present { return @stamp(store) }
  @stamp_with(try @checksums.get(version), store, version)
}

fn Feed.stamp_with(self, chain: Checksum, store: Store?, version: Version) -> Stamp {
  stamps.stamp_of(version, stamps.with_offset(chain, @offset(store, version) else stamps.blank))
}

fn Feed.offset(self, store: Store?, version: Version) -> Checksum? {
  offsets = try @offsets.get(version)
  offsets.get(try store)
}

pub fn Feed.route_from_stamp(self, store: Store?, start: Version, stamp: Stamp) -> List<Step> {
  claim fails == (start > @present)

  // All that's claimed of `route_from` holds of this route too.
  claim if succeeds {
    identical(result, @route_from(store, if @stamp_at(store, start) == stamp { start } else { 0 }))
  }

  // A register whose stamp isn't recognized ends with the right prices, whatever it had before.
  claim every history: List<ChangeSet>, item: Item, price: Cents? {
    if succeeds
        and @follows(history)
        and (price == price_at(history, start, item, store)
          or (start > 0 and @stamp_at(store, start) != stamp)) {
      reading.after_text(Held { version: start, price }, wire.text_of_steps(result), item.bytes)
        == Held { version: @present, price: price_at(history, @present, item, store) }
    }
  } by {
    // Its route begins with a snapshot, which wipes out any wrong price.
    if price != price_at(history, start, item, store) {
      steps.a_snapshot_replaces_all(result, price, item)
    }

    reading.steps_read_back(result, start, @present, price, item, [])
  }

  if start > @present { fail Refusal.ahead }
  @route_from(store, if @stamp_at(store, start) == stamp { start } else { 0 })
}

// From a version that no piece starts at, the route is a blank register's whatever the stamp.
fn Feed.drop_unneeded_checksums(edit self) {
  starts = Set.of(@legs(none).map(leg => leg.from))
  for version in @checksums.all().keys() {
    if version != @present and not starts.has(version) {
      @checksums.remove(version)
      @offsets.remove(version)
    }
  }
}

// ## Cleaning up

fn Feed.unneeded(self, positions: Positions) -> Set<PieceKey> {
  cleanup.unneeded(@retained(), positions, @previous_snapshot, @present)
}

pub fn Feed.is_cleanup_due(self, positions: Positions) -> Bool {
  not @unneeded(positions).is_empty()
}

pub fn Feed.clean_up(edit self, positions: Positions) {
  claim if (old self).is_well_formed() { @keeps_checksums(old self) }
  claim if (old self).is_connected() { @is_connected() }
  claim every history: List<ChangeSet> {
    if (old self).follows(history) { @follows(history) }
  }

  // Each store's cheapest route is left whole, for a blank register and for each of its
  // acknowledged positions.
  claim every store: Store?, start: Version {
    if (old self).is_well_formed()
        and is_protected(positions, store, start)
        and (old self).plan(store, start) is some(route) {
      every leg in route { @retains(store, leg) }
    }
  }

  claim every store: Store?, start: Version {
    if (old self).is_well_formed() and is_protected(positions, store, start) {
      @costs_no_more_than(old self, store, start)
    }
  }

  doomed = @unneeded(positions)
  prove every store: Store?, start: Version, route: List<Leg> {
    if @is_well_formed() {
      @offers(store, route, start, @present)
        == routes.is_route(route, @legs(store), start, @present)
    }
  }

  @delete(doomed)
}

fn Feed.delete(edit self, doomed: Set<PieceKey>) {
  claim if (old self).is_well_formed() { @keeps_checksums(old self) }
  claim every key: PieceKey {
    identical(@pieces.row(key), if doomed.has(key) { none } else { (old @pieces).row(key) })
  }

  claim every store: Store?, start: Version, route: List<Leg> {
    if (old self).offers(store, route, start, @present) and cleanup.avoids(route, doomed) {
      @offers(store, route, start, @present)
    }
  }

  for key in doomed { @pieces.remove(key) }

  @drop_unneeded_checksums()
}
