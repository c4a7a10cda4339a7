import bytes { Bytes }
import random { Rng }
import ./prices { Cents }

fn priced(item: Item, cents: Cents) -> Change { Change { item, price: cents } }

fn removed(item: Item) -> Change { Change { item, price: none } }

fn priced_in(name: prices.Word, item: Item, price: Cents?) -> Change {
  Change { item, price, store: name }
}

const with_tokens: Set<Store> = Set.of(["leeds", "york"])

fn Feed.add(
  edit self,
  changes: List<Change>,
  kind: prices.SetKind = :alone,
  limits: Limits = Limits {},
) {
  @append(ChangeSet { number: @latest + 1, changes, kind }, "pricing", with_tokens, limits)
}

// Returns all that a register at this version would be sent.
fn Feed.text_from(self, start: Version, store: Store? = none) -> Text {
  @route_from(store, start).flat_map(step => wire.Chunks(step).list()).join("")
}

// ## Appending

test "changes apply in order, even within a set" {
  var feed = Feed()
  feed.add([priced("milk", 1), priced("eggs", 2), priced("milk", 3)])
  feed.add([removed("eggs"), removed("never-sold")])
  expect feed.book.chain.prices.all().to_list() == [("milk", 3)]
}

test "only the next number is accepted" {
  var feed = Feed()
  feed.add([priced("milk", 1)])
  expect feed.append(ChangeSet { number: each(0, 1), changes: [] }, "pricing") fails :conflict
  expect feed.append(
    ChangeSet { number: each(3, Int.max_value()), changes: [] },
    "pricing",
  ) fails :gap
}

test "the last set can be repeated, but only exactly" {
  var feed = Feed()
  set = ChangeSet { number: 1, changes: [priced("milk", 0)] }
  feed.append(set, "pricing")
  feed.append(set, "pricing")
  expect feed.latest == 1 and feed.text_from(0) == "SNAPSHOT 1 1\nmilk 0\n"

  expect feed.append(ChangeSet { ..set, kind: :linked }, "pricing") fails :conflict
  other = each(priced("milk", 1), priced("eggs", 0), removed("milk"))
  expect feed.append(ChangeSet { ..set, changes: [other] }, "pricing") fails :conflict
}

test "the quota counts the items that are left at the end of a set" {
  var feed = Feed()
  feed.add([priced("milk", 1)])
  feed.append(
    ChangeSet { number: 2, changes: [priced("eggs", 2), removed("milk")] },
    "pricing",
    limits: Limits { items: 1 },
  )
  expect feed.append(
    ChangeSet { number: 3, changes: [priced("tea", 3)] },
    "pricing",
    limits: Limits { items: 1 },
  ) fails :full
}

test "store prices have a limit of their own, which counts those left at the end of a set" {
  limits = Limits { items: 1, store_prices: 2 }
  var feed = Feed()
  feed.add(
    [priced("milk", 1), priced_in("leeds", "milk", 1), priced_in("york", "tea", 2)],
    limits: limits,
  )
  feed.add([priced_in("york", "eggs", 3), removed("milk")], limits: limits)
  expect feed.add([priced_in("leeds", "tea", 4)], each(:alone, :linked), limits) fails :full
}

test "an open promotion is judged before a missing store, and that before the limits" {
  misspelled = [priced("milk", 1), priced_in("leed", "milk", 1), priced_in("leed", "milk", none)]
  var feed = Feed()
  feed.add([priced_in("leeds", "milk", none)], kind: :linked)
  expect feed.append(ChangeSet { number: 1, changes: misspelled }, "pricing") fails :conflict
  expect feed.append(ChangeSet { number: 3, changes: misspelled }, "pricing") fails :gap
  expect feed.add(misspelled) fails :open
  expect feed.add(misspelled, :last, Limits { items: 0 }) fails :missing
}

test "a name with no token has no prices to drop once an open promotion has taken the last" {
  var feed = Feed()
  feed.add([priced_in("leeds", "milk", 1)])
  drop = priced_in("leeds", "milk", none)
  last_one = each(drop, removed("milk"))
  feed.append(ChangeSet { number: 2, changes: [last_one, drop], kind: :linked }, "pricing")
  expect feed.append(
    ChangeSet { number: 3, changes: [drop], kind: :last },
    "pricing",
  ) fails :missing
}

// ## Routing

test "each set is a step, which leaves out what it didn't really change" {
  var feed = Feed()
  expect feed.text_from(0) == ""

  feed.add([priced("eggs", 2), priced("milk", 1)])
  feed.add([priced("eggs", 2), removed("milk"), priced("tea", 3), removed("tea")])
  expect feed.text_from(0) == "SNAPSHOT 1 2\neggs 2\nmilk 1\nCHANGES 1 2 1\nmilk -\n"
  expect feed.text_from(1) == "CHANGES 1 2 1\nmilk -\n"
  expect feed.text_from(2) == ""
  expect feed.text_from(3) fails :ahead
}

test "a store's step has just what differs in its own list" {
  var feed = Feed()
  feed.add([priced("dip", 1), priced("milk", 2), priced_in("leeds", "dip", 1)])
  feed.add([priced("dip", 3), priced_in("york", "milk", 2), priced_in("york", "tea", 4)])
  expect feed.text_from(0, "leeds") == "SNAPSHOT 1 2\ndip 1\nmilk 2\nCHANGES 1 2 0\n"
  expect feed.text_from(1, "york") == "CHANGES 1 2 2\ndip 3\ntea 4\n"

  feed.add([priced_in("leeds", "dip", none), priced_in("york", "milk", none), removed("tea")])
  expect feed.text_from(2, "leeds") == "CHANGES 2 3 1\ndip 3\n"
  expect feed.text_from(2, "york") == "CHANGES 2 3 1\ntea -\n"
  expect feed.text_from(2) == "CHANGES 2 3 0\n"
}

// ## Promotions

test "linked sets are held back, and then published as one step" {
  var feed = Feed()
  feed.add([priced("chips", 200), priced("dip", 150), priced("tea", 90)])
  feed.add([priced("chips", 250), priced("tea", 1)], kind: :linked)
  feed.add([priced("tea", 90)], kind: :linked)
  expect feed.text_from(1) == ""
  expect feed.text_from(2) fails :ahead

  // An ordinary set mustn't publish the half that has arrived.
  expect feed.add([priced("milk", 1)]) fails :open

  feed.add([priced("dip", 0)], kind: :last)
  expect feed.text_from(1) == "CHANGES 1 4 2\nchips 250\ndip 0\n"

  // No register was ever given this version, so one that claims it starts over.
  expect feed.text_from(2) == feed.text_from(0)
}

test "a promotion that was saved with no owner goes to whoever adds its next set" {
  var feed = Feed()
  first = ChangeSet { number: 1, changes: [], kind: :linked }
  feed.append(first, "pricing")
  feed.promotion_owner = none

  // Neither a repeat nor a refused set takes it.
  feed.append(first, "pricing")
  expect feed.add([]) fails :open
  feed.append(ChangeSet { ..first, number: 2 }, "marketing")
  expect feed.add([], kind: :last) fails :open
}

// ## Undoing

fn Feed.undo(edit self) { @add([], kind: :undo) }

test "an undo puts back the prices from before the latest set, and can be undone itself" {
  var feed = Feed()
  expect feed.undo() fails :missing
  feed.add([priced("milk", 1), priced("tea", 2)])
  feed.add([priced("eggs", 3), priced("milk", 4), priced("milk", 5), removed("tea")])
  feed.undo()
  expect feed.text_from(2) == "CHANGES 2 3 3\neggs -\nmilk 1\ntea 2\n"
  feed.undo()
  expect feed.text_from(3) == "CHANGES 3 4 3\neggs 3\nmilk 5\ntea -\n"
  expect feed.undoable.all().keys() == [4]
}

test "undoing a new chain item leaves the price that a store already had for it" {
  var feed = Feed()
  feed.add([priced_in("leeds", "parkin", 250)])
  feed.add([priced("parkin", 25)])
  feed.undo()
  expect feed.book.own_prices("leeds")
    == [price_book.OwnPrice { item: "parkin", own: 250, chain: none }]
  expect feed.text_from(2, "leeds") == "CHANGES 2 3 0\n"
  expect feed.text_from(2, "york") == "CHANGES 2 3 1\nparkin -\n"
}

test "an undo restores which prices are a store's own, even where they equal the chain's" {
  var feed = Feed()
  feed.add([priced("milk", 1), priced_in("leeds", "milk", 1)])
  feed.add([priced_in("leeds", "milk", none), priced_in("york", "milk", 1)])
  feed.undo()
  feed.add([priced("milk", 2)])
  expect feed.text_from(3, "leeds") == "CHANGES 3 4 0\n"
  expect feed.text_from(3, "york") == "CHANGES 3 4 1\nmilk 2\n"
}

test "a promotion is undone whole, and only once it's finished" {
  var feed = Feed()
  feed.add([priced("chips", 200), priced("dip", 150)])
  feed.add([priced_in("york", "dip", 0)], kind: :linked)
  expect feed.undo() fails :open
  feed.add([priced("chips", 250)], kind: :last)
  feed.undo()
  expect feed.text_from(3, "york") == "CHANGES 3 4 2\nchips 200\ndip 150\n"
  feed.undo()
  expect feed.text_from(4, "york") == "CHANGES 4 5 2\nchips 250\ndip 0\n"
}

// ## Building pieces

test "a merged set has each item's last price, and nothing that cancels out" {
  var feed = Feed()
  feed.add([priced("chips", 200), priced("milk", 1), priced("tea", 5)])
  feed.add([priced("chips", 150), priced("holly", 7), priced("milk", 2)])
  feed.add([priced("chips", 200), removed("holly"), removed("milk"), removed("tea")])
  feed.add([priced("milk", 3)])
  feed.merge(feed.legs(none)[1..])
  expect feed.text_from(1) == "CHANGES 1 4 2\nmilk 3\ntea -\n"
  expect feed.text_from(3) == "CHANGES 3 4 1\nmilk 3\n"
}

test "a snapshot has no part of a promotion that's still open" {
  var feed = Feed()
  feed.add([priced("chips", 200), priced("tea", 5)])
  feed.add([priced("tea", 6)])
  feed.add([priced("chips", 250), priced("dip", 0), removed("tea")], kind: :linked)
  feed.take_snapshot()
  expect feed.text_from(0) == "SNAPSHOT 2 2\nchips 200\ntea 6\n"
}

test "a snapshot has each store's prices from before an open promotion" {
  var feed = Feed()
  feed.add([priced("milk", 1), priced_in("leeds", "milk", 2)])
  feed.add([priced_in("leeds", "tea", 3)])
  feed.add(
    [removed("tea"), priced_in("leeds", "milk", none), priced_in("york", "milk", 4)],
    kind: :linked,
  )
  feed.take_snapshot()
  expect feed.text_from(0, "leeds") == "SNAPSHOT 2 2\nmilk 2\ntea 3\n"
  expect feed.text_from(0, "york") == "SNAPSHOT 2 1\nmilk 1\n"
}

// ## Fitting in a row

// The most that any row may take on disk, given the prices at each end of its span.
fn row_budget(items: Int, store_prices: Int, stores: Int) -> Int {
  100 + 2 * (50 * items + 70 * store_prices) + 128 * stores
}

// The store can't save a larger row, whatever its settings. Each end may have different stores.
expect row_budget(Limits {}.items, Limits {}.store_prices, 2 * 3_000) <= 64 << 20

data Saved is Bytes {
  piece: Piece? = none,
  publication: Packed? = none,
  offsets: Frozen<Offsets>? = none,
}

fn Feed.largest_row(self) -> Size {
  rows = @retained().map(piece => Saved { piece })
    + @undoable.all().values().map(publication => Saved { publication })
    + @offsets.all().values().map(offsets => Saved { offsets })
  rows.map(row => bytes.encode(row).size).max() else 0
}

// Every item and price is as long as it can be. The chain's items are numbered from `first`, and
// the stores' from `own_first`.
fn random_catalog(
  edit rng: Rng,
  stores: [Store],
  first: Int,
  own_first: Int,
  items: Size,
  store_prices: Size,
) -> List<Change> {
  chain = List.filled_by(items, i => priced((first + i).zero_pad(32), (1 << 62) + rng.below(2)))
  chain + List.filled_by(
    store_prices,
    _ => priced_in(
      stores[rng.below(stores.size)],
      (own_first + rng.below(items)).zero_pad(32),
      (1 << 62) + 2 + rng.below(9),
    ),
  )
}

test "no row grows faster than the list does, however the stores share its items" (seed: u32) {
  set_time_limit(120s)
  var feed = Feed(), rng = random.new(seed)
  items = 1 + rng.below(3_000)
  store_prices = rng.below(300)
  stores = List.filled_by(1 + rng.below(300), i => i.zero_pad(64))

  // Each catalog replaces the last, with the same items or with others.
  recalls = List.filled_by(2 * items, i => removed(i.zero_pad(32)))
  for kind in [prices.SetKind.alone, :alone, :undo, :alone] {
    (first, own_first) = (items * rng.below(2), items * rng.below(2))
    catalog = random_catalog(edit rng, stores, first, own_first, items, store_prices)
    changes = if kind is :undo { [] } else { recalls + catalog }
    feed.append(ChangeSet { number: feed.latest + 1, changes, kind }, "pricing", Set.of(stores))
  }

  feed.merge(feed.legs(none)[1..])
  feed.take_snapshot()
  expect feed.largest_row() <= row_budget(items, store_prices, stores.size)
}

// ## Cleaning up

// Has 20 items, and then a price of milk in each of sets 2 to 7, with snapshots at 5 and 7.
fn feed_with_history() -> Feed {
  var feed = Feed()
  feed.add(List.filled_by(20, i => priced("item-{i}", 100)))
  for number in 2..=7 {
    feed.add([priced("milk", number)])
    if number is 5 | 7 { feed.take_snapshot() }
  }

  feed
}

fn acknowledged(store: Store, versions: [Version]) -> Positions {
  Map.of_pairs([(store, Set.of(versions))])
}

fn Feed.spans(self) -> Text { @legs(none).map(leg => "{leg.from}-{leg.to}").join(" ") }

test "with no registers, only the pieces since the previous snapshot are kept" {
  var feed = feed_with_history()
  feed.clean_up(acknowledged("leeds", []))
  expect feed.spans() == "5-6 0-7 6-7"
  expect feed.text_from(each(0..5)).starts_with("SNAPSHOT 7 21\n")
}

test "an old position keeps its cheapest route, until the register moves on" {
  var feed = feed_with_history()
  feed.merge(feed.legs(none)[2..4])
  feed.clean_up(acknowledged("leeds", [7, 2]))
  expect feed.spans() == "2-4 4-5 5-6 0-7 6-7"
  feed.clean_up(acknowledged("leeds", [7, 4]))
  expect feed.spans() == "4-5 5-6 0-7 6-7"
}

test "a stamp gets its version's route after cleanup, and only the useful ones are kept" {
  var feed = feed_with_history()
  given = List.filled_by(8, version => feed.stamp_at(none, version) else panic("no stamp"))
  feed.merge(feed.legs(none)[2..4])
  feed.clean_up(acknowledged("leeds", [2]))
  expect feed.checksums.all().keys() == [0, 2, 4, 5, 6, 7]
  for version, stamp in given {
    expect feed.route_from_stamp(none, version, stamp) == feed.route_from(none, version)
  }
}

test "two stores have the same stamp just while they have the same list" {
  var feed = Feed()
  feed.add([priced("milk", 1), priced_in("leeds", "milk", 1)])
  expect feed.stamp("leeds") == feed.stamp("york")
  feed.add([priced("milk", 2)])
  expect feed.stamp("leeds") != feed.stamp("york")
  feed.add([priced_in("york", "milk", 1)])
  expect feed.stamp("leeds") == feed.stamp("york") and feed.stamp("york") != feed.stamp(none)
  feed.add([removed("milk")])
  expect feed.stamp("leeds") == feed.stamp(none)
  expect feed.stamp_at("leeds", 2) != feed.stamp_at("york", 2)
}

test "stores' stamps are cleaned up along with the chain's" {
  var feed = Feed()
  for number in 1..=5 {
    feed.add([priced_in("leeds", "milk", number)])
    feed.take_snapshot()
  }

  feed.clean_up(Map())
  expect feed.offsets.all().keys() == [4, 5]
}

test "a position keeps nothing once a snapshot is cheaper" {
  var feed = Feed()
  for number in 1..=5 {
    feed.add([priced("milk", number)])
    feed.take_snapshot()
  }

  feed.clean_up(acknowledged("leeds", [1]))
  expect feed.spans() == "0-5 4-5"
}

test "a position keeps the route that's cheapest for its own store" {
  var feed = Feed()
  extras = List.filled_by(100, i => priced_in("leeds", "extra-{i}", 1))
  feed.add(List.filled_by(20, i => priced("item-{i}", 100)) + extras)
  feed.add(extras.map(extra => Change { ..extra, price: none }))
  for _ in 3..=4 {
    feed.add([])
    feed.take_snapshot()
  }

  feed.clean_up(acknowledged("york", [1]))
  expect feed.spans() == "1-2 2-3 0-4 3-4"
  feed.clean_up(acknowledged("leeds", [1]))
  expect feed.spans() == "0-4 3-4"
}

test "a store with no registers keeps its cheapest blank route, though it isn't the chain's" {
  var feed = Feed()
  stock = List.filled_by(20, i => priced("item-{i}", 100))
  extras = List.filled_by(100, i => priced_in("leeds", "extra-{i}", 1))
  feed.add(stock)
  feed.add(stock.map(change => removed(change.item)) + extras)
  feed.take_snapshot()
  feed.add([])
  feed.take_snapshot()
  feed.add(extras.map(extra => removed(extra.item)))
  feed.merge(feed.legs(none).filter(leg => not leg.is_snapshot()))

  feed.clean_up(Map())
  expect feed.text_from(0, "leeds").starts_with("SNAPSHOT 1 20\n")
  expect feed.text_from(0, "york") == "SNAPSHOT 3 0\nCHANGES 3 4 0\n"
}
