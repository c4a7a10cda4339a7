// The prices that stores have in place of the chain's.
import server/store
import ./diffs { Diff, Move, price_after, records }
import ./history { own_price_after }
import ./prices { Cents, Change, Item, OwnKey, Store }

// It's saved in one row, which would pass the limit of 64 MiB if each move had its store's name.
pub type OwnDiff = Map<Store, Diff>

pub fn own_move(diff: OwnDiff, key: OwnKey) -> Move? {
  (item, name) = key
  (try diff.get(name)).get(item)
}

pub type OwnPrices {
  // After the latest set.
  prices: store.Table<OwnKey, Cents, store.InMemory, PriceIndexes> = store.Table(),
  unpublished: store.Table<OwnKey, Move> = store.Table(),  // From the present to that set.
}

pub OwnPrices is store.Tables

data PriceIndexes { store: store.Index<Store> }

PriceIndexes is store.Indexes<OwnKey, Cents> {
  fn add_keys(edit self, key: OwnKey, _cents: Cents) { @store.add(key.1) }
}

pub fn OwnPrices.new() -> OwnPrices { OwnPrices {} }

pub spec fn OwnPrices.tracks(self, key: OwnKey, at_present: Cents?, at_latest: Cents?) -> Bool {
  @prices.row(key) == at_latest and records(@unpublished.row(key), at_present, at_latest)
}

pub spec fn OwnPrices.lists(self, name: Store) -> Bool {
  any item: Item { @prices.row((item, name)) is not none }
}

// ## Changing them

pub fn OwnPrices.apply_all(edit self, changes: [Change]) {
  claim every key: OwnKey, published: Cents?, start: Cents? {
    if (old self).tracks(key, published, start) {
      @tracks(key, published, own_price_after(start, changes, key))
    }
  }

  for change in changes {
    if change.store is some(name) {
      @set((change.item, name), change.price)
    } else if change.price is none {
      @recall(change.item)
    }
  }
}

fn OwnPrices.recall(edit self, item: Item) {
  claim every key: OwnKey, published: Cents?, start: Cents? {
    if (old self).tracks(key, published, start) {
      @tracks(key, published, if key.0 == item { none } else { start })
    }
  }

  keys = @keys_for(item)
  for done, recalled in keys {
    invariant every key: OwnKey, published: Cents?, start: Cents? {
      if (old self).tracks(key, published, start) {
        @tracks(key, published, if keys[..done].has(key) { none } else { start })
      }
    }

    @set(recalled, none)
  }
}

fn OwnPrices.set(edit self, key: OwnKey, price: Cents?) {
  move = Move { before: @prices.get(key), after: price }
  match move.since(@unpublished.get(key)) {
    some(net) => @unpublished.put(key, net)
    none => @unpublished.remove(key)
  }

  set_price(edit @prices, key, price)
}

pub fn set_price<K: store.SavedKey, By: store.Indexes<K, Cents>>(
  edit list: store.Table<K, Cents, store.InMemory, By>,
  key: K,
  price: Cents?,
) {
  match price {
    some(cents) => list.put(key, cents)
    none => list.remove(key)
  }
}

// Changes the prices at the present, and not just after the latest set.
pub fn OwnPrices.overwrite(edit self, diff: OwnDiff) {
  claim every key: OwnKey, start: Cents? {
    if (old self).tracks(key, start, start) {
      end = price_after(own_move(diff, key), start)
      @tracks(key, end, end)
    }
  }

  for name, moves in diff {
    invariant every key: OwnKey {
      move = if _rest.has(key.1) { none } else { own_move(diff, key) }
      @prices.row(key) == price_after(move, (old @prices).row(key))
    }

    @overwrite_in(name, moves)
  }
}

fn OwnPrices.overwrite_in(edit self, name: Store, moves: Diff) {
  claim every key: OwnKey {
    @prices.row(key)
      == price_after(if key.1 == name { moves.get(key.0) } else { none }, (old @prices).row(key))
  }

  for item, move in moves {
    invariant every key: OwnKey {
      done = if key.1 != name or _rest.has(key.0) { none } else { moves.get(key.0) }
      @prices.row(key) == price_after(done, (old @prices).row(key))
    }

    set_price(edit @prices, (item, name), move.after)
  }
}

pub fn OwnPrices.publish(edit self) { clear_moves(edit @unpublished) }

// `Table.clear` takes quadratic time over rows that the same change added, as a lone set's all are.
pub fn clear_moves<K: store.SavedKey>(edit moves: store.Table<K, Move>) {
  claim every key: K { moves.row(key) is none }

  for key in reverse moves.all().keys() { moves.remove(key) }
}

// ## Reading them

pub fn OwnPrices.size(self) -> Size { @prices.size() }

// After the latest set.
pub fn OwnPrices.has_prices_in(self, name: Store) -> Bool {
  claim result == @lists(name)

  @prices.count_by(it => it.store, name) > 0
}

pub fn OwnPrices.at_latest(self, key: OwnKey) -> Cents? { @prices.get(key) }

pub fn OwnPrices.at_present(self, key: OwnKey) -> Cents? {
  if @unpublished.get(key) is some(move) { move.before } else { @prices.get(key) }
}

pub fn OwnPrices.unpublished_diff(self) -> OwnDiff {
  claim every key: OwnKey, at_present: Cents?, at_latest: Cents? {
    if @tracks(key, at_present, at_latest) { records(own_move(result, key), at_present, at_latest) }
  }

  var diff = OwnDiff()
  for row in @unpublished.all() {
    (item, name) = row.key()
    diff.get_or_insert(name, Map())[item] = row.value()
  }

  diff
}

// Returns the keys that have a price for this item after the latest set.
pub fn OwnPrices.keys_for(self, item: Item) -> List<OwnKey> {
  claim every key: OwnKey {
    result.has(key) == (key.0 == item and @at_latest(key) is not none)
  }

  @prices.all().under(item).keys()
}

// Returns the keys that have a price at the present or after the latest set. Some come twice.
pub fn OwnPrices.keys(self) -> List<OwnKey> {
  claim every key: OwnKey { result.has(key) or @at_present(key) is none }

  @prices.all().keys() + @unpublished.all().keys()
}

// The same for one store, in order and each just once.
pub fn OwnPrices.keys_in(self, name: Store) -> List<OwnKey> {
  changed = @unpublished.all().keys().filter(key => key.1 == name)
  var keys = (@prices.all_with_key(it => it.store, name).keys() + changed).sorted()
  keys.dedup()
  keys
}
