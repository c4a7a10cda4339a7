// The prices that stores have in place of the chain's.
import server/store
import ./diffs { Diff, OwnDiff, own_move, price_after, records }
import ./history { own_price_after }
import ./price_table { PriceTable }
import ./prices { Cents, Change, Item, OwnKey, Store }

pub type OwnPrices = PriceTable<OwnKey, PriceIndexes>

data PriceIndexes { store: store.Index<Store> }

pub PriceIndexes is store.Indexes<OwnKey, Cents> {
  fn add_keys(edit self, key: OwnKey, _cents: Cents) { @store.add(key.1) }
}

pub spec fn lists(own: OwnPrices, name: Store) -> Bool {
  any item: Item { own.prices.row((item, name)) is not none }
}

// ## Changing them

pub fn apply_all(edit own: OwnPrices, changes: [Change]) {
  claim every key: OwnKey, published: Cents?, start: Cents? {
    if (old own).tracks(key, published, start) {
      own.tracks(key, published, own_price_after(start, changes, key))
    }
  }

  for change in changes {
    if change.store is some(name) {
      own.set((change.item, name), change.price)
    } else if change.price is none {
      recall(edit own, change.item)
    }
  }
}

fn recall(edit own: OwnPrices, item: Item) {
  claim every key: OwnKey, published: Cents?, start: Cents? {
    if (old own).tracks(key, published, start) {
      own.tracks(key, published, if key.0 == item { none } else { start })
    }
  }

  keys = keys_for(own, item)
  for done, recalled in keys {
    invariant every key: OwnKey, published: Cents?, start: Cents? {
      if (old own).tracks(key, published, start) {
        own.tracks(key, published, if keys[..done].has(key) { none } else { start })
      }
    }

    own.set(recalled, none)
  }
}

// Changes the prices at the present, and not just after the latest set.
pub fn overwrite_all(edit own: OwnPrices, diff: OwnDiff) {
  claim every key: OwnKey, start: Cents? {
    if (old own).tracks(key, start, start) {
      end = price_after(own_move(diff, key), start)
      own.tracks(key, end, end)
    }
  }

  for name, moves in diff {
    invariant every key: OwnKey {
      move = if _rest.has(key.1) { none } else { own_move(diff, key) }
      own.prices.row(key) == price_after(move, (old own).prices.row(key))
    }

    overwrite_in(edit own, name, moves)
  }
}

fn overwrite_in(edit own: OwnPrices, name: Store, moves: Diff) {
  claim every key: OwnKey {
    own.prices.row(key)
      == price_after(if key.1 == name { moves.get(key.0) } else { none }, (old own).prices.row(key))
  }

  for item, move in moves {
    invariant every key: OwnKey {
      done = if key.1 != name or _rest.has(key.0) { none } else { moves.get(key.0) }
      own.prices.row(key) == price_after(done, (old own).prices.row(key))
    }

    own.overwrite((item, name), move.after)
  }
}

// ## Reading them

// After the latest set.
pub fn has_prices_in(own: OwnPrices, name: Store) -> Bool {
  claim result == lists(own, name)

  own.prices.count_by(it => it.store, name) > 0
}

pub fn unpublished_diff(own: OwnPrices) -> OwnDiff {
  claim every key: OwnKey, at_present: Cents?, at_latest: Cents? {
    if own.tracks(key, at_present, at_latest) {
      records(own_move(result, key), at_present, at_latest)
    }
  }

  var diff = OwnDiff()
  for row in own.unpublished.all() {
    (item, name) = row.key()
    diff.get_or_insert(name, Map())[item] = row.value()
  }

  diff
}

// Returns the keys that have a price for this item after the latest set.
pub fn keys_for(own: OwnPrices, item: Item) -> List<OwnKey> {
  claim every key: OwnKey {
    result.has(key) == (key.0 == item and own.at_latest(key) is not none)
  }

  own.prices.all().under(item).keys()
}

// Returns the keys that have a price at the present or after the latest set. Some come twice.
pub fn keys(own: OwnPrices) -> List<OwnKey> {
  claim every key: OwnKey { result.has(key) or own.at_present(key) is none }

  own.prices.all().keys() + own.unpublished.all().keys()
}

// The same for one store, in order and each just once.
pub fn keys_in(own: OwnPrices, name: Store) -> List<OwnKey> {
  claim every key in result { key.1 == name }

  changed = own.unpublished.all().keys().filter(key => key.1 == name)
  var keys = (own.prices.all_with_key(it => it.store, name).keys() + changed).sorted()
  keys.dedup()
  keys
}
