// Prices whose latest changes may be held back from registers. The chain's are in one such table,
// and the stores' own are in another.
import server/store
import ./diffs { Move, price_before, records }
import ./prices { Cents }

pub type PriceTable<K: store.SavedKey, By: store.Indexes<K, Cents> = store.NoIndexes> {
  // After the latest set.
  pub readonly prices: store.Table<K, Cents, store.InMemory, By> = store.Table(),

  // How those differ from the present's.
  pub readonly unpublished: store.Table<K, Move> = store.Table(),
}

pub PriceTable<K: store.Row, By> is store.Tables

pub fn PriceTable.new() -> PriceTable<K, By> { PriceTable {} }

pub spec fn PriceTable.tracks(self, key: K, at_present: Cents?, at_latest: Cents?) -> Bool {
  @prices.row(key) == at_latest and records(@unpublished.row(key), at_present, at_latest)
}

// ## Reading it

// The number of prices after the latest set.
pub fn PriceTable.size(self) -> Size { @prices.size() }

pub fn PriceTable.at_latest(self, key: K) -> Cents? { @prices.get(key) }

pub fn PriceTable.at_present(self, key: K) -> Cents? {
  price_before(@unpublished.get(key), @at_latest(key))
}

// ## Changing it

// Changes the latest price, and holds that back: the present's stays as it was.
pub fn PriceTable.set(edit self, key: K, price: Cents?) {
  move = Move { before: @at_latest(key), after: price }
  match move.since(@unpublished.get(key)) {
    some(net) => @unpublished.put(key, net)
    none => @unpublished.remove(key)
  }

  @overwrite(key, price)
}

// Changes the price without holding that back.
pub fn PriceTable.overwrite(edit self, key: K, price: Cents?) {
  match price {
    some(cents) => @prices.put(key, cents)
    none => @prices.remove(key)
  }
}

// The latest prices then count as the present's.
pub fn PriceTable.clear_unpublished(edit self) {
  claim every key: K { @unpublished.row(key) is none }

  // `Table.clear` takes quadratic time over rows that the same change added, as a lone set's all
  // are.
  for key in reverse @unpublished.all().keys() { @unpublished.remove(key) }
}
