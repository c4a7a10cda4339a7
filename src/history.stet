// What a list of change sets means. Only claims use these, and set number n is `history[n - 1]`.
import ./prices { Cents, Change, ChangeSet, Item, Store }

// The chain's price for an item once these changes have been applied, one at a time.
pub spec fn chain_price_after(start: Cents?, changes: [Change], item: Item) -> Cents? {
  last = changes.last() else return start
  if last.item == item and last.store is none { return last.price }
  chain_price_after(start, changes[..changes.size - 1], item)
}

// The same for a store's own price.
pub spec fn own_price_after(start: Cents?, changes: [Change], store: Store, item: Item) -> Cents? {
  last = changes.last() else return start
  if last.item == item and last.store is some(named) and named == store { return last.price }
  if last.item == item and last.store is none and last.price is none { return none }  // A recall.
  own_price_after(start, changes[..changes.size - 1], store, item)
}

// The chain's price once the sets up to `version` have been applied, in order, to an empty list.
pub spec fn chain_price_at(history: [ChangeSet], version: Int, item: Item) -> Cents? {
  if version < 1 or version > history.size { return none }
  chain_price_after(chain_price_at(history, version - 1, item), history[version - 1].changes, item)
}

pub spec fn own_price_at(history: [ChangeSet], version: Int, store: Store, item: Item) -> Cents? {
  if version < 1 or version > history.size { return none }
  earlier = own_price_at(history, version - 1, store, item)
  own_price_after(earlier, history[version - 1].changes, store, item)
}

// The price that a register in this store has to have. No other store's changes come into it.
pub spec fn price_at(history: [ChangeSet], version: Int, store: Store?, item: Item) -> Cents? {
  if store is some(name) and own_price_at(history, version, name, item) is some(own) { return own }
  chain_price_at(history, version, item)
}

pub spec fn is_inside_promotion(history: [ChangeSet], version: Int) -> Bool {
  1 <= version <= history.size and history[version - 1].link is :linked
}
