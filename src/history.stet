// What a list of change sets means. Only claims use these, and set number n is `history[n - 1]`.
import ./prices { Cents, Change, ChangeSet, Item, OwnKey, Store }

// The chain's price for an item once these changes have been applied, one at a time.
pub spec fn chain_price_after(start: Cents?, changes: [Change], item: Item) -> Cents? {
  last = changes.last() else return start
  if last.item == item and last.store is none { return last.price }
  chain_price_after(start, changes[..changes.size - 1], item)
}

// The same for a store's own price.
pub spec fn own_price_after(start: Cents?, changes: [Change], key: OwnKey) -> Cents? {
  (item, store) = key
  last = changes.last() else return start
  if last.item == item and last.store is some(named) and named == store { return last.price }
  if last.item == item and last.store is none and last.price is none { return none }  // A recall.
  own_price_after(start, changes[..changes.size - 1], key)
}

// The chain's price once the sets up to `version` have been applied, in order, to an empty list.
pub spec fn chain_price_at(history: [ChangeSet], version: Int, item: Item) -> Cents? {
  decreases max(version, 0)

  if version < 1 or version > history.size { return none }
  if history[version - 1].kind is :undo {
    return chain_price_at(history, published_before(history, version - 1), item)
  }

  chain_price_after(chain_price_at(history, version - 1, item), history[version - 1].changes, item)
}

pub spec fn own_price_at(history: [ChangeSet], version: Int, key: OwnKey) -> Cents? {
  decreases max(version, 0)

  if version < 1 or version > history.size { return none }
  if history[version - 1].kind is :undo {
    return own_price_at(history, published_before(history, version - 1), key)
  }

  earlier = own_price_at(history, version - 1, key)
  own_price_after(earlier, history[version - 1].changes, key)
}

// The price that a register in this store has to have. No other store's changes come into it.
pub spec fn price_at(history: [ChangeSet], version: Int, item: Item, store: Store?) -> Cents? {
  if store is some(name) and own_price_at(history, version, (item, name)) is some(own) {
    return own
  }

  chain_price_at(history, version, item)
}

pub spec fn is_inside_promotion(history: [ChangeSet], version: Int) -> Bool {
  1 <= version <= history.size and history[version - 1].kind is :linked
}

// The last version before this one that isn't inside a promotion.
pub spec fn published_before(history: [ChangeSet], version: Int) -> Int {
  claim 0 <= result <= max(version - 1, 0) and not is_inside_promotion(history, result)
  claim every skipped in result + 1..version { is_inside_promotion(history, skipped) }

  if version <= 1 { return 0 }
  if not is_inside_promotion(history, version - 1) { return version - 1 }
  published_before(history, version - 1)
}

// The mistake is the one set or promotion that comes after version `start`, and before set `undo`.
pub proof fn an_undo_restores_every_price(
  history: [ChangeSet],
  start: Int,
  undo: Int,
  item: Item,
  store: Store,
) {
  require 0 <= start < undo - 1 and undo <= history.size and history[undo - 1].kind is :undo
  require not is_inside_promotion(history, start)
  require every version in start + 1..undo - 1 { is_inside_promotion(history, version) }
  claim price_at(history, undo, item, store) == price_at(history, start, item, store)
  claim own_price_at(history, undo, (item, store)) == own_price_at(history, start, (item, store))
  claim chain_price_at(history, undo, item) == chain_price_at(history, start, item)
}
