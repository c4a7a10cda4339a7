// What a list of change sets means. Only claims use these, and set number n is `history[n - 1]`.
import ./prices { Cents, Change, ChangeSet, Item }

// An item's price once these changes have been applied, one at a time.
pub spec fn price_after(start: Cents?, changes: [Change], item: Item) -> Cents? {
  last = changes.last() else return start
  if last.item == item { last.price } else { price_after(start, changes[..changes.size - 1], item) }
}

// An item's price once the sets up to `version` have been applied, in order, to an empty list.
pub spec fn price_at(history: [ChangeSet], version: Int, item: Item) -> Cents? {
  if version < 1 or version > history.size { return none }
  price_after(price_at(history, version - 1, item), history[version - 1].changes, item)
}

pub spec fn is_inside_promotion(history: [ChangeSet], version: Int) -> Bool {
  1 <= version <= history.size and history[version - 1].link is :linked
}
