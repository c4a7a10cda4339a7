// The price feed's stored data, and every way in which it changes. A method that fails may have
// made some of its edits, so each runs on a draft that the store then discards.
import server/store
import ./prices { Cents, Change, ChangeSet, Item, Version }
import ./refusal { Refusal }

pub const max_items = 250_000

pub type Feed {
  pub readonly latest: Version = 0,                  // The number of the last change set.
  prices: store.Table<Item, Cents> = store.Table(),  // The price list at `latest`.
}

pub Feed is store.Tables

pub fn Feed.new() -> Feed { Feed {} }

pub fn Feed.append(edit self, set: ChangeSet, item_quota: Int = max_items) {
  if set.number <= @latest { fail Refusal.conflict }
  if set.number - 1 > @latest { fail Refusal.gap }

  for change in set.changes { @apply(change) }

  if @prices.size() > item_quota { fail Refusal.full }
  @latest = set.number
}

fn Feed.apply(edit self, change: Change) {
  match change.price {
    some(cents) => @prices.put(change.item, cents)
    none => @prices.remove(change.item)
  }
}
