// The prices that every store charges, unless it has its own.
import ./diffs { Diff, price_after, price_before, records }
import ./history { chain_price_after }
import ./price_table { PriceTable }
import ./prices { Cents, Change, Item }

pub type ChainPrices = PriceTable<Item>

pub fn apply_all(edit chain: ChainPrices, changes: [Change]) {
  claim every item: Item, published: Cents?, start: Cents? {
    if (old chain).tracks(item, published, start) {
      chain.tracks(item, published, chain_price_after(start, changes, item))
    }
  }

  for change in changes {
    if change.store is none { chain.set(change.item, change.price) }
  }
}

// An item that goes from the chain isn't recalled, since a store may have had its own price for it.
pub fn overwrite_all(edit chain: ChainPrices, diff: Diff) {
  claim every item: Item {
    chain.prices.row(item) == price_after(diff.get(item), (old chain).prices.row(item))
  }

  for item, move in diff { chain.overwrite(item, move.after) }
}

// Returns the list at the present, which has no part of a promotion that's still open.
pub fn present_list(chain: ChainPrices) -> Diff {
  claim every item: Item {
    records(
      result.get(item),
      none,
      price_before(chain.unpublished.row(item), chain.prices.row(item)),
    )
  }

  var list = chain.prices.all().to_map()
  diffs.rewind(edit list, chain.unpublished.all().to_map())
  diffs.from_blank(list)
}
