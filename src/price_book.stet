// All the prices, the chain's and the stores' own, both at the present and after the latest set.
import server/store as tables
import ./chain_prices { ChainPrices }
import ./history { chain_price_at, own_price_at }
import ./own_prices { OwnPrices }
import ./prices { Cents, Change, ChangeSet, Item, OwnKey, Store }
import ./publications { Publication }

pub type PriceBook {
  pub readonly chain: ChainPrices = ChainPrices(),
  pub readonly own: OwnPrices = OwnPrices(),
}

// This keeps the saved names of the chain's tables, which are feed.prices and feed.unpublished.
pub PriceBook is tables.Tables { chain as tables.flat }

pub fn PriceBook.new() -> PriceBook { PriceBook {} }

// It has the prices that `history` gives for these two versions.
pub spec fn PriceBook.follows(self, history: [ChangeSet], present: Int, latest: Int) -> Bool {
  (every item: Item {
    @chain.tracks(
      item,
      chain_price_at(history, present, item),
      chain_price_at(history, latest, item),
    )
  })
    and every key: OwnKey {
      @own.tracks(key, own_price_at(history, present, key), own_price_at(history, latest, key))
    }
}

// ## Changing it

// The changes are held back until `take_unpublished` is called.
pub fn PriceBook.apply(edit self, changes: [Change]) {
  claim every history: List<ChangeSet>, present: Int, latest: Int {
    if (old self).follows(history, present, latest)
        and history.get(latest) is some(next)
        and next.kind is not :undo
        and next.changes == changes {
      @follows(history, present, latest + 1)
    }
  }

  chain_prices.apply_all(edit @chain, changes)
  own_prices.apply_all(edit @own, changes)
}

// Returns all that the sets since the present have changed, which is then no longer held back.
pub fn PriceBook.take_unpublished(edit self) -> Publication {
  claim every history: List<ChangeSet>, present: Int, latest: Int {
    if (old self).follows(history, present, latest) {
      @follows(history, latest, latest) and result.follows(history, present, latest)
    }
  }

  publication = Publication {
    chain: @chain.unpublished.all().to_map(),
    own: own_prices.unpublished_diff(@own),
  }

  @chain.clear_unpublished()
  @own.clear_unpublished()
  publication
}

// Puts back the prices from before the publication, and returns what that changed. They aren't held
// back first, which would triple the rows that this edits.
pub fn PriceBook.take_back(edit self, take publication: Publication) -> Publication {
  claim every history: List<ChangeSet>, earlier: Int, present: Int {
    if (old self).follows(history, present, present)
        and (old publication).follows(history, earlier, present) {
      @follows(history, earlier, earlier) and result.follows(history, present, earlier)
    }
  }

  publication.reverse()
  chain_prices.overwrite_all(edit @chain, publication.chain)
  own_prices.overwrite_all(edit @own, publication.own)
  publication
}

// ## Reading it

pub data Limits { items: Int = 250_000, store_prices: Int = 250_000 }

pub fn PriceBook.exceeds(self, limits: Limits) -> Bool {
  @chain.size() > limits.items or @own.size() > limits.store_prices
}

pub data OwnPrice { item: Item, own: Cents, chain: Cents? }

// Returns the store's own prices at the present, in byte order of item.
pub fn PriceBook.own_prices(self, store: Store) -> List<OwnPrice> {
  claim every history: List<ChangeSet>, present: Int, latest: Int {
    if @follows(history, present, latest) {
      every row in result {
        own_price_at(history, present, (row.item, store)) == row.own
          and chain_price_at(history, present, row.item) == row.chain
      }
    }
  }

  own_prices.keys_in(@own, store).filter_map(key => OwnPrice {
    item: key.0,
    own: try @own.at_present(key),
    chain: @chain.at_present(key.0),
  })
}
