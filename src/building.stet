// Builds pieces from the price book, by finding where each store's prices move differently from the
// chain's.
import ./chain_prices
import ./diffs { Diff, Move, own_move, price_before, records }
import ./history { price_at }
import ./own_prices
import ./pieces { Piece, StoreExceptions, add_exception, move_given }
import ./price_book { PriceBook }
import ./prices { ChangeSet, Item, OwnKey, Store, Version }
import ./publications { Publication }

// ## The piece for a set or a promotion

// The book has to have the new prices already.
pub fn piece_for(book: PriceBook, publication: Publication, from: Version, to: Version) -> Piece {
  claim result.leg.from == from and result.leg.to == to and result.is_measured()
  claim every history: List<ChangeSet> {
    if book.follows(history, to, to) and publication.follows(history, from, to) {
      result.follows(history)
    }
  }

  // A list of all these keys at once would take as much memory as the piece.
  var exceptions = StoreExceptions()
  for name, moves in publication.own {
    invariant every item: Item, store: Store {
      move_given(publication.chain, exceptions, item, store)
        == if not _rest.has(store) and own_move(publication.own, (item, store)) is not none {
          store_move(book, publication, (item, store))
        } else {
          publication.chain.get(item)
        }
    }

    add_exceptions(edit exceptions, book, publication, moves.keys().map(item => (item, name)))
  }

  for moved, _ in publication.chain {
    invariant every item: Item, store: Store {
      is_done = publication.chain.has(item) and not _rest.has(item)
      move_given(publication.chain, exceptions, item, store)
        == if own_move(publication.own, (item, store)) is not none
            or (is_done and book.own.at_latest((item, store)) is not none) {
              store_move(book, publication, (item, store))
            } else {
              publication.chain.get(item)
            }
    }

    add_exceptions(edit exceptions, book, publication, own_prices.keys_for(book.own, moved))
  }

  prove every history: List<ChangeSet>, item: Item, store: Store {
    if book.follows(history, to, to) and publication.follows(history, from, to) {
      records(
        move_given(publication.chain, exceptions, item, store),
        price_at(history, from, item, store),
        price_at(history, to, item, store),
      )
    }
  }

  Piece(from, to, copy publication.chain, exceptions: exceptions)
}

fn add_exceptions(
  edit exceptions: StoreExceptions,
  book: PriceBook,
  publication: Publication,
  keys: [OwnKey],
) {
  claim every chain: Diff, item: Item, store: Store {
    move_given(chain, exceptions, item, store)
      == if keys.has((item, store)) {
        store_move(book, publication, (item, store))
      } else {
        move_given(chain, old exceptions, item, store)
      }
  }

  for key in keys {
    add_exception(edit exceptions, key, store_move(book, publication, key))
  }
}

// How the price that the store charges for the item has moved.
fn store_move(book: PriceBook, publication: Publication, key: OwnKey) -> Move? {
  own = book.own.at_latest(key)
  chain = book.chain.at_latest(key.0)
  before = price_before(own_move(publication.own, key), own)
    else price_before(publication.chain.get(key.0), chain)
  Move { before, after: own else chain }.since(none)
}

// ## A snapshot

pub fn snapshot(book: PriceBook, present: Version) -> Piece {
  claim result.leg.from == 0 and result.leg.to == present and result.is_measured()
  claim every history: List<ChangeSet>, latest: Int {
    if book.follows(history, present, latest) { result.follows(history) }
  }

  list = chain_prices.present_list(book.chain)
  keys = own_prices.keys(book.own)
  var exceptions = StoreExceptions()
  for done, key in keys {
    invariant every item: Item, store: Store {
      move_given(list, exceptions, item, store)
        == if keys[..done].has((item, store)) {
          move_from_blank(book, (item, store))
        } else {
          list.get(item)
        }
    }

    add_exception(edit exceptions, key, move_from_blank(book, key))
  }

  prove every history: List<ChangeSet>, latest: Int, item: Item, store: Store {
    if book.follows(history, present, latest) {
      records(
        move_given(list, exceptions, item, store),
        none,
        price_at(history, present, item, store),
      )
    }
  }

  Piece(0, present, list, exceptions: exceptions)
}

fn move_from_blank(book: PriceBook, key: OwnKey) -> Move? {
  price = book.own.at_present(key) else book.chain.at_present(key.0)
  Move { before: none, after: try price }
}
