// The price feed's stored data. Each of its jobs is a part, in feed/. A method that fails may have
// made some of its edits, so each runs on a draft that the database then discards.
import sha256
import server/store as tables
import ./building
import ./chain_prices
import ./cleanup { is_protected }
import ./history { is_inside_promotion, own_price_at, price_at, published_before }
import ./own_prices
import ./pieces { Piece, PieceKey, key_of }
import ./price_book { Limits, PriceBook }
import ./prices { Change, ChangeSet, Digest, Item, SetKind, Store, Version }
import ./publications { Packed, Publication }
import ./reading { Held }
import ./refusal { Refusal }
import ./registers { Positions }
import ./routes { Leg, Planner }
import ./stamps { Checksum, Offsets, Stamp }
import ./steps { Step }
import ./wire

part feed/invariants
part feed/judging, feed/appending, feed/publishing
part feed/routing, feed/stamping
part feed/upkeep

pub type Feed {
  pub readonly latest: Version = 0,   // The number of the last change set.
  pub readonly present: Version = 0,  // The newest version that registers can reach.
  latest_digest: Digest? = none,
  pub readonly book: PriceBook = PriceBook(),
  pieces: tables.Table<PieceKey, Piece> = tables.Table(),
  pub readonly last_snapshot: Version = 0,
  previous_snapshot: Version = 0,  // Cleanup spares every piece that ends after this.

  // Who began the open promotion. One that was saved before promotions had owners has none yet, as
  // in test/before-stamps.
  pub readonly promotion_owner: Text? = none,

  // For the present, and each version that a piece starts from. A version that was already past
  // when stamps were added has none, as in test/before-stamps.
  checksums: tables.Table<Version, Checksum> = tables.Table(),

  // For those of the same versions at which some store's list isn't the chain's.
  offsets: tables.Table<Version, Frozen<Offsets>> = tables.Table(),

  // Has one row, for the present, unless that's 0 or was published before there was an UNDO, as in
  // test/before-undo.
  undoable: tables.Table<Version, Packed> = tables.Table(),
}

// The book's tables were once the feed's own fields, and keep those saved names.
pub Feed is tables.Tables { book as tables.flat }

pub fn Feed.new() -> Feed {
  claim result.is_connected()
  claim every history: List<ChangeSet> { result.follows(history) }

  Feed {}
}

// ## The retained pieces

pub fn Feed.retained(self) -> List<Piece> { @pieces.all().values() }

pub spec fn Feed.retains(self, store: Store?, leg: Leg) -> Bool {
  @pieces.row(key_of(leg)) is some(piece) and piece.leg_for(store) == leg
}

pub fn Feed.legs(self, store: Store?) -> List<Leg> {
  claim if @is_well_formed() {
    every leg: Leg { result.has(leg) == @retains(store, leg) }
  }

  pieces.legs_for(@retained(), store)
}

fn Feed.pieces_for(self, legs: [Leg]) -> List<Piece> {
  claim result.size == legs.size
  claim every store: Store? {
    if every leg in legs { @retains(store, leg) } {
      result.map(piece => piece.leg_for(store)) == legs
    }
  }

  claim every i, piece in result { identical(@pieces.row(key_of(legs[i])), some(piece)) }

  legs.map(leg => @pieces.get(key_of(leg)) else panic("a leg comes from a retained piece"))
}

// A piece is never replaced, since some register's cheapest route may go through it.
fn Feed.retain(edit self, take piece: Piece) {
  if not @pieces.has(key_of(piece.leg)) { @pieces.put(key_of(piece.leg), piece) }
}
