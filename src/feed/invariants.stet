// What always holds. A new feed has these properties, and each public method that edits one claims
// to keep them.
part of feed

// Each piece is under its own key and has its true size, and none goes past the present.
pub spec fn Feed.is_well_formed(self) -> Bool {
  @previous_snapshot <= @last_snapshot <= @present <= @latest and every key: PieceKey {
    if @pieces.row(key) is some(piece) {
      key == key_of(piece.leg) and piece.leg.to <= @present and piece.is_measured()
    }
  }
}

// All that's stored is right, if `history` begins with the sets that have been appended. No piece
// ends inside a promotion.
pub spec fn Feed.follows(self, history: [ChangeSet]) -> Bool {
  @is_well_formed()
    and @remembers(history.get(@latest - 1))
    and not is_inside_promotion(history, @present)
    and @present == published_before(history, @latest + 1)
    and @book.follows(history, @present, @latest)
    and (if @undoable.row(@present) is some(last) {
      last.follows(history, published_before(history, @present), @present)
    })
    and every key: PieceKey {
      if @pieces.row(key) is some(piece) {
        piece.follows(history) and not is_inside_promotion(history, piece.leg.to)
      }
    }
}

// True if this is the latest set, as far as its digest can tell.
pub spec fn Feed.remembers(self, set: ChangeSet?) -> Bool {
  latest = set else return @latest == 0 and @latest_digest is none
  latest.number == @latest and @latest_digest == sha256.sha256_of(latest.spelling())
}

pub spec fn Feed.has_undo(self) -> Bool { @undoable.row(@present) is not none }

// It follows the same sets that `earlier` did, and perhaps one more, whose digest it has saved.
pub spec fn Feed.stays_true(self, earlier: Feed) -> Bool {
  if @latest == earlier.latest {
    every history: List<ChangeSet> {
      if earlier.follows(history) { @follows(history) }
    }
  } else {
    any set: ChangeSet { @adds(set, earlier) }
  }
}

pub spec fn Feed.adds(self, set: ChangeSet, earlier: Feed) -> Bool {
  @remembers(set) and every history: List<ChangeSet> {
    if earlier.follows(history) and history.get(earlier.latest) == set { @follows(history) }
  }
}

// The pieces that end after the previous snapshot lead from a blank register to the present.
pub spec fn Feed.is_connected(self) -> Bool {
  @is_well_formed() and @goes_on_from(0) and every key: PieceKey {
    if @pieces.row(key) is not none and key.0 > @previous_snapshot { @goes_on_from(key.0) }
  }
}

spec fn Feed.goes_on_from(self, version: Version) -> Bool {
  version == @present or any key: PieceKey {
    @pieces.row(key) is not none and key.1 == version and key.0 > @previous_snapshot
  }
}

// Each step is a retained piece, and either starts where the register is or is a snapshot.
pub spec fn Feed.offers(self, store: Store?, route: [Leg], start: Version, end: Version) -> Bool {
  routes.reached(start, route, route.size) == end and every i, leg in route {
    @retains(store, leg) and (leg.from == 0 or leg.from == routes.reached(start, route, i))
  }
}

// A register at `start` can get as far as it could in `earlier`, for no more bytes.
pub spec fn Feed.costs_no_more_than(self, earlier: Feed, store: Store?, start: Version) -> Bool {
  every was: List<Leg> {
    if earlier.offers(store, was, start, earlier.present) {
      any now: List<Leg> {
        @offers(store, now, start, earlier.present) and routes.cost(now) <= routes.cost(was)
      }
    }
  }
}

// A version's saved checksums never change, and are only dropped once no route can start from it.
pub spec fn Feed.keeps_checksums(self, earlier: Feed) -> Bool {
  every version: Version {
    if version <= earlier.present and earlier.checksums.row(version) is some(was) {
      if @checksums.row(version) is some(now) {
        now == was and identical(@offsets.row(version), earlier.offsets.row(version))
      } else {
        version != @present and every key: PieceKey {
          if @pieces.row(key) is some(piece) and key == key_of(piece.leg) {
            piece.leg.from != version
          }
        }
      }
    }
  }
}
