// The changes that the chores make: adding merged pieces and snapshots, and deleting old ones.
part of feed

// ## Building pieces

// The legs have to be those of adjacent retained pieces.
pub fn Feed.merge(edit self, run: [Leg]) {
  claim every store: Store?, start: Version { @costs_no_more_than(old self, store, start) }
  claim if (old self).is_connected() { @is_connected() }
  claim every history: List<ChangeSet> {
    if (old self).follows(history) { @follows(history) }
  }

  @retain(pieces.merge(@pieces_for(run)))
}

pub fn Feed.take_snapshot(edit self) {
  claim every store: Store?, start: Version { @costs_no_more_than(old self, store, start) }
  claim if (old self).is_connected() { @is_connected() }
  claim every history: List<ChangeSet> {
    if (old self).follows(history) { @follows(history) }
  }

  if @present == @last_snapshot { return }
  @retain(building.snapshot(@book, @present))
  @previous_snapshot = @last_snapshot
  @last_snapshot = @present
}

// ## Cleaning up

fn Feed.unneeded(self, positions: Positions) -> Set<PieceKey> {
  cleanup.unneeded(@retained(), positions, @previous_snapshot, @present)
}

pub fn Feed.is_cleanup_due(self, positions: Positions) -> Bool {
  not @unneeded(positions).is_empty()
}

pub fn Feed.clean_up(edit self, positions: Positions) {
  claim if (old self).is_well_formed() { @keeps_checksums(old self) }
  claim if (old self).is_connected() { @is_connected() }
  claim every history: List<ChangeSet> {
    if (old self).follows(history) { @follows(history) }
  }

  // Each store's cheapest route is left whole, for a blank register and for each of its
  // acknowledged positions.
  claim every store: Store?, start: Version {
    if (old self).is_well_formed()
        and is_protected(positions, store, start)
        and (old self).plan(store, start) is some(route) {
      every leg in route { @retains(store, leg) }
    }
  }

  claim every store: Store?, start: Version {
    if (old self).is_well_formed() and is_protected(positions, store, start) {
      @costs_no_more_than(old self, store, start)
    }
  }

  doomed = @unneeded(positions)
  prove every store: Store?, start: Version, route: List<Leg> {
    if @is_well_formed() {
      @offers(store, route, start, @present)
        == routes.is_route(route, @legs(store), start, @present)
    }
  }

  @delete(doomed)
}

fn Feed.delete(edit self, doomed: Set<PieceKey>) {
  claim if (old self).is_well_formed() { @keeps_checksums(old self) }
  claim every key: PieceKey {
    identical(@pieces.row(key), if doomed.has(key) { none } else { (old @pieces).row(key) })
  }

  claim every store: Store?, start: Version, route: List<Leg> {
    if (old self).offers(store, route, start, @present) and cleanup.avoids(route, doomed) {
      @offers(store, route, start, @present)
    }
  }

  for key in doomed { @pieces.remove(key) }

  @drop_unneeded_checksums()
}
