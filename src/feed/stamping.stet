// Keeps the checksums that stamps are made from, and routes a register by its stamp.
part of feed

// The chain's present checksum has to be worked out from the whole list, until it has been saved.
fn Feed.checksum(self) -> Checksum {
  @checksums.get(@present)
    else stamps.checksum_after(stamps.blank, chain_prices.present_list(@book.chain))
}

pub fn Feed.save_checksum(edit self) {
  claim every store: Store?, start: Version { @costs_no_more_than(old self, store, start) }
  claim if (old self).is_connected() { @is_connected() }
  claim every history: List<ChangeSet> {
    if (old self).follows(history) { @follows(history) }
  }

  if not @checksums.has(@present) { @checksums.put(@present, @checksum()) }
}

// The piece has to start at the present.
fn Feed.save_checksums_after(edit self, piece: Piece) {
  @checksums.put(piece.leg.to, stamps.checksum_after(@checksum(), piece.diff.value))

  earlier: Offsets = if @offsets.get(piece.leg.from) is some(saved) { saved.value } else { Map() }
  offsets = stamps.offsets_after(earlier, piece)
  if not offsets.is_empty() { @offsets.put(piece.leg.to, Frozen.of(offsets)) }
}

pub fn Feed.stamp(self, store: Store?) -> Stamp { @stamp_with(@checksum(), store, @present) }

fn Feed.stamp_at(self, store: Store?, version: Version) -> Stamp? {
  if version == @present { return @stamp(store) }
  @stamp_with(try @checksums.get(version), store, version)
}

fn Feed.stamp_with(self, chain: Checksum, store: Store?, version: Version) -> Stamp {
  stamps.stamp_of(version, stamps.with_offset(chain, @offset(store, version) else stamps.blank))
}

fn Feed.offset(self, store: Store?, version: Version) -> Checksum? {
  offsets = try @offsets.get(version)
  offsets.get(try store)
}

pub fn Feed.route_from_stamp(self, store: Store?, start: Version, stamp: Stamp) -> List<Step> {
  claim fails == (start > @present)

  // All that's claimed of `route_from` holds of this route too.
  claim if succeeds {
    identical(result, @route_from(store, if @stamp_at(store, start) == stamp { start } else { 0 }))
  }

  // A register whose stamp isn't recognized ends with the right prices, whatever it had before.
  claim every history: List<ChangeSet>, item: Item, price: prices.Cents? {
    if succeeds
        and @follows(history)
        and (price == price_at(history, start, item, store)
          or (start > 0 and @stamp_at(store, start) != stamp)) {
      reading.after_text(Held { version: start, price }, wire.text_of_steps(result), item.bytes)
        == Held { version: @present, price: price_at(history, @present, item, store) }
    }
  } by {
    // Its route begins with a snapshot, which wipes out any wrong price.
    if price != price_at(history, start, item, store) {
      steps.a_snapshot_replaces_all(result, price, item)
    }

    reading.steps_read_back(result, start, @present, price, item, [])
  }

  if start > @present { fail Refusal.ahead }
  @route_from(store, if @stamp_at(store, start) == stamp { start } else { 0 })
}

// From a version that no piece starts at, the route is a blank register's whatever the stamp.
fn Feed.drop_unneeded_checksums(edit self) {
  starts = Set.of(@legs(none).map(leg => leg.from))
  for version in @checksums.all().keys() {
    if version != @present and not starts.has(version) {
      @checksums.remove(version)
      @offsets.remove(version)
    }
  }
}
