// A stamp identifies a store's list at a version. It doesn't depend on the sets that led there, so
// it's the same after any restore, even of a backup from before there were stamps. Checksums are
// saved, and registers keep stamps, so both have to stay the same from one release to the next.
import codec
import sha256
import ./diffs { Diff }
import ./pieces { Piece }
import ./prices { Cents, Item, Store, Version }

pub type Stamp = Text where 1 <= it.size <= 64 and it.bytes.all(c => c is '!'..='~')

// The sum of the hashes of a list's entries. Updating it takes time for just what has changed.
pub type Checksum = [u64; 4]

pub const blank: Checksum = [0; 4]

pub fn checksum_after(start: Checksum, diff: Diff) -> Checksum {
  var sum = start
  for item, move in diff { sum = repriced(sum, item, move.before, move.after) }

  sum
}

// What to add to the chain's checksum to get a store's. A store that needs nothing is left out.
pub type Offsets = Map<Store, Checksum>

pub fn offsets_after(take offsets: Offsets, piece: Piece) -> Offsets {
  for store, overlay in piece.overlays.value {
    var offset = checksum_after(offsets.get(store) else blank, overlay.own.unpack())

    // The chain's checksum takes in these moves, which the store doesn't make.
    for at in overlay.hidden.list() {
      move = piece.diff.value_at(at)
      offset = repriced(offset, piece.diff.key_at(at), move.after, move.before)
    }

    if offset == blank { _ = offsets.swap_remove(store) } else { offsets[store] = offset }
  }

  offsets
}

pub fn with_offset(chain: Checksum, offset: Checksum) -> Checksum {
  var sum = chain
  for i in 0..sum.size { sum[i] = sum[i] +% offset[i] }

  sum
}

fn repriced(start: Checksum, item: Item, before: Cents?, after: Cents?) -> Checksum {
  removed = hash_of(item, before)
  added = hash_of(item, after)
  var sum = start
  for i in 0..sum.size { sum[i] = sum[i] -% removed[i] +% added[i] }

  sum
}

fn hash_of(item: Item, price: Cents?) -> Checksum {
  cents = price else return blank
  digest = sha256.sha256("{item} {cents}")
  var words = blank
  for i in 0..words.size {
    words[i] = digest.be64(8 * i) else panic("a digest has four words")
  }

  words
}

pub fn stamp_of(version: Version, sum: Checksum) -> Stamp {
  claim result != "-"

  codec.hex(sha256.sha256("{version} {sum[0]} {sum[1]} {sum[2]} {sum[3]}"))
}
