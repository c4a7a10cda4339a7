// A stamp identifies a version's price list. It doesn't depend on the sets that led there, so it's
// the same after any restore, even of a backup from before there were stamps. Checksums are saved,
// and registers keep stamps, so both have to stay the same from one release to the next.
import codec
import sha256
import ./pieces { Diff }
import ./prices { Cents, Item, Version }

pub type Stamp = Text where 1 <= it.size <= 64 and it.bytes.all(c => c is '!'..='~')

// The sum of the hashes of a list's entries. Updating it takes time for just what has changed.
pub type Checksum = [u64; 4]

pub const blank: Checksum = [0; 4]

pub fn checksum_after(start: Checksum, diff: Diff) -> Checksum {
  var sum = start
  for item, move in diff {
    removed = hash_of(item, move.before)
    added = hash_of(item, move.after)
    for i in 0..sum.size { sum[i] = sum[i] -% removed[i] +% added[i] }
  }

  sum
}

fn hash_of(item: Item, price: Cents?) -> Checksum {
  cents = price else return blank
  digest = sha256.sha256("{item} {cents}")
  var words = blank
  for i in 0..words.size {
    words[i] = digest.be64(8 * i) else panic("a digest has four words")
  }

  words
}

pub fn stamp_of(version: Version, sum: Checksum) -> Stamp {
  claim result != "-"

  codec.hex(sha256.sha256("{version} {sum[0]} {sum[1]} {sum[2]} {sum[3]}"))
}
