// Items, prices, and the change sets that head office sends. Each range is part of a type, so it's
// checked once, where a value is read from a request or from the disk.
import sha256

pub const max_item_size = 32
pub const max_set_size = 10_000

// The number of change sets that have been applied. Version 0 is the empty price list.
pub type Version = Int where it >= 0

// A barcode, or any other code for something that's sold.
pub type Item = Text where 1 <= it.size <= max_item_size and it.bytes.all(c => c is '!'..='~')

pub type Cents = Int where it >= 0

// Sets an item's price, or with none takes it off the list.
pub data Change { item: Item, price: Cents? }

// How a set is tied to its neighbors, for a promotion that takes several.
pub type Link =
  | alone
  | linked  // The next set continues this one's promotion.
  | last    // It completes a promotion.

pub data ChangeSet { number: Version, changes: List<Change>, link: Link = :alone }

pub type Digest = [u8; 32]

// This is saved, so it has to stay the same from one release to the next.
pub fn ChangeSet.digest(self) -> Digest {
  var hash = sha256.Sha256()
  hash.add("{@number} {@link.name}")
  for change in @changes {
    hash.add("\n{change.item}")
    if change.price is some(cents) { hash.add(" {cents}") }
  }

  hash.digest()
}
