// Items, prices, and the change sets that head office sends. Each range is part of a type, so it's
// checked once, where a value is read from a request or from the disk.
import sha256

pub const max_item_size = 32
pub const max_set_size = 10_000

// The number of change sets that have been applied. Version 0 is the empty price list.
pub type Version = Int where it >= 0

// A barcode, or any other code for something that's sold.
pub type Item = Text where 1 <= it.size <= max_item_size and it.bytes.all(c => c is '!'..='~')

pub type Cents = Int where it >= 0

// Sets an item's price, or with none takes it off the list.
pub data Change { item: Item, price: Cents? }

pub data ChangeSet {
  number: Version,
  changes: List<Change>,
  is_linked: Bool = false,  // It holds part of a promotion that the next set continues.
}

pub type Digest = [u8; 32]

// This is saved, so it has to stay the same from one release to the next.
pub fn ChangeSet.digest(self) -> Digest {
  var hash = sha256.Sha256()
  hash.add("{@number} {@is_linked}")
  for change in @changes {
    hash.add("\n{change.item}")
    if change.price is some(cents) { hash.add(" {cents}") }
  }

  hash.digest()
}
