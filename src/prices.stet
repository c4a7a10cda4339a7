// Items, prices, and the change sets that head office sends. Each range is part of a type, so it's
// checked once, where a value is read from a request or from the disk.
import sha256

pub const max_item_size = 32
pub const max_set_size = 10_000

// The number of change sets that have been applied. Version 0 is the empty price list.
pub type Version = Int where it >= 0

// A barcode, or any other code for something that's sold.
pub type Item = Text where 1 <= it.size <= max_item_size and it.bytes.all(c => c is '!'..='~')

// A store's name. Where one is optional, none stands for the chain.
pub type Store = Text

// Identifies a store's own price. The item comes first, since a change to the chain has to find
// each store that has a price for it, and every function that takes both keeps to that order.
pub type OwnKey = (Item, Store)

pub type Cents = Int where it >= 0

// A change may give any word as a store's name. One that isn't a store is missing, not malformed.
pub type Word = Text where it.size > 0 and it.bytes.all(c => not c.is_space())

// Sets a store's own price for an item, or with none drops it. If it names no store, it sets the
// chain's price, or with none recalls the item everywhere.
pub data Change { item: Item, price: Cents?, store: Word? = none }

// Don't rename these cases. Each name goes into a set's digest, which is saved, so the server would
// no longer recognize a repeat of the latest set after an upgrade.
pub type SetKind =
  | alone   // It's published by itself.
  | linked  // The next set continues this one's promotion.
  | last    // It completes a promotion.
  | undo    // It takes back the set before it, along with the rest of that set's promotion.

// An undo is a set too, so that it's numbered, repeated and refused by the same code as any other.
// It has no changes, since the feed works those out from what it last published.
pub data ChangeSet { number: Version, changes: List<Change>, kind: SetKind = :alone }
  where kind is not :undo or changes.is_empty()

pub fn ChangeSet.undo(number: Version) -> ChangeSet {
  ChangeSet { number, changes: [], kind: :undo }
}

pub type Digest = [u8; 32]

// This is saved, so it has to stay the same from one release to the next.
pub fn ChangeSet.digest(self) -> Digest {
  claim result == sha256.sha256_of(@spelling())

  var text = "{@number} {@kind.name}"
  for done, change in @changes {
    invariant text.bytes == @title() + lines_of(@changes[..done])

    text.add("\n{change.item}")
    if change.price is some(cents) { text.add(" {cents}") }
    if change.store is some(store) { text.add("\t{store}") }
  }

  sha256.sha256(text)
}

// ## Telling sets apart

// The text that a set's digest is taken of.
pub spec fn ChangeSet.spelling(self) -> [u8] { @title() + lines_of(@changes) }

spec fn ChangeSet.title(self) -> [u8] { signed_decimal(@number) + [' '] + @kind.name.bytes }

spec fn lines_of(changes: [Change]) -> [u8] {
  last = changes.last() else return []
  lines_of(changes[..changes.size - 1]) + ['\n'] + line_of(last)
}

// The tab keeps a dropped price in a store that's called 12 apart from a chain price of 12.
spec fn line_of(change: Change) -> [u8] {
  store = change.store else return priced_item_of(change)
  priced_item_of(change) + ['\t'] + store.bytes
}

spec fn priced_item_of(change: Change) -> [u8] {
  cents = change.price else return change.item.bytes
  change.item.bytes + [' '] + signed_decimal(cents)
}

// Nobody has ever found two such texts.
pub spec fn is_sha256_collision(a: [u8], b: [u8]) -> Bool {
  a != b and sha256.sha256_of(a) == sha256.sha256_of(b)
}

// So nothing about a set is left out of its digest.
pub proof fn sets_are_spelled_differently(a: ChangeSet, b: ChangeSet) {
  claim if a.spelling() == b.spelling() { a == b }

  splits_into_lines(a, a.changes)
  splits_into_lines(b, b.changes)
  prove every i in 0..min(a.changes.size, b.changes.size) {
    if line_of(a.changes[i]) == line_of(b.changes[i]) { a.changes[i] == b.changes[i] }
  } by {
    lines_differ(a.changes[i], b.changes[i])
  }
}

proof fn splits_into_lines(set: ChangeSet, changes: [Change]) {
  spec lines = (set.title() + lines_of(changes)).parts('\n')
  claim lines.size == 1 + changes.size and lines[0] == set.title()
  claim every i, change in changes { lines[i + 1] == line_of(change) }

  if changes.last() is some(last) {
    earlier = changes[..changes.size - 1]
    splits_into_lines(set, earlier)
    parts_join(set.title() + lines_of(earlier), '\n', line_of(last))
  } else {
    parts_one(set.title(), '\n')
  }
}

proof fn lines_differ(a: Change, b: Change) {
  claim if line_of(a) == line_of(b) { a == b }
}
