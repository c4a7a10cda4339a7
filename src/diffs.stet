// How prices differ between two versions of a list.
import bytes { Bytes }
import ./prices { Cents, Item, OwnKey, Store }

// An item's price in each of the two versions, or none where it isn't on the list.
pub data Move { before: Cents?, after: Cents? }

pub Move is Bytes

// An item whose price is the same in both is left out.
pub type Diff = Map<Item, Move>

// The same for the stores' own prices. It's saved in one row, which would pass the limit of 64 MiB
// if each move had its store's name.
pub type OwnDiff = Map<Store, Diff>

pub fn own_move(diff: OwnDiff, key: OwnKey) -> Move? {
  (item, name) = key
  (try diff.get(name)).get(item)
}

// ## One item

// This is right for an item whose price went from `before` to `after`. It has an entry just if
// those differ.
pub spec fn records(entry: Move?, before: Cents?, after: Cents?) -> Bool {
  move = entry else return before == after
  move.before == before and move.after == after and before != after
}

pub fn price_before(entry: Move?, after: Cents?) -> Cents? {
  if entry is some(move) { move.before } else { after }
}

pub spec fn price_after(entry: Move?, before: Cents?) -> Cents? {
  if entry is some(move) { move.after } else { before }
}

pub spec fn reversed(entry: Move?) -> Move? {
  move = entry else return none
  Move { before: move.after, after: move.before }
}

// Returns the net effect of an earlier move, if there was one, and then this one. A price that ends
// where it began drops out, so a promotion that has come and gone costs nothing.
pub fn Move.since(self, earlier: Move?) -> Move? {
  before = (earlier else self).before
  if before == @after { none } else { Move { before, after: @after } }
}

// ## A whole list

pub fn follow_with(edit diff: Diff, later: Diff) {
  claim every item: Item {
    diff.get(item)
      == if later.get(item) is some(move) {
        move.since((old diff).get(item))
      } else {
        (old diff).get(item)
      }
  }

  for item, move in later {
    match move.since(diff.get(item)) {
      some(net) => diff[item] = net
      none => _ = diff.swap_remove(item)
    }
  }
}

pub fn reverse_moves(edit diff: Diff) {
  claim every item: Item { diff.get(item) == reversed((old diff).get(item)) }

  for _, edit move in diff { swap(edit move.before, edit move.after) }
}

// Takes a price list back to how it was before `diff`.
pub fn rewind(edit list: Map<Item, Cents>, diff: Diff) {
  claim every item: Item {
    list.get(item) == price_before(diff.get(item), (old list).get(item))
  }

  for item, move in diff {
    match move.before {
      some(cents) => list[item] = cents
      none => _ = list.swap_remove(item)
    }
  }
}

pub fn from_blank(list: Map<Item, Cents>) -> Diff {
  claim every item: Item { records(result.get(item), none, list.get(item)) }

  var diff = Diff()
  for item, cents in list { diff[item] = Move { before: none, after: cents } }

  diff
}
