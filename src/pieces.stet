// A piece is what a register is sent in one step: all that differs between two versions.
import ./history { price_at }
import ./prices { Cents, ChangeSet, Item, Version }
import ./routes { Leg }
import ./wire

// An item's price at each end of a piece, or none where it isn't on the list.
pub data Move { before: Cents?, after: Cents? }

// An item whose price is the same at both ends is left out.
pub type Diff = Map<Item, Move>

pub data Piece {
  leg: Leg,
  level: Size,         // 0 unless it was merged, and then one more than its parts' level.
  diff: Frozen<Diff>,  // Shared with every connection that's sending it.
}

pub fn Piece.new(from: Version, to: Version, take diff: Diff, level: Size = 0) -> Piece {
  claim result.leg.from == from and result.leg.to == to and identical(result.diff.value, old diff)
  claim wire.is_measured(result)

  Piece { leg: Leg { from, to, bytes: wire.measure(from, to, diff) }, level, diff: Frozen.of(diff) }
}

// ## What a piece means

// This is right for an item whose price went from `before` to `after`.
pub spec fn records(entry: Move?, before: Cents?, after: Cents?) -> Bool {
  if entry is some(move) { move.before == before and move.after == after } else { before == after }
}

pub spec fn describes(diff: Diff, history: [ChangeSet], from: Int, to: Int) -> Bool {
  every item: Item {
    records(diff.get(item), price_at(history, from, item), price_at(history, to, item))
  }
}

pub spec fn Piece.follows(self, history: [ChangeSet]) -> Bool {
  describes(@diff.value, history, @leg.from, @leg.to)
}

pub spec fn all_follow(pieces: [Piece], history: [ChangeSet]) -> Bool {
  every piece in pieces { piece.follows(history) }
}

// An item's price on a register that has committed these steps, as README.md tells it to.
pub spec fn price_after_steps(start: Cents?, steps: [Piece], item: Item) -> Cents? {
  last = steps.last() else return start
  if last.diff.value.get(item) is some(move) { return move.after }
  if last.leg.from == 0 { none } else { price_after_steps(start, steps[..steps.size - 1], item) }
}

// Each step either starts where the register is or is a snapshot, and the last one reaches `end`.
pub spec fn leads(steps: [Piece], start: Int, end: Int) -> Bool {
  end == (if steps.size == 0 { start } else { steps[steps.size - 1].leg.to })
    and every i, step in steps {
      step.leg.from == 0 or step.leg.from == if i == 0 { start } else { steps[i - 1].leg.to }
    }
}

// Any route, cheapest or not, gives the same prices as applying all the changes in order.
pub proof fn every_route_agrees(
  steps: [Piece],
  history: [ChangeSet],
  start: Int,
  end: Int,
  item: Item,
) {
  require leads(steps, start, end)
  require all_follow(steps, history)
  claim price_after_steps(price_at(history, start, item), steps, item)
    == price_at(history, end, item)

  if steps.size > 0 {
    before = if steps.size == 1 { start } else { steps[steps.size - 2].leg.to }
    every_route_agrees(steps[..steps.size - 1], history, start, before, item)
  }
}

pub proof fn a_snapshot_replaces_all(steps: [Piece], price: Cents?, item: Item) {
  require steps.size > 0 and steps[0].leg.from == 0
  claim price_after_steps(price, steps, item) == price_after_steps(none, steps, item)

  if steps.size > 1 {
    a_snapshot_replaces_all(steps[..steps.size - 1], price, item)
  }
}

// ## Merging

// Makes one piece that has the effect of several adjacent ones.
pub fn merge(parts: [Piece]) -> Piece {
  require parts.size > 0
  require every i in 1..parts.size { parts[i - 1].leg.to == parts[i].leg.from }

  claim result.leg.from == parts[0].leg.from and result.leg.to == parts[parts.size - 1].leg.to
  claim wire.is_measured(result)
  claim every history: List<ChangeSet> {
    if all_follow(parts, history) { result.follows(history) }
  }

  var diff = Diff()
  for done, part in parts {
    invariant every history: List<ChangeSet> {
      if all_follow(parts, history) {
        describes(
          diff,
          history,
          parts[0].leg.from,
          if done == 0 { parts[0].leg.from } else { parts[done - 1].leg.to },
        )
      }
    }

    follow_with(edit diff, part.diff.value)
  }

  Piece(parts[0].leg.from, parts[parts.size - 1].leg.to, diff, level: parts[0].level + 1)
}

fn follow_with(edit diff: Diff, later: Diff) {
  claim every item: Item {
    diff.get(item)
      == if later.get(item) is some(move) {
        move.since((old diff).get(item))
      } else {
        (old diff).get(item)
      }
  }

  for item, move in later {
    match move.since(diff.get(item)) {
      some(net) => diff[item] = net
      none => _ = diff.swap_remove(item)
    }
  }
}

// Returns the net effect of an earlier move, if there was one, and then this one. A price that ends
// where it began drops out, so a promotion that has come and gone costs nothing.
pub fn Move.since(self, earlier: Move?) -> Move? {
  before = (earlier else self).before
  if before == @after { none } else { Move { before, after: @after } }
}

// ## Snapshots

// Takes a price list back to how it was before `diff`.
pub fn undo(edit list: Map<Item, Cents>, diff: Diff) {
  claim every item: Item {
    list.get(item) == if diff.get(item) is some(move) { move.before } else { (old list).get(item) }
  }

  for item, move in diff {
    match move.before {
      some(cents) => list[item] = cents
      none => _ = list.swap_remove(item)
    }
  }
}

pub fn from_blank(list: Map<Item, Cents>) -> Diff {
  claim every item: Item { records(result.get(item), none, list.get(item)) }

  var diff = Diff()
  for item, cents in list { diff[item] = Move { before: none, after: cents } }

  diff
}
