// A piece is what a register is sent in one step: all that differs between two versions.
import ./prices { Cents, Item, Version }
import ./routes { Leg }

// An item's price at each end of a piece, or none where it isn't on the list.
pub data Move { before: Cents?, after: Cents? }

// An item whose price is the same at both ends is left out.
pub type Diff = Map<Item, Move>

pub data Piece {
  leg: Leg,
  level: Size,         // 0 unless it was merged, and then one more than its parts' level.
  diff: Frozen<Diff>,  // Shared with every connection that's sending it.
}

pub fn Piece.new(from: Version, to: Version, take diff: Diff, level: Size = 0) -> Piece {
  var bytes = heading(from, to, diff.size).size
  for item, move in diff { bytes += price_line(item, move.after).size }

  Piece { leg: Leg { from, to, bytes }, level, diff: Frozen.of(diff) }
}

// ## Merging

// Makes one piece that has the effect of several adjacent ones.
pub fn merge(parts: [Piece]) -> Piece {
  require parts.size > 0
  require every i in 1..parts.size { parts[i - 1].leg.to == parts[i].leg.from }

  var diff = Diff()
  for part in parts { follow_with(edit diff, part.diff.value) }

  Piece(parts[0].leg.from, parts[parts.size - 1].leg.to, diff, level: parts[0].level + 1)
}

// A price that ends where it began drops out, so a promotion that has come and gone costs nothing.
fn follow_with(edit diff: Diff, later: Diff) {
  for item, move in later {
    before = if diff.get(item) is some(earlier) { earlier.before } else { move.before }
    if before == move.after {
      _ = diff.swap_remove(item)
    } else {
      diff[item] = Move { before, after: move.after }
    }
  }
}

// ## On the wire

const chunk_size = 16 << 10

fn heading(from: Version, to: Version, count: Size) -> Text {
  if from == 0 { "SNAPSHOT {to} {count}\n" } else { "CHANGES {from} {to} {count}\n" }
}

fn price_line(item: Str, price: Cents?) -> Text {
  if price is some(cents) { "{item} {cents}\n" } else { "{item} -\n" }
}

// Writes the piece a chunk at a time, so that a slow register never holds a whole snapshot's text.
pub fn Piece.write<E>(self, send: fn(Str) fails E) {
  var chunk = heading(@leg.from, @leg.to, @diff.size)
  for item, move in @diff.value {
    if chunk.size >= chunk_size {
      send(chunk)
      chunk.clear()
    }

    chunk.add(price_line(item, move.after))
  }

  send(chunk)
}
