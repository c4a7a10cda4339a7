// A piece is what a register is sent in one step: all that differs between two versions.
import ./prices { Cents, Item, Version }
import ./routes { Leg }

// An item's price at each end of a piece, or none where it isn't on the list.
pub data Move { before: Cents?, after: Cents? }

// An item whose price is the same at both ends is left out.
pub type Diff = Map<Item, Move>

pub data Piece {
  leg: Leg,
  diff: Frozen<Diff>,  // Shared with every connection that's sending it.
}

pub fn Piece.new(from: Version, to: Version, take diff: Diff) -> Piece {
  var bytes = heading(from, to, diff.size).size
  for item, move in diff { bytes += price_line(item, move.after).size }

  Piece { leg: Leg { from, to, bytes }, diff: Frozen.of(diff) }
}

// ## On the wire

const chunk_size = 16 << 10

fn heading(from: Version, to: Version, count: Size) -> Text {
  if from == 0 { "SNAPSHOT {to} {count}\n" } else { "CHANGES {from} {to} {count}\n" }
}

fn price_line(item: Str, price: Cents?) -> Text {
  if price is some(cents) { "{item} {cents}\n" } else { "{item} -\n" }
}

// Writes the piece a chunk at a time, so that a slow register never holds a whole snapshot's text.
pub fn Piece.write<E>(self, send: fn(Str) fails E) {
  var chunk = heading(@leg.from, @leg.to, @diff.size)
  for item, move in @diff.value {
    if chunk.size >= chunk_size {
      send(chunk)
      chunk.clear()
    }

    chunk.add(price_line(item, move.after))
  }

  send(chunk)
}
