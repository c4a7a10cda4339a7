// The text that a register is sent for a route.
import ./pieces { Diff, Piece }
import ./prices { Cents, Version }
import ./routes
import ./stamps { Stamp }

const chunk_size = 16 << 10

// ## What the text is

pub spec fn announcement_of(present: Int, size: Int, stamp: Stamp?) -> [u8] {
  plain = "ROUTE ".bytes + signed_decimal(present) + [' '] + signed_decimal(size)
  if stamp is some(word) { plain + [' '] + word.bytes + ['\n'] } else { plain + ['\n'] }
}

pub spec fn text_of_steps(steps: [Piece]) -> [u8] {
  last = steps.last() else return []
  text_of_steps(steps[..steps.size - 1]) + text_of(last)
}

pub spec fn text_of(piece: Piece) -> [u8] {
  diff = piece.diff.value
  heading_of(piece.leg.from, piece.leg.to, diff.size) + ['\n'] + lines_of(diff, diff.size)
}

pub spec fn heading_of(from: Int, to: Int, count: Int) -> [u8] {
  kind = if from == 0 { "SNAPSHOT".bytes } else { "CHANGES".bytes + [' '] + signed_decimal(from) }
  kind + [' '] + signed_decimal(to) + [' '] + signed_decimal(count)
}

// The lines for the first `count` entries.
pub spec fn lines_of(diff: Diff, count: Int) -> [u8] {
  if count < 1 or count > diff.size { return [] }
  lines_of(diff, count - 1)
    + line_of(diff.key_at(count - 1), diff.value_at(count - 1).after)
    + ['\n']
}

pub spec fn line_of(item: [u8], price: Cents?) -> [u8] {
  item + [' '] + (if price is some(cents) { signed_decimal(cents) } else { ['-'] })
}

// The size that routes are chosen by is the size of the text.
pub spec fn is_measured(piece: Piece) -> Bool {
  opaque
  piece.leg.bytes == text_of(piece).size
}

pub spec fn are_measured(steps: [Piece]) -> Bool {
  every step in steps { is_measured(step) }
}

pub proof fn cost_is_size(steps: [Piece]) {
  require are_measured(steps)
  claim steps.sum(step => step.leg.bytes) == text_of_steps(steps).size
  claim routes.cost(steps.map(step => step.leg)) == text_of_steps(steps).size

  if steps.size > 0 { cost_is_size(steps[..steps.size - 1]) }
}

// ## Writing it

fn heading(from: Version, to: Version, count: Size) -> Text {
  claim result.bytes == heading_of(from, to, count) + ['\n']

  if from == 0 { "SNAPSHOT {to} {count}\n" } else { "CHANGES {from} {to} {count}\n" }
}

fn price_line(item: Str, price: Cents?) -> Text {
  claim result.bytes == line_of(item, price) + ['\n']

  if price is some(cents) { "{item} {cents}\n" } else { "{item} -\n" }
}

pub fn measure(from: Version, to: Version, diff: Diff) -> Size {
  claim result == heading_of(from, to, diff.size).size + 1 + lines_of(diff, diff.size).size

  var bytes = heading(from, to, diff.size).size
  for i in 0..diff.size {
    bytes += price_line(diff.key_at(i), diff.value_at(i).after).size
  }

  bytes
}

// Gives a piece's text a chunk at a time, so that a slow register never holds a whole snapshot's.
pub type Chunks { pub readonly piece: read Piece, has_begun: Bool = false, lines_done: Size = 0 }
  claim @lines_done <= @piece.diff.size and (@has_begun or @lines_done == 0)

// All the chunks so far, joined.
pub spec fn Chunks.given(self) -> [u8] {
  if not @has_begun { return [] }
  diff = @piece.diff.value
  heading_of(@piece.leg.from, @piece.leg.to, diff.size) + ['\n'] + lines_of(diff, @lines_done)
}

pub fn Chunks.new(piece: Piece) -> Chunks {
  claim identical(result.piece, piece) and result.given() == []

  Chunks { piece }
}

pub Chunks is Iterator {
  fn next(edit self) -> Text? {
    claim identical(@piece, old @piece)
    claim if result is some(chunk) {
      @given() == (old self).given() + chunk.bytes
    } else {
      @given() == (old self).given() and @given() == text_of(@piece)
    }

    diff = @piece.diff.value
    if @has_begun and @lines_done == diff.size { return none }

    var chunk = if @has_begun { "" } else { heading(@piece.leg.from, @piece.leg.to, diff.size) }
    @has_begun = true
    while @lines_done < diff.size and chunk.size < chunk_size {
      // The chunk carries on from just where the one before it ended.
      invariant @given() == (old self).given() + chunk.bytes

      chunk.add(price_line(diff.key_at(@lines_done), diff.value_at(@lines_done).after))
      @lines_done += 1
    }

    chunk
  }
}
