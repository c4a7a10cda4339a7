// The lines of one store's step, and their size.
import ./diffs { Diff }
import ./own_lines { OwnLines }
import ./prices { Cents, Version }
import ./sparse { SparseSet }

// A step's price lines as one sequence: all of the chain's, and then the store's own. A hidden line
// keeps its position, but isn't sent.
pub data StepLines { chain: read Diff, hidden: read SparseSet, own: read OwnLines }

// ## What the text is

pub spec fn heading_of(from: Int, to: Int, count: Int) -> [u8] {
  kind = if from == 0 { "SNAPSHOT".bytes } else { "CHANGES".bytes + [' '] + signed_decimal(from) }
  kind + [' '] + signed_decimal(to) + [' '] + signed_decimal(count)
}

pub spec fn line_of(item: [u8], price: Cents?) -> [u8] {
  item + [' '] + (if price is some(cents) { signed_decimal(cents) } else { ['-'] })
}

pub spec fn StepLines.end(self) -> Int { @chain.size + @own.size() }

pub spec fn StepLines.item_of(self, at: Int) -> [u8] {
  if 0 <= at < @chain.size { @chain.key_at(at).bytes } else { @own.item_bytes(at - @chain.size) }
}

pub spec fn StepLines.price_of(self, at: Int) -> Cents? {
  if at < 0 or at >= @end() { return none }
  if at < @chain.size { @chain.value_at(at).after } else { @own.move_at(at - @chain.size).after }
}

pub spec fn StepLines.is_shown(self, at: Int) -> Bool {
  at < 0 or at >= @chain.size or not @hidden.has(at)
}

pub spec fn StepLines.count_shown(self, end: Int) -> Int {
  claim if end >= 0 { 0 <= result <= end }

  if end < 1 { return 0 }
  @count_shown(end - 1) + if @is_shown(end - 1) { 1 } else { 0 }
}

// The lines before position `end` that aren't hidden.
pub spec fn StepLines.shown_text(self, end: Int) -> [u8] {
  if end < 1 { return [] }
  earlier = @shown_text(end - 1)
  if not @is_shown(end - 1) { return earlier }
  earlier + line_of(@item_of(end - 1), @price_of(end - 1)) + ['\n']
}

// The same, after the whole step's heading.
pub spec fn StepLines.text_up_to(self, from: Int, to: Int, end: Int) -> [u8] {
  heading_of(from, to, @count_shown(@end())) + ['\n'] + @shown_text(end)
}

// ## Writing it

// The number of positions, including the hidden ones.
pub fn StepLines.size(self) -> Size { @chain.size + @own.size() }

pub fn StepLines.is_hidden(self, at: Size) -> Bool { at < @chain.size and @hidden.has(at) }

pub fn StepLines.heading(self, from: Version, to: Version) -> Text {
  claim result.bytes == heading_of(from, to, @count_shown(@end())) + ['\n']

  hidden = @hidden_positions()
  proof hiding_subtracts(self, @end(), hidden)
  count = @size() - hidden.size
  if from == 0 { "SNAPSHOT {to} {count}\n" } else { "CHANGES {from} {to} {count}\n" }
}

pub fn StepLines.line_at(self, at: Size) -> Text {
  claim result.bytes == line_of(@item_of(at), @price_of(at)) + ['\n']

  if at < @chain.size {
    return price_line(@chain.key_at(at), @chain.value_at(at).after)
  }

  price_line(@own.item_at(at - @chain.size), @own.move_at(at - @chain.size).after)
}

fn price_line(item: Str, price: Cents?) -> Text {
  claim result.bytes == line_of(item, price) + ['\n']

  if price is some(cents) { "{item} {cents}\n" } else { "{item} -\n" }
}

// This mustn't visit each of the chain's lines, since it's called for every store.
fn StepLines.hidden_positions(self) -> List<Size> {
  claim @are_hidden_before(result, @end())

  // The filter never drops anything, since `Overlay.new` is proved to hide only the chain's lines.
  // But an overlay's type doesn't know its chain, so that fact doesn't reach here. With the filter,
  // the claims on a step's text hold without it, even for an overlay that's read from the disk.
  @hidden.list().filter(at => at < @chain.size)
}

// ## Measuring it

// The size of the lines from `start` up to `end`, including the hidden ones.
fn StepLines.measure(self, start: Size, end: Size) -> Size {
  claim result == @size_between(start, end)

  var bytes = 0
  for at in start..end { bytes += @line_at(at).size }

  bytes
}

pub fn StepLines.own_bytes(self) -> Size {
  claim result == @size_between(@chain.size, @end())

  @measure(@chain.size, @size())
}

// The chain's step, whose lines are measured just once for all the stores.
pub type ChainStep {
  pub readonly from: Version,
  pub readonly to: Version,
  pub readonly diff: read Diff,
  line_bytes: Size,
}
  claim every hidden: SparseSet, own: OwnLines {
    @line_bytes == StepLines { chain: @diff, hidden, own }.size_between(0, @diff.size)
  }

pub fn ChainStep.new(from: Version, to: Version, diff: Diff) -> ChainStep {
  claim result.from == from and result.to == to and identical(result.diff, diff)

  plain = StepLines { chain: diff, hidden: SparseSet(), own: OwnLines.empty() }
  line_bytes = plain.measure(0, diff.size)
  ChainStep { from, to, diff, line_bytes }
}

// The size of the whole step, for a store that has these hidden lines and these of its own.
pub fn ChainStep.bytes_with(self, hidden: SparseSet, own: OwnLines) -> Size {
  spec all = StepLines { chain: @diff, hidden, own }
  claim result == all.text_up_to(@from, @to, all.end()).size

  lines = StepLines { chain: @diff, hidden, own }
  positions = lines.hidden_positions()
  proof hiding_subtracts(lines, lines.end(), positions)
  proof sizes_add_up(lines, @diff.size, lines.end())
  hidden_bytes = positions.sum(at => lines.line_at(at).size)
  lines.heading(@from, @to).size + @line_bytes - hidden_bytes + lines.own_bytes()
}

pub fn ChainStep.bytes(self) -> Size { @bytes_with(SparseSet(), OwnLines.empty()) }

// ## Why those sizes are right

// They're the hidden positions before `end`, in order.
spec fn StepLines.are_hidden_before(self, positions: [Size], end: Int) -> Bool {
  (every at: Size { positions.has(at) == (at < end and not @is_shown(at)) })
    and every i in 1..positions.size { positions[i - 1] < positions[i] }
}

spec fn StepLines.line_size(self, at: Int) -> Int { line_of(@item_of(at), @price_of(at)).size + 1 }

spec fn StepLines.size_between(self, start: Int, end: Int) -> Int {
  decreases max(end - start, 0)

  if end <= start { return 0 }
  @size_between(start, end - 1) + @line_size(end - 1)
}

proof fn sizes_add_up(lines: StepLines, middle: Int, end: Int) {
  require 0 <= middle <= end
  claim lines.size_between(0, end)
    == lines.size_between(0, middle) + lines.size_between(middle, end)

  if middle < end { sizes_add_up(lines, middle, end - 1) }
}

proof fn hiding_subtracts(lines: StepLines, end: Int, positions: [Size]) {
  require end >= 0 and lines.are_hidden_before(positions, end)
  claim lines.count_shown(end) == end - positions.size
  claim lines.shown_text(end).size
    == lines.size_between(0, end) - positions.sum(at => lines.line_size(at))
  decreases end

  if end > 0 {
    earlier = if lines.is_shown(end - 1) { positions } else { positions[..positions.size - 1] }
    hiding_subtracts(lines, end - 1, earlier)
  }
}
