// The text that a register is sent for a route.
import ./diffs { Diff }
import ./own_lines { OwnLines }
import ./prices { Cents, Version }
import ./routes
import ./sparse { SparseSet }
import ./stamps { Stamp }
import ./steps { Overlay, Step }

const chunk_size = 16 << 10

// ## What the text is

pub spec fn announcement_of(present: Int, size: Int, stamp: Stamp?) -> [u8] {
  plain = "ROUTE ".bytes + signed_decimal(present) + [' '] + signed_decimal(size)
  if stamp is some(word) { plain + [' '] + word.bytes + ['\n'] } else { plain + ['\n'] }
}

pub spec fn text_of_steps(steps: [Step]) -> [u8] {
  last = steps.last() else return []
  text_of_steps(steps[..steps.size - 1]) + text_of(last)
}

pub spec fn text_of(step: Step) -> [u8] {
  text_up_to(step, step.chain.size, step.overlay.own.size())
}

// The heading, and the lines for this many of the chain's entries and of the store's own.
pub spec fn text_up_to(step: Step, chain_done: Int, own_done: Int) -> [u8] {
  heading_of(
    step.leg.from,
    step.leg.to,
    count_of(step.chain.value, step.overlay.hidden, step.overlay.own),
  )
    + ['\n']
    + lines_of(step.chain.value, step.overlay.hidden, chain_done)
    + own_lines_of(step.overlay.own, own_done)
}

pub spec fn heading_of(from: Int, to: Int, count: Int) -> [u8] {
  kind = if from == 0 { "SNAPSHOT".bytes } else { "CHANGES".bytes + [' '] + signed_decimal(from) }
  kind + [' '] + signed_decimal(to) + [' '] + signed_decimal(count)
}

pub spec fn size_of(from: Int, to: Int, chain: Diff, hidden: SparseSet, own: OwnLines) -> Int {
  heading_of(from, to, count_of(chain, hidden, own)).size
    + 1
    + lines_of(chain, hidden, chain.size).size
    + own_lines_of(own, own.size()).size
}

pub spec fn count_of(chain: Diff, hidden: SparseSet, own: OwnLines) -> Int {
  count_shown(hidden, chain.size) + own.size()
}

pub spec fn count_shown(hidden: SparseSet?, count: Int) -> Int {
  claim if count >= 0 {
    0 <= result <= count and (hidden is not none or result == count)
  }

  if count < 1 { return 0 }
  count_shown(hidden, count - 1) + if is_shown(hidden, count - 1) { 1 } else { 0 }
}

pub spec fn is_shown(hidden: SparseSet?, at: Int) -> Bool {
  not (hidden is some(positions) and positions.has(at))
}

// The lines for those of the first `count` entries that aren't hidden.
pub spec fn lines_of(diff: Diff, hidden: SparseSet?, count: Int) -> [u8] {
  if count < 1 or count > diff.size { return [] }
  earlier = lines_of(diff, hidden, count - 1)
  if not is_shown(hidden, count - 1) { return earlier }
  earlier + line_of(diff.key_at(count - 1), diff.value_at(count - 1).after) + ['\n']
}

pub spec fn own_lines_of(own: OwnLines, count: Int) -> [u8] {
  if count < 1 or count > own.size() { return [] }
  own_lines_of(own, count - 1)
    + line_of(own.item_bytes(count - 1), own.move_at(count - 1).after)
    + ['\n']
}

pub spec fn line_of(item: [u8], price: Cents?) -> [u8] {
  item + [' '] + (if price is some(cents) { signed_decimal(cents) } else { ['-'] })
}

// The size that routes are chosen by is the size of the text.
pub spec fn is_measured(step: Step) -> Bool {
  opaque
  step.leg.bytes == text_of(step).size
}

pub spec fn are_measured(steps: [Step]) -> Bool {
  every step in steps { is_measured(step) }
}

pub proof fn cost_is_size(steps: [Step]) {
  require are_measured(steps)
  claim steps.sum(step => step.leg.bytes) == text_of_steps(steps).size
  claim routes.cost(steps.map(step => step.leg)) == text_of_steps(steps).size

  if steps.size > 0 { cost_is_size(steps[..steps.size - 1]) }
}

// ## Writing it

fn heading(from: Version, to: Version, count: Size) -> Text {
  claim result.bytes == heading_of(from, to, count) + ['\n']

  if from == 0 { "SNAPSHOT {to} {count}\n" } else { "CHANGES {from} {to} {count}\n" }
}

fn price_line(item: Str, price: Cents?) -> Text {
  claim result.bytes == line_of(item, price) + ['\n']

  if price is some(cents) { "{item} {cents}\n" } else { "{item} -\n" }
}

fn line_at(diff: Diff, at: Size) -> Text { price_line(diff.key_at(at), diff.value_at(at).after) }

fn own_line_at(own: OwnLines, at: Size) -> Text {
  price_line(own.item_at(at), own.move_at(at).after)
}

pub fn measure_lines(diff: Diff) -> Size {
  claim result == lines_of(diff, none, diff.size).size

  var bytes = 0
  for at in 0..diff.size { bytes += line_at(diff, at).size }

  bytes
}

pub fn measure_own_lines(own: OwnLines) -> Size {
  claim result == own_lines_of(own, own.size()).size

  var bytes = 0
  for at in 0..own.size() { bytes += own_line_at(own, at).size }

  bytes
}

// `chain_bytes` is the size of all the chain's lines, which are measured once for every store.
pub fn measure(
  from: Version,
  to: Version,
  chain: Diff,
  chain_bytes: Size,
  overlay: Overlay,
) -> Size {
  proved require chain_bytes == lines_of(chain, none, chain.size).size
  claim result == size_of(from, to, chain, overlay.hidden, overlay.own)

  hidden = hidden_lines(chain, overlay.hidden)
  proof hiding_subtracts(chain, overlay.hidden, chain.size, hidden)
  hidden_bytes = hidden.sum(at => line_at(chain, at).size)
  heading(from, to, count_lines(chain, overlay)).size
    + chain_bytes
    - hidden_bytes
    + measure_own_lines(overlay.own)
}

fn count_lines(chain: Diff, overlay: Overlay) -> Size {
  claim result == count_of(chain, overlay.hidden, overlay.own)

  hidden = hidden_lines(chain, overlay.hidden)
  proof hiding_subtracts(chain, overlay.hidden, chain.size, hidden)
  chain.size - hidden.size + overlay.own.size()
}

// This mustn't visit each of the chain's lines, since it's called for every store.
fn hidden_lines(chain: Diff, hidden: SparseSet) -> List<Size> {
  claim are_hidden_lines(result, hidden, chain.size)

  hidden.list().filter(at => at < chain.size)
}

// They're the hidden ones among the first `count`, in order.
spec fn are_hidden_lines(positions: [Size], hidden: SparseSet, count: Int) -> Bool {
  (every at: Size { positions.has(at) == (at < count and hidden.has(at)) })
    and every i in 1..positions.size { positions[i - 1] < positions[i] }
}

spec fn line_size(diff: Diff, at: Int) -> Int {
  if at < 0 or at >= diff.size { return 0 }
  line_of(diff.key_at(at), diff.value_at(at).after).size + 1
}

proof fn hiding_subtracts(diff: Diff, hidden: SparseSet, count: Int, positions: [Size]) {
  require 0 <= count <= diff.size and are_hidden_lines(positions, hidden, count)
  claim count_shown(hidden, count) == count - positions.size
  claim lines_of(diff, hidden, count).size
    == lines_of(diff, none, count).size - positions.sum(at => line_size(diff, at))

  if count > 0 {
    earlier = if hidden.has(count - 1) { positions[..positions.size - 1] } else { positions }
    hiding_subtracts(diff, hidden, count - 1, earlier)
  }
}

// Gives a step's text a chunk at a time, so that a slow register never holds a whole snapshot's.
pub type Chunks {
  pub readonly step: read Step,
  has_begun: Bool = false,
  chain_done: Size = 0,
  own_done: Size = 0,
}
  claim @chain_done <= @step.chain.size and @own_done <= @step.overlay.own.size()
  claim @has_begun or @chain_done + @own_done == 0
  claim @own_done == 0 or @chain_done == @step.chain.size

// All the chunks so far, joined.
pub spec fn Chunks.given(self) -> [u8] {
  if @has_begun { text_up_to(@step, @chain_done, @own_done) } else { [] }
}

pub fn Chunks.new(step: Step) -> Chunks {
  claim identical(result.step, step) and result.given() == []

  Chunks { step }
}

pub Chunks is Iterator {
  fn next(edit self) -> Text? {
    claim identical(@step, old @step)
    claim if result is some(chunk) {
      @given() == (old self).given() + chunk.bytes
    } else {
      @given() == (old self).given() and @given() == text_of(@step)
    }

    chain = @step.chain.value
    overlay = @step.overlay.value
    entries = chain.size + overlay.own.size()
    if @has_begun and @chain_done + @own_done == entries { return none }

    var chunk = if @has_begun {
      ""
    } else {
      heading(@step.leg.from, @step.leg.to, count_lines(chain, overlay))
    }

    @has_begun = true
    while @chain_done + @own_done < entries and chunk.size < chunk_size {
      // The chunk carries on from just where the one before it ended.
      invariant @given() == (old self).given() + chunk.bytes

      if @chain_done < chain.size {
        if not overlay.hidden.has(@chain_done) { chunk.add(line_at(chain, @chain_done)) }
        @chain_done += 1
      } else {
        chunk.add(own_line_at(overlay.own, @own_done))
        @own_done += 1
      }
    }

    chunk
  }
}
