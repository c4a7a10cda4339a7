// How README.md tells a register to read a route, and the proof that it then has the prices that
// the steps hold. Only claims use this, and the reader shares nothing with the writer.
import ./prices { Cents, Item, Version }
import ./step_text { StepLines, heading_of, line_of }
import ./steps { Step, leads, price_after_steps }
import ./wire

// ## The reader

// A register's version, and its price for the one item in question.
pub spec data Held { version: Int, price: Int? }

// What a register holds after reading these steps, or none if it can't follow them.
pub spec fn after_text(held: Held, text: [u8], item: [u8]) -> Held? {
  after_steps(held, text.parts('\n'), item)
}

spec fn after_steps(held: Held, lines: [[u8]], item: [u8]) -> Held? {
  decreases lines.size

  first = lines.first() else return none
  if lines.size == 1 and first.size == 0 { return held }  // Nothing follows the last line feed.

  step = read_heading(first) else return none
  if step.count < 0 or step.count >= lines.size { return none }
  if step.from is some(from) and from != held.version { return none }

  start = Held { version: step.to, price: if step.from is none { none } else { held.price } }
  next = after_changes(start, lines[1..1 + step.count], item) else return none
  after_steps(next, lines[1 + step.count..], item)
}

// A snapshot has no `from`.
spec data Heading { from: Int?, to: Int, count: Int }

spec fn read_heading(line: [u8]) -> Heading? {
  words = line.parts(' ')
  if words.size < 3 { return none }
  to = parsed_int(words[words.size - 2]) else return none
  count = parsed_int(words[words.size - 1]) else return none
  if words.size == 3 and words[0] == "SNAPSHOT".bytes { return Heading { from: none, to, count } }
  if words.size != 4 or words[0] != "CHANGES".bytes { return none }
  from = parsed_int(words[1]) else return none
  Heading { from, to, count }
}

spec fn after_changes(held: Held, lines: [[u8]], item: [u8]) -> Held? {
  last = lines.last() else return held
  before = after_changes(held, lines[..lines.size - 1], item) else return none
  change = read_change(last) else return none
  if change.item == item { Held { version: before.version, price: change.price } } else { before }
}

spec data ChangeLine { item: List<u8>, price: Int? }

spec fn read_change(line: [u8]) -> ChangeLine? {
  words = line.parts(' ')
  if words.size != 2 { return none }
  if words[1] == ['-'] { return ChangeLine { item: words[0], price: none } }
  cents = parsed_int(words[1]) else return none
  ChangeLine { item: words[0], price: cents }
}

// ## It reads what was written

// Reading the steps' text has the effect of committing the steps, whatever text comes after it.
pub proof fn steps_read_back(
  steps: [Step],
  start: Int,
  end: Int,
  price: Cents?,
  item: Item,
  rest: [u8],
) {
  require leads(steps, start, end)
  claim after_text(Held { version: start, price }, wire.text_of_steps(steps) + rest, item.bytes)
    == after_text(
      Held { version: end, price: price_after_steps(price, steps, item) },
      rest,
      item.bytes,
    )

  if steps.last() is some(last) {
    earlier = steps[..steps.size - 1]
    reached = earlier.last()?.leg.to else start
    steps_read_back(earlier, start, reached, price, item, wire.text_of(last) + rest)
    step_reads_back(last, reached, price_after_steps(price, earlier, item), item, rest)
  }
}

proof fn step_reads_back(step: Step, version: Int, price: Cents?, item: Item, rest: [u8]) {
  require step.leg.from == 0 or step.leg.from == version
  claim after_text(Held { version, price }, wire.text_of(step) + rest, item.bytes) == after_text(
    Held { version: step.leg.to, price: price_after_steps(price, [step], item) },
    rest,
    item.bytes,
  )

  lines = step.lines()
  count = lines.count_shown(lines.end())
  heading_reads_back(step.leg.from, step.leg.to, count)
  parts_join(
    heading_of(step.leg.from, step.leg.to, count),
    '\n',
    lines.shown_text(lines.end()) + rest,
  )
  splits_into_lines(lines, lines.end(), rest)

  start = Held { version: step.leg.to, price: if step.leg.from == 0 { none } else { price } }
  changes_read_back(start, lines, lines.end(), item)
}

proof fn heading_reads_back(from: Version, to: Version, count: Size) {
  spec heading = heading_of(from, to, count)
  claim not heading.has('\n')
  claim read_heading(heading) == Heading { from: if from == 0 { none } else { from }, to, count }

  kind = if from == 0 { "SNAPSHOT".bytes } else { "CHANGES".bytes + [' '] + signed_decimal(from) }
  parts_join("CHANGES".bytes, ' ', signed_decimal(from))
  parts_join(kind, ' ', signed_decimal(to))
  parts_join(kind + [' '] + signed_decimal(to), ' ', signed_decimal(count))
  int_reads_back(from, 0)
  int_reads_back(to, 0)
  int_reads_back(count, 0)
}

spec fn line_list(lines: StepLines, end: Int) -> [[u8]] {
  claim result.size == lines.count_shown(end)

  if end < 1 { return [] }
  earlier = line_list(lines, end - 1)
  if not lines.is_shown(end - 1) { return earlier }
  earlier + [line_of(lines.item_of(end - 1), lines.price_of(end - 1))]
}

proof fn splits_into_lines(lines: StepLines, end: Int, rest: [u8]) {
  require 0 <= end <= lines.end()
  claim (lines.shown_text(end) + rest).parts('\n') == line_list(lines, end) + rest.parts('\n')

  if end > 0 and lines.is_shown(end - 1) {
    item = lines.item_of(end - 1)
    price = lines.price_of(end - 1)
    change_reads_back(item, price)
    splits_into_lines(lines, end - 1, line_of(item, price) + ['\n'] + rest)
  } else if end > 0 {
    splits_into_lines(lines, end - 1, rest)
  }
}

proof fn changes_read_back(start: Held, lines: StepLines, end: Int, item: Item) {
  require 0 <= end <= lines.end()
  claim after_changes(start, line_list(lines, end), item.bytes)
    == if lines.own.last_move(end - lines.chain.size, item) is some(move) {
      Held { version: start.version, price: move.after }
    } else if lines.chain.position(item) is some(at) and at < end and lines.is_shown(at) {
      Held { version: start.version, price: lines.chain.value_at(at).after }
    } else {
      start
    }

  if end > 0 {
    change_reads_back(lines.item_of(end - 1), lines.price_of(end - 1))
    changes_read_back(start, lines, end - 1, item)
  }
}

proof fn change_reads_back(item: [u8], price: Cents?) {
  require every c in item { c is '!'..='~' }
  claim not line_of(item, price).has('\n')
  claim read_change(line_of(item, price)) == ChangeLine { item, price }
}
