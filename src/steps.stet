// A step is one store's view of a piece, and is what that store's registers are sent.
import bitset { BitSet }
import bytes { Bytes }
import ./diffs { Diff, Move, records }
import ./history { price_at }
import ./own_lines { OwnLines }
import ./prices { Cents, ChangeSet, Item, Store }
import ./routes { Leg }
import ./sparse { SparseSet }
import ./step_text { ChainStep, StepLines }

// Its parts are shared with the piece, so a slow register holds no copy of them.
pub data Step { leg: Leg, chain: Frozen<Diff>, overlay: Frozen<Overlay> }

pub fn Step.lines(self) -> StepLines { @overlay.lines(@chain.value) }

// How a store's step differs from the chain's.
pub data Overlay {
  // The positions of the chain's lines that the store isn't sent. One chain price may be hidden
  // from every store, in every piece that changes it, and a snapshot may hide a few from each of
  // thousands.
  hidden: SparseSet = SparseSet(),

  own: OwnLines = OwnLines.empty(),  // The lines that it's sent after the chain's.
  bytes: Size = 0,                   // The size of its whole step.
}

pub Overlay is Bytes {
  version = 2

  fn upgrade(take old: OverlayV1) -> Overlay {
    var hidden = SparseSet()
    for at in old.hidden.iter() { hidden.add(at) }

    Overlay { hidden, own: OwnLines(old.own), bytes: old.bytes }
  }
}

// As it was saved before overlays were sparse, when `hidden` had a bit for each of the chain's
// lines. test/before-sparse has some.
data OverlayV1 { hidden: BitSet = BitSet.new(), own: Diff = Map(), bytes: Size = 0 }

pub OverlayV1 is Bytes

// A store's move, or lack of one, for each item where that might not be the chain's.
pub type Exceptions = Map<Item, Move?>

pub fn move_with(chain: Diff, exceptions: Exceptions, item: Item) -> Move? {
  if exceptions.get(item) is some(move) { move } else { chain.get(item) }
}

// Returns none if the store's step turns out to be the chain's.
pub fn Overlay.new(step: ChainStep, exceptions: Exceptions) -> Overlay? {
  claim every item: Item {
    move_with(step.diff, exceptions, item)
      == if result is some(overlay) { overlay.move(step.diff, item) } else { step.diff.get(item) }
  }

  claim if result is some(overlay) { overlay.is_measured(step) }
  claim every at: Int {
    if result is some(overlay) and overlay.hidden.has(at) { at < step.diff.size }
  }

  chain = step.diff
  var hidden = SparseSet(), own = Diff()
  for item, exception in exceptions {
    invariant every other: Item {
      differs = not _rest.has(other) and move_with(chain, exceptions, other) != chain.get(other)
      own.get(other) == (if differs { move_with(chain, exceptions, other) } else { none })
        and if chain.position(other) is some(at) { hidden.has(at) == differs }
    }

    if exception == chain.get(item) { continue }
    if chain.position(item) is some(at) { hidden.add(at) }
    if exception is some(move) { own[item] = move }
  }

  if hidden.is_empty() and own.is_empty() { return none }
  lines = OwnLines(own)
  size = step.bytes_with(hidden, lines)
  Overlay { hidden, own: lines, bytes: size }
}

pub fn Overlay.lines(self, chain: Diff) -> StepLines {
  StepLines { chain, hidden: @hidden, own: @own }
}

pub spec fn Overlay.is_measured(self, step: ChainStep) -> Bool {
  lines = @lines(step.diff)
  @bytes == lines.text_up_to(step.from, step.to, lines.end()).size
}

pub spec fn Overlay.move(self, chain: Diff, item: Item) -> Move? {
  if @own.get(item) is some(move) { return move }
  at = try chain.position(item)
  if @hidden.has(at) { none } else { chain.value_at(at) }
}

pub fn Overlay.exceptions(self, chain: Diff) -> Exceptions {
  claim every item: Item { move_with(chain, result, item) == @move(chain, item) }

  var exceptions = Exceptions()
  for item, move in @own.unpack() { exceptions[item] = some(move) }

  hidden = @hidden.list()
  for done, at in hidden {
    invariant every item: Item {
      if exceptions.get(item) is some(move) {
        move == @move(chain, item)
      } else {
        @own.get(item) is none
          and not (chain.position(item) is some(own_at) and hidden[..done].has(own_at))
      }
    }

    if not exceptions.has(chain.key_at(at)) { exceptions[chain.key_at(at)] = none }
  }

  exceptions
}

// ## What steps mean

pub spec fn Step.move(self, item: Item) -> Move? { @overlay.move(@chain.value, item) }

pub spec fn Step.follows(self, history: [ChangeSet], store: Store?) -> Bool {
  every item: Item {
    records(
      @move(item),
      price_at(history, @leg.from, item, store),
      price_at(history, @leg.to, item, store),
    )
  }
}

// An item's price on a register that has committed these steps, as README.md tells it to.
pub spec fn price_after_steps(start: Cents?, steps: [Step], item: Item) -> Cents? {
  last = steps.last() else return start
  if last.move(item) is some(move) { return move.after }
  if last.leg.from == 0 { none } else { price_after_steps(start, steps[..steps.size - 1], item) }
}

// Each step either starts where the register is or is a snapshot, and the last one reaches `end`.
pub spec fn leads(steps: [Step], start: Int, end: Int) -> Bool {
  end == (if steps.size == 0 { start } else { steps[steps.size - 1].leg.to })
    and every i, step in steps {
      step.leg.from == 0 or step.leg.from == if i == 0 { start } else { steps[i - 1].leg.to }
    }
}

// Any route, cheapest or not, gives the same prices as applying all the changes in order.
pub proof fn every_route_agrees(
  steps: [Step],
  history: [ChangeSet],
  start: Int,
  end: Int,
  item: Item,
  store: Store?,
) {
  require leads(steps, start, end)
  require every step in steps { step.follows(history, store) }
  claim price_after_steps(price_at(history, start, item, store), steps, item)
    == price_at(history, end, item, store)

  if steps.size > 0 {
    before = if steps.size == 1 { start } else { steps[steps.size - 2].leg.to }
    every_route_agrees(steps[..steps.size - 1], history, start, before, item, store)
  }
}

pub proof fn a_snapshot_replaces_all(steps: [Step], price: Cents?, item: Item) {
  require steps.size > 0 and steps[0].leg.from == 0
  claim price_after_steps(price, steps, item) == price_after_steps(none, steps, item)

  if steps.size > 1 {
    a_snapshot_replaces_all(steps[..steps.size - 1], price, item)
  }
}
