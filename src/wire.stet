// The text that a register is sent for a route.
import ./routes
import ./stamps { Stamp }
import ./steps { Step }

const chunk_size = 16 << 10

// ## What the text is

pub spec fn announcement_of(present: Int, size: Int, stamp: Stamp?) -> [u8] {
  plain = "ROUTE ".bytes + signed_decimal(present) + [' '] + signed_decimal(size)
  if stamp is some(word) { plain + [' '] + word.bytes + ['\n'] } else { plain + ['\n'] }
}

pub spec fn text_of_steps(steps: [Step]) -> [u8] {
  last = steps.last() else return []
  text_of_steps(steps[..steps.size - 1]) + text_of(last)
}

pub spec fn text_of(step: Step) -> [u8] { text_up_to(step, step.lines().end()) }

spec fn text_up_to(step: Step, end: Int) -> [u8] {
  step.lines().text_up_to(step.leg.from, step.leg.to, end)
}

// The size that routes are chosen by is the size of the text.
pub spec fn is_measured(step: Step) -> Bool {
  opaque
  step.leg.bytes == text_of(step).size
}

pub spec fn are_measured(steps: [Step]) -> Bool {
  every step in steps { is_measured(step) }
}

pub proof fn cost_is_size(steps: [Step]) {
  require are_measured(steps)
  claim steps.sum(step => step.leg.bytes) == text_of_steps(steps).size
  claim routes.cost(steps.map(step => step.leg)) == text_of_steps(steps).size

  if steps.size > 0 { cost_is_size(steps[..steps.size - 1]) }
}

// ## Writing it

// Gives a step's text a chunk at a time, so that a slow register never holds a whole snapshot's.
pub type Chunks { pub readonly step: read Step, has_begun: Bool = false, done: Size = 0 }
  claim @done <= @step.lines().end()
  claim @has_begun or @done == 0

// All the chunks so far, joined.
pub spec fn Chunks.given(self) -> [u8] {
  if @has_begun { text_up_to(@step, @done) } else { [] }
}

pub fn Chunks.new(step: Step) -> Chunks {
  claim identical(result.step, step) and result.given() == []

  Chunks { step }
}

pub Chunks is Iterator {
  fn next(edit self) -> Text? {
    claim identical(@step, old @step)
    claim if result is some(chunk) {
      @given() == (old self).given() + chunk.bytes
    } else {
      @given() == (old self).given() and @given() == text_of(@step)
    }

    lines = @step.lines()
    if @has_begun and @done == lines.size() { return none }

    var chunk = if @has_begun { "" } else { lines.heading(@step.leg.from, @step.leg.to) }
    @has_begun = true
    while @done < lines.size() and chunk.size < chunk_size {
      // The chunk carries on from just where the one before it ended.
      invariant @given() == (old self).given() + chunk.bytes

      if not lines.is_hidden(@done) { chunk.add(lines.line_at(@done)) }
      @done += 1
    }

    chunk
  }
}
