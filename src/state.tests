// These break the guarded rules on purpose, so that it's noticed if one is weakened.

fn state_after(kinds: [prices.SetKind]) -> State {
  var state = State {}
  for i, kind in kinds {
    state.feed.append(ChangeSet { number: i + 1, changes: [], kind }, "pricing")
  }

  state
}

fn is_allowed(before: [prices.SetKind], after: [prices.SetKind]) -> Bool {
  var tx = saved_state.fake_tx("", Moment.epoch())
  saved_state.run_rules(state_after(before), state_after(after), edit tx)
  tx.broken_rule is none
}

test "a change adds at most one set, and takes none away" {
  expect is_allowed([:alone], [:alone]) and is_allowed([:alone], [:alone, :alone])
  expect not is_allowed([:alone], [:alone, :alone, :alone])
  expect not is_allowed([:alone, :linked], [:alone])
}

test "a version that was published is never held back again" {
  expect is_allowed([:linked], [:linked, :last])
  expect not is_allowed([:alone], [:linked])
}
