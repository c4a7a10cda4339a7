// Takes each leg as (from, to, bytes), and returns each step as (from, to).
fn plan(legs: [(Int, Int, Int)], start: Version, present: Version) -> List<(Int, Int)>? {
  planner = Planner(legs.map(((from, to, bytes)) => Leg { from, to, bytes }), present)
  (try planner.route_from(start)).map(leg => (Int(leg.from), Int(leg.to)))
}

test "a register that's up to date is sent nothing" {
  expect plan([(0, 5, 0)], 5, 5) == []
  expect plan([], 0, 0) == []
}

test "the fewest bytes win, and not the fewest steps or the longest first one" {
  expect plan([(1, 2, 10), (2, 3, 10), (1, 3, 19)], 1, 3) == [(1, 3)]
  expect plan([(1, 2, 10), (2, 3, 10), (1, 3, 21)], 1, 3) == [(1, 2), (2, 3)]
  expect plan([(1, 3, 5), (3, 4, 50), (1, 2, 10), (2, 4, 10)], 1, 4) == [(1, 2), (2, 4)]
}

test "a snapshot is taken only if it's cheaper, even one that's older than the register" {
  expect plan([(1, 2, 50), (0, 2, 49)], 1, 2) == [(0, 2)]
  expect plan([(1, 2, 50), (0, 2, 50)], 1, 2) == [(1, 2)]
  expect plan([(0, 1, 5), (1, 4, 5), (3, 4, 50)], 3, 4) == [(0, 1), (1, 4)]
}

test "a dead end is avoided, however cheap" {
  expect plan([(1, 2, 1), (0, 3, 99)], 1, 3) == [(0, 3)]
  expect plan([(1, 2, 1), (0, 2, 1)], 1, 3) is none
}
