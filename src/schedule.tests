import ./diffs
import ./steps

fn empty_piece(from: Version, to: Version, level: Size = 0) -> Piece {
  Piece(from, to, Map(), level)
}

fn published(from: Version, to: Version) -> List<Piece> {
  List.filled_by(to - from, i => empty_piece(from + i, from + i + 1))
}

fn due_spans(retained: [Piece], present: Version) -> List<(Int, Int)> {
  due_merges(retained, present).map(run => (Int(run[0].from), Int(run[7].to)))
}

test "every eight sets are merged, apart from the first, which is a snapshot" {
  expect due_spans([], 0) == []
  expect due_spans(published(0, 8), 8) == []
  expect due_spans(published(0, 24), 24) == [(1, 9), (9, 17)]
}

test "what's merged isn't merged again, until it has seven peers" {
  merged = List.filled_by(8, i => empty_piece(8 * i + 1, 8 * i + 9, level: 1))
  expect due_spans(published(0, 66) + merged[..7], 66) == [(57, 65)]
  expect due_spans(published(0, 66) + merged, 66) == [(1, 65)]
}

fn snapshot_of(to: Version, bytes: Size) -> Piece {
  Piece { ..empty_piece(0, to), leg: Leg { from: 0, to, bytes } }
}

test "a snapshot is due when the sets since the last one outweigh it" {
  since = published(1, 5) + [empty_piece(3, 5, level: 1)]  // Two sets of 14 bytes count.
  expect is_snapshot_due(since + [snapshot_of(3, 28)], 3, 5)
  expect not is_snapshot_due(since + [snapshot_of(3, 29)], 3, 5)
  expect not is_snapshot_due([], 0, 0)
}

// Each store has a line of 7 bytes.
fn with_own_lines(from: Version, to: Version, stores: Size) -> Piece {
  milk: steps.Exceptions = Map.of_pairs([("milk", some(diffs.Move { before: none, after: 1 }))])
  Piece(from, to, Map(), exceptions: Map.of_pairs(List.filled_by(stores, i => ("{i}", milk))))
}

test "every store's own lines count, in the sets and in the snapshot" {
  set = with_own_lines(3, 4, stores: 10)
  expect is_snapshot_due([snapshot_of(3, 14 + 10 * (64 + 7)), set], 3, 4)
  expect not is_snapshot_due([snapshot_of(3, 15 + 10 * (64 + 7)), set], 3, 4)

  snapshot = with_own_lines(0, 3, stores: 10)
  expect is_snapshot_due([snapshot, set], 3, 4)
  expect not is_snapshot_due([snapshot, with_own_lines(3, 4, stores: 9)], 3, 4)
}

test "a store counts for 64 bytes, even if it only misses a chain price" {
  chain: diffs.Diff = Map.of_pairs([("milk", diffs.Move { before: none, after: 1 })])
  hidden: steps.Exceptions = Map.of_pairs([("milk", none)])
  set = Piece(3, 4, chain, exceptions: Map.of_pairs([("leeds", hidden)]))
  expect is_snapshot_due([snapshot_of(3, 21 + 64), set], 3, 4)
  expect not is_snapshot_due([snapshot_of(3, 21 + 65), set], 3, 4)
}

test "a snapshot is due after 1,000 sets, however small" {
  expect not is_snapshot_due(published(1, 1_000) + [snapshot_of(1, 1 << 20)], 1, 1_000)
  expect is_snapshot_due(published(1, 1_001) + [snapshot_of(1, 1 << 20)], 1, 1_001)
}
