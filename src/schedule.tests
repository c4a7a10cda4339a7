fn empty_piece(from: Version, to: Version, level: Size = 0) -> Piece {
  Piece(from, to, Map(), level)
}

fn published(from: Version, to: Version) -> List<Piece> {
  List.filled_by(to - from, i => empty_piece(from + i, from + i + 1))
}

fn due_spans(retained: [Piece], present: Version) -> List<(Int, Int)> {
  due_merges(retained, present).map(run => (Int(run[0].from), Int(run[7].to)))
}

test "every eight sets are merged, apart from the first, which is a snapshot" {
  expect due_spans([], 0) == []
  expect due_spans(published(0, 8), 8) == []
  expect due_spans(published(0, 24), 24) == [(1, 9), (9, 17)]
}

test "what's merged isn't merged again, until it has seven peers" {
  merged = List.filled_by(8, i => empty_piece(8 * i + 1, 8 * i + 9, level: 1))
  expect due_spans(published(0, 66) + merged[..7], 66) == [(57, 65)]
  expect due_spans(published(0, 66) + merged, 66) == [(1, 65)]
}
