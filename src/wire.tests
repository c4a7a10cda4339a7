import ./pieces { Move }

fn Piece.chunks(self) -> List<Text> { Chunks(self).list() }

test "a piece is written as a heading, and a line for each item" {
  added = Move { before: none, after: 199 }
  dropped = Move { before: 5, after: none }
  expect Piece(0, 7, Map.of_pairs([("milk", added)])).chunks() == ["SNAPSHOT 7 1\nmilk 199\n"]
  expect Piece(3, 7, Map.of_pairs([("milk", added), ("tea", dropped)])).chunks()
    == ["CHANGES 3 7 2\nmilk 199\ntea -\n"]
}

test "a piece costs exactly the bytes that are written" (from: u16, length: u16, diff: Diff) {
  piece = Piece(from, Int(from) + length + 1, diff)
  expect piece.leg.bytes == piece.chunks().join("").size
}

test "a large piece is written whole, in small chunks" {
  diff: Diff = Map.of(List.filled_by(9_000, i => i), i => ("{i}", Move { before: none, after: i }))
  chunks = Piece(0, 1, diff).chunks()
  expect chunks.join("") == "SNAPSHOT 1 9000\n" + List.filled_by(9_000, i => "{i} {i}\n").join("")
  expect chunks.all(chunk => chunk.size < 17_000)
}
