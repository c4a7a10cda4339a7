import ./diffs { Diff, Move }
import ./pieces { Piece }
import ./prices { Cents, Item, Store }

fn Piece.chunks(self, store: Store? = none) -> List<Text> { Chunks(@step_for(store)).list() }

test "a piece is written as a heading, and a line for each item" {
  added = Move { before: none, after: 199 }
  dropped = Move { before: 5, after: none }
  expect Piece(0, 7, Map.of_pairs([("milk", added)])).chunks() == ["SNAPSHOT 7 1\nmilk 199\n"]
  expect Piece(3, 7, Map.of_pairs([("milk", added), ("tea", dropped)])).chunks()
    == ["CHANGES 3 7 2\nmilk 199\ntea -\n"]
}

test "a piece costs exactly the bytes that are written" (from: u16, length: u16, diff: Diff) {
  piece = Piece(from, Int(from) + length + 1, diff)
  expect piece.leg.bytes == piece.chunks().join("").size
}

test "a large piece is written whole, in small chunks" {
  diff: Diff = Map.of(List.filled_by(9_000, i => i), i => ("{i}", Move { before: none, after: i }))
  chunks = Piece(0, 1, diff).chunks()
  expect chunks.join("") == "SNAPSHOT 1 9000\n" + List.filled_by(9_000, i => "{i} {i}\n").join("")
  expect chunks.all(chunk => chunk.size < 17_000)
}

fn new_at(cents: Cents) -> Move { Move { before: none, after: cents } }

test "a store is sent the chain's lines that apply to it, and then its own" {
  chain: Diff = Map.of_pairs([("dip", new_at(1)), ("milk", new_at(2)), ("tea", new_at(3))])
  moves: List<(Item, Move?)> = [("dip", none), ("milk", new_at(20)), ("parkin", new_at(4))]
  piece = Piece(3, 7, chain, exceptions: Map.of_pairs([("leeds", Map.of_pairs(moves))]))
  expect piece.chunks("leeds") == ["CHANGES 3 7 3\ntea 3\nmilk 20\nparkin 4\n"]
  expect piece.chunks("york") == ["CHANGES 3 7 3\ndip 1\nmilk 2\ntea 3\n"]
}

test "a store's step costs exactly the bytes that are written" (moves: List<(Move?, Move?)>) {
  var chain = Diff(), own = steps.Exceptions()
  for i, (for_chain, for_store) in moves {
    if for_chain is some(move) { chain["{i}"] = move }
    if i % 3 > 0 { own["{i}"] = for_store }
  }

  piece = Piece(3, 7, chain, exceptions: Map.of_pairs([("leeds", own)]))
  expect piece.leg_for("leeds").bytes == piece.chunks("leeds").join("").size
}
