import ./prices { Cents }

fn moved(before: Cents, after: Cents) -> Move { Move { before, after } }

fn Piece.move_of(self, item: Item, store: Store) -> Move? {
  move_with(@diff.value, @exceptions(store), item)
}

fn milk_piece(from: Version, chain: Move, leeds: Move?) -> Piece {
  moves: Exceptions = Map.of_pairs([("milk", leeds)])
  Piece(from, from + 1, Map.of_pairs([("milk", chain)]), exceptions: Map.of_pairs([
    ("leeds", moves),
  ]))
}

test "a store's move outlasts a merge in which the chain's cancel out" {
  merged = merge([milk_piece(1, moved(1, 2), moved(1, 2)), milk_piece(2, moved(2, 1), none)])
  expect merged.move_of("milk", "leeds") == moved(1, 2)
  expect merged.move_of("milk", "york") is none
}

test "a store whose moves cancel out isn't sent the chain's" {
  merged = merge([milk_piece(1, moved(1, 2), moved(1, 2)), milk_piece(2, moved(2, 3), moved(2, 1))])
  expect merged.move_of("milk", "leeds") is none
  expect merged.move_of("milk", "york") == moved(1, 3)
}

// Otherwise a long merged piece would keep something for every price that a store ever had.
test "nothing is kept for a store that has gone back to the chain's price" {
  merged = merge([milk_piece(1, moved(1, 2), moved(1, 9)), milk_piece(2, moved(2, 3), moved(9, 3))])
  expect merged.overlays.is_empty()
}
