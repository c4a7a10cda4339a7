fn stamp_of_list(list: [(Item, Cents)]) -> Stamp {
  stamp_of(1, checksum_after(blank, diffs.from_blank(Map.of_pairs(list))))
}

// This value was worked out separately, in Python.
test "a list's stamp stays the same from one release to the next" {
  expect stamp_of_list([("chips", 200), ("dip", 150), ("milk", 199)])
    == "e7521ac2fbf82fbf40fc4d557e0b885aad748a95705962a7777fba00843868da"
}

test "lists that look alike have different stamps" {
  lists: List<List<(Item, Cents)>> = [
    [],
    [("a", 0)],
    [("a", 12)],
    [("a1", 2)],
    [("a", 1), ("b", 2)],
    [("a", 2), ("b", 1)],
  ]

  expect Set.of(lists.map(list => stamp_of_list(list))).size == lists.size
}
