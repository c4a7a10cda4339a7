test "it has just the positions that were added, in whatever order" (added: List<u16>, probe: u16) {
  var set = SparseSet()
  for at in added { set.add(at) }

  expect set.list() == Set.of(added.map(at => Size(at))).keys().sorted()
  expect added.all(at => set.has(at)) and set.has(probe) == added.has(probe)
  expect set.is_empty() == added.is_empty()
}

test "positions that are far apart take a block each, and neighbors share one" {
  var set = SparseSet()
  for at in [499_999, 64, 0, 63] { set.add(at) }

  expect set.blocks.size == 3
}
