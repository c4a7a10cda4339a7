test "lines unpack to the moves that they were made of, in the same order" (diff: Diff) {
  unpacked = OwnLines(diff).unpack()
  expect unpacked == diff and unpacked.keys() == diff.keys()
}
