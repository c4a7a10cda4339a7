import codec

test "the kinds keep their names, which go into saved digests" {
  expect SetKind.all.map(kind => kind.name) == ["alone", "linked", "last", "undo"]
}

// The expected digest is from Python's hashlib.
test "a set's digest stays the same, since it's saved" {
  changes: List<Change> = [Change { item: "milk", price: 199 }, Change { item: "tea", price: none }]
  expect codec.hex(ChangeSet { number: 12, changes, kind: :last }.digest())
    == "8b05be79e23d9900d7a24d24808a44444e52d2a8304efd55060f5d84f0286343"
}

test "the digest of a set that names stores stays the same too" {
  changes: List<Change> = [
    Change { item: "milk", price: 179, store: "leeds" },
    Change { item: "tea", price: none, store: "12" },
  ]
  expect codec.hex(ChangeSet { number: 2, changes }.digest())
    == "a29f758f9a150e0c62bd57420f7883645f8b8e3848d634b322a87cc0375a6770"
}

test "an undo's digest stays the same too" {
  expect codec.hex(ChangeSet.undo(3).digest())
    == "28c73c173c61f4dda657acdc815198ad6ff2d6e8b6befa39af4097fd00bf0930"
}
