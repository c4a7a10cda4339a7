import codec

// The expected digest is from Python's hashlib.
test "a set's digest stays the same, since it's saved" {
  changes: List<Change> = [Change { item: "milk", price: 199 }, Change { item: "tea", price: none }]
  expect codec.hex(ChangeSet { number: 12, changes, link: :last }.digest())
    == "8b05be79e23d9900d7a24d24808a44444e52d2a8304efd55060f5d84f0286343"
}
