test "a recall drops every store's price for just that item, in its turn" {
  var own = OwnPrices()
  apply_all(edit own, [
    Change { item: "milk", price: 1, store: "leeds" },
    Change { item: "milk", price: 2, store: "york" },
    Change { item: "milkshake", price: 3, store: "york" },
    Change { item: "milk", price: none },
    Change { item: "milk", price: 4, store: "hull" },
    Change { item: "milk", price: 5 },
  ])

  expect own.size() == 2
  expect own.at_latest(("milkshake", "york")) == 3 and own.at_latest(("milk", "hull")) == 4
}

test "a change isn't part of the present until it's published" {
  var own = OwnPrices()
  apply_all(edit own, [Change { item: "milk", price: 1, store: "leeds" }])
  expect own.at_present(("milk", "leeds")) is none
  own.clear_unpublished()
  apply_all(edit own, [Change { item: "milk", price: none, store: "leeds" }])
  expect own.at_present(("milk", "leeds")) == 1
  own.clear_unpublished()
  expect own.at_present(("milk", "leeds")) is none
}
