test "a store's quota stops only its own new registers" {
  var registers = Registers()
  for lane in 0..1_000 { registers.acknowledge(("leeds", "{lane}"), 1, present: 2) }

  expect registers.acknowledge(("leeds", "new"), 1, present: 2) fails :full
  registers.acknowledge(("leeds", "0"), 2, present: 2)
  registers.acknowledge(("york", "new"), 1, present: 2)

  registers.forget(("leeds", "0"))
  registers.acknowledge(("leeds", "new"), 1, present: 2)
}
