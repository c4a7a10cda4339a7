expect parse_change("0012 199") == Change { item: "0012", price: 199 }
expect parse_change("bag 0") == Change { item: "bag", price: 0 }
expect parse_change("milk -") == Change { item: "milk", price: none }

test "a malformed change is refused" {
  line = each("", "milk", "milk -1", "milk 1.99", "milk 1 2", "café 1", "a 9223372036854775808")
  expect parse_change(line) is none
}

test "sizes are accepted up to their limits" {
  expect parse_change("{"x".repeat(32)} 9223372036854775807") is not none
  expect parse_change("{"x".repeat(33)} 1") is none
  expect parse_request("APPEND 1 10000") is not none
  expect parse_request("APPEND 1 10001") is none
}

test "no line makes a parser panic" (line: List<u8>) {
  _ = parse_request(line)
  _ = parse_change(line)
}
