expect parse_change("0012 199") == Change { item: "0012", price: 199 }
expect parse_change("bag 0") == Change { item: "bag", price: 0 }
expect parse_change("milk -") == Change { item: "milk", price: none }

test "a change is read as it was written" (change: Change) {
  price = if change.price is some(cents) { "{cents}" } else { "-" }
  expect parse_change("{change.item} {price} {change.store else ""}".trim_end()) == change
}

test "a request is read as it was written" (version: Version, name: registers.Name, count: u8) {
  expect parse_request("SYNC {version}") == some(:store(:sync(version, none)))
  expect parse_request("ACK {name} {version}") == some(:store(:acknowledge(name, version)))
  expect parse_request("FORGET york {name}") == some(:office(:forget(("york", name))))
  expect parse_request("APPEND {version} {count}") == some(:office(:append(version, count, :alone)))
  expect parse_request("UNDO {version}") == some(:office(:undo(version)))
}

test "a stamp is read as it was written" (version: Version, stamp: Stamp) {
  expect parse_request("SYNC {version} {stamp}") == some(:store(:sync(version, stamp)))
}

// Otherwise a register with wrong prices could be told that it's up to date.
test "a malformed stamp isn't taken for no stamp" {
  expect parse_request("SYNC 1 {"x".repeat(64)}") is not none
  expect parse_request("SYNC 1 {each("x".repeat(65), "é", "a b")}") is none
}

// Otherwise part of a promotion would be published.
test "a mark that's misspelled isn't taken for no mark" {
  expect parse_request("APPEND 1 1 {each("linked", "LINK", "LINKED LAST", "UNDO", "1")}") is none
}

test "a malformed change is refused" {
  line = each(
    "",
    "milk",
    "milk -1",
    "milk 1.99",
    "milk 1 leeds york",
    "milk leeds",
    "café 1",
    "a 9223372036854775808",
  )
  expect parse_change(line) is none
}

test "sizes are accepted up to their limits" {
  expect parse_change("{"x".repeat(32)} 9223372036854775807") is not none
  expect parse_change("{"x".repeat(33)} 1") is none
  expect parse_request("APPEND 1 10000") is not none
  expect parse_request("APPEND 1 10001") is none
}

test "no line makes a parser panic" (line: List<u8>) {
  _ = parse_request(line)
  _ = parse_change(line)
}
