// What the scenes share. A scene is a test that runs the real main on a simulated network, disk and
// clock, and calls it through the protocol.
import server/scenarios { close, start, wait, write_bytes }
import ../main
import ../model { PriceList, Register, number }
import ../routes { Leg }

// ## The server

pub const office_token = "office-token-0123456789"
pub const marketing_token = "marketing-token-0123456789"
pub const leeds_token = "leeds-token-0123456789"
pub const york_token = "york-token-0123456789"
pub const hull_token = "hull-token-0123456789"

pub table Branch | token: Str {
  leeds          | leeds_token
  york           | york_token
  hull           | hull_token
}

pub fn with_server(scene: fn()) {
  scenarios.run(
    main.main,
    settings: [
      "--listen",
      "127.0.0.1:8090",
      "OFFICE_TOKENS=pricing:{office_token},marketing:{marketing_token}",
      "STORE_TOKENS=leeds:{leeds_token},york:{york_token},hull:{hull_token}",
    ],
    scene,
  )
}

pub type Backup = Map<Text, List<u8>>

pub fn take_backup() -> Backup {
  scenarios.send_sigterm()
  files = scenarios.main_host().edit_disk(disk => copy disk.files)
  start([])
  files
}

pub fn restore(backup: Backup) {
  scenarios.kill()
  scenarios.main_host().edit_disk(disk => { disk.files = backup })
  start([])
}

// ## Calling it

pub const leeds_hello = "HELLO {leeds_token}\n"

// Sends text on the named connection, which stays open, and returns the reply.
pub fn send(connection: Str, text: Str) -> Text {
  write_bytes(connection, text, 10s).bytes().utf8_lossy()
}

// Signs in on a new connection, sends text, and hangs up. Returns the reply to that text.
pub fn call(token: Str, text: Str, connection: Str = "caller") -> Text {
  reply = send(connection, "HELLO {token}\n")
  answer = if reply == "OK\n" { send(connection, text) } else { reply }
  close(connection)
  answer
}

pub fn office(text: Str) -> Text { call(office_token, text) }

pub fn marketing(text: Str) -> Text { call(marketing_token, text) }

pub fn leeds(text: Str) -> Text { call(leeds_token, text) }

pub fn york(text: Str) -> Text { call(york_token, text) }

pub fn hull(text: Str) -> Text { call(hull_token, text) }

// Sends text on a new connection, which the server has to close. Returns all that it said.
pub fn last_words(text: Str) -> Text {
  reply = write_bytes("dismissed", text, 1s)
  expect reply.is_closed()
  close("dismissed")
  reply.bytes().utf8_lossy()
}

// The server has to close the connection. Returns its reply to this text.
pub fn refusal_of(text: Str, token: Str = office_token) -> Text {
  last_words("HELLO {token}\n{text}").strip_prefix("OK\n") else panic("not signed in")
}

// ## Reading its replies

pub fn stamp_in(reply: Str) -> Text {
  ["ROUTE", _, _, stamp] = reply.cut('\n').0.split(' ').list() else panic("no stamp")
  expect 1 <= stamp.size <= 64 and stamp != "-" and stamp.bytes.all(c => c is '!'..='~')
  stamp
}

pub fn present_stamp() -> Text { stamp_in(leeds("SYNC 0 -\n")) }

pub fn listed_pieces(store: Str = "") -> List<Leg> {
  reply = office("PIECES {store}".trim() + "\n")
  rows = reply.lines()[1..].map(line => line.words().map(word => number(word)))
  rows.map(row => Leg { from: row[0], to: row[1], bytes: row[2] })
}

pub fn catch_up(edit lane: Register, name: Str, published: Map<Int, PriceList>) {
  reply = call(leeds_token, "SYNC {lane.version}\n", name)
  (heading, some(steps)) = reply.cut('\n') else panic("no reply")
  lane.commit(steps, published)
  expect heading == "ROUTE {lane.version} {steps.size}"
  expect call(leeds_token, "ACK {name} {lane.version}\n", name) == "OK\n"
}

// ## Prices to start from

pub const first_set = "APPEND 1 3\nchips 200\ndip 150\nmilk 199\n"

pub const first_list: PriceList = Map.of_pairs([("chips", 200), ("dip", 150), ("milk", 199)])

pub fn first_list_with(changes: [(Text, Int)]) -> PriceList {
  var list = copy first_list
  for (item, cents) in changes { list[item] = cents }

  list
}

pub fn give_leeds_prices() {
  expect office("{first_set}APPEND 2 2\nmilk 179 leeds\nparkin 250 leeds\n") == "OK\nOK\n"
}

// Appends set 1, which is so large that changes are cheaper than a snapshot for a long while.
pub fn stock_shelves() {
  lines = List.filled_by(100, i => "item-{i} 100\n").join("")
  expect office("APPEND 1 100\n{lines}") == "OK\n"
  wait(2s)
}

// Appends these sets, each of which prices milk at its own number, and waits for the chores.
pub fn reprice_milk(first: Int, last: Int) {
  count = last - first + 1
  sets = List.filled_by(count, i => "APPEND {first + i} 1\nmilk {first + i}\n")
  expect office(sets.join("")) == "OK\n".repeat(count)
  wait(3s)
}
