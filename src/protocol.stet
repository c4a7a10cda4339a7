// Parses the lines that clients send. README.md describes them.
import ./prices { Change, Item, SetKind, Version, Word }
import ./registers
import ./stamps { Stamp }

pub const max_line_size = 512

pub type Request = office(OfficeRequest) | store(StoreRequest)

pub type StoreRequest =
  | sync(Version, Stamp?)
  | acknowledge(register: registers.Name, version: Version)

pub type OfficeRequest =
  // `count` changes follow, each on a line.
  | append(number: Version, count: Size, kind: SetKind)
  | undo(number: Version)
  | status
  | pieces(store: Text?)
  | prices(store: Text)
  | registers(store: Text)
  | forget(registers.RegisterId)

// Returns the token in a connection's first line.
pub fn parse_hello(line: [u8]) -> Str? { (try line.utf8()).strip_prefix("HELLO ") }

pub fn parse_request(line: [u8]) -> Request? {
  match (try line.utf8()).words().list() {
    ["APPEND", number, count] => parse_append(number, count, :alone)
    ["APPEND", number, count, "LINKED"] => parse_append(number, count, :linked)
    ["APPEND", number, count, "LAST"] => parse_append(number, count, :last)
    ["UNDO", number] => :office(:undo(try parse_version(number)))
    ["STATUS"] => :office(:status)
    ["PIECES"] => :office(:pieces(none))
    ["PIECES", store] => :office(:pieces(store))
    ["PRICES", store] => :office(:prices(store))
    ["REGISTERS", store] => :office(:registers(store))
    ["FORGET", store, name] => :office(:forget((store, try registers.Name.of(name))))
    ["SYNC", version] => :store(:sync(try parse_version(version), none))
    ["SYNC", version, stamp] => :store(:sync(try parse_version(version), try Stamp.of(stamp)))
    ["ACK", name, version] =>
      :store(:acknowledge(try registers.Name.of(name), try parse_version(version)))
    else => none
  }
}

fn parse_append(number: Str, count: Str, kind: SetKind) -> Request? {
  :office(:append(try parse_version(number), try parse_count(count), kind))
}

pub fn parse_change(line: [u8]) -> Change? {
  match (try line.utf8()).words().list() {
    [code, price] => parse_price(code, price, none)
    [code, price, store] => parse_price(code, price, try Word.of(store))
    else => none
  }
}

fn parse_price(code: Str, price: Str, take store: Word?) -> Change? {
  item = try Item.of(code)
  if price == "-" { return Change { item, price: none, store } }
  Change { item, price: try price.parse_digits(10), store }
}

fn parse_version(word: Str) -> Version? { word.parse_digits(10) }

fn parse_count(word: Str) -> Size? {
  count = try word.parse_digits(10)
  if count <= prices.max_set_size { count } else { none }
}
