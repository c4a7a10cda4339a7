// The lines that a step has for one store alone. They're most of what the server holds, so they're
// kept in under half the memory of a Diff, and have to be unpacked to be looked up by item.
import bytes { Bytes }
import ./diffs { Diff, Move }
import ./prices { Cents, Item }

// `end` is where its item ends in `items`. A price of -1 stands for none.
data Entry { end: Size, before: Int, after: Int }

pub type OwnLines { items: Text = "", entries: List<Entry> = [] }
  claim every c in @items.bytes { c is '!'..='~' }
  claim every entry in @entries { entry.end <= @items.size }
  claim @items.size == if @entries.last() is some(last) { last.end } else { 0 }

pub OwnLines is Bytes

pub fn OwnLines.empty() -> OwnLines { OwnLines {} }

pub fn OwnLines.new(diff: Diff) -> OwnLines {
  claim result.size() == diff.size
  claim every item: Item { result.get(item) == diff.get(item) }

  var lines = OwnLines.empty()
  for item, move in diff { lines.push(item, move) }

  lines
}

fn OwnLines.push(edit self, item: Item, move: Move) {
  claim every other: Item {
    @get(other) == if other == item { move } else { (old self).get(other) }
  }

  @items.add(item)
  @entries.push(Entry { end: @items.size, before: as_int(move.before), after: as_int(move.after) })
}

fn as_int(price: Cents?) -> Int {
  if price is some(cents) { Int(cents) } else { -1 }
}

pub fn OwnLines.size(self) -> Size { @entries.size }

pub fn OwnLines.item_at(self, at: Size) -> Str {
  claim result.bytes == @item_bytes(at)

  start = if at == 0 { 0 } else { @entries[at - 1].end }
  @items[start..@entries[at].end]
}

pub fn OwnLines.move_at(self, at: Size) -> Move {
  Move { before: Cents.of(@entries[at].before), after: Cents.of(@entries[at].after) }
}

pub fn OwnLines.unpack(self) -> Diff {
  claim every item: Item { result.get(item) == @get(item) }

  var diff = Diff()
  for at in 0..@size() {
    invariant every item: Item { diff.get(item) == @last_move(at, item) }

    // allow(slow-guard): it reads just this item, which is being copied anyway.
    diff[Item(@item_at(at))] = @move_at(at)
  }

  diff
}

// ## What they mean

pub spec fn OwnLines.item_bytes(self, at: Int) -> [u8] {
  claim every c in result { c is '!'..='~' }

  entry = @entries.get(at) else return []
  start = @entries.get(at - 1)?.end else 0
  if start <= entry.end <= @items.size { @items.bytes[start..entry.end] } else { [] }
}

pub spec fn OwnLines.get(self, item: Item) -> Move? { @last_move(@size(), item) }

// The item's move among the first `count` lines.
pub spec fn OwnLines.last_move(self, count: Int, item: Item) -> Move? {
  if count < 1 or count > @size() { return none }
  if @item_bytes(count - 1) == item.bytes {
    @move_at(count - 1)
  } else {
    @last_move(count - 1, item)
  }
}
