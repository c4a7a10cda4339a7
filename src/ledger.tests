// What the server has to make of head office's sets. It's written from README.md, and shares no
// code with the server.
import ./register { PriceList }

// A set as head office sends it. `mark` is "", "LINKED" or "LAST".
pub data Append { number: Int, changes: List<(Text, Int?)>, mark: Text = "" }

pub fn Append.request(self) -> Text {
  lines = @changes.map(((item, price)) => {
    if price is some(cents) { "{item} {cents}\n" } else { "{item} -\n" }
  })

  "APPEND {@number} {lines.size} {@mark}".trim() + "\n" + lines.join("")
}

pub data Ledger {
  accepted: List<Append> = [],
  senders: List<Text> = [],  // Who sent each of those.
  present: Int = 0,
  prices: PriceList = Map(),
  published: Map<Int, PriceList> = Map.of_pairs([(0, PriceList())]),
}

// Returns the reply that the set has to get.
pub fn Ledger.answer(edit self, set: Append, sender: Str) -> Text {
  if @accepted.last() == set { return "OK\n" }
  if set.number <= @accepted.size { return "ERR conflict\n" }
  if set.number > @accepted.size + 1 { return "ERR gap\n" }
  if @senders.get(@present) is some(starter) and (set.mark == "" or sender != starter) {
    return "ERR open\n"
  }

  @accepted.push(set)
  @senders.push(sender)
  for (item, price) in set.changes {
    if price is some(cents) { @prices[item] = cents } else { _ = @prices.swap_remove(item) }
  }

  if set.mark != "LINKED" {
    @present = set.number
    @published[@present] = @prices
  }

  "OK\n"
}
