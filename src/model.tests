// The model that the tests compare the server with. It's written from README.md, and shares no code
// with the server. It takes only the Leg type, to hold a line of `PIECES`.
import random { Rng }
import ./routes { Leg }

pub type PriceList = Map<Text, Int>

// ## What the server has to make of head office's sets

// The names that have store tokens.
pub const stores: List<Text> = ["leeds", "york", "hull"]

// `store` is "" for the chain.
pub data Line { item: Text, price: Int?, store: Text = "" }

// A set as head office sends it. `mark` is "", "LINKED" or "LAST", or "UNDO" with no changes.
pub data Append { number: Int, changes: List<Line>, mark: Text = "" }

pub fn undo(number: Int) -> Append { Append { number, changes: [], mark: "UNDO" } }

fn spelled(price: Int?) -> Text {
  if price is some(cents) { "{cents}" } else { "-" }
}

pub fn Append.request(self) -> Text {
  if @mark == "UNDO" { return "UNDO {@number}\n" }
  lines = @changes.map(line => "{line.item} {spelled(line.price)} {line.store}".trim() + "\n")
  "APPEND {@number} {lines.size} {@mark}".trim() + "\n" + lines.join("")
}

pub data Ledger {
  accepted: List<Append> = [],
  senders: List<Text> = [],  // Who sent each of those.
  present: Int = 0,
  prices: PriceList = Map(),
  own: Map<Text, PriceList> = Map.of(stores, store => (copy store, PriceList())),

  // Each store's list at each version.
  published: Map<Text, Map<Int, PriceList>> =
    Map.of(stores, store => (copy store, Map.of_pairs([(0, PriceList())]))),
}

// Returns the reply that the set has to get.
pub fn Ledger.answer(edit self, set: Append, sender: Str) -> Text {
  if @accepted.last() == set { return "OK\n" }
  if set.number <= @accepted.size { return "ERR conflict\n" }
  if set.number > @accepted.size + 1 { return "ERR gap\n" }
  if @senders.get(@present) is some(starter) and (set.mark is "" | "UNDO" or sender != starter) {
    return "ERR open\n"
  }

  if set.mark == "UNDO" and @accepted.is_empty() { return "ERR missing\n" }
  if set.mark == "LAST" and @accepted.last()?.mark != "LINKED" { return "ERR missing\n" }

  // No store loses its token here, so a name that has none has no prices to drop either.
  if set.changes.any(line => line.store != "" and not stores.has(line.store)) {
    return "ERR missing\n"
  }

  @accepted.push(set)
  @senders.push(sender)
  for line in set.changes { @apply(line) }

  if set.mark == "UNDO" {
    without = replayed(@accepted)
    @prices = without.prices
    @own = without.own
  }

  if set.mark != "LINKED" {
    @present = set.number
    for store in stores {
      var list = copy @prices
      for item, cents in @own[store] { list[item] = cents }

      @published[store][@present] = list
    }
  }

  "OK\n"
}

fn Ledger.apply(edit self, line: Line) {
  if line.price is some(cents) {
    if line.store == "" { @prices[line.item] = cents } else { @own[line.store][line.item] = cents }
    return
  }

  if line.store == "" { _ = @prices.swap_remove(line.item) }
  for store in stores {
    if line.store == "" or line.store == store { _ = @own[store].swap_remove(line.item) }
  }
}

// Applies the sets in order, as if each undo, and what it took back, had never been sent.
fn replayed(sets: [Append]) -> Ledger {
  var left = copy sets, in_force = List<Append>()
  while left.pop() is some(set) {
    if set.mark == "UNDO" {
      _ = left.pop()
      while left.last()?.mark == "LINKED" { _ = left.pop() }
    } else {
      in_force.push(set)
    }
  }

  var ledger = Ledger {}
  for set in reverse in_force {
    for line in set.changes { ledger.apply(line) }
  }

  ledger
}

// Returns the reply to `PRICES store`.
pub fn Ledger.own_prices(self, store: Str) -> Text {
  then = replayed(@accepted[..@present])
  own = then.own[store]
  rows = own.keys().sorted().map(item => "{item} {own[item]} {spelled(then.prices.get(item))}\n")
  "OK {rows.size}\n{rows.join("")}"
}

// There are few items and prices, so that a store's price often meets or equals the chain's.
pub fn random_line(edit rng: Rng) -> Line {
  Line {
    item: "item-{rng.below(6)}",
    price: if rng.below(4) == 0 { none } else { rng.below(3) * 55 },
    store: ["", "", "leeds", "york"][rng.below(4)],
  }
}

// ## A register

pub data Register { version: Int = 0, prices: PriceList = Map() }

pub fn number(word: Str) -> Int { word.parse_digits(10) else panic("not a number") }

// Commits up to `max_steps` of the steps in `text`. After each, it has to hold exactly one of the
// `published` lists, which leave out the versions inside a promotion.
pub fn Register.commit(
  edit self,
  text: Str,
  published: Map<Int, PriceList>,
  max_steps: Int = Int.max_value(),
) {
  lines = text.lines()
  var at = 0, steps = 0
  while at < lines.size and steps < max_steps {
    count = @begin_step(lines[at])
    for line in lines[at + 1..at + 1 + count] {
      [item, price] = line.split(' ').list() else panic("not a price")
      expect @prices.get(item) != price.parse_digits(10)  // No line is wasted.
      if price == "-" { _ = @prices.swap_remove(item) } else { @prices[item] = number(price) }
    }

    expect published.get(@version) == @prices
    at += 1 + count
    steps += 1
  }
}

// Returns the number of lines that follow the heading.
fn Register.begin_step(edit self, heading: Str) -> Int {
  match heading.split(' ').list() {
    ["SNAPSHOT", to, count] => {
      @prices.clear()
      @version = number(to)
      number(count)
    }
    ["CHANGES", from, to, count] => {
      expect number(from) == @version
      @version = number(to)
      number(count)
    }
    else => panic("not a heading")
  }
}

// ## The cheapest route

// Tries every piece from every version that's been reached, until nothing gets cheaper.
pub fn fewest_bytes(legs: [Leg], start: Int, present: Int) -> Int? {
  var costs = Map.of_pairs([(start, 0)])
  loop {
    before = copy costs
    for version, cost in before {
      for leg in legs {
        if leg.from != 0 and leg.from != version { continue }
        costs[leg.to] = min(cost + leg.bytes, costs.get(leg.to) else Int.max_value())
      }
    }

    if costs == before { return costs.get(present) }
  }
}
