// A register for the tests. It's written from README.md, and shares no code with the server.

pub type PriceList = Map<Text, Int>

pub data Register { version: Int = 0, prices: PriceList = Map() }

pub fn number(word: Str) -> Int { word.parse_digits(10) else panic("not a number") }

// Commits up to `max_steps` of the steps in `text`. After each, it has to hold exactly one of the
// `published` lists, which leave out the versions inside a promotion.
pub fn Register.commit(
  edit self,
  text: Str,
  published: Map<Int, PriceList>,
  max_steps: Int = Int.max_value(),
) {
  lines = text.lines()
  var at = 0, steps = 0
  while at < lines.size and steps < max_steps {
    count = @begin_step(lines[at])
    for line in lines[at + 1..at + 1 + count] {
      [item, price] = line.split(' ').list() else panic("not a price")
      expect @prices.get(item) != price.parse_digits(10)  // No line is wasted.
      if price == "-" { _ = @prices.swap_remove(item) } else { @prices[item] = number(price) }
    }

    expect published.get(@version) == @prices
    at += 1 + count
    steps += 1
  }
}

// Returns the number of lines that follow the heading.
fn Register.begin_step(edit self, heading: Str) -> Int {
  match heading.split(' ').list() {
    ["SNAPSHOT", to, count] => {
      @prices.clear()
      @version = number(to)
      number(count)
    }
    ["CHANGES", from, to, count] => {
      expect number(from) == @version
      @version = number(to)
      number(count)
    }
    else => panic("not a heading")
  }
}
