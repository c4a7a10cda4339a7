// Runs random histories through a Feed, beside a model that just keeps every published price list.
import random
import ./feed { Feed }
import ./prices { Change, ChangeSet }
import ./register { PriceList, Register }
import ./routes { Leg }
import ./schedule
import ./wire

type World {
  feed: Feed = Feed(),
  registers: [Register; 3] = [Register {}, Register {}, Register {}],
  acknowledged: [prices.Version; 3] = [0; 3],
  latest: Int = 0,
  present: Int = 0,
  prices: PriceList = Map(),
  published: Map<Int, PriceList> = Map.of_pairs([(0, PriceList())]),
}

fn World.append(edit self, changes: List<Change>, is_linked: Bool) {
  link: prices.Link = if is_linked { :linked } else if @present < @latest { :last } else { :alone }
  @latest += 1
  @feed.append(ChangeSet { number: @latest, changes, link }, "pricing")
  for change in changes {
    match change.price {
      some(cents) => @prices[change.item] = cents
      none => _ = @prices.swap_remove(change.item)
    }
  }

  if not is_linked {
    @present = @latest
    @published[@present] = @prices
  }
}

fn World.text_from(self, start: Int) -> Text {
  @feed.route_from(none, start).flat_map(step => wire.Chunks(step).list()).join("")
}

// Tries every piece from every version that's been reached, until nothing gets cheaper.
pub fn fewest_bytes(legs: [Leg], start: Int, present: Int) -> Int? {
  var costs = Map.of_pairs([(start, 0)])
  loop {
    before = copy costs
    for version, cost in before {
      for leg in legs {
        if leg.from != 0 and leg.from != version { continue }
        costs[leg.to] = min(cost + leg.bytes, costs.get(leg.to) else Int.max_value())
      }
    }

    if costs == before { return costs.get(present) }
  }
}

// The register may lose its connection partway, and may not get to acknowledge what it committed.
fn World.sync(edit self, index: Size, max_steps: Int, acknowledges: Bool) {
  text = @text_from(@registers[index].version)
  expect fewest_bytes(@feed.legs(none), @registers[index].version, @present) == text.size
  @registers[index].commit(text, @published, max_steps)
  if acknowledges { @acknowledged[index] = @registers[index].version }
}

fn World.clean_up(edit self) {
  starts = [0, @acknowledged[0], @acknowledged[1], @acknowledged[2]]
  costs = starts.map(start => @text_from(start).size)
  @feed.clean_up(Map.of_pairs([("leeds", Set.of(@acknowledged))]))
  expect starts.map(start => @text_from(start).size) == costs
}

fn World.act(edit self, edit rng: random.Rng) {
  match rng.below(40) {
    0..=24 => {
      changes = List.filled_by(rng.below(4), _ => Change {
        item: "item-{rng.below(6)}",
        price: if rng.below(4) == 0 { none } else { rng.below(3) * 55 },
      })

      @append(changes, is_linked: rng.below(4) == 0)
    }
    // The first register calls often, and the last one seldom.
    25..=31 => @sync(rng.below(1 + rng.below(3)), rng.below(9), acknowledges: rng.below(3) > 0)
    32..=35 => for run in schedule.due_merges(@feed.retained(), @present) { @feed.merge(run) }
    36 => @feed.take_snapshot()
    else => @clean_up()
  }
}

test "every route gives the right prices in the fewest bytes" (seed: u32, stock: u8) {
  set_time_limit(120s)
  var world = World {}, rng = random.new(seed)
  world.append(List.filled_by(stock, i => Change { item: "item-{i}", price: i }), is_linked: false)
  for _ in 0..200 { world.act(edit rng) }

  // A register can come back with any version at all.
  for version, prices in world.published {
    if version > 0 and rng.below(10) > 0 { continue }
    var returning = Register { version, prices }
    returning.commit(world.text_from(version), world.published)
    expect returning.version == world.present
  }
}

test "a register in storage keeps few pieces, however many sets it misses" {
  var feed = Feed()
  feed.append(
    ChangeSet { number: 1, changes: List.filled_by(500, i => Change { item: "{i}", price: i }) },
    "pricing",
  )

  for number in 2..=5_000 {
    feed.append(
      ChangeSet { number, changes: [Change { item: "{number % 5}", price: number }] },
      "pricing",
    )
    if number % 10 != 0 { continue }

    for run in schedule.due_merges(feed.retained(), number) { feed.merge(run) }
    if schedule.is_snapshot_due(feed.retained(), feed.last_snapshot, number) {
      feed.take_snapshot()
    }

    feed.clean_up(Map.of_pairs([("leeds", Set.of([prices.Version(1)]))]))
    expect feed.legs(none).size < 400
  }

  // A round merges one level, so the last eight runs are still waiting.
  for run in schedule.due_merges(feed.retained(), 5_000) { feed.merge(run) }

  // 4,999 sets are 4,096 + 512 + 6 * 64 + 7.
  levels = Map.of(feed.retained(), piece => (piece.leg, piece.level))
  expect feed.route_from(none, 1).map(step => levels[step.leg])
    == [4, 3, 2, 2, 2, 2, 2, 2, 0, 0, 0, 0, 0, 0, 0]
}
