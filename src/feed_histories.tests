// Runs random histories through a Feed, with no server, beside the model.
import random
import ./feed { Feed }
import ./model { Append, Ledger, Line, Register, fewest_bytes, random_line, stores, undo }
import ./prices { Change, ChangeSet }
import ./registers { Positions }
import ./schedule
import ./wire

// Each store has one register, in the order of `stores`.
type World {
  feed: Feed = Feed(),
  registers: [Register; 3] = [Register {}, Register {}, Register {}],
  acknowledged: [prices.Version; 3] = [0; 3],
  ledger: Ledger = Ledger {},
}

fn World.append(edit self, lines: List<Line>, is_linked: Bool) {
  number = @ledger.accepted.size + 1
  kind: prices.SetKind = if is_linked {
    :linked
  } else if @ledger.present < number - 1 {
    :last
  } else {
    :alone
  }

  changes = lines.map(line => Change {
    item: line.item,
    price: line.price.map(cents => prices.Cents(cents)),
    store: prices.Word.of(line.store),
  })

  @feed.append(ChangeSet { number, changes, kind }, "pricing", Set.of(stores))

  mark = if kind is :alone { "" } else { kind.name.upper_ascii() }
  expect @ledger.answer(Append { number, changes: lines, mark }, "pricing") == "OK\n"
}

fn World.undo(edit self) {
  number = @ledger.accepted.size + 1
  set = ChangeSet.undo(number)
  if @ledger.answer(undo(number), "pricing") == "OK\n" {
    @feed.append(set, "pricing")
  } else {
    expect @feed.append(set, "pricing") fails :open
  }
}

fn World.text_from(self, store: Str, start: Int) -> Text {
  @feed.route_from(store, start).flat_map(step => wire.Chunks(step).list()).join("")
}

// The register may lose its connection partway, and may not get to acknowledge what it committed.
fn World.sync(edit self, index: Size, max_steps: Int, acknowledges: Bool) {
  store = stores[index]
  text = @text_from(store, @registers[index].version)
  expect fewest_bytes(@feed.legs(store), @registers[index].version, @ledger.present) == text.size
  @registers[index].commit(text, @ledger.published[store], max_steps)
  if acknowledges { @acknowledged[index] = @registers[index].version }
}

// Each store's costs, from blank and from its acknowledged position.
fn World.costs(self) -> List<(Int, Int)> {
  List.filled_by(
    stores.size,
    i => (@text_from(stores[i], 0).size, @text_from(stores[i], @acknowledged[i]).size),
  )
}

fn World.clean_up(edit self) {
  var positions = Positions()
  for i, store in stores { positions[store] = Set.of([@acknowledged[i]]) }

  costs = @costs()
  @feed.clean_up(positions)
  expect @costs() == costs
}

fn World.act(edit self, edit rng: random.Rng) {
  match rng.below(45) {
    0..=24 => {
      lines = List.filled_by(rng.below(6), _ => random_line(edit rng))
      @append(lines, is_linked: rng.below(4) == 0)
    }
    // The first register calls often, and the last one seldom.
    25..=31 => @sync(rng.below(1 + rng.below(3)), rng.below(9), acknowledges: rng.below(3) > 0)
    32..=35 => for run in schedule.due_merges(@feed.retained(), @ledger.present) {
      @feed.merge(run)
    }
    36 => @feed.take_snapshot()
    37..=39 => @clean_up()
    else => @undo()
  }
}

test "every route gives the right prices in the fewest bytes" (seed: u32, stock: u8) {
  set_time_limit(120s)
  var world = World {}, rng = random.new(seed)
  world.append(List.filled_by(stock, i => Line { item: "item-{i}", price: i }), is_linked: false)
  for _ in 0..200 { world.act(edit rng) }

  // A register can come back with any version at all.
  for store, published in world.ledger.published {
    for version, prices in published {
      if version > 0 and rng.below(10) > 0 { continue }
      var returning = Register { version, prices }
      returning.commit(world.text_from(store, version), published)
      expect returning.version == world.ledger.present
    }
  }
}

test "a register in storage keeps few pieces, however many sets it misses" {
  var feed = Feed()
  feed.append(
    ChangeSet { number: 1, changes: List.filled_by(500, i => Change { item: "{i}", price: i }) },
    "pricing",
  )

  for number in 2..=5_000 {
    feed.append(
      ChangeSet { number, changes: [Change { item: "{number % 5}", price: number }] },
      "pricing",
    )
    if number % 10 != 0 { continue }

    for run in schedule.due_merges(feed.retained(), number) { feed.merge(run) }
    if schedule.is_snapshot_due(feed.retained(), feed.last_snapshot, number) {
      feed.take_snapshot()
    }

    feed.clean_up(Map.of_pairs([("leeds", Set.of([prices.Version(1)]))]))
    expect feed.legs(none).size < 400
  }

  // A round merges one level, so the last eight runs are still waiting.
  for run in schedule.due_merges(feed.retained(), 5_000) { feed.merge(run) }

  // 4,999 sets are 4,096 + 512 + 6 * 64 + 7.
  levels = Map.of(feed.retained(), piece => (piece.leg, piece.level))
  expect feed.route_from(none, 1).map(step => levels[step.leg])
    == [4, 3, 2, 2, 2, 2, 2, 2, 0, 0, 0, 0, 0, 0, 0]
}
