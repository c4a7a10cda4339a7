// Merges, snapshots and cleanup, as the background work does them.
import tasks
import server/scenarios { power_loss, start, wait }
import ../model { PriceList, Register }
import ./helpers {
  catch_up, leeds, listed_pieces, office, reprice_milk, stock_shelves, with_server, york,
}

with scenarios

test "sets are merged in the background" {
  with_server(() => {
    stock_shelves()
    reprice_milk(2, 10)
    expect leeds("SYNC 1\n") == "ROUTE 10 44\nCHANGES 1 9 1\nmilk 9\nCHANGES 9 10 1\nmilk 10\n"
    expect office("PIECES\n").starts_with("OK 11\n0 1 1205\n1 2 21\n")
  })
}

test "a snapshot is taken in the background, and sent when it's cheaper" {
  with_server(() => {
    reprice_milk(1, 5)
    expect leeds("SYNC {each(0, 1, 3)}\n") == "ROUTE 5 20\nSNAPSHOT 5 1\nmilk 5\n"
  })
}

test "old pieces are kept for a register in storage, until it's back or is forgotten" {
  with_server(() => {
    stock_shelves()
    expect leeds("ACK stored 1\n") == "OK\n"
    reprice_milk(2, 65)
    reprice_milk(66, 129)
    expect leeds("SYNC 1\n")
      == "ROUTE 129 49\nCHANGES 1 65 1\nmilk 65\nCHANGES 65 129 1\nmilk 129\n"
    expect leeds("SYNC 2\n").starts_with("ROUTE 129 1216\nSNAPSHOT 129 101\n")

    reply = if each(true, false) {
      leeds("ACK stored 129\n")
    } else {
      office("FORGET leeds stored\n")
    }

    expect reply == "OK\n"
    wait(2s)
    expect leeds("SYNC 1\n").starts_with("ROUTE 129 1216\nSNAPSHOT 129 101\n")
  })
}

// Lists the retained pieces that end at or before this version, each as "from-to".
fn spans_up_to(version: Int) -> Text {
  listed_pieces().filter(leg => leg.to <= version).map(leg => "{leg.from}-{leg.to}").join(" ")
}

test "each register in each store keeps its own cheapest route, and no more is kept" {
  with_server(() => {
    stock_shelves()
    reprice_milk(2, 33)
    expect leeds("ACK lane-1 1\nACK lane-2 30\nACK lane-3 30\nACK blank 0\n") == "OK\n".repeat(4)
    expect york("ACK lane-1 15\nACK lane-2 24\n") == "OK\nOK\n"
    power_loss()
    start([])
    reprice_milk(34, 65)
    reprice_milk(66, 129)
    reprice_milk(130, 193)

    // A position keeps the single sets up to the next merged one, and then the merged ones.
    expect spans_up_to(129)
      == "15-16 16-17 17-25 24-25 30-31 31-32 25-33 32-33 33-41 41-49 49-57 1-65 57-65 65-129"
    expect york("SYNC 15\n").starts_with("ROUTE 193 245\nCHANGES 15 16 1\n")

    // Leeds still has a register at 30, and a lane-1 of its own.
    expect office("FORGET york lane-1\n") == "OK\n"
    expect leeds("ACK lane-2 193\n") == "OK\n"
    wait(2s)
    expect spans_up_to(129) == "24-25 30-31 31-32 25-33 32-33 33-41 41-49 49-57 1-65 57-65 65-129"

    expect leeds("ACK lane-1 193\nACK lane-3 57\n") == "OK\nOK\n"
    expect york("ACK lane-2 49\n") == "OK\n"
    wait(2s)
    expect spans_up_to(129) == "49-57 57-65 65-129"
  })
}

// The price lists that `stock_shelves` and `reprice_milk` make, up to version `last`.
fn milk_history(last: Int) -> Map<Int, PriceList> {
  var prices = PriceList(), published = Map<Int, PriceList>()
  for i in 0..100 { prices["item-{i}"] = 100 }

  for version in 1..=last {
    if version > 1 { prices["milk"] = version }
    published[version] = prices
  }

  published
}

test "registers get the right prices while head office and the chores are at work" {
  set_time_limit(120s)
  with_server(() => {
    published = milk_history(129)
    stock_shelves()
    reprice_milk(2, 65)
    var lanes = List.filled(3, Register {})
    simulate(only: [], () => {
      _ = tasks.all(
        () => tasks.each(edit lanes, (i, lane) => {
          for _ in 0..4 { catch_up(edit lane, "lane-{i}", published) }
        }),
        () => reprice_milk(66, 129),
      )
    })

    // Head office may still have been sending during a register's last call.
    for i in 0..lanes.size { catch_up(edit lanes[i], "lane-{i}", published) }

    expect lanes.all(lane => lane.version == 129)
  })
}

test "whatever fails during the chores, every register can still catch up" {
  set_time_limit(120s)
  with_server(() => {
    stock_shelves()
    expect leeds("ACK stored 1\n") == "OK\n"

    // These sets make a merge, a snapshot and a cleanup due in the next round.
    sets = List.filled_by(8, i => "APPEND {i + 2} 1\nmilk {i + 2}\n").join("")
    clearance = List.filled_by(100, i => "item-{i} 99\n").join("")
    expect office("{sets}APPEND 10 100\n{clearance}") == "OK\n".repeat(9)
    simulate(() => wait(1s))

    var published = milk_history(9)
    published[10] = published[9]
    for i in 0..100 { published[10]["item-{i}"] = 99 }

    for version in [0, 1, 5] {
      var lane = Register { version, prices: published.get(version) else Map() }
      catch_up(edit lane, "lane-{version}", published)
      expect lane.version == 10
    }

    wait(2s)
    expect leeds("SYNC 0\n").starts_with("ROUTE 10 1113\nSNAPSHOT 10 101\n")
    expect not office("PIECES\n").contains("\n0 1 ")
  })
}
