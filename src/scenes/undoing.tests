// Taking back a set or a promotion.
import tasks
import server/scenarios { power_loss, start }
import ../model { PriceList, Register }
import ./helpers {
  Branch, call, catch_up, first_list, first_list_with, first_set, give_leeds_prices, hull, leeds,
  leeds_token, marketing, marketing_token, office, office_token, refusal_of, with_server,
  york_token,
}

with scenarios

fn undo_cheap_milk() {
  expect office("{first_set}APPEND 2 2\nmilk 19\nsalsa 120\n") == "OK\nOK\n"
  expect office("UNDO 3\nSTATUS\n") == "OK\nOK 3 3\n"
}

test "an undo gives a register the old prices, whether or not it had fetched the mistake" {
  with_server(() => {
    undo_cheap_milk()
    expect leeds("SYNC 2\n") == "ROUTE 3 31\nCHANGES 2 3 2\nmilk 199\nsalsa -\n"

    mistaken = first_list_with([("milk", 19), ("salsa", 120)])
    var lane = each(Register {}, Register { version: 1, prices: first_list })
    catch_up(edit lane, "lane", Map.of_pairs([(1, first_list), (2, mistaken), (3, first_list)]))
    expect lane == Register { version: 3, prices: first_list }
  })
}

test "a repeated undo takes effect once, and the next one brings the mistake back" {
  with_server(() => {
    undo_cheap_milk()
    power_loss()
    start([])
    expect office("UNDO 3\nSTATUS\n") == "OK\nOK 3 3\n"
    expect leeds("SYNC 2\n") == "ROUTE 3 31\nCHANGES 2 3 2\nmilk 199\nsalsa -\n"
    expect refusal_of("UNDO 2\nUNDO 4\n") == "ERR conflict\n"
    expect refusal_of("UNDO 5\nUNDO 4\n") == "ERR gap\n"
    expect refusal_of("APPEND 3 2\nmilk 199\nsalsa -\nUNDO 4\n") == "ERR conflict\n"
    expect office("STATUS\nUNDO 4\n") == "OK 3 3\nOK\n"
    expect leeds("SYNC 3\n") == "ROUTE 4 32\nCHANGES 3 4 2\nmilk 19\nsalsa 120\n"
  })
}

test "another system can undo a recall and store prices, after a restart" {
  with_server(() => {
    expect office("{first_set}APPEND 2 2\nmilk 179 leeds\ndip 150 york\n") == "OK\nOK\n"
    expect office("APPEND 3 3\nmilk -\ndip - york\nchips 190 hull\n") == "OK\n"
    power_loss()
    start([])
    expect marketing("UNDO 4\n") == "OK\n"
    expect office("PRICES leeds\nPRICES york\nPRICES hull\n")
      == "OK 1\nmilk 179 199\nOK 1\ndip 150 150\nOK 0\n"
    expect leeds("SYNC 3\n") == "ROUTE 4 23\nCHANGES 3 4 1\nmilk 179\n"

    // A step's lines come in no particular order.
    route = hull("SYNC 3\n")
    expect route.starts_with("ROUTE 4 33\nCHANGES 3 4 2\n")
    expect route.lines()[2..].sorted() == ["chips 200", "milk 199"]
  })
}

test "an undo and an empty set aren't repeats of each other, and an empty set can be undone" {
  with_server(() => {
    expect office("{first_set}APPEND 2 2\nmilk 10\nmilk 20\n") == "OK\nOK\n"
    expect refusal_of("UNDO 2\n") == "ERR conflict\n"
    expect office("UNDO 3\n") == "OK\n"
    expect leeds("SYNC 2\n") == "ROUTE 3 23\nCHANGES 2 3 1\nmilk 199\n"
    expect refusal_of("APPEND 3 0\n") == "ERR conflict\n"
    expect refusal_of("APPEND 4 0\nUNDO 4\n") == "OK\nERR conflict\n"
    expect office("UNDO 5\n") == "OK\n"
    expect leeds("SYNC 4\n") == "ROUTE 5 14\nCHANGES 4 5 0\n"
  })
}

test "an undo gives a price back to a store that has lost its token" {
  with_server(() => {
    expect office("{first_set}APPEND 2 1\nmilk 179 hull\n") == "OK\nOK\n"
    expect office("APPEND 3 1\nmilk - hull\n") == "OK\n"
    scenarios.send_sigterm()
    start(["STORE_TOKENS=leeds:{leeds_token},york:{york_token}"])
    expect office("UNDO 4\nPRICES hull\n") == "OK\nOK 1\nmilk 179 199\n"
  })
}

test "an undo may put back more prices than a set can hold" {
  set_time_limit(120s)
  with_server(() => {
    recalls = List.filled_by(4_000, i => "x{i.zero_pad(4)} -\n").join("")
    expect office(first_set) == "OK\n"
    for i, store in Branch.all {
      expect office("APPEND {i + 2} 4000\n{recalls.replace("-", "100 {store.name}")}") == "OK\n"
    }

    expect office("APPEND 5 4000\n{recalls}PRICES leeds\n") == "OK\nOK 0\n"
    expect office("UNDO 6\n") == "OK\n"
    for store in Branch.all {
      expect office("PRICES {store.name}\n") == "OK 4000\n{recalls.replace("-", "100 -")}"
    }
  })
}

test "an undo needs a set to take back, just a number, and head office's token" {
  with_server(() => {
    expect refusal_of("UNDO 1\nAPPEND 1 0\n") == "ERR missing\n"
    expect refusal_of("UNDO 0\n") == "ERR conflict\n"
    for line in ["UNDO", "UNDO 1 1", "UNDO -1"] { expect refusal_of("{line}\n") == "ERR bad\n" }

    expect refusal_of("UNDO 1\n", leeds_token) == "ERR forbidden\n"
    expect office("STATUS\n") == "OK 0 0\n"
  })
}

test "an undo never leaves a register with just a part of a promotion" {
  with_server(() => {
    expect office("{first_set}APPEND 2 1 LINKED\ndip 0\n") == "OK\nOK\n"
    expect refusal_of("UNDO 3\n") == "ERR open\n"
    expect refusal_of("UNDO 3\n", marketing_token) == "ERR open\n"
    expect office("STATUS\nAPPEND 3 1 LAST\nchips 250\n") == "OK 2 1\nOK\n"
    expect marketing("UNDO 4\n") == "OK\n"
    expect leeds("SYNC 3\n") == "ROUTE 4 32\nCHANGES 3 4 2\nchips 200\ndip 150\n"
  })
}

test "an undo after an abandoned promotion takes back that, and not the mistake before it" {
  with_server(() => {
    expect office("{first_set}APPEND 2 1\nmilk 19\n") == "OK\nOK\n"
    expect marketing("APPEND 3 1 LINKED\nchips 250\nAPPEND 4 1 LAST\nchips 200\n") == "OK\nOK\n"
    expect leeds("SYNC 2\n") == "ROUTE 4 14\nCHANGES 2 4 0\n"
    expect office("UNDO 5\n") == "OK\n"
    expect leeds("SYNC 4\n") == "ROUTE 5 14\nCHANGES 4 5 0\n"

    mistaken = first_list_with([("milk", 19)])
    published = Map.of_pairs([(1, first_list), (2, mistaken), (4, mistaken), (5, mistaken)])
    var blank = Register {}
    catch_up(edit blank, "blank", published)
    expect blank == Register { version: 5, prices: mistaken }
  })
}

test "undoing the first set empties the list, and undoing that brings it back" {
  with_server(() => {
    published = Map.of_pairs([(1, first_list), (2, PriceList()), (3, first_list)])
    expect office(first_set) == "OK\n"
    for version in 2..=3 {
      expect office("UNDO {version}\n") == "OK\n"
      var lanes = [Register { version: version - 1, prices: published[version - 1] }, Register {}]
      for edit lane in lanes {
        catch_up(edit lane, "lane", published)
        expect lane == Register { version, prices: published[version] }
      }
    }
  })
}

test "when several systems undo one mistake at once, it's taken back just once" {
  with_server(() => {
    expect office("{first_set}APPEND 2 1\nmilk 19\n") == "OK\nOK\n"
    replies = simulate(only: [], () => {
      tasks.map([office_token, marketing_token], token => call(token, "UNDO 3\n", token))
    })

    expect replies == ["OK\n", "OK\n"]
    expect leeds("SYNC 2\n") == "ROUTE 3 23\nCHANGES 2 3 1\nmilk 199\n"
  })
}

test "whatever fails, an undo is saved whole or not at all, and it's safe to send again" {
  set_time_limit(120s)
  with_server(() => {
    give_leeds_prices()
    expect office("APPEND 3 1\nmilk -\n") == "OK\n"
    whole = "OK 4 4\nOK 2\nmilk 179 199\nparkin 250 -\n"
    reply = simulate(() => office("UNDO 4\n"))

    saved = office("STATUS\nPRICES leeds\n")
    expect saved == whole or (saved == "OK 3 3\nOK 1\nparkin 250 -\n" and reply != "OK\n")
    expect office("UNDO 4\nSTATUS\nPRICES leeds\n") == "OK\n{whole}"
  })
}
