// A store's own prices, and the names that may have them.
import tasks
import server/scenarios { power_loss, start, wait }
import ../model { PriceList, Register }
import ./helpers {
  call, catch_up, first_set, give_leeds_prices, hull, hull_token, leeds, leeds_token, marketing,
  office, present_stamp, refusal_of, stamp_in, stock_shelves, with_server, york, york_token,
}

with scenarios

test "a store's own prices go to that store alone" {
  with_server(() => {
    give_leeds_prices()
    expect leeds("SYNC 1\n") == "ROUTE 2 34\nCHANGES 1 2 2\nmilk 179\nparkin 250\n"
    expect york("SYNC 1\n") == "ROUTE 2 14\nCHANGES 1 2 0\n"

    expect office("PRICES leeds\nPRICES york\n") == "OK 2\nmilk 179 199\nparkin 250 -\nOK 0\n"
    expect office("PIECES leeds\n").lines().has("1 2 34")
    expect office("PIECES york\n").lines().has("1 2 14")
    expect office("PIECES\n").lines().has("1 2 14")
    expect leeds("PRICES leeds\n") == "ERR forbidden\n"
    expect leeds("PIECES leeds\n") == "ERR forbidden\n"
  })
}

test "a store's own price hides the chain's, until it's dropped" {
  with_server(() => {
    give_leeds_prices()
    expect office("APPEND 3 3\ndip 150 leeds\ndip 160\nmilk 209\n") == "OK\n"
    expect leeds("SYNC 2\n") == "ROUTE 3 14\nCHANGES 2 3 0\n"
    expect york("SYNC 2\n") == "ROUTE 3 31\nCHANGES 2 3 2\ndip 160\nmilk 209\n"

    expect office("APPEND 4 2\nmilk - leeds\nparkin - leeds\n") == "OK\n"
    expect leeds("SYNC 3\n") == "ROUTE 4 32\nCHANGES 3 4 2\nmilk 209\nparkin -\n"
    expect office("PRICES leeds\n") == "OK 1\ndip 150 160\n"

    before: PriceList = Map.of_pairs([("chips", 200), ("dip", 150), ("milk", 179), ("parkin", 250)])
    after: PriceList = Map.of_pairs([("chips", 200), ("dip", 150), ("milk", 209)])
    var blank = Register {}
    catch_up(edit blank, "blank", Map.of_pairs([(2, before), (3, before), (4, after)]))
    expect blank.prices == after
  })
}

test "a recall takes an item off everywhere, and the stores' prices don't come back" {
  with_server(() => {
    give_leeds_prices()
    expect office("APPEND 3 2\nmilk -\nparkin -\n") == "OK\n"
    expect leeds("SYNC 2\n") == "ROUTE 3 30\nCHANGES 2 3 2\nmilk -\nparkin -\n"
    expect york("SYNC 2\n") == "ROUTE 3 21\nCHANGES 2 3 1\nmilk -\n"
    expect office("PRICES leeds\n") == "OK 0\n"

    expect office("APPEND 4 1\nmilk 199\n") == "OK\n"
    expect leeds("SYNC 3\n") == "ROUTE 4 23\nCHANGES 3 4 1\nmilk 199\n"
  })
}

test "a promotion's store prices are held back with the rest of it" {
  with_server(() => {
    expect office("{first_set}APPEND 2 1 LINKED\ndip 0 york\n") == "OK\nOK\n"
    expect york("SYNC 1\n") == "ROUTE 1 0\n"
    expect office("PRICES york\n") == "OK 0\n"
    expect marketing("APPEND 3 1\nmilk 179 leeds\n") == "ERR open\n"

    power_loss()
    start([])
    expect office("APPEND 3 1 LAST\nchips 250\n") == "OK\n"
    expect york("SYNC 1\n") == "ROUTE 3 30\nCHANGES 1 3 2\nchips 250\ndip 0\n"
    expect leeds("SYNC 1\n") == "ROUTE 3 24\nCHANGES 1 3 1\nchips 250\n"
  })
}

test "PRICES shows nothing of an open promotion, in either column" {
  with_server(() => {
    give_leeds_prices()
    expect office("APPEND 3 4 LINKED\nmilk -\nparkin 1\nparkin 2 leeds\ndip 3 leeds\n") == "OK\n"
    expect office("PRICES leeds\n") == "OK 2\nmilk 179 199\nparkin 250 -\n"
    expect office("APPEND 4 0 LAST\nPRICES leeds\n") == "OK\nOK 2\ndip 3 150\nparkin 2 1\n"
  })
}

test "a register that's carried to another store starts over, if their lists differ" {
  with_server(() => {
    give_leeds_prices()
    wait(2s)
    in_leeds = present_stamp()
    in_york = stamp_in(york("SYNC 0 -\n"))
    expect in_york != in_leeds and stamp_in(hull("SYNC 0 -\n")) == in_york
    expect hull("SYNC 2 {in_york}\n") == "ROUTE 2 0 {in_york}\n"

    steps = "SNAPSHOT 2 3\nchips 200\ndip 150\nmilk 199\n"
    expect york("SYNC 0\n") == "ROUTE 2 40\n{steps}"
    expect york("SYNC 2 {in_leeds}\n") == "ROUTE 2 40 {in_york}\n{steps}"

    power_loss()
    start([])
    expect leeds("SYNC 2 {in_leeds}\n") == "ROUTE 2 0 {in_leeds}\n"
  })
}

test "stores that call at once, during an append, each get their own route and stamp" {
  set_time_limit(120s)
  with_server(() => {
    stock_shelves()
    first = present_stamp()
    tokens = [leeds_token, york_token, hull_token]
    (replies, confirmation) = simulate(
      only: [],
      () => tasks.all(
        () => tasks.map(tokens, token => call(token, "SYNC 1 {first}\n", token)),
        () => office("APPEND 2 3\nmilk 0 leeds\nmilk 1 york\nmilk 2\n"),
      ),
    )

    expect confirmation == "OK\n"
    for i, reply in replies {
      stamp = stamp_in(call(tokens[i], "SYNC 0 -\n"))
      expect reply == "ROUTE 1 0 {first}\n"
        or reply == "ROUTE 2 21 {stamp}\nCHANGES 1 2 1\nmilk {i}\n"
    }
  })
}

test "only a name with a store token can be given a price" {
  with_server(() => {
    expect office(first_set) == "OK\n"
    expect refusal_of("APPEND 2 2\nchips 210\nmilk 179 leed\nAPPEND 2 0\n") == "ERR missing\n"
    expect office("STATUS\n") == "OK 1 1\n"
    expect office("APPEND 2 1\nmilk 179 leeds york\n") == "ERR bad\n"

    second_set = "APPEND 2 2\nmilk - leeds\nmilk 179 hull\n"
    expect office(second_set) == "OK\n"
    expect office(second_set.replace("hull", "york")) == "ERR conflict\n"
    expect york("SYNC 1\n") == "ROUTE 2 14\nCHANGES 1 2 0\n"

    scenarios.send_sigterm()
    start(["STORE_TOKENS=leeds:{leeds_token},york:{york_token}"])
    expect office(second_set) == "OK\n"
    expect office("PRICES hull\n") == "OK 1\nmilk 179 199\n"
    expect office("APPEND 3 1\ndip 140 hull\n") == "ERR missing\n"
    expect office("APPEND 3 1\nmilk - hull\n") == "OK\n"
  })
}

test "a name that no store could have is missing, and not malformed" {
  with_server(() => {
    name = each("pricing", "-", "léeds", "{Char(u8(0))}", "x".repeat(490))
    expect office("APPEND 1 1\nmilk 1 {name}\n") == "ERR missing\n"
    expect office("APPEND 1 1\nmilk - {name}\n") == "ERR missing\n"
    expect office("APPEND 1 0\n") == "OK\n"
    expect office("PRICES {name}\nPIECES {name}\n") == "OK 0\nOK 1\n0 1 13\n"
  })
}

test "a recall with a stray third word is refused, with the rest of its set" {
  with_server(() => {
    expect office(first_set) == "OK\n"
    expect refusal_of("APPEND 2 2\ndip 140\nmilk - #listeria\n") == "ERR missing\n"
    expect office("STATUS\n") == "OK 1 1\n"
    expect leeds("SYNC 0\n") == "ROUTE 1 40\nSNAPSHOT 1 3\nchips 200\ndip 150\nmilk 199\n"

    expect refusal_of("APPEND 2 1\nmilk - \u{a0}\n") == "ERR missing\n"
    expect refusal_of("APPEND 2 1\nmilk - leed\n") == "ERR missing\n"
    expect refusal_of("APPEND 2 1 LINKED\nmilk - leed\n") == "ERR missing\n"
    expect office("APPEND 2 1\nmilk - york\n") == "OK\n"
    expect york("SYNC 1\n") == "ROUTE 2 14\nCHANGES 1 2 0\n"
  })
}

test "a store that has lost its token can be cleared out, until it has no prices left" {
  with_server(() => {
    expect office("{first_set}APPEND 2 1 LINKED\nmilk 179 hull\n") == "OK\nOK\n"
    scenarios.send_sigterm()
    start(["STORE_TOKENS=leeds:{leeds_token},york:{york_token}"])
    expect office("APPEND 3 1 LAST\nchips - hull\n") == "OK\n"

    clearance = "APPEND 4 2\nmilk - hull\nmilk - hull\n"
    expect office("{clearance}{clearance}PRICES hull\n") == "OK\nOK\nOK 0\n"
    expect refusal_of("APPEND 5 1\nmilk - hull\n") == "ERR missing\n"
    expect office("UNDO 5\nPRICES hull\n") == "OK\nOK 1\nmilk 179 199\n"
  })
}

test "two stores may take different routes" {
  with_server(() => {
    extras = List.filled_by(100, i => "x{i.zero_pad(3)} 100 leeds\n").join("")
    drops = extras.replace(" 100 ", " - ")
    expect office("{first_set}APPEND 2 100\n{extras}APPEND 3 100\n{drops}") == "OK\nOK\nOK\n"
    wait(2s)
    expect leeds("SYNC 2\n") == "ROUTE 3 40\nSNAPSHOT 3 3\nchips 200\ndip 150\nmilk 199\n"
    expect york("SYNC 2\n") == "ROUTE 3 14\nCHANGES 2 3 0\n"
    expect office("PIECES leeds\n").lines().has("2 3 716")
  })
}
