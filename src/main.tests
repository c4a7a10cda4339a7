// These tests run the real main on a simulated network, disk and clock.
import random { Rng }
import tasks
import server/scenarios { close, power_loss, start, wait, write_bytes }
import ./model {
  Append, Ledger, Line, PriceList, Register, fewest_bytes, number, random_line, undo,
}
import ./scenes/helpers {
  Backup, Branch, call, catch_up, first_list, first_list_with, first_set, give_leeds_prices, hull,
  hull_token, last_words, leeds, leeds_hello, leeds_token, listed_pieces, marketing,
  marketing_token, office, office_token, present_stamp, refusal_of, reprice_milk, restore, send,
  stamp_in, stock_shelves, take_backup, with_server, york, york_token,
}

with scenarios

// ## Signing in

test "only head office can append" {
  with_server(() => {
    expect last_words("APPEND 1 0\n") == "ERR bad\n"
    expect last_words("HELLO guess\nAPPEND 1 0\n") == "ERR token\n"
    expect last_words("HELLO \nAPPEND 1 0\n") == "ERR token\n"
    expect refusal_of("APPEND 1 0\n", leeds_token) == "ERR forbidden\n"
    expect office("APPEND 2 0\n") == "ERR gap\n"
    expect office("APPEND 1 0\n") == "OK\n"
  })
}

test "the server won't start if a store has head office's token, or an unusable name" {
  stores = each("leeds:office-token-0123456789", "new york:york-token-0123456789")
  scenarios.run(
    main,
    autostart: false,
    settings: ["OFFICE_TOKENS=pricing:{office_token}", "STORE_TOKENS={stores}"],
    () => {
      ended = scenarios.run_command("--listen 127.0.0.1:8090")
      expect ended.exit_code == 2
      expect ended.stderr.contains(
        if stores.starts_with("leeds") { "in both" } else { "no spaces" }
      )
    },
  )
}

test "a line that's too long ends the connection" {
  with_server(() => {
    expect last_words("HELLO {"x".repeat(600)}\n") == "ERR bad\n"
  })
}

test "a line may have 512 bytes before its line feed, and no more" {
  with_server(() => {
    expect office("{first_set}PRICES {"x".repeat(505)}\n") == "OK\nOK 0\n"
    expect refusal_of("PRICES {"x".repeat(506)}\n") == "ERR bad\n"
  })
}

test "an empty line ends the connection, and so does a request in small letters" {
  with_server(() => {
    expect refusal_of("\n") == "ERR bad\n"
    expect refusal_of("status\n") == "ERR bad\n"
  })
}

// ## A store's share of the connections

// Signs in on all of these at once, and leaves them open. Returns the replies.
fn sign_in_many(token: Str, name: Str, count: Size) -> List<Text> {
  tasks.map_index(count, i => send("{name}-{i}", "HELLO {token}\n"))
}

test "a store gets 1,000 connections, and the others can still sign in" {
  set_time_limit(120s)
  with_server(() => {
    expect office(first_set) == "OK\n"
    expect sign_in_many(leeds_token, "leeds", 1_000).all(reply => reply == "OK\n")
    expect last_words(leeds_hello) == "ERR busy\n"
    expect york("SYNC 1\n") == "ROUTE 1 0\n"
    expect office("STATUS\n") == "OK 1 1\n"
    expect send("leeds-0", "SYNC 1\n") == "ROUTE 1 0\n"

    close("leeds-1")
    expect send("leeds-2", "nonsense\n") == "ERR bad\n"
    expect sign_in_many(leeds_token, "more", 2) == ["OK\n", "OK\n"]
    expect last_words(leeds_hello) == "ERR busy\n"
  })
}

test "when all callers sign in at once, each store gets its own share and head office has no limit" {
  set_time_limit(120s)
  with_server(() => {
    tokens = [leeds_token, york_token, office_token]
    replies = tasks.map(tokens, token => sign_in_many(token, token, 1_010))
    expect replies.map(all => all.count(reply => reply == "OK\n")) == [1_000, 1_000, 1_010]
    expect replies.map(all => all.count(reply => reply == "ERR busy\n")) == [10, 10, 0]
  })
}

// What a store's connection sends last. The server ends those that don't hang up.
table Ending         | request: Str     | hangs_up: Bool {
  between_requests   | "SYNC 1\n"       | true
  inside_request     | "SYNC"           | true
  inside_route       | "SYNC 0\n"       | true
  inside_save        | "ACK lane-1 1\n" | true
  malformed          | "nonsense\n"     | false
  too_long           | too_long_line    | false
  forbidden          | "STATUS\n"       | false
  silent             | ""               | false
  unfinished_request | "SYNC"           | false
  unread_route       | "SYNC 0\n"       | false
}

const too_long_line = "x".repeat(600)

test "however a connection ends, just its place is free again" {
  set_time_limit(120s)
  with_server(() => {
    lines = List.filled_by(10_000, i => "{i.zero_pad(32)} 100\n").join("")
    expect office("APPEND 1 10000\n{lines}") == "OK\n"
    for ending in Ending.all {
      expect send(ending.name, leeds_hello) == "OK\n"
      _ = write_bytes(ending.name, ending.request, 0s)
      if ending.hangs_up { close(ending.name) }
    }

    wait(5m)
    expect sign_in_many(leeds_token, "leeds", 1_001).count(reply => reply == "OK\n") == 1_000
  })
}

// ## Appending

test "a confirmed change set survives a power failure" {
  with_server(() => {
    expect office("APPEND 1 1\nmilk 199\n") == "OK\n"
    power_loss()
    start([])
    expect leeds("SYNC 0\n") == "ROUTE 1 22\nSNAPSHOT 1 1\nmilk 199\n"
    expect office("APPEND 1 0\n") == "ERR conflict\n"
    expect office("APPEND 3 0\n") == "ERR gap\n"
    expect office("APPEND 2 0\n") == "OK\n"
  })
}

test "a set that's malformed or cut off isn't saved" {
  with_server(() => {
    expect refusal_of("APPEND 1 2\nmilk 199\neggs free\nAPPEND 1 0\n") == "ERR bad\n"
    expect office("APPEND 1 2\nmilk 199\neggs 3") == ""
    expect office("APPEND 2 0\n") == "ERR gap\n"
  })
}

test "tabs, carriage returns and leading zeros don't make a set a different one" {
  with_server(() => {
    expect office("{first_set}APPEND 2 1\r\nmilk\t0189\r\n") == "OK\nOK\n"
    expect leeds("SYNC 1\n") == "ROUTE 2 23\nCHANGES 1 2 1\nmilk 189\n"
    expect office("APPEND 2 1\nmilk 189\nSTATUS\n") == "OK\nOK 2 2\n"
  })
}

test "the end of a promotion isn't published when its start was refused" {
  with_server(() => {
    expect office("APPEND 1 1\nchips 200\nAPPEND 2 1\nmilk 189\n") == "OK\nOK\n"
    reply = office("APPEND 2 1 LINKED\nchips 250\nAPPEND 3 1 LAST\ndip 0\n")
    expect leeds("SYNC 2\n") == "ROUTE 2 0\n"
    expect reply == "ERR conflict\n"

    expect office("STATUS\nAPPEND 3 1 LINKED\nchips 250\nAPPEND 4 1 LAST\ndip 0\n")
      == "OK 2 2\nOK\nOK\n"
    expect leeds("SYNC 2\n") == "ROUTE 4 30\nCHANGES 2 4 2\nchips 250\ndip 0\n"
  })
}

test "a LAST set needs an open promotion, unless it's a repeat" {
  with_server(() => {
    expect office(first_set) == "OK\n"
    expect refusal_of("APPEND 2 0 LAST\n") == "ERR missing\n"
    expect refusal_of("APPEND 3 0 LAST\n") == "ERR gap\n"
    expect office("APPEND 2 1 LINKED\nchips 250\n") == "OK\n"

    ending = "APPEND 3 1 LAST\ndip 0\n"
    expect refusal_of(ending, marketing_token) == "ERR open\n"
    expect office(ending) == "OK\n"
    power_loss()
    start([])
    expect office(ending) == "OK\n"
    expect leeds("SYNC 1\n") == "ROUTE 3 30\nCHANGES 1 3 2\nchips 250\ndip 0\n"
    expect refusal_of("APPEND 4 0 LAST\n") == "ERR missing\n"
  })
}

test "the sets behind a refused one don't publish a promotion that was left open" {
  with_server(() => {
    expect office("APPEND 1 1\nchips 200\nAPPEND 2 1 LINKED\ndip 0\n") == "OK\nOK\n"
    reply = office("APPEND 2 1\nmilk 189\nAPPEND 3 1 LINKED\ntea 90\nAPPEND 4 1 LAST\ncake 50\n")
    expect leeds("SYNC 1\n") == "ROUTE 1 0\n"
    expect reply == "ERR conflict\n"
  })
}

test "when different sets with one number arrive at once, only one is accepted" {
  with_server(() => {
    replies = simulate(only: [], () => {
      tasks.map_index(3, i => call(office_token, "APPEND 1 1\nmilk {i}\n", "office-{i}"))
    })

    expect replies.sorted() == ["ERR conflict\n", "ERR conflict\n", "OK\n"]
  })
}

test "whatever fails, a set is saved whole or not at all, and it's safe to send again" {
  with_server(() => {
    request = "APPEND 1 2\nchips 250\ndip 0\n"
    whole = "ROUTE 1 29\nSNAPSHOT 1 2\nchips 250\ndip 0\n"
    reply = simulate(() => office(request))

    route = leeds("SYNC 0\n")
    expect route == whole or (route == "ROUTE 0 0\n" and reply != "OK\n")
    expect office(request) == "OK\n"
    expect leeds("SYNC 0\n") == whole
  })
}

// ## Several senders

test "another system can't add to a promotion or publish it, even after a restart" {
  with_server(() => {
    expect office("{first_set}APPEND 2 1 LINKED\ndip 0\n") == "OK\nOK\n"
    for mark in [" LAST", " LINKED", ""] {
      expect refusal_of("APPEND 3 1{mark}\nmilk 189\n", marketing_token) == "ERR open\n"
    }

    expect office("STATUS\n") == "OK 2 1\n"
    expect leeds("SYNC 1\n") == "ROUTE 1 0\n"

    power_loss()
    start([])
    expect marketing("APPEND 3 1 LAST\nmilk 189\n") == "ERR open\n"
    expect office("APPEND 3 1 LAST\nchips 250\n") == "OK\n"
    expect leeds("SYNC 1\n") == "ROUTE 3 30\nCHANGES 1 3 2\nchips 250\ndip 0\n"
    expect marketing("APPEND 4 1 LINKED\nmilk 189\n") == "OK\n"
    expect office("APPEND 5 0 LAST\n") == "ERR open\n"
  })
}

test "a promotion belongs to a name, and not to its token" {
  with_server(() => {
    expect office("APPEND 1 0 LINKED\n") == "OK\n"
    scenarios.send_sigterm()
    start(["OFFICE_TOKENS=marketing:{office_token},pricing:new-{office_token}"])
    expect call(office_token, "APPEND 2 0 LAST\n") == "ERR open\n"
    expect call("new-{office_token}", "APPEND 2 0 LAST\n") == "OK\n"
  })
}

test "a repeat doesn't take over a promotion, and a register that claims its middle starts over" {
  with_server(() => {
    (opening, ending) = ("APPEND 2 1 LINKED\nchips 250\n", "APPEND 3 1 LAST\ndip 0\n")
    expect office(first_set) == "OK\n"
    expect marketing(opening) == "OK\n"
    expect office(opening) == "OK\n"
    expect refusal_of(ending) == "ERR open\n"
    expect leeds("ACK lane-1 2\n") == "ERR ahead\n"
    expect marketing(ending) == "OK\n"
    expect leeds("ACK lane-1 2\n") == "OK\n"
    expect leeds("SYNC 2\n").lines()[1].starts_with("SNAPSHOT ")

    third = first_list_with([("chips", 250), ("dip", 0)])
    var lane = Register { version: 2, prices: first_list_with([("milk", 1), ("tea", 2)]) }
    catch_up(edit lane, "lane-1", Map.of_pairs([(1, first_list), (3, third)]))
    expect lane == Register { version: 3, prices: third }
  })
}

test "when two systems race to finish a promotion, the one that began it wins" {
  with_server(() => {
    expect marketing("APPEND 1 0 LINKED\n") == "OK\n"
    (intruder, owner) = simulate(
      only: [],
      () => tasks.all(
        () => call(office_token, "APPEND 2 1 LAST\nchips 250\n", "pricing"),
        () => call(marketing_token, "APPEND 2 1 LAST\nmilk 189\n", "marketing"),
      ),
    )

    expect owner == "OK\n" and intruder is "ERR open\n" | "ERR conflict\n"
    expect leeds("SYNC 0\n") == "ROUTE 2 22\nSNAPSHOT 2 1\nmilk 189\n"
  })
}

// ## Catching up

test "a register is sent the steps from its version to the present" {
  with_server(() => {
    expect leeds("SYNC 0\n") == "ROUTE 0 0\n"
    expect office("APPEND 1 1\nmilk 199\nAPPEND 2 1\nmilk -\n") == "OK\nOK\n"
    expect leeds("SYNC 0\n") == "ROUTE 2 43\nSNAPSHOT 1 1\nmilk 199\nCHANGES 1 2 1\nmilk -\n"
    expect leeds("SYNC 1\n") == "ROUTE 2 21\nCHANGES 1 2 1\nmilk -\n"
    expect leeds("SYNC 3\nSYNC 2\n") == "ERR ahead\nROUTE 2 0\n"
  })
}

test "a promotion that's half sent stays hidden through a power failure" {
  with_server(() => {
    expect office("APPEND 1 1 LINKED\nchips 250\n") == "OK\n"
    power_loss()
    start([])
    expect leeds("SYNC 0\n") == "ROUTE 0 0\n"
    expect office("APPEND 2 1\nmilk 1\n") == "ERR open\n"
    expect office("STATUS\n") == "OK 1 0\n"
    expect office("APPEND 2 1 LAST\ndip 0\nSTATUS\n") == "OK\nOK 2 2\n"
    expect leeds("SYNC 0\n") == "ROUTE 2 29\nSNAPSHOT 2 2\nchips 250\ndip 0\n"
  })
}

// ## Stamps

// Takes a register to version 2, and then restores version 1. Returns the two versions' stamps.
fn lose_second_set() -> (Text, Text) {
  expect office(first_set) == "OK\n"
  first = present_stamp()
  snapshot = "ROUTE 1 40 {first}\nSNAPSHOT 1 3\nchips 200\ndip 150\nmilk 199\n"
  expect leeds("SYNC 0 -\nSYNC 1 -\nSYNC 1 {first}\n") == "{snapshot}{snapshot}ROUTE 1 0 {first}\n"
  wait(2s)  // The chores take their first snapshot.
  backup = take_backup()

  expect office("APPEND 2 1\nmilk 99\n") == "OK\n"
  second = present_stamp()
  expect leeds("SYNC 1 {first}\n") == "ROUTE 2 22 {second}\nCHANGES 1 2 1\nmilk 99\n"
  power_loss()
  start([])
  expect leeds("SYNC 2 {second}\n") == "ROUTE 2 0 {second}\n"

  restore(backup)
  expect leeds("SYNC 2 {second}\nSYNC 2 -\n") == "ERR ahead\nERR ahead\n"
  (first, second)
}

test "a register that took a lost set starts over, if another set has taken its number" {
  with_server(() => {
    (first, lost) = lose_second_set()
    expect office("APPEND 2 1\nchips 210\n") == "OK\n"
    wait(2s)
    stamp = present_stamp()
    expect stamp != lost

    steps = "SNAPSHOT 1 3\nchips 200\ndip 150\nmilk 199\nCHANGES 1 2 1\nchips 210\n"
    expect leeds("SYNC 0\n") == "ROUTE 2 64\n{steps}"
    expect leeds("SYNC 2 {lost}\n") == "ROUTE 2 64 {stamp}\n{steps}"
    expect leeds("SYNC 1 {first}\n") == "ROUTE 2 24 {stamp}\nCHANGES 1 2 1\nchips 210\n"
    expect leeds("SYNC 2\n") == "ROUTE 2 0\n"
  })
}

test "a lost set that's resent unchanged gets its old stamp" {
  with_server(() => {
    (_, lost) = lose_second_set()
    expect office("APPEND 2 1\nmilk 99\n") == "OK\n"
    expect leeds("SYNC 2 {lost}\n") == "ROUTE 2 0 {lost}\n"
  })
}

test "the end of a promotion isn't published when a restore has lost its start" {
  with_server(() => {
    expect office(first_set) == "OK\n"
    backup = take_backup()
    expect office("APPEND 2 1 LINKED\nchips 250\n") == "OK\n"
    restore(backup)
    expect marketing("APPEND 2 1\nmilk 189\n") == "OK\n"
    expect refusal_of("APPEND 3 1 LAST\ndip 0\n") == "ERR missing\n"
    expect office("STATUS\n") == "OK 2 2\n"

    second = first_list_with([("milk", 189)])
    var blank = Register {}
    catch_up(edit blank, "blank", Map.of_pairs([(1, first_list), (2, second)]))
    expect blank == Register { version: 2, prices: second }
  })
}

test "a backup keeps an open promotion for its owner, whose resent sets get their old stamp" {
  with_server(() => {
    rest = "APPEND 3 1 LINKED\ndip 0\nAPPEND 4 1 LAST\nmilk 189\n"
    expect office("{first_set}APPEND 2 1 LINKED\nchips 250\n") == "OK\nOK\n"
    backup = take_backup()
    expect office(rest) == "OK\nOK\n"
    stamp = present_stamp()

    restore(backup)
    expect office("STATUS\n") == "OK 2 1\n"
    expect leeds("SYNC 4 {stamp}\n") == "ERR ahead\n"
    expect refusal_of("APPEND 3 1 LINKED\ndip 0\n", marketing_token) == "ERR open\n"
    expect office(rest) == "OK\nOK\n"
    expect leeds("SYNC 4 {stamp}\n") == "ROUTE 4 0 {stamp}\n"
  })
}

test "a route and its stamp agree, even while head office is appending" {
  set_time_limit(120s)
  with_server(() => {
    stock_shelves()
    first = present_stamp()
    (replies, _) = simulate(
      only: [],
      () => tasks.all(
        () => tasks.map_index(3, i => call(leeds_token, "SYNC 1 {first}\n", "lane-{i}")),
        () => reprice_milk(2, 2),
      ),
    )

    caught_up = "ROUTE 2 21 {present_stamp()}\nCHANGES 1 2 1\nmilk 2\n"
    expect replies.all(reply => reply == "ROUTE 1 0 {first}\n" or reply == caught_up)
  })
}

// ## A store's own prices

test "a store's own prices go to that store alone" {
  with_server(() => {
    give_leeds_prices()
    expect leeds("SYNC 1\n") == "ROUTE 2 34\nCHANGES 1 2 2\nmilk 179\nparkin 250\n"
    expect york("SYNC 1\n") == "ROUTE 2 14\nCHANGES 1 2 0\n"

    expect office("PRICES leeds\nPRICES york\n") == "OK 2\nmilk 179 199\nparkin 250 -\nOK 0\n"
    expect office("PIECES leeds\n").lines().has("1 2 34")
    expect office("PIECES york\n").lines().has("1 2 14")
    expect office("PIECES\n").lines().has("1 2 14")
    expect leeds("PRICES leeds\n") == "ERR forbidden\n"
    expect leeds("PIECES leeds\n") == "ERR forbidden\n"
  })
}

test "a store's own price hides the chain's, until it's dropped" {
  with_server(() => {
    give_leeds_prices()
    expect office("APPEND 3 3\ndip 150 leeds\ndip 160\nmilk 209\n") == "OK\n"
    expect leeds("SYNC 2\n") == "ROUTE 3 14\nCHANGES 2 3 0\n"
    expect york("SYNC 2\n") == "ROUTE 3 31\nCHANGES 2 3 2\ndip 160\nmilk 209\n"

    expect office("APPEND 4 2\nmilk - leeds\nparkin - leeds\n") == "OK\n"
    expect leeds("SYNC 3\n") == "ROUTE 4 32\nCHANGES 3 4 2\nmilk 209\nparkin -\n"
    expect office("PRICES leeds\n") == "OK 1\ndip 150 160\n"

    before: PriceList = Map.of_pairs([("chips", 200), ("dip", 150), ("milk", 179), ("parkin", 250)])
    after: PriceList = Map.of_pairs([("chips", 200), ("dip", 150), ("milk", 209)])
    var blank = Register {}
    catch_up(edit blank, "blank", Map.of_pairs([(2, before), (3, before), (4, after)]))
    expect blank.prices == after
  })
}

test "a recall takes an item off everywhere, and the stores' prices don't come back" {
  with_server(() => {
    give_leeds_prices()
    expect office("APPEND 3 2\nmilk -\nparkin -\n") == "OK\n"
    expect leeds("SYNC 2\n") == "ROUTE 3 30\nCHANGES 2 3 2\nmilk -\nparkin -\n"
    expect york("SYNC 2\n") == "ROUTE 3 21\nCHANGES 2 3 1\nmilk -\n"
    expect office("PRICES leeds\n") == "OK 0\n"

    expect office("APPEND 4 1\nmilk 199\n") == "OK\n"
    expect leeds("SYNC 3\n") == "ROUTE 4 23\nCHANGES 3 4 1\nmilk 199\n"
  })
}

test "a promotion's store prices are held back with the rest of it" {
  with_server(() => {
    expect office("{first_set}APPEND 2 1 LINKED\ndip 0 york\n") == "OK\nOK\n"
    expect york("SYNC 1\n") == "ROUTE 1 0\n"
    expect office("PRICES york\n") == "OK 0\n"
    expect marketing("APPEND 3 1\nmilk 179 leeds\n") == "ERR open\n"

    power_loss()
    start([])
    expect office("APPEND 3 1 LAST\nchips 250\n") == "OK\n"
    expect york("SYNC 1\n") == "ROUTE 3 30\nCHANGES 1 3 2\nchips 250\ndip 0\n"
    expect leeds("SYNC 1\n") == "ROUTE 3 24\nCHANGES 1 3 1\nchips 250\n"
  })
}

test "PRICES shows nothing of an open promotion, in either column" {
  with_server(() => {
    give_leeds_prices()
    expect office("APPEND 3 4 LINKED\nmilk -\nparkin 1\nparkin 2 leeds\ndip 3 leeds\n") == "OK\n"
    expect office("PRICES leeds\n") == "OK 2\nmilk 179 199\nparkin 250 -\n"
    expect office("APPEND 4 0 LAST\nPRICES leeds\n") == "OK\nOK 2\ndip 3 150\nparkin 2 1\n"
  })
}

test "a register that's carried to another store starts over, if their lists differ" {
  with_server(() => {
    give_leeds_prices()
    wait(2s)
    in_leeds = present_stamp()
    in_york = stamp_in(york("SYNC 0 -\n"))
    expect in_york != in_leeds and stamp_in(hull("SYNC 0 -\n")) == in_york
    expect hull("SYNC 2 {in_york}\n") == "ROUTE 2 0 {in_york}\n"

    steps = "SNAPSHOT 2 3\nchips 200\ndip 150\nmilk 199\n"
    expect york("SYNC 0\n") == "ROUTE 2 40\n{steps}"
    expect york("SYNC 2 {in_leeds}\n") == "ROUTE 2 40 {in_york}\n{steps}"

    power_loss()
    start([])
    expect leeds("SYNC 2 {in_leeds}\n") == "ROUTE 2 0 {in_leeds}\n"
  })
}

test "stores that call at once, during an append, each get their own route and stamp" {
  set_time_limit(120s)
  with_server(() => {
    stock_shelves()
    first = present_stamp()
    tokens = [leeds_token, york_token, hull_token]
    (replies, confirmation) = simulate(
      only: [],
      () => tasks.all(
        () => tasks.map(tokens, token => call(token, "SYNC 1 {first}\n", token)),
        () => office("APPEND 2 3\nmilk 0 leeds\nmilk 1 york\nmilk 2\n"),
      ),
    )

    expect confirmation == "OK\n"
    for i, reply in replies {
      stamp = stamp_in(call(tokens[i], "SYNC 0 -\n"))
      expect reply == "ROUTE 1 0 {first}\n"
        or reply == "ROUTE 2 21 {stamp}\nCHANGES 1 2 1\nmilk {i}\n"
    }
  })
}

test "only a name with a store token can be given a price" {
  with_server(() => {
    expect office(first_set) == "OK\n"
    expect refusal_of("APPEND 2 2\nchips 210\nmilk 179 leed\nAPPEND 2 0\n") == "ERR missing\n"
    expect office("STATUS\n") == "OK 1 1\n"
    expect office("APPEND 2 1\nmilk 179 leeds york\n") == "ERR bad\n"

    second_set = "APPEND 2 2\nmilk - leeds\nmilk 179 hull\n"
    expect office(second_set) == "OK\n"
    expect office(second_set.replace("hull", "york")) == "ERR conflict\n"
    expect york("SYNC 1\n") == "ROUTE 2 14\nCHANGES 1 2 0\n"

    scenarios.send_sigterm()
    start(["STORE_TOKENS=leeds:{leeds_token},york:{york_token}"])
    expect office(second_set) == "OK\n"
    expect office("PRICES hull\n") == "OK 1\nmilk 179 199\n"
    expect office("APPEND 3 1\ndip 140 hull\n") == "ERR missing\n"
    expect office("APPEND 3 1\nmilk - hull\n") == "OK\n"
  })
}

test "a name that no store could have is missing, and not malformed" {
  with_server(() => {
    name = each("pricing", "-", "léeds", "{Char(u8(0))}", "x".repeat(490))
    expect office("APPEND 1 1\nmilk 1 {name}\n") == "ERR missing\n"
    expect office("APPEND 1 1\nmilk - {name}\n") == "ERR missing\n"
    expect office("APPEND 1 0\n") == "OK\n"
    expect office("PRICES {name}\nPIECES {name}\n") == "OK 0\nOK 1\n0 1 13\n"
  })
}

test "a recall with a stray third word is refused, with the rest of its set" {
  with_server(() => {
    expect office(first_set) == "OK\n"
    expect refusal_of("APPEND 2 2\ndip 140\nmilk - #listeria\n") == "ERR missing\n"
    expect office("STATUS\n") == "OK 1 1\n"
    expect leeds("SYNC 0\n") == "ROUTE 1 40\nSNAPSHOT 1 3\nchips 200\ndip 150\nmilk 199\n"

    expect refusal_of("APPEND 2 1\nmilk - \u{a0}\n") == "ERR missing\n"
    expect refusal_of("APPEND 2 1\nmilk - leed\n") == "ERR missing\n"
    expect refusal_of("APPEND 2 1 LINKED\nmilk - leed\n") == "ERR missing\n"
    expect office("APPEND 2 1\nmilk - york\n") == "OK\n"
    expect york("SYNC 1\n") == "ROUTE 2 14\nCHANGES 1 2 0\n"
  })
}

test "a store that has lost its token can be cleared out, until it has no prices left" {
  with_server(() => {
    expect office("{first_set}APPEND 2 1 LINKED\nmilk 179 hull\n") == "OK\nOK\n"
    scenarios.send_sigterm()
    start(["STORE_TOKENS=leeds:{leeds_token},york:{york_token}"])
    expect office("APPEND 3 1 LAST\nchips - hull\n") == "OK\n"

    clearance = "APPEND 4 2\nmilk - hull\nmilk - hull\n"
    expect office("{clearance}{clearance}PRICES hull\n") == "OK\nOK\nOK 0\n"
    expect refusal_of("APPEND 5 1\nmilk - hull\n") == "ERR missing\n"
    expect office("UNDO 5\nPRICES hull\n") == "OK\nOK 1\nmilk 179 199\n"
  })
}

test "two stores may take different routes" {
  with_server(() => {
    extras = List.filled_by(100, i => "x{i.zero_pad(3)} 100 leeds\n").join("")
    drops = extras.replace(" 100 ", " - ")
    expect office("{first_set}APPEND 2 100\n{extras}APPEND 3 100\n{drops}") == "OK\nOK\nOK\n"
    wait(2s)
    expect leeds("SYNC 2\n") == "ROUTE 3 40\nSNAPSHOT 3 3\nchips 200\ndip 150\nmilk 199\n"
    expect york("SYNC 2\n") == "ROUTE 3 14\nCHANGES 2 3 0\n"
    expect office("PIECES leeds\n").lines().has("2 3 716")
  })
}

// ## Undoing

fn undo_cheap_milk() {
  expect office("{first_set}APPEND 2 2\nmilk 19\nsalsa 120\n") == "OK\nOK\n"
  expect office("UNDO 3\nSTATUS\n") == "OK\nOK 3 3\n"
}

test "an undo gives a register the old prices, whether or not it had fetched the mistake" {
  with_server(() => {
    undo_cheap_milk()
    expect leeds("SYNC 2\n") == "ROUTE 3 31\nCHANGES 2 3 2\nmilk 199\nsalsa -\n"

    mistaken = first_list_with([("milk", 19), ("salsa", 120)])
    var lane = each(Register {}, Register { version: 1, prices: first_list })
    catch_up(edit lane, "lane", Map.of_pairs([(1, first_list), (2, mistaken), (3, first_list)]))
    expect lane == Register { version: 3, prices: first_list }
  })
}

test "a repeated undo takes effect once, and the next one brings the mistake back" {
  with_server(() => {
    undo_cheap_milk()
    power_loss()
    start([])
    expect office("UNDO 3\nSTATUS\n") == "OK\nOK 3 3\n"
    expect leeds("SYNC 2\n") == "ROUTE 3 31\nCHANGES 2 3 2\nmilk 199\nsalsa -\n"
    expect refusal_of("UNDO 2\nUNDO 4\n") == "ERR conflict\n"
    expect refusal_of("UNDO 5\nUNDO 4\n") == "ERR gap\n"
    expect refusal_of("APPEND 3 2\nmilk 199\nsalsa -\nUNDO 4\n") == "ERR conflict\n"
    expect office("STATUS\nUNDO 4\n") == "OK 3 3\nOK\n"
    expect leeds("SYNC 3\n") == "ROUTE 4 32\nCHANGES 3 4 2\nmilk 19\nsalsa 120\n"
  })
}

test "another system can undo a recall and store prices, after a restart" {
  with_server(() => {
    expect office("{first_set}APPEND 2 2\nmilk 179 leeds\ndip 150 york\n") == "OK\nOK\n"
    expect office("APPEND 3 3\nmilk -\ndip - york\nchips 190 hull\n") == "OK\n"
    power_loss()
    start([])
    expect marketing("UNDO 4\n") == "OK\n"
    expect office("PRICES leeds\nPRICES york\nPRICES hull\n")
      == "OK 1\nmilk 179 199\nOK 1\ndip 150 150\nOK 0\n"
    expect leeds("SYNC 3\n") == "ROUTE 4 23\nCHANGES 3 4 1\nmilk 179\n"

    // A step's lines come in no particular order.
    route = hull("SYNC 3\n")
    expect route.starts_with("ROUTE 4 33\nCHANGES 3 4 2\n")
    expect route.lines()[2..].sorted() == ["chips 200", "milk 199"]
  })
}

test "an undo and an empty set aren't repeats of each other, and an empty set can be undone" {
  with_server(() => {
    expect office("{first_set}APPEND 2 2\nmilk 10\nmilk 20\n") == "OK\nOK\n"
    expect refusal_of("UNDO 2\n") == "ERR conflict\n"
    expect office("UNDO 3\n") == "OK\n"
    expect leeds("SYNC 2\n") == "ROUTE 3 23\nCHANGES 2 3 1\nmilk 199\n"
    expect refusal_of("APPEND 3 0\n") == "ERR conflict\n"
    expect refusal_of("APPEND 4 0\nUNDO 4\n") == "OK\nERR conflict\n"
    expect office("UNDO 5\n") == "OK\n"
    expect leeds("SYNC 4\n") == "ROUTE 5 14\nCHANGES 4 5 0\n"
  })
}

test "an undo gives a price back to a store that has lost its token" {
  with_server(() => {
    expect office("{first_set}APPEND 2 1\nmilk 179 hull\n") == "OK\nOK\n"
    expect office("APPEND 3 1\nmilk - hull\n") == "OK\n"
    scenarios.send_sigterm()
    start(["STORE_TOKENS=leeds:{leeds_token},york:{york_token}"])
    expect office("UNDO 4\nPRICES hull\n") == "OK\nOK 1\nmilk 179 199\n"
  })
}

test "an undo may put back more prices than a set can hold" {
  set_time_limit(120s)
  with_server(() => {
    recalls = List.filled_by(4_000, i => "x{i.zero_pad(4)} -\n").join("")
    expect office(first_set) == "OK\n"
    for i, store in Branch.all {
      expect office("APPEND {i + 2} 4000\n{recalls.replace("-", "100 {store.name}")}") == "OK\n"
    }

    expect office("APPEND 5 4000\n{recalls}PRICES leeds\n") == "OK\nOK 0\n"
    expect office("UNDO 6\n") == "OK\n"
    for store in Branch.all {
      expect office("PRICES {store.name}\n") == "OK 4000\n{recalls.replace("-", "100 -")}"
    }
  })
}

test "an undo needs a set to take back, just a number, and head office's token" {
  with_server(() => {
    expect refusal_of("UNDO 1\nAPPEND 1 0\n") == "ERR missing\n"
    expect refusal_of("UNDO 0\n") == "ERR conflict\n"
    for line in ["UNDO", "UNDO 1 1", "UNDO -1"] { expect refusal_of("{line}\n") == "ERR bad\n" }

    expect refusal_of("UNDO 1\n", leeds_token) == "ERR forbidden\n"
    expect office("STATUS\n") == "OK 0 0\n"
  })
}

test "an undo never leaves a register with just a part of a promotion" {
  with_server(() => {
    expect office("{first_set}APPEND 2 1 LINKED\ndip 0\n") == "OK\nOK\n"
    expect refusal_of("UNDO 3\n") == "ERR open\n"
    expect refusal_of("UNDO 3\n", marketing_token) == "ERR open\n"
    expect office("STATUS\nAPPEND 3 1 LAST\nchips 250\n") == "OK 2 1\nOK\n"
    expect marketing("UNDO 4\n") == "OK\n"
    expect leeds("SYNC 3\n") == "ROUTE 4 32\nCHANGES 3 4 2\nchips 200\ndip 150\n"
  })
}

test "an undo after an abandoned promotion takes back that, and not the mistake before it" {
  with_server(() => {
    expect office("{first_set}APPEND 2 1\nmilk 19\n") == "OK\nOK\n"
    expect marketing("APPEND 3 1 LINKED\nchips 250\nAPPEND 4 1 LAST\nchips 200\n") == "OK\nOK\n"
    expect leeds("SYNC 2\n") == "ROUTE 4 14\nCHANGES 2 4 0\n"
    expect office("UNDO 5\n") == "OK\n"
    expect leeds("SYNC 4\n") == "ROUTE 5 14\nCHANGES 4 5 0\n"

    mistaken = first_list_with([("milk", 19)])
    published = Map.of_pairs([(1, first_list), (2, mistaken), (4, mistaken), (5, mistaken)])
    var blank = Register {}
    catch_up(edit blank, "blank", published)
    expect blank == Register { version: 5, prices: mistaken }
  })
}

test "undoing the first set empties the list, and undoing that brings it back" {
  with_server(() => {
    published = Map.of_pairs([(1, first_list), (2, PriceList()), (3, first_list)])
    expect office(first_set) == "OK\n"
    for version in 2..=3 {
      expect office("UNDO {version}\n") == "OK\n"
      var lanes = [Register { version: version - 1, prices: published[version - 1] }, Register {}]
      for edit lane in lanes {
        catch_up(edit lane, "lane", published)
        expect lane == Register { version, prices: published[version] }
      }
    }
  })
}

test "when several systems undo one mistake at once, it's taken back just once" {
  with_server(() => {
    expect office("{first_set}APPEND 2 1\nmilk 19\n") == "OK\nOK\n"
    replies = simulate(only: [], () => {
      tasks.map([office_token, marketing_token], token => call(token, "UNDO 3\n", token))
    })

    expect replies == ["OK\n", "OK\n"]
    expect leeds("SYNC 2\n") == "ROUTE 3 23\nCHANGES 2 3 1\nmilk 199\n"
  })
}

test "whatever fails, an undo is saved whole or not at all, and it's safe to send again" {
  set_time_limit(120s)
  with_server(() => {
    give_leeds_prices()
    expect office("APPEND 3 1\nmilk -\n") == "OK\n"
    whole = "OK 4 4\nOK 2\nmilk 179 199\nparkin 250 -\n"
    reply = simulate(() => office("UNDO 4\n"))

    saved = office("STATUS\nPRICES leeds\n")
    expect saved == whole or (saved == "OK 3 3\nOK 1\nparkin 250 -\n" and reply != "OK\n")
    expect office("UNDO 4\nSTATUS\nPRICES leeds\n") == "OK\n{whole}"
  })
}

// ## An earlier release's data

fn restore_folder(files: [(Str, [u8])]) {
  restore(Map.of(files, ((name, bytes)) => ("data/{name}", copy bytes)))
}

// The last release with no stamps or owners saved `first_set`, then `milk 99`, and then `dip 0` as
// a LINKED set. Most of the padding has been cut off.
const before_stamps = embed "../test/before-stamps/"

test "in earlier data, an open promotion belongs to whoever sends its next set" {
  with_server(() => {
    restore_folder(before_stamps)
    expect office("STATUS\nAPPEND 3 1 LINKED\ndip 0\n") == "OK 3 2\nOK\n"
    expect marketing("APPEND 4 1 LINKED\nchips 250\n") == "OK\n"
    expect office("APPEND 5 0 LAST\n") == "ERR open\n"
    expect marketing("APPEND 5 0 LAST\n") == "OK\n"
    expect leeds("SYNC 2\n") == "ROUTE 5 30\nCHANGES 2 5 2\nchips 250\ndip 0\n"
  })
}

test "earlier data gets the stamps that its sets would get today" {
  with_server(() => {
    ending = "APPEND 3 1 LINKED\ndip 0\nAPPEND 4 1 LAST\nchips 250\n"
    expect office("{first_set}APPEND 2 1\nmilk 99\n") == "OK\nOK\n"
    second = present_stamp()
    expect office(ending) == "OK\nOK\n"
    fourth = present_stamp()

    restore_folder(before_stamps)
    expect scenarios.stored_rows("feed.checksums").size == 1
    expect leeds("SYNC 2 {second}\n") == "ROUTE 2 0 {second}\n"
    expect office(ending) == "OK\nOK\n"
    expect leeds("SYNC 2 {second}\n") == "ROUTE 4 30 {fourth}\nCHANGES 2 4 2\nchips 250\ndip 0\n"
  })
}

// The last release with no store prices saved `first_set`, and gave a Leeds register this stamp.
const before_stores = embed "../test/before-stores/"
const chain_only_stamp = "e7521ac2fbf82fbf40fc4d557e0b885aad748a95705962a7777fba00843868da"

test "data from before store prices opens, and its stamps stay right" {
  with_server(() => {
    restore_folder(before_stores)
    expect office("STATUS\n{first_set}") == "OK 1 1\nOK\n"
    expect leeds("SYNC 1 {chain_only_stamp}\n") == "ROUTE 1 0 {chain_only_stamp}\n"

    expect office("APPEND 2 1\nmilk 179 leeds\n") == "OK\n"
    expect leeds("SYNC 1 {chain_only_stamp}\n")
      == "ROUTE 2 23 {present_stamp()}\nCHANGES 1 2 1\nmilk 179\n"
  })
}

// The last release with no undo saved `first_set`, and then `milk 19`.
const before_undo = embed "../test/before-undo/"

test "an earlier release's latest set can't be undone, but the next one can" {
  with_server(() => {
    restore_folder(before_undo)
    expect refusal_of("UNDO 3\n") == "ERR missing\n"
    expect office("APPEND 2 1\nmilk 19\nAPPEND 3 1\ndip 15\nUNDO 4\n") == "OK\nOK\nOK\n"

    second = first_list_with([("milk", 19)])
    third = first_list_with([("milk", 19), ("dip", 15)])
    published = Map.of_pairs([(1, first_list), (2, second), (3, third), (4, second)])
    var blank = Register {}
    catch_up(edit blank, "blank", published)
    expect blank == Register { version: 4, prices: second }
  })
}

test "a promotion that an earlier release began is undone whole" {
  with_server(() => {
    restore_folder(before_stamps)
    expect refusal_of("UNDO 4\n") == "ERR open\n"
    expect office("APPEND 4 1 LAST\nchips 250\nUNDO 5\n") == "OK\nOK\n"
    expect leeds("SYNC 4\n") == "ROUTE 5 32\nCHANGES 4 5 2\nchips 200\ndip 150\n"
  })
}

// The last release with a bit for each of the chain's lines saved `first_set`, then
// `milk 179 leeds` and `dip 150 york`, and then a promotion of chips 210, dip 160, milk 209 and
// `parkin 250 leeds`.
const before_sparse = embed "../test/before-sparse/"
const leeds_stamp_2 = "565c87cc16299872a5dff1b1f4aa957fc8a164aedbfa389e4943c3c6c22d51b4"
const leeds_stamp_4 = "3bedf69c1e9137c99f71367d12764460b84bdca446541799c73491034a22878a"

test "earlier data keeps each store's steps and stamps, and its latest set can be undone" {
  with_server(() => {
    restore_folder(before_sparse)
    expect leeds("SYNC 2 {leeds_stamp_2}\n")
      == "ROUTE 4 43 {leeds_stamp_4}\nCHANGES 2 4 3\nchips 210\ndip 160\nparkin 250\n"
    expect york("SYNC 2\n") == "ROUTE 4 33\nCHANGES 2 4 2\nchips 210\nmilk 209\n"

    expect office("APPEND 4 1 LAST\nparkin 250 leeds\nUNDO 5\n") == "OK\nOK\n"
    expect leeds("SYNC 4 {leeds_stamp_4}\n")
      == "ROUTE 5 41 {present_stamp()}\nCHANGES 4 5 3\nchips 200\ndip 150\nparkin -\n"
    expect york("SYNC 4\n") == "ROUTE 5 33\nCHANGES 4 5 2\nchips 200\nmilk 199\n"
  })
}

// The last release with the chain's prices as loose fields saved `first_set`, then Leeds's milk 179
// and parkin 250, and then `chips 250`, `milk 169 leeds` and `dip 0 york` as a LINKED set.
const before_price_tables = embed "../test/before-price-tables/"

test "data from before price tables keeps the chain's and the stores' held-back prices" {
  with_server(() => {
    stamp = "ee8de60bb2765b9511c049f6b35012e2d9816f33dce426253de5a7e20188898d"
    restore_folder(before_price_tables)
    expect office("STATUS\nPRICES leeds\n") == "OK 3 2\nOK 2\nmilk 179 199\nparkin 250 -\n"
    expect office("APPEND 3 3 LINKED\nchips 250\nmilk 169 leeds\ndip 0 york\n") == "OK\n"
    expect refusal_of("APPEND 4 0 LAST\n", marketing_token) == "ERR open\n"

    expect office("APPEND 4 0 LAST\n") == "OK\n"
    expect leeds("SYNC 2 {stamp}\n")
      == "ROUTE 4 33 {present_stamp()}\nCHANGES 2 4 2\nchips 250\nmilk 169\n"
    expect office("UNDO 5\n") == "OK\n"
    expect york("SYNC 4\n") == "ROUTE 5 32\nCHANGES 4 5 2\nchips 200\ndip 150\n"
  })
}

// ## Acknowledging

test "each store's acknowledgements are its own, and are saved" {
  with_server(() => {
    expect office("APPEND 1 0\nAPPEND 2 0\n") == "OK\nOK\n"
    expect leeds("ACK lane-1 2\nACK lane-2 2\nACK lane-2 0\n") == "OK\nOK\nOK\n"
    expect york("ACK lane-1 1\nACK lane-1 3\n") == "OK\nERR ahead\n"
    power_loss()
    start([])
    expect office("REGISTERS leeds\n") == "OK 2\nlane-1 2\nlane-2 0\n"
    expect office("REGISTERS york\n") == "OK 1\nlane-1 1\n"
  })
}

test "a store with 1,000 registers is refused only a new one, until one is forgotten" {
  set_time_limit(120s)
  with_server(() => {
    expect office(first_set) == "OK\n"
    expect send("leeds", leeds_hello) == "OK\n"
    for i in 0..1_000 { expect send("leeds", "ACK lane-{i} 1\n") == "OK\n" }

    expect send("leeds", "ACK spare 1\n") == "ERR full\n"
    expect send("leeds", "SYNC 1\nACK lane-0 0\n") == "ROUTE 1 0\nOK\n"
    expect office("FORGET leeds lane-0\nREGISTERS nowhere\n") == "OK\nOK 0\n"
    expect send("leeds", "ACK spare 1\n") == "OK\n"
  })
}

test "a register's name may have 64 characters, and no more" {
  with_server(() => {
    expect office(first_set) == "OK\n"
    expect york("ACK {"x".repeat(64)} 1\n") == "OK\n"
    expect refusal_of("ACK {"x".repeat(65)} 1\n", york_token) == "ERR bad\n"
  })
}

test "only head office can list or forget registers, and it can't speak for one" {
  with_server(() => {
    expect leeds("ACK lane-1 0\n") == "OK\n"
    for request in ["FORGET leeds lane-1", "REGISTERS leeds", "PIECES", "STATUS"] {
      expect refusal_of("{request}\n", york_token) == "ERR forbidden\n"
    }

    expect office("ACK lane-1 0\n") == "ERR forbidden\n"
    expect office("FORGET leeds lane-1\nFORGET leeds lane-1\n") == "OK\nERR missing\n"
  })
}

// ## Background work

test "sets are merged in the background" {
  with_server(() => {
    stock_shelves()
    reprice_milk(2, 10)
    expect leeds("SYNC 1\n") == "ROUTE 10 44\nCHANGES 1 9 1\nmilk 9\nCHANGES 9 10 1\nmilk 10\n"
    expect office("PIECES\n").starts_with("OK 11\n0 1 1205\n1 2 21\n")
  })
}

test "a snapshot is taken in the background, and sent when it's cheaper" {
  with_server(() => {
    reprice_milk(1, 5)
    expect leeds("SYNC {each(0, 1, 3)}\n") == "ROUTE 5 20\nSNAPSHOT 5 1\nmilk 5\n"
  })
}

test "old pieces are kept for a register in storage, until it's back or is forgotten" {
  with_server(() => {
    stock_shelves()
    expect leeds("ACK stored 1\n") == "OK\n"
    reprice_milk(2, 65)
    reprice_milk(66, 129)
    expect leeds("SYNC 1\n")
      == "ROUTE 129 49\nCHANGES 1 65 1\nmilk 65\nCHANGES 65 129 1\nmilk 129\n"
    expect leeds("SYNC 2\n").starts_with("ROUTE 129 1216\nSNAPSHOT 129 101\n")

    reply = if each(true, false) {
      leeds("ACK stored 129\n")
    } else {
      office("FORGET leeds stored\n")
    }

    expect reply == "OK\n"
    wait(2s)
    expect leeds("SYNC 1\n").starts_with("ROUTE 129 1216\nSNAPSHOT 129 101\n")
  })
}

// Lists the retained pieces that end at or before this version, each as "from-to".
fn spans_up_to(version: Int) -> Text {
  listed_pieces().filter(leg => leg.to <= version).map(leg => "{leg.from}-{leg.to}").join(" ")
}

test "each register in each store keeps its own cheapest route, and no more is kept" {
  with_server(() => {
    stock_shelves()
    reprice_milk(2, 33)
    expect leeds("ACK lane-1 1\nACK lane-2 30\nACK lane-3 30\nACK blank 0\n") == "OK\n".repeat(4)
    expect york("ACK lane-1 15\nACK lane-2 24\n") == "OK\nOK\n"
    power_loss()
    start([])
    reprice_milk(34, 65)
    reprice_milk(66, 129)
    reprice_milk(130, 193)

    // A position keeps the single sets up to the next merged one, and then the merged ones.
    expect spans_up_to(129)
      == "15-16 16-17 17-25 24-25 30-31 31-32 25-33 32-33 33-41 41-49 49-57 1-65 57-65 65-129"
    expect york("SYNC 15\n").starts_with("ROUTE 193 245\nCHANGES 15 16 1\n")

    // Leeds still has a register at 30, and a lane-1 of its own.
    expect office("FORGET york lane-1\n") == "OK\n"
    expect leeds("ACK lane-2 193\n") == "OK\n"
    wait(2s)
    expect spans_up_to(129) == "24-25 30-31 31-32 25-33 32-33 33-41 41-49 49-57 1-65 57-65 65-129"

    expect leeds("ACK lane-1 193\nACK lane-3 57\n") == "OK\nOK\n"
    expect york("ACK lane-2 49\n") == "OK\n"
    wait(2s)
    expect spans_up_to(129) == "49-57 57-65 65-129"
  })
}

// The price lists that `stock_shelves` and `reprice_milk` make, up to version `last`.
fn milk_history(last: Int) -> Map<Int, PriceList> {
  var prices = PriceList(), published = Map<Int, PriceList>()
  for i in 0..100 { prices["item-{i}"] = 100 }

  for version in 1..=last {
    if version > 1 { prices["milk"] = version }
    published[version] = prices
  }

  published
}

test "registers get the right prices while head office and the chores are at work" {
  set_time_limit(120s)
  with_server(() => {
    published = milk_history(129)
    stock_shelves()
    reprice_milk(2, 65)
    var lanes = List.filled(3, Register {})
    simulate(only: [], () => {
      _ = tasks.all(
        () => tasks.each(edit lanes, (i, lane) => {
          for _ in 0..4 { catch_up(edit lane, "lane-{i}", published) }
        }),
        () => reprice_milk(66, 129),
      )
    })

    // Head office may still have been sending during a register's last call.
    for i in 0..lanes.size { catch_up(edit lanes[i], "lane-{i}", published) }

    expect lanes.all(lane => lane.version == 129)
  })
}

test "whatever fails during the chores, every register can still catch up" {
  set_time_limit(120s)
  with_server(() => {
    stock_shelves()
    expect leeds("ACK stored 1\n") == "OK\n"

    // These sets make a merge, a snapshot and a cleanup due in the next round.
    sets = List.filled_by(8, i => "APPEND {i + 2} 1\nmilk {i + 2}\n").join("")
    clearance = List.filled_by(100, i => "item-{i} 99\n").join("")
    expect office("{sets}APPEND 10 100\n{clearance}") == "OK\n".repeat(9)
    simulate(() => wait(1s))

    var published = milk_history(9)
    published[10] = published[9]
    for i in 0..100 { published[10]["item-{i}"] = 99 }

    for version in [0, 1, 5] {
      var lane = Register { version, prices: published.get(version) else Map() }
      catch_up(edit lane, "lane-{version}", published)
      expect lane.version == 10
    }

    wait(2s)
    expect leeds("SYNC 0\n").starts_with("ROUTE 10 1113\nSNAPSHOT 10 101\n")
    expect not office("PIECES\n").contains("\n0 1 ")
  })
}

// ## Random histories

// Returns the reply, along with what `observe` saw of the same state. It asks again if a chore came
// between.
fn reply_beside<T: Equal + Owned>(token: Str, request: Str, observe: fn() -> T) -> (Text, T) {
  loop {
    seen = observe()
    reply = call(token, request)
    if observe() == seen { return (reply, seen) }
  }
}

data Lane {
  store: Text,
  token: Text,
  name: Text,
  register: Register = Register {},
  acknowledged: Int? = none,
}

// The register may lose its connection partway, and commit just `max_steps` of its route.
fn Lane.sync(edit self, ledger: Ledger, max_steps: Int = Int.max_value()) {
  from = @register.version
  (reply, legs) = reply_beside(@token, "SYNC {from}\n", () => listed_pieces(@store))
  (heading, some(steps)) = reply.cut('\n') else panic("no reply")
  expect heading == "ROUTE {ledger.present} {steps.size}"
  expect fewest_bytes(legs, from, ledger.present) == steps.size
  @register.commit(steps, ledger.published[@store], max_steps)
}

fn Lane.act(edit self, ledger: Ledger, edit rng: Rng) {
  match rng.below(12) {
    0..=7 => {
      @sync(ledger, max_steps: rng.below(12))
      if rng.below(4) == 0 { return }
      expect call(@token, "ACK {@name} {@register.version}\n") == "OK\n"
      @acknowledged = @register.version
    }
    8 => @register = Register {}
    9 => {
      expected = if @acknowledged.take() is none { "ERR missing\n" } else { "OK\n" }
      expect office("FORGET {@store} {@name}\n") == expected
    }
    else => {
      future = ledger.present + 1
      expect call(@token, "SYNC {future}\nACK {@name} {future}\n") == "ERR ahead\nERR ahead\n"
    }
  }
}

fn random_set(ledger: Ledger, edit rng: Rng, set_number: Int) -> Append {
  var changes = List.filled_by(rng.below(6), _ => random_line(edit rng))
  if changes.size > 0 and rng.below(20) == 0 { changes[rng.below(changes.size)].store = "leed" }

  is_open = ledger.present < ledger.accepted.size
  marks = ["", "", "LINKED", "LAST", if is_open { "LAST" } else { "" }]
  Append { number: set_number, changes, mark: marks[rng.below(marks.size)] }
}

// It's usually the next set or an undo, but may repeat one, nearly repeat one or be out of order.
fn choose_set(ledger: Ledger, edit rng: Rng) -> Append {
  latest = ledger.accepted[ledger.accepted.size - 1]
  other = random_set(ledger, edit rng, latest.number)
  match rng.below(24) {
    0 | 1 => latest
    2 => Append { ..latest, mark: other.mark }
    3 if latest.mark == "UNDO" => other
    3 => Append { ..latest, changes: other.changes }
    4 => Append { ..latest, changes: latest.changes.reversed() }
    5 => ledger.accepted[rng.below(ledger.accepted.size)]
    6 => Append { ..other, number: latest.number + 2 }
    7 => Append { ..latest, number: latest.number + 1 }
    8..=10 => undo(latest.number + 1)
    11 => undo(latest.number - 1 + rng.below(4))
    else => Append { ..other, number: latest.number + 1 }
  }
}

// The size of the list decides how often snapshots are taken, and when they're cheaper.
fn send_stock(edit ledger: Ledger, edit rng: Rng) {
  stock = Append {
    number: 1,
    changes: List.filled_by(rng.below(80), i => Line { item: "item-{i}", price: i }),
  }

  expect office(stock.request()) == ledger.answer(stock, "pricing")
}

table Sender | token: Str {
  pricing    | office_token
  marketing  | marketing_token
}

fn choose_sender(edit rng: Rng) -> Sender { Sender.all[rng.below(Sender.all.size)] }

fn send_sets(edit ledger: Ledger, edit rng: Rng) {
  var requests = "", replies = "", sender = choose_sender(edit rng)
  for _ in 0..=rng.below(16) {
    set = choose_set(ledger, edit rng)
    requests += set.request()
    reply = ledger.answer(set, sender.name)
    replies += reply
    if reply == "OK\n" { continue }

    // More sets are on their way before head office hears of the refusal. It then calls again.
    for _ in 0..rng.below(3) { requests += choose_set(ledger, edit rng).request() }

    expect refusal_of(requests, sender.token) == replies
    requests.clear()
    replies.clear()
    sender = choose_sender(edit rng)
  }

  // Head office then hangs up, at any point before the end of one more.
  unfinished = random_set(ledger, edit rng, ledger.accepted.size + 1).request()
  expect call(sender.token, requests + unfinished.first_bytes(rng.below(unfinished.size)))
    == replies
}

// Head office then sends its latest set again, as it would if the reply had been lost. Any of its
// systems may.
fn restart(ledger: Ledger, lanes: [Lane], edit rng: Rng) {
  match rng.below(3) {
    0 => scenarios.kill()
    1 => power_loss()
    else => scenarios.send_sigterm()
  }

  start([])
  expect_saved(ledger, lanes)
  latest = ledger.accepted[ledger.accepted.size - 1]
  expect call(choose_sender(edit rng).token, latest.request()) == "OK\n"
}

// They mustn't make the route from an acknowledged position cost more.
fn wait_for_chores(ledger: Ledger, lanes: [Lane]) {
  before = lanes.map(lane => lane.acknowledged_cost(ledger))
  wait(1s)
  for i, lane in lanes { expect lane.acknowledged_cost(ledger) <= before[i] }
}

fn Lane.acknowledged_cost(self, ledger: Ledger) -> Int {
  fewest_bytes(listed_pieces(@store), @acknowledged else 0, ledger.present) else panic("no route")
}

fn expect_saved(ledger: Ledger, lanes: [Lane]) {
  var requests = "STATUS\n", replies = "OK {ledger.accepted.size} {ledger.present}\n"
  for peers in lanes.chunks_by(lane => lane.store) {
    rows = peers.filter_map(lane => lane.acknowledged.map(version => "{lane.name} {version}\n"))
    requests += "REGISTERS {peers[0].store}\nPRICES {peers[0].store}\n"
    replies += "OK {rows.size}\n{rows.join("")}{ledger.own_prices(peers[0].store)}"
  }

  expect office(requests) == replies
}

test "the server agrees with a model through repeats, refusals and restarts" (seed: u32) {
  set_time_limit(120s)
  with_server(() => {
    var rng = random.new(seed), ledger = Ledger {}
    var lanes = [
      Lane { store: "leeds", token: leeds_token, name: "lane-1" },
      Lane { store: "leeds", token: leeds_token, name: "lane-2" },
      Lane { store: "york", token: york_token, name: "lane-1" },
      Lane { store: "york", token: york_token, name: "lane-2" },
    ]

    send_stock(edit ledger, edit rng)
    for _ in 0..50 {
      match rng.below(10) {
        0..=4 => {
          send_sets(edit ledger, edit rng)
          if rng.below(3) > 0 { wait_for_chores(ledger, lanes) }
        }
        5..=8 => lanes[rng.below(lanes.size)].act(ledger, edit rng)
        else => restart(ledger, lanes, edit rng)
      }

      expect_saved(ledger, lanes)
    }

    for edit lane in lanes {
      lane.sync(ledger)
      expect lane.register.version == ledger.present
    }
  })
}

// ## Random histories with restores

data StampedLane {
  name: Text,
  register: Register = Register {},
  stamp: Text = "-",
  branch: Branch = :leeds,
}

// Every list that a register has committed, with its stamp.
type Stamps = List<(Register, Text)>

fn StampedLane.sync(edit self, ledger: Ledger, edit given: Stamps) {
  from = @register.version
  request = "SYNC {from} {@stamp}\n"
  if from > ledger.present {
    expect call(@branch.token, request) == "ERR ahead\n"
    return
  }

  published = ledger.published[@branch.name]
  is_right = @stamp != "-" and published.get(from) == @register.prices
  unstamped = "SYNC {if is_right { from } else { 0 }}\n"
  (reply, plain) = reply_beside(@branch.token, request, () => call(@branch.token, unstamped))
  (_, some(steps)) = plain.cut('\n') else panic("no reply")
  @stamp = stamp_in(reply)
  expect reply == "ROUTE {ledger.present} {steps.size} {@stamp}\n{steps}"

  @register.commit(steps, published)
  expect @register == Register { version: ledger.present, prices: published[ledger.present] }
  for (other, stamp) in given { expect (stamp == @stamp) == (other == @register) }

  given.push((@register, @stamp))
  expect call(@branch.token, "ACK {@name} {ledger.present}\n") == "OK\n"
}

// Head office resends any number of the lost sets. The rest of their numbers get used again.
fn resend_some(edit ledger: Ledger, lost: Ledger, edit rng: Rng) {
  while lost.accepted.get(ledger.accepted.size) is some(set) and rng.below(10) > 0 {
    sender = Sender.from_name(lost.senders[ledger.accepted.size]) else panic("not a sender")
    expect call(sender.token, set.request()) == ledger.answer(set, sender.name)
  }
}

test "a register with a stamp ends every route with the server's prices" (seed: u32) {
  set_time_limit(120s)
  with_server(() => {
    var rng = random.new(seed), ledger = Ledger {}, given = Stamps()
    var lanes = List.filled_by(4, i => StampedLane { name: "lane-{i}" })
    var backups: List<(Backup, Ledger)> = [(take_backup(), ledger)]
    send_stock(edit ledger, edit rng)
    for _ in 0..60 {
      match rng.below(20) {
        0..=6 => send_sets(edit ledger, edit rng)
        7..=14 => {
          // It may have been carried to another store.
          edit lane = lanes[rng.below(lanes.size)]
          if rng.below(4) == 0 { lane.branch = Branch.all[rng.below(Branch.all.size)] }
          lane.sync(ledger, edit given)
        }
        15 => wait(1s)
        16 | 17 => backups.push((take_backup(), ledger))
        else => {
          // It's usually the latest backup, but may be one of a history that was given up.
          (backup, saved) = backups[backups.size - 1 - rng.below(1 + rng.below(backups.size))]
          restore(backup)
          lost = replace(edit ledger, saved)
          resend_some(edit ledger, lost, edit rng)
          if ledger.accepted.is_empty() { send_stock(edit ledger, edit rng) }
        }
      }
    }

    for edit lane in lanes { lane.sync(ledger, edit given) }
  })
}
