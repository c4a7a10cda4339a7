// Head office's sets and promotions: which are accepted, and what survives a failure.
import tasks
import server/scenarios { power_loss, start }
import ../model { Register }
import ./helpers {
  call, catch_up, first_list, first_list_with, first_set, leeds, marketing, marketing_token, office,
  office_token, refusal_of, with_server,
}

with scenarios

// ## Appending

test "a confirmed change set survives a power failure" {
  with_server(() => {
    expect office("APPEND 1 1\nmilk 199\n") == "OK\n"
    power_loss()
    start([])
    expect leeds("SYNC 0\n") == "ROUTE 1 22\nSNAPSHOT 1 1\nmilk 199\n"
    expect office("APPEND 1 0\n") == "ERR conflict\n"
    expect office("APPEND 3 0\n") == "ERR gap\n"
    expect office("APPEND 2 0\n") == "OK\n"
  })
}

test "a set that's malformed or cut off isn't saved" {
  with_server(() => {
    expect refusal_of("APPEND 1 2\nmilk 199\neggs free\nAPPEND 1 0\n") == "ERR bad\n"
    expect office("APPEND 1 2\nmilk 199\neggs 3") == ""
    expect office("APPEND 2 0\n") == "ERR gap\n"
  })
}

test "tabs, carriage returns and leading zeros don't make a set a different one" {
  with_server(() => {
    expect office("{first_set}APPEND 2 1\r\nmilk\t0189\r\n") == "OK\nOK\n"
    expect leeds("SYNC 1\n") == "ROUTE 2 23\nCHANGES 1 2 1\nmilk 189\n"
    expect office("APPEND 2 1\nmilk 189\nSTATUS\n") == "OK\nOK 2 2\n"
  })
}

test "the end of a promotion isn't published when its start was refused" {
  with_server(() => {
    expect office("APPEND 1 1\nchips 200\nAPPEND 2 1\nmilk 189\n") == "OK\nOK\n"
    reply = office("APPEND 2 1 LINKED\nchips 250\nAPPEND 3 1 LAST\ndip 0\n")
    expect leeds("SYNC 2\n") == "ROUTE 2 0\n"
    expect reply == "ERR conflict\n"

    expect office("STATUS\nAPPEND 3 1 LINKED\nchips 250\nAPPEND 4 1 LAST\ndip 0\n")
      == "OK 2 2\nOK\nOK\n"
    expect leeds("SYNC 2\n") == "ROUTE 4 30\nCHANGES 2 4 2\nchips 250\ndip 0\n"
  })
}

test "a LAST set needs an open promotion, unless it's a repeat" {
  with_server(() => {
    expect office(first_set) == "OK\n"
    expect refusal_of("APPEND 2 0 LAST\n") == "ERR missing\n"
    expect refusal_of("APPEND 3 0 LAST\n") == "ERR gap\n"
    expect office("APPEND 2 1 LINKED\nchips 250\n") == "OK\n"

    ending = "APPEND 3 1 LAST\ndip 0\n"
    expect refusal_of(ending, marketing_token) == "ERR open\n"
    expect office(ending) == "OK\n"
    power_loss()
    start([])
    expect office(ending) == "OK\n"
    expect leeds("SYNC 1\n") == "ROUTE 3 30\nCHANGES 1 3 2\nchips 250\ndip 0\n"
    expect refusal_of("APPEND 4 0 LAST\n") == "ERR missing\n"
  })
}

test "the sets behind a refused one don't publish a promotion that was left open" {
  with_server(() => {
    expect office("APPEND 1 1\nchips 200\nAPPEND 2 1 LINKED\ndip 0\n") == "OK\nOK\n"
    reply = office("APPEND 2 1\nmilk 189\nAPPEND 3 1 LINKED\ntea 90\nAPPEND 4 1 LAST\ncake 50\n")
    expect leeds("SYNC 1\n") == "ROUTE 1 0\n"
    expect reply == "ERR conflict\n"
  })
}

test "when different sets with one number arrive at once, only one is accepted" {
  with_server(() => {
    replies = simulate(only: [], () => {
      tasks.map_index(3, i => call(office_token, "APPEND 1 1\nmilk {i}\n", "office-{i}"))
    })

    expect replies.sorted() == ["ERR conflict\n", "ERR conflict\n", "OK\n"]
  })
}

test "whatever fails, a set is saved whole or not at all, and it's safe to send again" {
  with_server(() => {
    request = "APPEND 1 2\nchips 250\ndip 0\n"
    whole = "ROUTE 1 29\nSNAPSHOT 1 2\nchips 250\ndip 0\n"
    reply = simulate(() => office(request))

    route = leeds("SYNC 0\n")
    expect route == whole or (route == "ROUTE 0 0\n" and reply != "OK\n")
    expect office(request) == "OK\n"
    expect leeds("SYNC 0\n") == whole
  })
}

// ## Several senders

test "another system can't add to a promotion or publish it, even after a restart" {
  with_server(() => {
    expect office("{first_set}APPEND 2 1 LINKED\ndip 0\n") == "OK\nOK\n"
    for mark in [" LAST", " LINKED", ""] {
      expect refusal_of("APPEND 3 1{mark}\nmilk 189\n", marketing_token) == "ERR open\n"
    }

    expect office("STATUS\n") == "OK 2 1\n"
    expect leeds("SYNC 1\n") == "ROUTE 1 0\n"

    power_loss()
    start([])
    expect marketing("APPEND 3 1 LAST\nmilk 189\n") == "ERR open\n"
    expect office("APPEND 3 1 LAST\nchips 250\n") == "OK\n"
    expect leeds("SYNC 1\n") == "ROUTE 3 30\nCHANGES 1 3 2\nchips 250\ndip 0\n"
    expect marketing("APPEND 4 1 LINKED\nmilk 189\n") == "OK\n"
    expect office("APPEND 5 0 LAST\n") == "ERR open\n"
  })
}

test "a promotion belongs to a name, and not to its token" {
  with_server(() => {
    expect office("APPEND 1 0 LINKED\n") == "OK\n"
    scenarios.send_sigterm()
    start(["OFFICE_TOKENS=marketing:{office_token},pricing:new-{office_token}"])
    expect call(office_token, "APPEND 2 0 LAST\n") == "ERR open\n"
    expect call("new-{office_token}", "APPEND 2 0 LAST\n") == "OK\n"
  })
}

test "a repeat doesn't take over a promotion, and a register that claims its middle starts over" {
  with_server(() => {
    (opening, ending) = ("APPEND 2 1 LINKED\nchips 250\n", "APPEND 3 1 LAST\ndip 0\n")
    expect office(first_set) == "OK\n"
    expect marketing(opening) == "OK\n"
    expect office(opening) == "OK\n"
    expect refusal_of(ending) == "ERR open\n"
    expect leeds("ACK lane-1 2\n") == "ERR ahead\n"
    expect marketing(ending) == "OK\n"
    expect leeds("ACK lane-1 2\n") == "OK\n"
    expect leeds("SYNC 2\n").lines()[1].starts_with("SNAPSHOT ")

    third = first_list_with([("chips", 250), ("dip", 0)])
    var lane = Register { version: 2, prices: first_list_with([("milk", 1), ("tea", 2)]) }
    catch_up(edit lane, "lane-1", Map.of_pairs([(1, first_list), (3, third)]))
    expect lane == Register { version: 3, prices: third }
  })
}

test "when two systems race to finish a promotion, the one that began it wins" {
  with_server(() => {
    expect marketing("APPEND 1 0 LINKED\n") == "OK\n"
    (intruder, owner) = simulate(
      only: [],
      () => tasks.all(
        () => call(office_token, "APPEND 2 1 LAST\nchips 250\n", "pricing"),
        () => call(marketing_token, "APPEND 2 1 LAST\nmilk 189\n", "marketing"),
      ),
    )

    expect owner == "OK\n" and intruder is "ERR open\n" | "ERR conflict\n"
    expect leeds("SYNC 0\n") == "ROUTE 2 22\nSNAPSHOT 2 1\nmilk 189\n"
  })
}
