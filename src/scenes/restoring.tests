// Stamps, and what they and an open promotion do when a backup is restored.
import tasks
import server/scenarios { power_loss, start, wait }
import ../model { Register }
import ./helpers {
  call, catch_up, first_list, first_list_with, first_set, leeds, leeds_token, marketing,
  marketing_token, office, present_stamp, refusal_of, reprice_milk, restore, stock_shelves,
  take_backup, with_server,
}

with scenarios

// Takes a register to version 2, and then restores version 1. Returns the two versions' stamps.
fn lose_second_set() -> (Text, Text) {
  expect office(first_set) == "OK\n"
  first = present_stamp()
  snapshot = "ROUTE 1 40 {first}\nSNAPSHOT 1 3\nchips 200\ndip 150\nmilk 199\n"
  expect leeds("SYNC 0 -\nSYNC 1 -\nSYNC 1 {first}\n") == "{snapshot}{snapshot}ROUTE 1 0 {first}\n"
  wait(2s)  // The chores take their first snapshot.
  backup = take_backup()

  expect office("APPEND 2 1\nmilk 99\n") == "OK\n"
  second = present_stamp()
  expect leeds("SYNC 1 {first}\n") == "ROUTE 2 22 {second}\nCHANGES 1 2 1\nmilk 99\n"
  power_loss()
  start([])
  expect leeds("SYNC 2 {second}\n") == "ROUTE 2 0 {second}\n"

  restore(backup)
  expect leeds("SYNC 2 {second}\nSYNC 2 -\n") == "ERR ahead\nERR ahead\n"
  (first, second)
}

test "a register that took a lost set starts over, if another set has taken its number" {
  with_server(() => {
    (first, lost) = lose_second_set()
    expect office("APPEND 2 1\nchips 210\n") == "OK\n"
    wait(2s)
    stamp = present_stamp()
    expect stamp != lost

    steps = "SNAPSHOT 1 3\nchips 200\ndip 150\nmilk 199\nCHANGES 1 2 1\nchips 210\n"
    expect leeds("SYNC 0\n") == "ROUTE 2 64\n{steps}"
    expect leeds("SYNC 2 {lost}\n") == "ROUTE 2 64 {stamp}\n{steps}"
    expect leeds("SYNC 1 {first}\n") == "ROUTE 2 24 {stamp}\nCHANGES 1 2 1\nchips 210\n"
    expect leeds("SYNC 2\n") == "ROUTE 2 0\n"
  })
}

test "a lost set that's resent unchanged gets its old stamp" {
  with_server(() => {
    (_, lost) = lose_second_set()
    expect office("APPEND 2 1\nmilk 99\n") == "OK\n"
    expect leeds("SYNC 2 {lost}\n") == "ROUTE 2 0 {lost}\n"
  })
}

test "the end of a promotion isn't published when a restore has lost its start" {
  with_server(() => {
    expect office(first_set) == "OK\n"
    backup = take_backup()
    expect office("APPEND 2 1 LINKED\nchips 250\n") == "OK\n"
    restore(backup)
    expect marketing("APPEND 2 1\nmilk 189\n") == "OK\n"
    expect refusal_of("APPEND 3 1 LAST\ndip 0\n") == "ERR missing\n"
    expect office("STATUS\n") == "OK 2 2\n"

    second = first_list_with([("milk", 189)])
    var blank = Register {}
    catch_up(edit blank, "blank", Map.of_pairs([(1, first_list), (2, second)]))
    expect blank == Register { version: 2, prices: second }
  })
}

test "a backup keeps an open promotion for its owner, whose resent sets get their old stamp" {
  with_server(() => {
    rest = "APPEND 3 1 LINKED\ndip 0\nAPPEND 4 1 LAST\nmilk 189\n"
    expect office("{first_set}APPEND 2 1 LINKED\nchips 250\n") == "OK\nOK\n"
    backup = take_backup()
    expect office(rest) == "OK\nOK\n"
    stamp = present_stamp()

    restore(backup)
    expect office("STATUS\n") == "OK 2 1\n"
    expect leeds("SYNC 4 {stamp}\n") == "ERR ahead\n"
    expect refusal_of("APPEND 3 1 LINKED\ndip 0\n", marketing_token) == "ERR open\n"
    expect office(rest) == "OK\nOK\n"
    expect leeds("SYNC 4 {stamp}\n") == "ROUTE 4 0 {stamp}\n"
  })
}

test "a route and its stamp agree, even while head office is appending" {
  set_time_limit(120s)
  with_server(() => {
    stock_shelves()
    first = present_stamp()
    (replies, _) = simulate(
      only: [],
      () => tasks.all(
        () => tasks.map_index(3, i => call(leeds_token, "SYNC 1 {first}\n", "lane-{i}")),
        () => reprice_milk(2, 2),
      ),
    )

    caught_up = "ROUTE 2 21 {present_stamp()}\nCHANGES 1 2 1\nmilk 2\n"
    expect replies.all(reply => reply == "ROUTE 1 0 {first}\n" or reply == caught_up)
  })
}
