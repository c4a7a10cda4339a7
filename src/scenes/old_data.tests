// The data folders in test/before-*/ were saved by past releases, and have to go on opening.
import server/scenarios
import ../model { Register }
import ./helpers {
  catch_up, first_list, first_list_with, first_set, leeds, marketing, marketing_token, office,
  present_stamp, refusal_of, restore, with_server, york,
}

with scenarios

fn restore_folder(files: [(Str, [u8])]) {
  restore(Map.of(files, ((name, bytes)) => ("data/{name}", copy bytes)))
}

// ## From before stamps and promotion owners

// The last release with no stamps or owners saved `first_set`, then `milk 99`, and then `dip 0` as
// a LINKED set. Most of the padding has been cut off.
const before_stamps = embed "../../test/before-stamps/"

test "in data from before owners, an open promotion belongs to whoever sends its next set" {
  with_server(() => {
    restore_folder(before_stamps)
    expect office("STATUS\nAPPEND 3 1 LINKED\ndip 0\n") == "OK 3 2\nOK\n"
    expect marketing("APPEND 4 1 LINKED\nchips 250\n") == "OK\n"
    expect office("APPEND 5 0 LAST\n") == "ERR open\n"
    expect marketing("APPEND 5 0 LAST\n") == "OK\n"
    expect leeds("SYNC 2\n") == "ROUTE 5 30\nCHANGES 2 5 2\nchips 250\ndip 0\n"
  })
}

test "data from before stamps gets the stamps that its sets would get today" {
  with_server(() => {
    ending = "APPEND 3 1 LINKED\ndip 0\nAPPEND 4 1 LAST\nchips 250\n"
    expect office("{first_set}APPEND 2 1\nmilk 99\n") == "OK\nOK\n"
    second = present_stamp()
    expect office(ending) == "OK\nOK\n"
    fourth = present_stamp()

    restore_folder(before_stamps)
    expect scenarios.stored_rows("feed.checksums").size == 1
    expect leeds("SYNC 2 {second}\n") == "ROUTE 2 0 {second}\n"
    expect office(ending) == "OK\nOK\n"
    expect leeds("SYNC 2 {second}\n") == "ROUTE 4 30 {fourth}\nCHANGES 2 4 2\nchips 250\ndip 0\n"
  })
}

test "a promotion that was begun before there was an UNDO is undone whole" {
  with_server(() => {
    restore_folder(before_stamps)
    expect refusal_of("UNDO 4\n") == "ERR open\n"
    expect office("APPEND 4 1 LAST\nchips 250\nUNDO 5\n") == "OK\nOK\n"
    expect leeds("SYNC 4\n") == "ROUTE 5 32\nCHANGES 4 5 2\nchips 200\ndip 150\n"
  })
}

// ## From before store prices

// The last release with no store prices saved `first_set`, and gave a Leeds register this stamp.
const before_stores = embed "../../test/before-stores/"
const before_stores_stamp = "e7521ac2fbf82fbf40fc4d557e0b885aad748a95705962a7777fba00843868da"

test "data from before store prices opens, and its stamps stay right" {
  with_server(() => {
    restore_folder(before_stores)
    expect office("STATUS\n{first_set}") == "OK 1 1\nOK\n"
    expect leeds("SYNC 1 {before_stores_stamp}\n") == "ROUTE 1 0 {before_stores_stamp}\n"

    expect office("APPEND 2 1\nmilk 179 leeds\n") == "OK\n"
    expect leeds("SYNC 1 {before_stores_stamp}\n")
      == "ROUTE 2 23 {present_stamp()}\nCHANGES 1 2 1\nmilk 179\n"
  })
}

// ## From before UNDO

// The last release with no undo saved `first_set`, and then `milk 19`.
const before_undo = embed "../../test/before-undo/"

test "a set from before UNDO can't be undone, but the next one can" {
  with_server(() => {
    restore_folder(before_undo)
    expect refusal_of("UNDO 3\n") == "ERR missing\n"
    expect office("APPEND 2 1\nmilk 19\nAPPEND 3 1\ndip 15\nUNDO 4\n") == "OK\nOK\nOK\n"

    second = first_list_with([("milk", 19)])
    third = first_list_with([("milk", 19), ("dip", 15)])
    published = Map.of_pairs([(1, first_list), (2, second), (3, third), (4, second)])
    var blank = Register {}
    catch_up(edit blank, "blank", published)
    expect blank == Register { version: 4, prices: second }
  })
}

// ## From before sparse overlays

// The last release with a bit for each of the chain's lines saved `first_set`, then
// `milk 179 leeds` and `dip 150 york`, and then a promotion of chips 210, dip 160, milk 209 and
// `parkin 250 leeds`.
const before_sparse = embed "../../test/before-sparse/"
const leeds_stamp_2 = "565c87cc16299872a5dff1b1f4aa957fc8a164aedbfa389e4943c3c6c22d51b4"
const leeds_stamp_4 = "3bedf69c1e9137c99f71367d12764460b84bdca446541799c73491034a22878a"

test "data from before sparse overlays keeps its steps, its stamps and its undo" {
  with_server(() => {
    restore_folder(before_sparse)
    expect leeds("SYNC 2 {leeds_stamp_2}\n")
      == "ROUTE 4 43 {leeds_stamp_4}\nCHANGES 2 4 3\nchips 210\ndip 160\nparkin 250\n"
    expect york("SYNC 2\n") == "ROUTE 4 33\nCHANGES 2 4 2\nchips 210\nmilk 209\n"

    expect office("APPEND 4 1 LAST\nparkin 250 leeds\nUNDO 5\n") == "OK\nOK\n"
    expect leeds("SYNC 4 {leeds_stamp_4}\n")
      == "ROUTE 5 41 {present_stamp()}\nCHANGES 4 5 3\nchips 200\ndip 150\nparkin -\n"
    expect york("SYNC 4\n") == "ROUTE 5 33\nCHANGES 4 5 2\nchips 200\nmilk 199\n"
  })
}

// ## From before price tables

// The last release with the chain's prices as loose fields saved `first_set`, then Leeds's milk 179
// and parkin 250, and then `chips 250`, `milk 169 leeds` and `dip 0 york` as a LINKED set.
const before_price_tables = embed "../../test/before-price-tables/"

test "data from before price tables keeps the chain's and the stores' held-back prices" {
  with_server(() => {
    stamp = "ee8de60bb2765b9511c049f6b35012e2d9816f33dce426253de5a7e20188898d"
    restore_folder(before_price_tables)
    expect office("STATUS\nPRICES leeds\n") == "OK 3 2\nOK 2\nmilk 179 199\nparkin 250 -\n"
    expect office("APPEND 3 3 LINKED\nchips 250\nmilk 169 leeds\ndip 0 york\n") == "OK\n"
    expect refusal_of("APPEND 4 0 LAST\n", marketing_token) == "ERR open\n"

    expect office("APPEND 4 0 LAST\n") == "OK\n"
    expect leeds("SYNC 2 {stamp}\n")
      == "ROUTE 4 33 {present_stamp()}\nCHANGES 2 4 2\nchips 250\nmilk 169\n"
    expect office("UNDO 5\n") == "OK\n"
    expect york("SYNC 4\n") == "ROUTE 5 32\nCHANGES 4 5 2\nchips 200\ndip 150\n"
  })
}
