// A register's requests, without stamps.
import server/scenarios { power_loss, start }
import ./helpers {
  first_set, leeds, leeds_hello, office, refusal_of, send, with_server, york, york_token,
}

with scenarios

// ## Catching up

test "a register is sent the steps from its version to the present" {
  with_server(() => {
    expect leeds("SYNC 0\n") == "ROUTE 0 0\n"
    expect office("APPEND 1 1\nmilk 199\nAPPEND 2 1\nmilk -\n") == "OK\nOK\n"
    expect leeds("SYNC 0\n") == "ROUTE 2 43\nSNAPSHOT 1 1\nmilk 199\nCHANGES 1 2 1\nmilk -\n"
    expect leeds("SYNC 1\n") == "ROUTE 2 21\nCHANGES 1 2 1\nmilk -\n"
    expect leeds("SYNC 3\nSYNC 2\n") == "ERR ahead\nROUTE 2 0\n"
  })
}

test "a promotion that's half sent stays hidden through a power failure" {
  with_server(() => {
    expect office("APPEND 1 1 LINKED\nchips 250\n") == "OK\n"
    power_loss()
    start([])
    expect leeds("SYNC 0\n") == "ROUTE 0 0\n"
    expect office("APPEND 2 1\nmilk 1\n") == "ERR open\n"
    expect office("STATUS\n") == "OK 1 0\n"
    expect office("APPEND 2 1 LAST\ndip 0\nSTATUS\n") == "OK\nOK 2 2\n"
    expect leeds("SYNC 0\n") == "ROUTE 2 29\nSNAPSHOT 2 2\nchips 250\ndip 0\n"
  })
}

// ## Acknowledging

test "each store's acknowledgements are its own, and are saved" {
  with_server(() => {
    expect office("APPEND 1 0\nAPPEND 2 0\n") == "OK\nOK\n"
    expect leeds("ACK lane-1 2\nACK lane-2 2\nACK lane-2 0\n") == "OK\nOK\nOK\n"
    expect york("ACK lane-1 1\nACK lane-1 3\n") == "OK\nERR ahead\n"
    power_loss()
    start([])
    expect office("REGISTERS leeds\n") == "OK 2\nlane-1 2\nlane-2 0\n"
    expect office("REGISTERS york\n") == "OK 1\nlane-1 1\n"
  })
}

test "a store with 1,000 registers is refused only a new one, until one is forgotten" {
  set_time_limit(120s)
  with_server(() => {
    expect office(first_set) == "OK\n"
    expect send("leeds", leeds_hello) == "OK\n"
    for i in 0..1_000 { expect send("leeds", "ACK lane-{i} 1\n") == "OK\n" }

    expect send("leeds", "ACK spare 1\n") == "ERR full\n"
    expect send("leeds", "SYNC 1\nACK lane-0 0\n") == "ROUTE 1 0\nOK\n"
    expect office("FORGET leeds lane-0\nREGISTERS nowhere\n") == "OK\nOK 0\n"
    expect send("leeds", "ACK spare 1\n") == "OK\n"
  })
}

test "a register's name may have 64 characters, and no more" {
  with_server(() => {
    expect office(first_set) == "OK\n"
    expect york("ACK {"x".repeat(64)} 1\n") == "OK\n"
    expect refusal_of("ACK {"x".repeat(65)} 1\n", york_token) == "ERR bad\n"
  })
}

test "only head office can list or forget registers, and it can't speak for one" {
  with_server(() => {
    expect leeds("ACK lane-1 0\n") == "OK\n"
    for request in ["FORGET leeds lane-1", "REGISTERS leeds", "PIECES", "STATUS"] {
      expect refusal_of("{request}\n", york_token) == "ERR forbidden\n"
    }

    expect office("ACK lane-1 0\n") == "ERR forbidden\n"
    expect office("FORGET leeds lane-1\nFORGET leeds lane-1\n") == "OK\nERR missing\n"
  })
}
