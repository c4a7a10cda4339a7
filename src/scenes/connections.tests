// Who gets a connection, and what ends one.
import tasks
import server/scenarios { close, wait, write_bytes }
import ./helpers {
  first_set, last_words, leeds_hello, leeds_token, office, office_token, refusal_of, send,
  with_server, york, york_token,
}

with scenarios

// ## Signing in

test "only head office can append" {
  with_server(() => {
    expect last_words("APPEND 1 0\n") == "ERR bad\n"
    expect last_words("HELLO guess\nAPPEND 1 0\n") == "ERR token\n"
    expect last_words("HELLO \nAPPEND 1 0\n") == "ERR token\n"
    expect refusal_of("APPEND 1 0\n", leeds_token) == "ERR forbidden\n"
    expect office("APPEND 2 0\n") == "ERR gap\n"
    expect office("APPEND 1 0\n") == "OK\n"
  })
}

// ## Malformed lines

test "a line that's too long ends the connection" {
  with_server(() => {
    expect last_words("HELLO {"x".repeat(600)}\n") == "ERR bad\n"
  })
}

test "a line may have 512 bytes before its line feed, and no more" {
  with_server(() => {
    expect office("{first_set}PRICES {"x".repeat(505)}\n") == "OK\nOK 0\n"
    expect refusal_of("PRICES {"x".repeat(506)}\n") == "ERR bad\n"
  })
}

test "an empty line ends the connection, and so does a request in small letters" {
  with_server(() => {
    expect refusal_of("\n") == "ERR bad\n"
    expect refusal_of("status\n") == "ERR bad\n"
  })
}

// ## A store's share of the connections

// Signs in on all of these at once, and leaves them open. Returns the replies.
fn sign_in_many(token: Str, name: Str, count: Size) -> List<Text> {
  tasks.map_index(count, i => send("{name}-{i}", "HELLO {token}\n"))
}

test "a store gets 1,000 connections, and the others can still sign in" {
  set_time_limit(120s)
  with_server(() => {
    expect office(first_set) == "OK\n"
    expect sign_in_many(leeds_token, "leeds", 1_000).all(reply => reply == "OK\n")
    expect last_words(leeds_hello) == "ERR busy\n"
    expect york("SYNC 1\n") == "ROUTE 1 0\n"
    expect office("STATUS\n") == "OK 1 1\n"
    expect send("leeds-0", "SYNC 1\n") == "ROUTE 1 0\n"

    close("leeds-1")
    expect send("leeds-2", "nonsense\n") == "ERR bad\n"
    expect sign_in_many(leeds_token, "more", 2) == ["OK\n", "OK\n"]
    expect last_words(leeds_hello) == "ERR busy\n"
  })
}

test "when all callers sign in at once, each store gets its own share and head office has no limit" {
  set_time_limit(120s)
  with_server(() => {
    tokens = [leeds_token, york_token, office_token]
    replies = tasks.map(tokens, token => sign_in_many(token, token, 1_010))
    expect replies.map(all => all.count(reply => reply == "OK\n")) == [1_000, 1_000, 1_010]
    expect replies.map(all => all.count(reply => reply == "ERR busy\n")) == [10, 10, 0]
  })
}

// What a store's connection sends last. The server ends those that don't hang up.
table Ending         | request: Str     | hangs_up: Bool {
  between_requests   | "SYNC 1\n"       | true
  inside_request     | "SYNC"           | true
  inside_route       | "SYNC 0\n"       | true
  inside_save        | "ACK lane-1 1\n" | true
  malformed          | "nonsense\n"     | false
  too_long           | too_long_line    | false
  forbidden          | "STATUS\n"       | false
  silent             | ""               | false
  unfinished_request | "SYNC"           | false
  unread_route       | "SYNC 0\n"       | false
}

const too_long_line = "x".repeat(600)

test "however a connection ends, just its place is free again" {
  set_time_limit(120s)
  with_server(() => {
    lines = List.filled_by(10_000, i => "{i.zero_pad(32)} 100\n").join("")
    expect office("APPEND 1 10000\n{lines}") == "OK\n"
    for ending in Ending.all {
      expect send(ending.name, leeds_hello) == "OK\n"
      _ = write_bytes(ending.name, ending.request, 0s)
      if ending.hangs_up { close(ending.name) }
    }

    wait(5m)
    expect sign_in_many(leeds_token, "leeds", 1_001).count(reply => reply == "OK\n") == 1_000
  })
}
