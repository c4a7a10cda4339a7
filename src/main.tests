// These tests run the real main on a simulated network, disk and clock.
import tasks
import server/scenarios { close, power_loss, start, write_bytes }

with scenarios

fn with_server(scene: fn()) {
  scenarios.run(main, settings: ["--listen", "127.0.0.1:8090"], scene)
}

// Sends text on the named connection, which stays open, and returns what arrives within a second.
fn send(connection: Str, text: Str) -> Text {
  write_bytes(connection, text, 1s).bytes().utf8_lossy()
}

// ## Appending

test "a confirmed change set survives a power failure" {
  with_server(() => {
    expect send("office", "APPEND 1 1\nmilk 199\n") == "OK\n"
    power_loss()
    start([])
    expect send("again", "APPEND 1 0\nAPPEND 3 0\nAPPEND 2 0\n") == "ERR conflict\nERR gap\nOK\n"
  })
}

test "a set that's malformed or cut off isn't saved" {
  with_server(() => {
    reply = write_bytes("malformed", "APPEND 1 2\nmilk 199\neggs free\nAPPEND 1 0\n", 1s)
    expect reply.bytes() == "ERR bad\n" and reply.is_closed()

    expect send("cut", "APPEND 1 2\nmilk 199\neggs 3") == ""
    close("cut")
    expect send("office", "APPEND 2 0\n") == "ERR gap\n"
  })
}

test "when different sets with one number arrive at once, only one is accepted" {
  with_server(() => {
    replies = simulate(only: [], () => {
      tasks.map_index(3, i => send("office-{i}", "APPEND 1 1\nmilk {i}\n"))
    })

    expect replies.sorted() == ["ERR conflict\n", "ERR conflict\n", "OK\n"]
  })
}
