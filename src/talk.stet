// Handles one connection. A write gets its reply only once it's on disk, and a read sees only
// what's on disk.
import error
import net
import server/listener { Connection }
import server/rules
import ./prices { Change, ChangeSet }
import ./protocol { max_line_size }
import ./refusal { Refusal }
import ./state { database }

pub const options: listener.Options = listener.Options {
  files_per_connection: 0,
  request_read_timeout: 1m,
  shutdown_timeout: 4s,
}

// These end the connection, since the lines that follow might not be requests.
type Violation = | bad

pub fn handle_connection(edit connection: Connection) {
  loop {
    connection.mark_idle()
    answer_request(edit connection) catch e {
      match e {
        Refusal(reason) => connection.send("ERR {reason.name}\n")
        Violation(reason) => return connection.send("ERR {reason.name}\n")
        error.Error(failure) => {
          Log.line("can't save a change: {failure}")
          return connection.send("ERR down\n")
        }
        listener.EndReason(reason) => fail reason
      }
    }
  }
}

fn answer_request(edit connection: Connection) {
  request = protocol.parse_request(connection.read_line(max_line_size)) else fail Violation.bad
  match request {
    :append(number, count) => {
      set = ChangeSet { number, changes: read_changes(edit connection, count) }
      database.change(rules.no_caller(), (state, _) => state.feed.append(set))
      connection.send("OK\n")
    }
  }
}

fn read_changes(edit connection: Connection, count: Size) -> List<Change> {
  var changes = List<Change>()
  for _ in 0..count {
    changes.push(protocol.parse_change(connection.read_line(max_line_size)) else fail Violation.bad)
  }

  changes
}

pub fn send_goodbye(socket: net.Conn, reason: listener.EndReason) {
  match reason {
    :full => _ = Net.write(socket, "ERR busy\n")
    :too_long => _ = Net.write(socket, "ERR bad\n")
    :draining | :idle | :stopped(_) | :closed | :aborted => {}
  }
}
