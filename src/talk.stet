// Handles one connection. A write gets its reply only once it's on disk, and a read sees only
// what's on disk.
import error
import net
import server/listener { Connection }
import server/rules
import server/saved_state
import server/slots
import ./access
import ./feed { Feed }
import ./price_book { OwnPrice }
import ./prices { Change, ChangeSet, Store, Version }
import ./protocol { max_line_size }
import ./quota { Quota }
import ./refusal { Refusal }
import ./registers { Registers }
import ./stamps { Stamp }
import ./state { database }
import ./steps { Step }
import ./wire

pub const options: listener.Options = listener.Options {
  files_per_connection: 0,
  memory_per_connection: 128 << 10,
  request_read_timeout: 1m,
  shutdown_timeout: 4s,
}

// These end the connection, since the lines that follow might not be requests.
type Dismissal =
  | bad        // A line is malformed or too long.
  | token      // The token is wrong.
  | busy       // This address has made too many wrong guesses.
  | forbidden  // The request is for the other kind of caller.

pub fn handle_connection(edit connection: Connection, tokens: access.Tokens, quota: Quota) {
  claim before answer(_, speaker, _, _) {
    last access.Tokens.identify returned :valid(known) and known == speaker
  }

  // A set may depend on those sent before it, so none is saved once one of them has failed.
  claim before save_and_confirm(_, _, _, _) {
    read_changes never failed _ and save_and_confirm never failed _
  }

  caller = sign_in(edit connection, tokens) catch Dismissal(reason) {
    connection.send("ERR {reason.name}\n")
    quota.hang_up(edit connection, none)
    return
  }

  stores = tokens.store_names
  match caller {
    :office(_) => converse(edit connection, caller, stores)
    :store(name) => {
      if slots.try_run(quota.signed_in, name, () => converse(edit connection, caller, stores))
          is none {
        connection.send("ERR busy\n")
      }

      quota.hang_up(edit connection, name)
    }
  }
}

fn converse(edit connection: Connection, caller: access.Caller, stores: Set<Store>) {
  answer_all(edit connection, caller, stores) catch e {
    match e {
      Dismissal(reason) => connection.send("ERR {reason.name}\n")
      error.Error(failure) => {
        Log.line("can't save a change: {failure}")
        connection.send("ERR down\n")
      }
      listener.EndReason(reason) => fail reason
    }
  }

  // This can wait for a client that isn't reading, so it has to count toward a store's quota.
  connection.flush()
}

fn answer_all(edit connection: Connection, caller: access.Caller, stores: Set<Store>) {
  connection.send("OK\n")
  loop {
    connection.mark_idle()
    request = protocol.parse_request(read_line(edit connection)) else fail Dismissal.bad
    answer(edit connection, caller, request, stores) catch Refusal(reason) {
      connection.send("ERR {reason.name}\n")

      // The rest of this set's promotion may already be on its way.
      if request is :office(:append(_, _, _) | :undo(_)) { return }
    }
  }
}

fn sign_in(edit connection: Connection, tokens: access.Tokens) -> access.Caller {
  connection.mark_idle()
  line = read_line(edit connection)
  token = protocol.parse_hello(line) else fail Dismissal.bad
  match tokens.identify(connection.socket, token) {
    :valid(caller) => caller
    :invalid => fail Dismissal.token
    :try_later => fail Dismissal.busy
  }
}

fn answer(
  edit connection: Connection,
  caller: access.Caller,
  request: protocol.Request,
  stores: Set<Store>,
) {
  // Only head office changes prices or forgets registers, and a store speaks only for its own.
  claim if caller is not :office(_) { Feed.append never called and Registers.forget never called }
  claim before Registers.acknowledge(_, id, _, _) { caller is :store(store) and id.0 == store }

  // One head office system can't append in another's name.
  claim before Feed.append(_, _, sender, _, _) { caller is :office(system) and sender == system }

  // A route is only ever worked out for the store that's calling.
  claim before Feed.route_from(_, routed, _) { caller is :store(store) and routed == store }

  match (caller, request) {
    (:office(name), :office(asked)) => answer_office(edit connection, name, asked, stores)
    (:store(name), :store(asked)) => answer_store(edit connection, name, asked)
    (:office(_), :store(_)) | (:store(_), :office(_)) => fail Dismissal.forbidden
  }
}

fn answer_store(edit connection: Connection, store: Str, request: protocol.StoreRequest) {
  match request {
    :sync(version, none) => {
      route = database.state().feed.route_from(store, version)
      _ = send_route(edit connection, version, route, none)
    }
    :sync(version, some(given)) => {
      (route, stamp) = stamped_route(store, version, given)
      _ = send_route(edit connection, version, route, stamp)
    }
    :acknowledge(register, version) => {
      database.change(rules.no_caller(), (state, _) => {
        state.registers.acknowledge((store, register), version, state.feed.present)
      })

      connection.send("OK\n")
    }
  }
}

// Both come from one state, so the stamp is that of the list that the route ends with.
fn stamped_route(store: Str, start: Version, given: Stamp) -> (List<Step>, Stamp) {
  state = database.state()
  (state.feed.route_from_stamp(store, start, given), state.feed.stamp(store))
}

// The route holds its steps, so it stays whole whatever happens to the feed while it's being sent.
// Returns all that it sent.
fn send_route(
  edit connection: Connection,
  start: Version,
  route: [Step],
  stamp: Stamp?,
) -> Transcript {
  spec text = wire.text_of_steps(route)
  claim if succeeds and wire.are_measured(route) {
    result == wire.announcement_of(route.last()?.leg.to else start, text.size, stamp) + text
  } by {
    wire.cost_is_size(route)
  }

  claim never uses network.io except [send_and_record]

  var sent: Transcript = proof_only([])
  end = route.last()?.leg.to else start
  size = route.sum(step => step.leg.bytes)
  line = if stamp is some(word) { "ROUTE {end} {size} {word}\n" } else { "ROUTE {end} {size}\n" }
  send_and_record(edit connection, line, edit sent)
  spec announcement = sent
  for done, step in route {
    invariant sent == announcement + wire.text_of_steps(route[..done])

    send_step(edit connection, step, edit sent)
  }

  sent
}

fn send_step(edit connection: Connection, step: Step, edit sent: Transcript) {
  claim if succeeds { sent == old sent + wire.text_of(step) }

  var chunks = wire.Chunks(step)
  while chunks.next() is some(chunk) {
    invariant identical(chunks.step, step) and sent == old sent + chunks.given()

    send_and_record(edit connection, chunk, edit sent)
  }
}

// The bytes that have been sent. Only claims can read it, and it's never built.
type Transcript = ProofOnly<List<u8>>

fn send_and_record(edit connection: Connection, text: [u8], edit sent: Transcript) {
  claim before Connection.send(_, bytes) { bytes == text }
  claim Connection.send.calls.size == 1
  claim if succeeds { Connection.send returned _ and sent == old sent + text }

  connection.send(text)
  sent = proof_only(sent + text)
}

fn answer_office(
  edit connection: Connection,
  sender: Str,
  request: protocol.OfficeRequest,
  stores: Set<Store>,
) {
  match request {
    :append(number, count, kind) => {
      set = ChangeSet { number, changes: read_changes(edit connection, count), kind }
      save_and_confirm(edit connection, set, sender, stores)
    }
    :undo(number) => save_and_confirm(edit connection, ChangeSet.undo(number), sender, stores)
    :status => {
      state = database.state()
      connection.send("OK {state.feed.latest} {state.feed.present}\n")
    }
    :pieces(store) => {
      legs = database.state().feed.legs(store)
      send_listing(edit connection, legs.map(leg => "{leg.from} {leg.to} {leg.bytes}\n"))
    }
    :prices(store) => {
      rows = database.state().feed.book.own_prices(store)
      send_listing(edit connection, rows.map(row => own_price_line(row)))
    }
    :registers(store) => {
      rows = database.state().registers.acknowledged.all().under(store).to_list()
      send_listing(edit connection, rows.map(((id, version)) => "{id.1} {version}\n"))
    }
    :forget(id) => {
      database.change(rules.no_caller(), (state, _) => state.registers.forget(id))
      connection.send("OK\n")
    }
  }
}

fn save_and_confirm(edit connection: Connection, set: ChangeSet, sender: Str, stores: Set<Store>) {
  // Head office hears nothing until the feed has accepted this set, and the store has saved it.
  claim before Connection.send(_, _) {
    Feed.append(_, set, _, _, _) returned _ and saved_state.Database.change returned _
  }

  claim if succeeds {
    saved_state.Database.change returned _ and Feed.append(_, set, _, _, _) returned _
  }

  database.change(rules.no_caller(), (state, _) => state.feed.append(set, sender, stores))
  connection.send("OK\n")
}

fn own_price_line(row: OwnPrice) -> Text {
  chain = if row.chain is some(cents) { "{cents}" } else { "-" }
  "{row.item} {row.own} {chain}\n"
}

fn send_listing(edit connection: Connection, lines: [Text]) {
  connection.send("OK {lines.size}\n{lines.join("")}")
}

fn read_changes(edit connection: Connection, count: Size) -> List<Change> {
  var changes = List<Change>()
  for _ in 0..count {
    changes.push(protocol.parse_change(read_line(edit connection)) else fail Dismissal.bad)
  }

  changes
}

fn read_line(edit connection: Connection) -> List<u8> {
  connection.read_line(max_line_size) catch :too_long { fail Dismissal.bad }
}

pub fn send_goodbye(socket: net.Conn, reason: listener.EndReason) {
  match reason {
    :full => _ = Net.write(socket, "ERR busy\n")
    :too_long | :draining | :idle | :stopped(_) | :closed | :aborted => {}
  }
}
