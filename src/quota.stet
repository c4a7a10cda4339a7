// Limits each store's share of the connections, so that there's always room for other callers.
import net
import tasks
import server/listener { Connection }
import server/slots

const max_connections_per_store = 1_000
const close_wait = 2s

pub data Quota { signed_in: slots.Limit, closing: slots.Limit }

// `capacity` is the number of connections that the server can take.
pub fn Quota.new(capacity: Size) -> Quota {
  claim result.signed_in.max_per_key == min(1_000, capacity / 2)

  // One store leaves a quarter free, even with as many closing under no name as under its own.
  claim 4 * (result.signed_in.max_per_key + 2 * result.closing.max_per_key) <= 3 * capacity

  share = min(max_connections_per_store, capacity / 2)
  Quota {
    signed_in: slots.Limit { name: "signed in", max_per_key: share },
    closing: slots.Limit { name: "closing", max_per_key: share / 4 },
  }
}

// A client may lose its last reply if the socket is closed while it's still sending. The listener
// would wait for any number of those, and each holds a place, so this waits for only a few of each
// store's. Callers that never signed in count as one store.
pub fn Quota.hang_up(self, edit connection: Connection, store: Str?) {
  connection.flush()
  socket = connection.socket
  Net.shutdown(socket)
  _ = slots.try_run(
    @closing,
    store else "",
    () => tasks.limit_waits(close_wait, () => discard_input(socket)),
  )
  Net.close(socket)
}

fn discard_input(socket: net.Conn) {
  var input = List<u8>()
  while Net.read(socket, edit input, 16 << 10) is :ok(_) { input.clear() }
}
