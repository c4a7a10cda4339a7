// price-feed --listen HOST:PORT
//
// Brings each store register up to date with head office's prices. README.md has the protocol.
import cli
import net
import system
import tasks
import server/listener
import server/saved_state
import ./access
import ./chores
import ./feed { Feed }
import ./quota { Quota }
import ./registers { Registers }
import ./state { database }
import ./talk

// There's no way round the sign-in, or round the claims on who may do what.
claim never uses talk.answer except [talk.handle_connection]
claim never uses Feed.append except [talk.answer]
claim never uses Registers.acknowledge except [talk.answer]
claim never uses Registers.forget except [talk.answer]

// Or round the claim on when a set is confirmed.
claim never uses Feed.append except [talk.save_and_confirm]

data Options is cli.Cli {
  listen: net.Address,  // where head office and the registers connect
}

fn serve(address: net.Address, tokens: access.Tokens) {
  chores.prepare()
  quota = Quota(talk.options.effective_max_connections())
  has_listened = listener.serve(
    address.host,
    address.port,
    talk.options,
    port => Console.line("listening on {address.line_with_port(port)}"),
    connection => talk.handle_connection(edit connection, tokens, quota),
    talk.send_goodbye,
    background: chores.run_forever,
  )
  if not has_listened { tasks.quit(1) }
}

fn main() {
  system.private_file_modes()
  options = cli.read<Options>("price-feed")
  tokens = access.tokens_from_env()

  // A promotion is published in one change, and the largest is over the default limit.
  with saved_state.Store =
      database.open(saved_state.Options { max_change_bytes: system.no_limit }) {
    database.upkeep().run(() => serve(options.listen, tokens))
  }
}
