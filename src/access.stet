// Who is calling. Each head office system has a token, and each store has one for its registers.
import net
import server/auth_throttle
import server/config
import ./registers

pub type Caller = office(name: Text) | store(name: Text)

pub type Tokens {
  office: config.Tokens,
  stores: config.Tokens,
  pub readonly store_names: Set<Text>,
}

pub fn tokens_from_env() -> Tokens {
  office = config.tokens_from_env("OFFICE_TOKENS")
  stores = config.tokens_from_env("STORE_TOKENS")
  if office.overlaps(stores) {
    fail config.exit_error(2, "a token is in both OFFICE_TOKENS and STORE_TOKENS")
  }

  // Head office has to be able to write a store's name as one word of a request.
  if stores.names().any(name => registers.Name.of(name) is none) {
    fail config.exit_error(2, "a store's name has to be 1 to 64 ASCII characters, with no spaces")
  }

  Tokens { office, stores, store_names: Set.of(stores.names()) }
}

pub fn Tokens.identify(self, socket: net.Conn, token: Str) -> auth_throttle.Outcome<Caller> {
  // A caller is only ever the one whose token it gave.
  claim if result is :valid(caller) {
    any auth_throttle.verify_token_text(_, given, list) returned outcome {
      given == token and outcome is :valid(owner) and match caller {
        :office(system) => identical(list, @office) and system == owner
        :store(store) => identical(list, @stores) and store == owner
      }
    }
  }

  // Stores come first, so that a store's many sign-ins don't count as wrong guesses by its address.
  if auth_throttle.verify_token_text(socket, token, @stores) is :valid(name) {
    return :valid(:store(name))
  }

  match auth_throttle.verify_token_text(socket, token, @office) {
    :valid(name) => :valid(:office(name))
    :invalid => :invalid
    :try_later => :try_later
  }
}
