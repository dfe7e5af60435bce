// Who a client is. Each token in the setting TOKENS belongs to a ROLE/NAME, as in agent/oslo.
import net
import server/auth_throttle
import server/config
import ./names { Name }
import ./rejection { Rejection }

pub type Role = engineer | agent | archive

// An agent's name is its site's.
pub data Caller { role: Role, name: Name }

fn parse_caller(owner: Str) -> Caller? {
  (role, name) = owner.cut('/')
  Caller { role: try Role.from_name(role), name: try Name.of(try name) }
}

pub fn read_tokens() -> config.Tokens {
  tokens = config.tokens_from_env("TOKENS")
  if tokens.names().any(owner => parse_caller(owner) is none) {
    fail config.invalid("TOKENS", "each owner has to be engineer/NAME, agent/SITE or archive/NAME")
  }

  tokens
}

// Checks a connection's first line.
pub fn sign_in(socket: net.Conn, line: Str, tokens: config.Tokens) -> Caller {
  ["HELLO", token] = line.words().list() else fail Rejection.unknown
  match auth_throttle.verify_token_text(socket, token, tokens) {
    :valid(owner) => parse_caller(owner) else panic("read_tokens checked every owner")
    :invalid => fail Rejection.denied
    :try_later => fail Rejection.later
  }
}
