// Tells the electrician from the tower.
import net
import settings
import server/auth_throttle
import server/config

// Only the right token gives one of these. It takes one to report a repair, to change a tag or a
// limit, and to inspect a row.
pub check Electrician {}

// If the variable isn't set, nobody can sign in.
pub fn read_tokens() -> config.Tokens {
  if not settings.has("ELECTRICIAN_TOKENS") { return config.empty_tokens() }
  config.tokens_from_env("ELECTRICIAN_TOKENS")
}

pub fn verify(socket: net.Conn, token: Str, tokens: config.Tokens) -> Electrician? {
  claim if result is not none {
    auth_throttle.verify_token_text(_, token, tokens) returned :valid(_)
  }

  match auth_throttle.verify_token_text(socket, token, tokens) {
    :valid(_) => Electrician {}
    :invalid | :try_later => none
  }
}
