// Tells operators from everyone else, by a token that they share.
import settings
import sha256
import server/config

// A sender's address can be forged, so guesses can't be throttled, and the token has to be long.
const min_token_size = 16

pub type Token { hash: [u8; 32] }

// Only this module can make one, so a function that takes one is only for operators.
pub check Operator {}

pub fn read_token() -> Token {
  secret = settings.secret("OPERATOR_TOKEN") else fail config.exit_error(2, "set OPERATOR_TOKEN")
  if secret.expose().size < min_token_size {
    fail config.exit_error(2, "OPERATOR_TOKEN must have at least {min_token_size} bytes")
  }

  Token { hash: sha256.sha256(secret.expose()) }
}

pub spec fn Token.matches(self, given: Str) -> Bool { @hash == sha256.sha256_of(given.bytes) }

pub fn Token.verify(self, given: Str) -> Operator? {
  claim (result is not none) == @matches(given)

  if sha256.constant_time_eq(@hash, sha256.sha256(given)) { Operator {} } else { none }
}
