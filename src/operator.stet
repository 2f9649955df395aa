// Tells operators from everyone else, by a token that they share.
import json
import settings
import sha256
import server/config

// A sender's address can be forged, so guesses can't be throttled, and the token has to be long.
const min_token_size = 16

pub type Token { hash: [u8; 32], size: Size }

// Only this module can make one, so a function that takes one is only for operators.
pub check Operator {}

pub fn read_token() -> Token {
  secret = settings.secret("OPERATOR_TOKEN") else fail config.exit_error(2, "set OPERATOR_TOKEN")
  if secret.expose().size < min_token_size {
    fail config.exit_error(2, "OPERATOR_TOKEN must have at least {min_token_size} bytes")
  }

  Token(secret.expose())
}

pub fn Token.new(text: Str) -> Token {
  claim every after: List<u8> { result.begins(text.bytes + after) }

  Token { hash: sha256.sha256(text), size: text.size }
}

pub spec fn Token.matches(self, given: Str) -> Bool { @hash == sha256.sha256_of(given.bytes) }

pub fn Token.verify(self, given: Str) -> Operator? {
  claim (result is not none) == @matches(given)

  if sha256.constant_time_eq(@hash, sha256.sha256(given)) { Operator {} } else { none }
}

pub spec fn Token.begins(self, bytes: [u8]) -> Bool {
  @size <= bytes.size and @hash == sha256.sha256_of(bytes[..@size])
}

// Whether these bytes begin with the whole token, as it is or as a sender may have encoded it.
// Part of the token doesn't count, or the answer would let it be guessed a part at a time.
pub fn Token.is_at_start_of(self, bytes: [u8]) -> Bool {
  claim if @begins(bytes) { result }

  @equals(bytes.first_items(@size)) or @equals(decode_start(bytes, @size))
}

fn Token.equals(self, bytes: [u8]) -> Bool { sha256.constant_time_eq(@hash, sha256.sha256(bytes)) }

// Returns up to `size` bytes, without JSON's escapes or the zeros that UTF-16 puts between ASCII.
fn decode_start(bytes: [u8], size: Size) -> List<u8> {
  var decoded = List<u8>(), rest = bytes
  while decoded.size < size {
    match rest {
      [] => break
      ['\\', ..] => {
        (text, after) = read_escape(rest) else break
        decoded.extend(text)
        rest = after
      }
      [byte, 0, ..] => {
        decoded.push(byte)
        rest = rest[2..]
      }
      [byte, ..] => {
        decoded.push(byte)
        rest = rest[1..]
      }
    }
  }

  decoded
}

// Returns what the first escape stands for, and the bytes after it.
fn read_escape(bytes: [u8]) -> (Text, [u8])? {
  size = match bytes {
    [_, 'u', 'd' | 'D', '8' | '9' | 'a' | 'b' | 'A' | 'B', ..] => `\ud83d\udca5`.size
    [_, 'u', ..] => `\u00e9`.size
    else => `\/`.size
  }

  quoted = concat([`"`, try bytes.slice(0, size), `"`])
  text = json.decode_strict<Text>(quoted) catch _ { return none }
  (text, bytes[size..])
}
