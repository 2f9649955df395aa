// What requests and replies look like. Each is one JSON object in one datagram.
import format
import json { Json }
import ./pattern { Pattern }
import ./pins
import ./state { Forgettable }

pub const max_datagram_size = 65_507  // The most that UDP carries over IPv4.

// JSON may take six bytes for each byte of a message, and the reply still has to fit in a datagram.
pub const max_message_size = 8_192
pub const max_frames = 100
pub const max_id_size = 128
const max_detail_size = 200

// A client's own label for a request, which comes back in the reply.
pub type Id = Text where it.size <= max_id_size
pub type Message = Text where it.size <= max_message_size
pub type Frames = List<Text> where it.size <= max_frames

pub data Report { id: Id?, message: Message, frames: Frames = [] }
pub data Pinning { id: Id?, token: Text, word: pins.Word }
pub data Teaching { id: Id?, token: Text, template: Pattern }
pub data Forgetting { id: Id?, token: Text, template: Forgettable }
pub data Listing { id: Id?, token: Text, after: Text? }

pub type Request =
  | report(Report)
  | pin(Pinning)
  | teach(Teaching)
  | forget(Forgetting)
  | templates(Listing)

pub Request is Json { tag = :member("op") }

// The token of any request but a report.
pub spec fn Request.token(self) -> Text? {
  match self {
    :report(_) => none
    :pin(asked) => asked.token
    :teach(asked) => asked.token
    :forget(asked) => asked.token
    :templates(asked) => asked.token
  }
}

pub data Pinned { pinned: pins.Word }
pub Pinned is Json

pub data Taught { taught: Pattern }
pub Taught is Json

pub data Forgotten { forgotten: Text }
pub Forgotten is Json

pub data Templates { templates: List<Text> }
pub Templates is Json

pub type Problem = bad_request | forbidden | crowded | unavailable
pub data Refusal { error: Problem, detail: Text }
pub Refusal is Json

data Reply<T> { id: Id?, body: format.Flat<T> }
Reply<T: Json> is Json

// What can be read even from a request that's refused.
pub data Envelope { id: Id? }

// This takes any JSON, and leaves it to `parse` to say what's wrong with a request.
const any_json = json.Options { allow_duplicates: true, keep_deeper_raw: true, from_request: true }

// Returns none if the datagram isn't meant as a request. No reply has an "op", so two servers can't
// be tricked into answering each other forever.
pub fn envelope(datagram: [u8]) -> Envelope? {
  document = json.parse_with(datagram, any_json) catch _ { return none }
  if document.root().get("op") is none { return none }
  id = document.at("id").as_text() else return Envelope { id: none }
  Envelope { id: Id.of(id) }
}

// An unknown field is refused, since a misspelled "frames" would put different failures together.
pub fn parse(datagram: [u8]) -> Request {
  json.decode_strict<Request>(datagram) catch e {
    fail Refusal { error: :bad_request, detail: "{e}".first_bytes(max_detail_size) }
  }
}

pub fn reply<T: Json + Copy>(id: Id?, body: T) -> Text {
  json.encode(Reply { id, body: format.Flat(body) })
}
