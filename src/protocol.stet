// The datagrams. A request is one JSON object, and so is its reply.
import json { Json }

pub const max_phrase_bytes = 256
pub const max_id_bytes = 64

// The most that a UDP datagram can carry.
pub const max_datagram_bytes = 65_507

pub type Id = Text where it.size <= max_id_bytes, "must be at most 64 bytes"
pub type Typed = Text where it.size <= max_phrase_bytes, "must be at most 256 bytes"

pub data Request is Json {
  id: Id? = none,  // It's copied to the reply, since replies can come in any order.
  phrase: Typed,
}

pub type Problem = bad_request
pub data Refusal is Json { id: Id?, error: Problem, message: Text }

pub type Incoming = request(Request) | invalid(Refusal) | noise

// Only a JSON object with a "phrase" deserves a reply. No reply has that member, so a forged sender
// can't set two servers answering each other.
pub fn read(datagram: [u8]) -> Incoming {
  document = json.parse(datagram) catch _ { return :noise }
  if document.root().get("phrase") is none { return :noise }
  request = document.root().decode_strict<Request>() catch e {
    id = document.at("id").decode<Id?>() catch _ { none }
    return :invalid(Refusal {
      id,
      error: :bad_request,
      message: e.public_message().first_bytes(200),
    })
  }

  :request(request)
}

data Reply is Json { id: Id?, suggestions: List<Text> }

pub fn write_reply(id: Id?) -> Text { json.encode(Reply { id, suggestions: [] }) }

pub fn write_refusal(refusal: Refusal) -> Text { json.encode(refusal) }
