// The datagrams. A request is one JSON object, and so is its reply.
import json { Json }
import ./spans { Span }
import ./speller { Answer }
import ./suggestion { Edit }
import ./words

// The most that a UDP datagram can carry.
pub const max_datagram_bytes = 65_507

// These limits keep every reply inside one datagram.
pub type Id = Text where it.size <= 64, "must be at most 64 bytes"
pub type PhraseText = Text where it.size <= words.max_phrase_bytes, "must be at most 256 bytes"
pub type Limit = Int where 1 <= it <= speller.max_limit

pub type Work = Int where 0 <= it <= 100_000_000

pub data Request is Json {
  id: Id? = none,  // It's copied to the reply, since replies can come in any order.
  phrase: PhraseText,
  limit: Limit = 3,
  max_work: Work? = none,  // It can lower the server's limit, but not raise it.
  typing: Bool = false,    // whether the last word may be unfinished
}

pub type Problem = bad_request | busy
pub data Refusal is Json { id: Id?, error: Problem, message: Text }

pub type Incoming = request(Request) | invalid(Refusal) | noise

// Only a JSON object with a "phrase" deserves a reply. No reply has that member, so a forged sender
// can't set two servers answering each other.
pub fn read(datagram: [u8]) -> Incoming {
  document = json.parse(datagram) catch _ { return :noise }
  if document.root().get("phrase") is none { return :noise }
  request = document.root().decode_strict<Request>() catch e {
    id = document.at("id").decode<Id?>() catch _ { none }

    // The message can quote the request, which may fill a datagram by itself.
    return :invalid(Refusal {
      id,
      error: :bad_request,
      message: e.public_message().first_bytes(200),
    })
  }

  :request(request)
}

data Offer { phrase: Text, cost: Int, edits: List<Edit>, marks: List<Span>, rest: Span? }

data Reply is Json { id: Id?, suggestions: List<Offer>, complete: Bool, work: Int }

pub fn write_reply(id: Id?, answer: Answer) -> Text {
  // The client reads just what was found, in the same order.
  claim json.try_decode<Reply>(result) is some(reply)
    and reply.id == id
    and reply.complete == answer.is_complete
    and reply.work == answer.work
    and reply.suggestions.size == answer.suggestions.size
    and every i, sent in reply.suggestions {
      found = answer.suggestions[i]
      sent.phrase == found.phrase
        and sent.cost == found.cost
        and sent.edits == found.edits
        and sent.marks == found.marks
        and sent.rest == found.rest
    }

  suggestions = answer.suggestions.map(found => {
    Offer {
      phrase: found.phrase,
      cost: found.cost,
      edits: found.edits,
      marks: found.marks,
      rest: found.rest,
    }
  })

  json.encode(Reply { id, suggestions, complete: answer.is_complete, work: answer.work })
}

pub fn write_refusal(refusal: Refusal) -> Text { json.encode(refusal) }
