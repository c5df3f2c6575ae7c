// Why no code is missed, however the unseen characters between a phrase's parts are read.
part of codes

import ../spans

// Wherever a text can be read with the signature of a line of the file, that place is found.
// How a text is cut into parts, and which parts count as the same, are only tested.
pub proof fn no_code_is_missed(
  file: Str,
  line: Str,
  text: Str,
  first: Size,
  last: Size,
  chosen: List<Int>,
) {
  require file.lines().has(line)
  require first <= last < read_parts(text).size, not chosen.has(last - first)
  require reading(read_parts(text)[first..=last], chosen) == signature_of(keys_of(line))
  claim if parse(file) returns codes and codes.find(text) returns found {
    has_place(found, read_parts(text)[first].span, read_parts(text)[last].span)
  }
}

// --- Terms ---

// The signature for these parts, if each one that's `chosen` is read as one with the next where it
// may be.
spec fn reading(typed: [TypedPart], chosen: [Int]) -> [u8] {
  last = typed.last() else return []
  open = reading(typed[..typed.size - 1], chosen) + last.key.bytes
  if last.may_run_on and chosen.has(typed.size - 1) { open } else { open + [' '] }
}

// The index has this signature, and marks it as a whole code if it has to be one.
spec fn has_beginning(
  beginnings: Map<List<u8>, Extent>,
  signature: [u8],
  must_be_whole: Bool,
) -> Bool {
  any kept, extent in beginnings {
    kept == signature and (extent is :whole or not must_be_whole)
  }
}

// A search that goes a part at a time gets to the end of this code, and sees that it's whole.
spec fn Codes.lists(self, signature: [u8]) -> Bool {
  every at in 0..signature.size {
    if signature[at] == ' ' {
      has_beginning(@beginnings, signature[..=at], at == signature.size - 1)
    }
  }
}

spec fn Codes.is_code(self, signature: [u8]) -> Bool {
  signature.last() == ' ' and @lists(signature)
}

spec fn has_place(found: [Span], first: Span, last: Span) -> Bool {
  any span in found { span.start == first.start and span.end == last.end }
}

// Every listed code that these parts begin with, and that ends in the first `count`, is found.
spec fn Codes.has_places(self, found: [Span], typed: [TypedPart], count: Int) -> Bool {
  count <= typed.size and every chosen: List<Int> {
    every last in 0..count {
      if @is_code(reading(typed[..=last], chosen)) {
        has_place(found, typed[0].span, typed[last].span)
      }
    }
  }
}

// Every reading of the first `count` parts that leads on to a listed code is among the signatures.
spec fn Codes.has_leads(self, signatures: [List<u8>], typed: [TypedPart], count: Size) -> Bool {
  every chosen: List<Int> {
    every last in count..typed.size {
      if @is_code(reading(typed[..=last], chosen)) {
        is_among(signatures, reading(typed[..count], chosen))
      }
    }
  }
}

spec fn is_among(signatures: [List<u8>], wanted: [u8]) -> Bool {
  any signature in signatures { signature == wanted }
}

// The signatures have each way of going on from `open` that could still lead to a code.
spec fn Codes.is_carried(self, open: [u8], part: TypedPart, signatures: [List<u8>]) -> Bool {
  (if part.may_run_on { is_among(signatures, open) })
    and if has_beginning(@beginnings, open + [' '], false) { is_among(signatures, open + [' ']) }
}

// --- Lemmas ---

proof fn reading_grows(typed: [TypedPart], chosen: [Int], count: Size) {
  require count <= typed.size
  claim reading(typed, chosen).starts_with(reading(typed[..count], chosen))

  if count < typed.size { reading_grows(typed[..typed.size - 1], chosen, count) }
}

// Any longer code begins with the parts so far, so leaving out a signature that's a miss loses
// none.
proof fn lead_is_kept(
  codes: Codes,
  signatures: [List<u8>],
  longer: [List<u8>],
  typed: [TypedPart],
  chosen: [Int],
  at: Size,
  last: Size,
) {
  require at <= last < typed.size, codes.is_code(reading(typed[..=last], chosen))
  require is_among(signatures, reading(typed[..at], chosen))
  require every signature in signatures {
    codes.is_carried(signature + typed[at].key.bytes, typed[at], longer)
  }

  claim is_among(longer, reading(typed[..=at], chosen))

  reading_grows(typed[..=last], chosen, at + 1)
}
