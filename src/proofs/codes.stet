// Why no code is missed, however the unseen characters between a phrase's parts are read.
part of codes

import ../spans

// The signature for these parts, if each one that's `chosen` is read as one with the next where it
// may be.
spec fn reading(typed: [TypedPart], chosen: [Int]) -> [u8] {
  last = typed.last() else return []
  open = reading(typed[..typed.size - 1], chosen) + last.key.bytes
  if last.may_run_on and chosen.has(typed.size - 1) { open } else { open + [' '] }
}

proof fn reading_grows(typed: [TypedPart], chosen: [Int], count: Size) {
  require count <= typed.size
  claim reading(typed, chosen).starts_with(reading(typed[..count], chosen))

  if count < typed.size { reading_grows(typed[..typed.size - 1], chosen, count) }
}

spec fn Codes.is_code(self, signature: [u8]) -> Bool {
  signature.last() == ' ' and @lists(signature)
}

// Every listed code that these parts begin with, and that ends in the first `count`, is found.
spec fn Codes.has_places(self, found: [Span], typed: [TypedPart], count: Int) -> Bool {
  count <= typed.size and every chosen: List<Int> {
    every last in 0..count {
      if @is_code(reading(typed[..=last], chosen)) {
        has_place(found, typed[0].span, typed[last].span)
      }
    }
  }
}

// Every reading of the first `count` parts that leads on to a listed code is among the signatures.
spec fn Codes.has_leads(self, signatures: [List<u8>], typed: [TypedPart], count: Size) -> Bool {
  every chosen: List<Int> {
    every last in count..typed.size {
      if @is_code(reading(typed[..=last], chosen)) {
        is_among(signatures, reading(typed[..count], chosen))
      }
    }
  }
}

spec fn is_among(signatures: [List<u8>], wanted: [u8]) -> Bool {
  any signature in signatures { signature == wanted }
}

spec fn Codes.is_carried(self, open: [u8], part: TypedPart, signatures: [List<u8>]) -> Bool {
  (if part.may_run_on { is_among(signatures, open) })
    and if has_beginning(@beginnings, open + [' '], false) { is_among(signatures, open + [' ']) }
}

// Any longer code begins with the parts so far, so leaving out a signature that's a miss loses
// none.
proof fn lead_is_kept(
  codes: Codes,
  signatures: [List<u8>],
  longer: [List<u8>],
  typed: [TypedPart],
  chosen: [Int],
  at: Size,
  last: Size,
) {
  require at <= last < typed.size, codes.is_code(reading(typed[..=last], chosen))
  require is_among(signatures, reading(typed[..at], chosen))
  require every signature in signatures {
    codes.is_carried(signature + typed[at].key.bytes, typed[at], longer)
  }

  claim is_among(longer, reading(typed[..=at], chosen))

  reading_grows(typed[..=last], chosen, at + 1)
}
