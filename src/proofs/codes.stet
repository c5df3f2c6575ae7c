// Why no code is missed, however the unseen characters between a phrase's parts are read.
part of codes

import ../spans

// The row for these parts, if each one that's `chosen` is read as one with the next where it may
// be.
spec fn reading(typed: [Typed], chosen: [Int]) -> [u8] {
  last = typed.last() else return []
  open = reading(typed[..typed.size - 1], chosen) + last.key.bytes
  if last.may_run_on and chosen.has(typed.size - 1) { open } else { open + [' '] }
}

proof fn reading_grows(typed: [Typed], chosen: [Int], count: Size) {
  require count <= typed.size
  claim reading(typed, chosen).starts_with(reading(typed[..count], chosen))

  if count < typed.size { reading_grows(typed[..typed.size - 1], chosen, count) }
}

spec fn Codes.is_code(self, row: [u8]) -> Bool { row.last() == ' ' and @lists(row) }

// Every listed code that these parts begin with, and that ends in the first `count`, is found.
spec fn Codes.has_places(self, found: [Span], typed: [Typed], count: Int) -> Bool {
  count <= typed.size and every chosen: List<Int> {
    every last in 0..count {
      if @is_code(reading(typed[..=last], chosen)) {
        has_place(found, typed[0].span, typed[last].span)
      }
    }
  }
}

// Every reading of the first `count` parts that leads on to a listed code is among the rows.
spec fn Codes.has_leads(self, rows: [List<u8>], typed: [Typed], count: Size) -> Bool {
  every chosen: List<Int> {
    every last in count..typed.size {
      if @is_code(reading(typed[..=last], chosen)) {
        is_among(rows, reading(typed[..count], chosen))
      }
    }
  }
}

spec fn is_among(rows: [List<u8>], wanted: [u8]) -> Bool {
  any row in rows { row == wanted }
}

spec fn Codes.is_carried(self, open: [u8], part: Typed, rows: [List<u8>]) -> Bool {
  (if part.may_run_on { is_among(rows, open) })
    and if has_row(@is_whole, open + [' '], false) { is_among(rows, open + [' ']) }
}

// Any longer code begins with the parts so far, so leaving out a row that's a miss loses none.
proof fn lead_is_kept(
  codes: Codes,
  rows: [List<u8>],
  longer: [List<u8>],
  typed: [Typed],
  chosen: [Int],
  at: Size,
  last: Size,
) {
  require at <= last < typed.size, codes.is_code(reading(typed[..=last], chosen))
  require is_among(rows, reading(typed[..at], chosen))
  require every row in rows {
    codes.is_carried(row + typed[at].key.bytes, typed[at], longer)
  }

  claim is_among(longer, reading(typed[..=at], chosen))

  reading_grows(typed[..=last], chosen, at + 1)
}
