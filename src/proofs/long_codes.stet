// Why no long code is missed, however its letters and digits are spaced.
part of long_codes

// Wherever a text has the symbols of a listed code with five or more, that place is covered. How a
// text's symbols are read and counted, and which count as the same, are only tested.
pub proof fn no_long_code_is_missed(codes: [Str], code: Str, text: Str, first: Size, last: Size) {
  require codes.has(code), count_symbols(code) >= 5
  require first <= last < Skeleton.of(text).symbols.size
  require Skeleton.of(text).stretch(first, last) == Skeleton.of(code).key
  claim if LongCodes(codes) returns long and long.find(text) returns found {
    spans.cover(found, Skeleton.of(text).place(first, last))
  }
}

// --- Terms ---

// Every code that begins at one of the first `count` symbols is covered.
spec fn LongCodes.are_covered(self, found: [Span], skeleton: Skeleton, count: Int) -> Bool {
  count <= skeleton.symbols.size and every first in 0..count {
    every last in first..skeleton.symbols.size {
      if @keys.has(skeleton.stretch(first, last)) {
        spans.cover(found, skeleton.place(first, last))
      }
    }
  }
}

// The span is the place of a code.
spec fn LongCodes.is_at(self, span: Span, skeleton: Skeleton) -> Bool {
  any first in 0..skeleton.symbols.size {
    any last in first..skeleton.symbols.size {
      @keys.has(skeleton.stretch(first, last)) and span == skeleton.place(first, last)
    }
  }
}
