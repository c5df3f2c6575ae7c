// Codes that are long enough to be recognized by their letters and digits alone, however those are
// spaced and whatever they're run together with. The terms that the claims use, and the proof that
// no such code is missed, are in proofs/long_codes.stet.
part proofs/long_codes

import unicode
import ./characters
import ./parts
import ./spans { Span }

// A code with fewer letters and digits than this would freeze too many ordinary words.
const min_symbols = 5

// A symbol is a digit, or a letter with its accents. `key` is where it is in its skeleton's key,
// and `place` is the digit, or the letter's whole run of letters, in the text.
data Symbol { key: Span, place: Span }

// A text's symbols with nothing between them, in the form in which codes are compared.
type Skeleton { key: List<u8> = [], symbols: List<Symbol> = [] }
  claim every symbol in @symbols { symbol.key.start < symbol.key.end <= @key.size }
  claim every j, later in @symbols {
    every i in 0..j {
      @symbols[i].key.end + j - i <= later.key.end and @symbols[i].place.end <= later.place.end
    }
  }

fn begins_symbol(char: Char) -> Bool { characters.is_letter(char) or characters.is_numeral(char) }

// This counts before case is folded, which would make two letters of ß.
fn count_symbols(code: Str) -> Size {
  unicode.nfc(characters.without_unseen(code)).char_list().count(begins_symbol)
}

fn Skeleton.add(edit self, folded: Str, place: Span) {
  proved require every symbol in @symbols { symbol.place.end <= place.end }
  claim @symbols.size >= old @symbols.size
  claim every i, symbol in @symbols {
    symbol.place == if i < old @symbols.size { (old @symbols)[i].place } else { place }
  }

  var is_in_symbol = false
  for char in folded.chars {
    start = @key.size
    if begins_symbol(char) {
      @key.extend("{char}")
      @symbols.push(Symbol { key: Span { start, end: @key.size }, place })
      is_in_symbol = true
    } else if is_in_symbol and characters.is_mark(char) {
      @key.extend("{char}")
      @symbols[@symbols.size - 1].key.end = @key.size
    } else {
      is_in_symbol = false
    }
  }
}

fn Skeleton.of(text: Str) -> Skeleton {
  claim every symbol in result.symbols { spans.is_visible(text, symbol.place) }

  var skeleton = Skeleton {}
  for part in parts.find(text) {
    if text[part.start..part.end].chars.any(begins_symbol) {
      skeleton.add(parts.key(text, part), part)
    }
  }

  skeleton
}

fn Skeleton.stretch(self, first: Size, last: Size) -> [u8] {
  @key[@symbols[first].key.start..@symbols[last].key.end]
}

fn Skeleton.place(self, first: Size, last: Size) -> Span {
  Span { start: @symbols[first].place.start, end: @symbols[last].place.end }
}

pub type LongCodes { keys: Set<List<u8>>, longest: Size }
  claim every key in @keys { key.size <= @longest }

// Keeps the codes that are long enough.
pub fn LongCodes.new(codes: [Str]) -> LongCodes {
  // The 5 is written out, so that changing `min_symbols` can't pass.
  claim every code in codes {
    if count_symbols(code) >= 5 { result.keys.has(Skeleton.of(code).key) }
  }

  claim every key in result.keys {
    any code in codes { count_symbols(code) >= 5 and Skeleton.of(code).key == key }
  }

  var keys = Set<List<u8>>(), longest = 0
  for code in codes {
    if count_symbols(code) < min_symbols { continue }
    key = Skeleton.of(code).key
    longest = max(longest, key.size)
    keys.add(key)
  }

  LongCodes { keys, longest }
}

// Returns spans that cover every place where `text` has a code's letters and digits, with the whole
// of any run of letters that the code begins or ends in. It looks up stretches of the text, so it
// takes no longer for having more codes.
pub fn LongCodes.find(self, text: Str) -> List<Span> {
  claim every span in result { spans.is_visible(text, span) }
  claim @are_covered(result, Skeleton.of(text), Skeleton.of(text).symbols.size)
  claim every span in result { @is_at(span, Skeleton.of(text)) }

  skeleton = Skeleton.of(text)
  var found = List<Span>()
  for first in 0..skeleton.symbols.size {
    // Each code that begins at an earlier symbol is covered already.
    invariant @are_covered(found, skeleton, first)

    for last in reverse first..min(first + @longest, skeleton.symbols.size) {
      if @keys.has(skeleton.stretch(first, last)) {
        found.push(skeleton.place(first, last))
        break  // A shorter code from here would cover no more.
      }
    }
  }

  found
}
