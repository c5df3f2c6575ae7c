// Finds the numbers in a phrase, which are never altered.
import unicode
import ./characters
import ./spans { Span, char_at, cover, is_visible }

spec fn is_space_at(text: [u8], at: Int) -> Bool {
  char_at(text, at) is some(char) and char.is_space()
}

spec fn is_numeral_at(text: [u8], at: Int) -> Bool {
  char_at(text, at) is some(char)
    and unicode.category(char) is :decimal_number | :letter_number | :other_number
}

// The span has a numeral and no space. So it's a number, with any of what's attached to that.
pub spec fn is_number(text: [u8], span: Span) -> Bool {
  char_at(text, span.start) is not none
    and span.end <= text.size
    and (any at in span.start..span.end { is_numeral_at(text, at) })
    and every at in span.start..span.end { not is_space_at(text, at) }
}

// Returns each stretch between spaces that has a numeral in it. Taking the whole stretch keeps a
// number together with its sign, its unit or the rest of its model name.
pub fn find(text: Str) -> List<Span> {
  claim every span in result { is_visible(text, span) }

  // No number is missed.
  claim every span: Span {
    if is_number(text, span) { cover(result, span) }
  }

  var found = List<Span>(), start = 0, has_numeral = false
  spec var done = 0
  for (at, char) in unicode.char_indices(text) {
    invariant if start == done {
      not has_numeral
    } else {
      is_visible(text, Span { start, end: done })
    }

    invariant has_numeral or every i in start..done { not is_numeral_at(text, i) }
    invariant every span: Span {
      if is_number(text, span) and span.start < start { cover(found, span) }
    }

    prove at == done and char_at(text, at) == char
    spec done = at + char.utf8_size()
    if char.is_space() {
      if has_numeral { found.push(Span { start, end: at }) }
      (start, has_numeral) = (at + char.utf8_size(), false)
    } else if characters.is_numeral(char) {
      has_numeral = true
    }
  }

  if has_numeral { found.push(Span { start, end: text.size }) }
  found
}
