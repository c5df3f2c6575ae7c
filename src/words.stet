// What counts as a word or a number, in a phrase and in the operator's files alike.
import unicode

// A range of bytes in a text. `end` is just past the last one.
pub data Span { start: Size, end: Size } where start <= end

pub fn Span.overlaps(self, other: Span) -> Bool { @start < other.end and other.start < @end }

// The form in which words are compared and suggested: lower case, with each accent joined to its
// letter, and a plain apostrophe.
pub fn normalize(word: Str) -> Text {
  if word.bytes.is_ascii() { return word.lower_ascii() }
  unicode.nfc(unicode.lower(word)).replace("’", "'")
}

pub fn is_mark(char: Char) -> Bool {
  unicode.category(char) is :nonspacing_mark | :spacing_mark | :enclosing_mark
}

fn is_numeral(char: Char) -> Bool {
  unicode.category(char) is :decimal_number | :letter_number | :other_number
}

// These belong to a word if a letter follows, as in "men's" and "t-shirt". The last two are the
// invisible joiners of Persian and other scripts.
fn is_joiner(char: Char) -> Bool { char is '\'' | '’' | '-' | '\u{200c}' | '\u{200d}' }

// Returns the words of a text, in order.
pub fn find(text: Str) -> List<Span> {
  var found = List<Span>(), joins_at: Int? = none
  for (at, char) in unicode.char_indices(text) {
    end = at + char.utf8_size()
    is_letter = unicode.is_letter(char)
    if edit found.last() is some(word) {
      follows = word.end == at
      if (follows and (is_letter or is_mark(char))) or (is_letter and joins_at == at) {
        word.end = end
        continue
      }

      if follows and is_joiner(char) { joins_at = end }
    }

    if is_letter { found.push(Span { start: at, end }) }
  }

  found
}

pub fn is_one_word(text: Str) -> Bool { find(text) == [Span { start: 0, end: text.size }] }

// Returns each stretch between spaces that has a numeral in it. Taking the whole stretch keeps a
// number together with its sign, its unit or the rest of its model name.
pub fn find_numbers(text: Str) -> List<Span> {
  var found = List<Span>(), start = 0, has_numeral = false
  for (at, char) in unicode.char_indices(text) {
    if char.is_space() {
      if has_numeral { found.push(Span { start, end: at }) }
      (start, has_numeral) = (at + char.utf8_size(), false)
    } else if is_numeral(char) {
      has_numeral = true
    }
  }

  if has_numeral { found.push(Span { start, end: text.size }) }
  found
}
