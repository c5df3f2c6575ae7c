// The kinds of characters that words, numbers and codes are made of.
import unicode

// Unicode files one of the apostrophes under letters.
pub fn is_letter(char: Char) -> Bool { unicode.is_letter(char) and char != '\u{2bc}' }

pub fn is_mark(char: Char) -> Bool {
  unicode.category(char) is :nonspacing_mark | :spacing_mark | :enclosing_mark
}

pub fn is_numeral(char: Char) -> Bool {
  unicode.category(char) is :decimal_number | :letter_number | :other_number
}

// Returns the plain apostrophe or hyphen for a typeset one, and any other character as it is.
pub fn plain_sign(char: Char) -> Char {
  match char {
    '‘' | '’' | '\u{2bc}' => '\''
    '\u{2010}' | '\u{2011}' => '-'
    else => char
  }
}

// These belong to a word if a letter follows, as in "men's" and "t-shirt".
pub fn is_link(char: Char) -> Bool { plain_sign(char) is '\'' | '-' }

// Whether it only affects how text is laid out. Most such characters are unseen, as a soft hyphen
// is, but a few can be seen, such as the Arabic number sign.
pub fn is_layout(char: Char) -> Bool { unicode.category(char) is :format }

// Most text is ASCII, which doesn't need Unicode's table.
pub fn is_unseen(char: Char) -> Bool { char > '\u{7f}' and unicode.is_default_ignorable(char) }

pub fn without_unseen(text: Str) -> Text {
  if text.bytes.is_ascii() { return text }
  unicode.split_where(text, is_unseen).join("")
}

// Each unseen character is of just one of these kinds.
// - `hidden` is for layout alone, as a soft hyphen or a direction mark is. It's the only kind that
//   a word's plain form leaves out.
// - `filler` is filed by Unicode under marks or letters, as U+FE0F and U+3164 are.
// - `joiner` and `vowel_separator` are part of the spelling in scripts like Persian and Mongolian.
// - `reserved` hasn't been given a meaning yet.
//
// The columns say whether it ends a word that it follows, and whether it's enough to set a code off
// from other letters.
pub table UnseenKind | ends_word: Bool | sets_code_off: Bool {
  hidden             | false           | false
  filler             | false           | false
  joiner             | false           | true
  vowel_separator    | false           | true
  zero_width_space   | true            | true
  reserved           | true            | true
}

// Returns none for a character that can be seen.
pub fn unseen_kind(char: Char) -> UnseenKind? {
  if not is_unseen(char) { return none }
  match char {
    '\u{180e}' => :vowel_separator
    '\u{200b}' => :zero_width_space
    '\u{200c}' | '\u{200d}' => :joiner
    _ if is_layout(char) => :hidden
    _ if is_mark(char) or is_letter(char) => :filler
    else => :reserved
  }
}
