// Slow and obvious versions, for tests to compare the real code with.
import unicode

// A typed capital sigma is either small one.
fn is_same(typed: Char, listed: Char) -> Bool {
  typed == listed or (typed == 'Σ' and unicode.upper_char(listed) == 'Σ')
}

// The fewest wrong, missing, extra and swapped letters between a typed word and a listed one, where
// no letter is changed twice.
pub fn distance(a: [Char], b: [Char]) -> Int {
  var grid = List.filled_by(a.size + 1, i => List.filled_by(b.size + 1, j => i + j))
  for i in 1..=a.size {
    for j in 1..=b.size {
      var best = min(grid[i - 1][j], grid[i][j - 1]) + 1
      best = min(best, grid[i - 1][j - 1] + Int(not is_same(a[i - 1], b[j - 1])))
      if i > 1 and j > 1 and is_same(a[i - 1], b[j - 2]) and is_same(a[i - 2], b[j - 1]) {
        best = min(best, grid[i - 2][j - 2] + 1)
      }

      grid[i][j] = best
    }
  }

  grid[a.size][b.size]
}

// With so few letters, generated words are often near each other.
pub table Letter | text: Str {
  a              | "a"
  b              | "b"
  e              | "é"
}

pub type Word = List<Letter> where 1 <= it.size <= 7

pub fn spell(word: [Letter]) -> Text { word.map(letter => copy letter.text).join("") }

// Every character that only affects how text is laid out, such as a soft hyphen.
pub fn format_chars() -> List<Char> { chars_with("Cf") }

// Every character that can't be seen. Thousands are just reserved, and a few stand for those.
pub fn unseen_chars() -> List<Char> {
  chars_with("Default_Ignorable_Code_Point").filter(char => {
    unicode.category(char) is not :unassigned or char is '\u{2065}' | '\u{fff0}' | '\u{e0fff}'
  })
}

// One of each kind of them.
pub table Unseen   | text: Str {
  soft_hyphen      | "\u{ad}"
  grapheme_joiner  | "\u{34f}"
  vowel_separator  | "\u{180e}"
  zero_width_space | "\u{200b}"
  non_joiner       | "\u{200c}"
  joiner           | "\u{200d}"
  direction_mark   | "\u{200e}"
  reserved         | "\u{2065}"
  filler           | "\u{3164}"
  selector         | "\u{fe0f}"
  tag              | "\u{e0061}"
}

// Every character that's in one of Unicode's categories, or has one of its properties.
pub fn chars_with(property: Str) -> List<Char> {
  var chars = List<Char>()
  ranges = unicode.property_ranges(property) else panic("it's a property")
  for range in ranges.chunks(2) {
    for code in range[0]..=range[1] {
      chars.push(Char.of(u32(code)) else panic("it's a character"))
    }
  }

  chars
}
