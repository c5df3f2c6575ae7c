// A stem is the letters at the very end of a phrase, read as the beginning of a word.
import unicode

// Whether the two are the same, or differ by one wrong, missing or extra letter or one swap.
fn are_near(a: [Char], b: [Char]) -> Bool {
  var at = 0
  while at < a.size and at < b.size and a[at] == b[at] { at += 1 }

  if at == a.size or at == b.size { return (a.size - b.size).abs() <= 1 }
  a[at + 1..] == b[at + 1..]
    or a[at..] == b[at + 1..]
    or a[at + 1..] == b[at..]
    or (at + 2 <= a.size == b.size
      and a[at] == b[at + 1]
      and a[at + 1] == b[at]
      and a[at + 2..] == b[at + 2..])
}

// Returns how many bytes of `word` follow the longest beginning that fits the stem and isn't the
// whole word, or none if there's no such beginning.
pub fn rest_size(stem: [Char], word: Str, has_typo: Bool) -> Size? {
  var rest: Size? = none, beginning = List<Char>()
  for (at, letter) in unicode.char_indices(word) {
    if beginning.size > stem.size + 1 { break }
    if beginning.size + 1 >= stem.size
        and if has_typo { are_near(stem, beginning) } else { stem == beginning } {
      rest = word.size - at
    }

    beginning.push(letter)
  }

  rest
}
