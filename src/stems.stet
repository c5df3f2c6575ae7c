// A stem is the letters at the very end of a phrase, read as the beginning of a word.
import unicode
import ./sigma { is_spelling, spells, stands_for }

// `a` spells `b` but for its first letter, which is wrong, missing, extra or swapped with the next.
spec fn begins_with_typo(a: [Char], b: [Char]) -> Bool {
  (a.size > 0 and b.size > 0 and is_spelling(a[1..], b[1..]))
    or (b.size > 0 and is_spelling(a, b[1..]))
    or (a.size > 0 and is_spelling(a[1..], b))
    or (a.size > 1
      and b.size > 1
      and stands_for(a[0], b[1])
      and stands_for(a[1], b[0])
      and is_spelling(a[2..], b[2..]))
}

spec fn has_one_typo(a: [Char], b: [Char]) -> Bool {
  any at in 0..=min(a.size, b.size) {
    is_spelling(a[..at], b[..at]) and begins_with_typo(a[at..], b[at..])
  }
}

// The word's last `size` bytes are one whole letter or more, and what comes before them is the
// stem, or is one typo from a stem of four letters or more.
pub spec fn is_rest(stem: [Char], word: Str, size: Int) -> Bool {
  if not (0 < size <= word.size and word.is_boundary(word.size - size)) { return false }
  beginning = word[..word.size - size].chars.remaining()
  is_spelling(stem, beginning) or (stem.size >= 4 and has_one_typo(stem, beginning))
}

// Whether `a` spells `b`, but for at most one wrong, missing or extra letter or one swap.
fn are_near(a: [Char], b: [Char]) -> Bool {
  claim if result { is_spelling(a, b) or has_one_typo(a, b) }

  var at = 0
  while at < a.size and at < b.size and stands_for(a[at], b[at]) { at += 1 }

  if at == a.size or at == b.size { return (a.size - b.size).abs() <= 1 }
  spells(a[at + 1..], b[at + 1..])
    or spells(a[at..], b[at + 1..])
    or spells(a[at + 1..], b[at..])
    or (at + 2 <= a.size == b.size
      and stands_for(a[at], b[at + 1])
      and stands_for(a[at + 1], b[at])
      and spells(a[at + 2..], b[at + 2..]))
}

// Returns how many bytes of `word` follow the longest beginning that fits the stem and isn't the
// whole word, or none if there's no such beginning.
pub fn rest_size(stem: [Char], word: Str, has_typo: Bool) -> Size? {
  claim if result is some(size) and (stem.size >= 4 or not has_typo) { is_rest(stem, word, size) }

  var rest: Size? = none, count = 0
  for (at, _) in unicode.char_indices(word) {
    if count > stem.size + 1 { break }
    if count + 1 >= stem.size {
      beginning = word[..at].char_list()
      if spells(stem, beginning) or (has_typo and are_near(stem, beginning)) {
        rest = word.size - at
      }
    }

    count += 1
  }

  rest
}
