import ./codes
import ./vocabulary

fn suggest(edits: [(Size, Size, Str)]) -> Suggestion? {
  Suggestion.of(
    Phrase("Réd kallax lap top 15in hats", codes.parse("kallax")),
    vocabulary.parse("red 1\nlaptop 1\nhat 1\nstand 1"),
    edits.map(((start, end, text)) => Edit { start, end, text }),
    0,
  )
}

test "edits count bytes of the typed phrase, and marks count bytes of the suggestion" {
  made =
    suggest([(0, 4, "red"), (12, 19, "laptop"), (25, 29, "hat stand")]) else panic("it's allowed")
  expect made.phrase == "red kallax laptop 15in hat stand"
  expect made.marks.map(mark => (mark.start, mark.end)) == [(0, 3), (11, 17), (23, 32)]
}

test "a word from outside the vocabulary is refused" {
  expect suggest([(0, 4, each("blue", "red blue", "Blue", "", "red  hat"))]) is none
}

test "a listed word may have capitals" {
  expect suggest([(0, 4, each("Red", "RED HAT"))]) is not none
}

test "an edit of a code or a number is refused" {
  (start, end) = each((5, 11), (0, 6), (20, 22), (23, 29))
  expect suggest([(start, end, "hat")]) is none
}

test "edits that overlap, are out of order or leave the phrase are refused" {
  expect suggest([(12, 17, "hat"), (16, 19, "hat")]) is none
  expect suggest([(12, 19, "laptop"), (0, 4, "red")]) is none
  expect suggest([(25, 30, "hat")]) is none
}

test "an edit that cuts a character in two is refused" {
  (start, end) = each((0, 2), (2, 4))
  expect suggest([(start, end, "red")]) is none
}
