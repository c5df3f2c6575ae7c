fn free_words(text: Str) -> List<Text> {
  phrase = Phrase(text, codes.parse("kallax\nrx pro"))
  List.filled_by(phrase.words.size, index => copy phrase.word(index))
}

expect free_words("white kallax shelf 2x4cm") == ["white", "shelf"]
expect free_words("rx pro and pro") == ["and", "pro"]
expect free_words("kallax-shelf kallax's") == []

test "words run on across spaces, but not across punctuation or a number" {
  phrase = Phrase("(a \t b, c 4 d)", codes.parse(""))
  expect phrase.opening() == "("
  expect List.filled_by(4, i => copy phrase.gap_after(i)) == [" \t ", ", ", " 4 ", ")"]
  expect List.filled_by(4, i => phrase.runs_on_after(i)) == [true, false, false, false]
}

test "the opening, the words and the gaps make up the whole text" (text: Text) {
  phrase = Phrase(text, codes.parse(""))
  var whole: Text = phrase.opening()
  for index in 0..phrase.words.size { whole.add("{phrase.word(index)}{phrase.gap_after(index)}") }
  expect whole == text
}
