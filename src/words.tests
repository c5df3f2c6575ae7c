import ./plain

fn words_in(text: Str) -> List<Text> { find(text).map(span => copy text[span.start..span.end]) }

expect words_in("") == []
expect words_in("  Red,shoes! ") == ["Red", "shoes"]

expect words_in("men's t-shirt kids’ 'hat' a--b c-")
  == ["men's", "t-shirt", "kids", "hat", "a", "b", "c"]

expect words_in("cafe\u{301} обувь ❤\u{fe0f}cats") == ["cafe\u{301}", "обувь", "cats"]

expect is_one_word("t-shirt")
expect not is_one_word(each("", "mp3", "two words", "-a", "a.", "<s>"))

test "words come in order, and each is a word by itself" (text: Text) {
  spans = find(text)
  for i, span in spans {
    expect i == 0 or spans[i - 1].end < span.start
    expect is_one_word(text[span.start..span.end])
  }
}

// This is rule WB4 of Unicode's word breaking.
test "no layout character ends a word, but for the zero-width space" {
  for char in plain.format_chars() {
    for word in ["a{char}b", "a{char}{char}b", "a{char}\u{301}b", "a{char}-b", "a-{char}b"] {
      expect is_one_word(word) == (char != '\u{200b}')
    }

    expect words_in("{char}a{char} {char}b{char}") == ["a", "b"]
  }
}

// Each piece can be typed in two ways that look alike.
table Piece | plain: Str | fancy: Str {
  letter    | "a"        | "A"
  accent    | "é"        | "e\u{ad}\u{301}"
  space     | " "        | "\u{a0}"
  hyphen    | "-"        | "\u{2010}"
  unbroken  | "-"        | "\u{2011}"
  quote     | "'"        | "’"
  turned    | "'"        | "‘"
  modifier  | "'"        | "\u{2bc}"
  soft      | ""         | "\u{ad}"
  direction | ""         | "\u{200f}"
}

test "texts that look alike have the same words" (pieces: List<Piece>) {
  fancy = pieces.map(piece => copy piece.fancy).join("")
  expect words_in(fancy).map(word => plain_form(word))
    == words_in(pieces.map(piece => copy piece.plain).join(""))
}

test "a joiner after any last mark is the word's last letter, and a second one isn't" {
  joiner = each('\u{200c}', '\u{200d}')
  for mark in plain.chars_with("M").filter(char => not unicode.is_default_ignorable(char)) {
    word = "a{mark}{joiner}"
    expect words_in("{word} {word}{joiner}, {word}-b a{mark}-{joiner}")
      == [word, word, "{word}-b", "a{mark}"]
  }
}

// An unseen mark that's outside the word isn't an accent for a joiner to follow.
expect words_in("e\u{fe0f}\u{200d} é\u{fe0f}\u{200d}") == ["e", "é"]

// Some of these join up or come apart in the plain form.
table Sign   | text: Str {
  letter     | "e"
  accented   | "é"
  dotted     | "İ"
  with_nukta | "\u{958}"
  accent     | "\u{301}"
  virama     | "\u{d4d}"
  non_joiner | "\u{200c}"
  joiner     | "\u{200d}"
  soft       | "\u{ad}"
  selector   | "\u{fe0f}"
  filler     | "\u{3164}"
  han        | "葛"
  hyphen     | "-"
  space      | " "
}

// The vocabulary is read in its plain form, so a word would otherwise be dropped or "corrected".
test "a text has the same words as its plain form" (signs: List<Sign>) {
  text = signs.map(sign => copy sign.text).join("")
  expect words_in(text).map(word => plain_form(word)) == words_in(plain_form(text))
}
