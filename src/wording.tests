fn one_word(word: Str, gap: Str) -> Wording { Wording().extended(word, gap) }

expect one_word("ΟΔΟΣ", ".AB,  ").extended("Σ", "!").gist()
  == one_word("οδος", ".ab, ").extended("σ", "!").gist()

// An unseen character makes no difference beside a space, but it does where there's none.
expect one_word("a", "\u{200b} ").extended("b", " \u{200d}\u{200b}").gist() == "a b"
expect one_word("a", "\u{200b}").extended("b", "").gist() == "a\u{200b}b"

test "the same text has another gist if its joiner is in the word, and not in the gap" {
  (in_word, in_gap) = (one_word("é\u{200d}", " "), one_word("é", "\u{200d} "))
  expect in_word.text == in_gap.text
  expect in_word.gist() == "é\u{200d}" and in_gap.gist() == "é"
}
