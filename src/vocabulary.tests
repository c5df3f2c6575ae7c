fn Vocabulary.id(self, word: Str) -> WordId { @ids.get(word) else panic("it's listed") }
fn Vocabulary.cost(self, word: Str) -> Int { @entry(@id(word)).cost }
fn Vocabulary.pair_cost(self, a: Str, b: Str) -> Int { @cost_after(@id(a), @id(b)) }

test "a word that's ten times rarer costs 100 more" {
  vocabulary = parse("the 890\nred 100\nshoes 10\n")
  expect vocabulary.cost("red") == 100 and vocabulary.cost("shoes") == 200
  expect vocabulary.rarest_cost == 200
}

test "the counts of one word add up, whatever its case and however large they are" {
  expect parse("Red 4\r\n\n  red\t6\r\nthe 90").cost("red") == 100
  expect parse("\u{feff}red 1\n" + "the 1000000000000000000\n".repeat(100)).cost("red") == 2000
}

test "a pair makes its second word cheaper, and never dearer" {
  vocabulary = parse("red shoes 10\nthe 890\nred 100\nshoes 10\nred the 1\n")
  expect vocabulary.pair_cost("red", "shoes") == 100
  expect vocabulary.entry(vocabulary.id("shoes")).best_cost == 100
  expect vocabulary.pair_cost("the", "shoes") == 200
  expect vocabulary.pair_cost("red", "the") == vocabulary.cost("the")
}

test "pairs that outnumber their first word share it among themselves" {
  vocabulary = parse("red 1\nhat 1\nshoes 1\nthe 997\nred hat 100\nred shoes 900")
  expect vocabulary.pair_cost("red", "hat") == 100
}

test "what isn't a word is skipped, and so is a pair with an unlisted word" {
  vocabulary = parse("red 5\nmp3 9\n<s> red 2\nred hat 1\n")
  expect vocabulary.ids.keys() == ["red"] and vocabulary.skipped_lines == 3
}

test "an unseen mark or letter at a word's edge is left off, unless it's part of the spelling" {
  vocabulary =
    parse("red\u{fe0f} 1\n\u{3164}hat 1\n葛\u{e0100} 1\n\u{1820}\u{180b} 1\nred hat\u{34f} 1")
  expect vocabulary.ids.keys() == ["hat", "red", "\u{1820}\u{180b}", "葛\u{e0100}"]
  expect vocabulary.skipped_lines == 0
}

test "a malformed line is refused by its number" {
  line = each("red", "7", "red 0", "red -1", "red 1.5", "a b c 1", "red 1000000000000000001")
  expect parse("the 1\n\n{line}\n") fails FileError.bad_line(3)
}

expect parse(each("", "mp3 4\n", "red shoes 4")) fails FileError.no_words
