import ./plain

fn found(file: Str, text: Str) -> List<Text> {
  LongCodes(file.lines()).find(text).map(span => copy text[span.start..span.end])
}

// Spaces and signs make no difference, in the code or the text, but another letter or digit does.
expect found("KAYAX", "red k a.y+a–x shoes") == ["k a.y+a–x"]
expect found("(SHOOS - 900)", "shoos900") == ["shoos900"]
expect found("KAYAX", each("", "kaya", "kay o ax", "kay 2 ax", "kay ½ ax", "xayak")) == []

// The runs of letters that a code begins and ends in are taken whole.
expect found("KAYAX", "it's t-okay axe's head") == ["okay axe"]

// Codes may overlap, and one may begin another.
expect found("ababa", "a b a b a b a") == ["a b a b a", "a b a b a"]
expect found(each("abcde\nabcdefg", "abcdefg\nabcde"), "abc de fg h") == ["abc de fg"]

// Five letters and digits are enough, and they're counted as they're listed.
expect found("A-B-C-1-2", "abc12") == ["abc12"]
expect found(each("A-B-C-1", "++ABC1++", "+++++"), "abc1 +++++") == []
expect found("CAFE\u{301}", "cafés") == []
expect found("Maße", "massen") == []
expect found("MASSE", "maßen") == ["maßen"]
expect found("\u{1112}\u{1161}\u{11ab}\u{1100}\u{1173}\u{11af}", "한글") == []

// An accent belongs to its letter, even the code's last one.
expect found("POÄNG", "poa\u{308} ng") == ["poa\u{308} ng"]
expect found(each("POÄNG", "KAYAX", "SHOOE"), "poang kayax\u{301} shooe\u{301}") == []

test "no invisible character hides a long code or adds to its length" {
  code = "ae\u{301}-b7c".char_list()
  for char in plain.chars_with("Default_Ignorable_Code_Point") {
    expect found("ab{char}cd", "ab{char}cd") == []
    for at in 0..=code.size {
      spoiled = (code[..at] + [char] + code[at..]).map(each => "{each}").join("")
      expect found(spoiled, "xaéb 7cx").size == 1
      expect found("aéb7c", "x{spoiled}x").size == 1
    }
  }
}

test "the longest code that a phrase can hold is found, beside one that's far longer" {
  longest = "ab".repeat(128)
  expect found("{longest}\n{longest.repeat(100)}", longest) == [longest]
}
