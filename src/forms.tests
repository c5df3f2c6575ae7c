import ./plain

expect plain_form("Men's") == "men's"
expect plain_form("MEN’S") == "men's"
expect plain_form("CAFE\u{301}") == "café"

test "a dot on an i is left out, however it's encoded and whatever other mark is there" {
  for mark in plain.chars_with("Mn").filter(char => char != '\u{307}') {
    for dotted in ["İ{mark}", "I\u{307}{mark}", "i\u{307}{mark}"] {
      expect plain_form(dotted) == plain_form("i{mark}")
      expect plain_form(unicode.nfc(dotted)) == plain_form("i{mark}")
    }
  }
}

// Any other dot is an accent.
expect plain_form("ŻIĖÍ\u{307}") == "żiėí\u{307}"

// A code's form takes a ligature apart, which can put a dot on an i that the plain form didn't
// have.
expect plain_form("ﬁ\u{307}") == "ﬁ\u{307}"
expect code_form("ﬁ\u{307}") == "fi"
