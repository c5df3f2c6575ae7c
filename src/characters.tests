import ./plain

expect unseen_kind(each('\u{ad}', '\u{200e}', '\u{feff}', '\u{e0061}')) == :hidden
expect unseen_kind(each('\u{34f}', '\u{3164}', '\u{fe0f}')) == :filler
expect unseen_kind(each('\u{200c}', '\u{200d}')) == :joiner
expect unseen_kind(each('é', '\u{a0}', '\u{301}', '\u{600}')) is none

test "an unseen character is called reserved just when Unicode hasn't assigned it" {
  for char in plain.unseen_chars() {
    expect (unseen_kind(char) == :reserved) == (unicode.category(char) is :unassigned)
  }
}
