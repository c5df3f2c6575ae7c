import ./plain

expect Style.of(each("TV", "MEN’S", "T-S", "ОБУВЬ", "E\u{301}T", "中TV")) == :all_capitals

expect Style.of(each("S", "Red", "WIrless", "TVs", "Éa", "E\u{301}", "T恤", "ǅep", "STRAßE"))
  == :leading_capital

expect Style.of(each("red", "wIRLESS", "iPhone", "中", "中T", "")) == :lower_case

fn in_each_style(word: Str) -> List<Text> { Style.all.map(style => style.write(word).text) }

expect in_each_style("t-shirt") == ["t-shirt", "T-shirt", "T-SHIRT"]
expect in_each_style("men's") == ["men's", "Men's", "MEN'S"]
expect in_each_style("été") == ["été", "Été", "ÉTÉ"]
expect in_each_style("κοσμος") == ["κοσμος", "Κοσμος", "ΚΟΣΜΟΣ"]
expect in_each_style("ǆep") == ["ǆep", "ǅep", "ǄEP"]
expect in_each_style("中tv") == ["中tv", "中tv", "中TV"]

// A capital may be several characters.
expect in_each_style("ǰa") == ["ǰa", "J\u{30c}a", "J\u{30c}A"]
expect in_each_style("καΐκι") == ["καΐκι", "Καΐκι", "ΚΑΙ\u{308}\u{301}ΚΙ"]

// No capital may make it another word.
expect in_each_style("maße") == ["maße", "Maße", "MAßE"]
expect in_each_style("ısparta") == ["ısparta", "ısparta", "ıSPARTA"]
expect in_each_style("οδοσ") == ["οδοσ", "Οδοσ", "οδοσ"]

// The rest is measured as it's written, and "Ɐ" has one byte more than "ɐ".
expect Style.all_capitals.write("ɐbɐ", 2) == Written { text: "ⱯBⱯ", rest_size: 3 }
expect Style.leading_capital.write("ɐbɐ", 2) == Written { text: "Ɐbɐ", rest_size: 2 }
expect Style.all_capitals.write("κοσμος", 6) == Written { text: "ΚΟΣΜΟΣ", rest_size: 6 }

test "every small letter gets its default capital, unless that would make another word" {
  for letter in plain.chars_with("Lowercase") {
    word = forms.plain_form("a{letter}b")
    text = Style.all_capitals.write(word).text
    expect forms.plain_form(text) == word
    if forms.plain_form(unicode.upper(word)) == word { expect text == unicode.upper(word) }
    if letter != 'ς' { expect text.ends_with("B") }
  }
}

test "where its rest begins makes no difference to a word" (typed: Text, style: Style) {
  word = forms.plain_form(typed)
  whole = style.write(word).text
  for (at, _) in unicode.char_indices(word) {
    if at > 0 { expect style.write(word, word.size - at).text == whole }
  }
}
