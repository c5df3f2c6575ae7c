import ./plain { Word, distance, spell }

fn rest(stem: Str, word: Str, has_typo: Bool = false) -> Text? {
  copy word[word.size - try rest_size(stem.char_list(), word, has_typo)..]
}

expect rest("keyb", "keyboard") == "oard"
expect rest("é", "été") == "té"
expect rest(each("kyeb", "keyboard", "keyboards"), "keyboard") is none

// The longest beginning that fits is the one that was typed, but it's never the whole word.
expect rest("kyeb", "keyboard", has_typo: true) == "oard"
expect rest("keybx", "keyboard", has_typo: true) == "ard"
expect rest("keybao", "keyboard", has_typo: true) == "rd"
expect rest("shoez", "shoes", has_typo: true) == "s"
expect rest("kyebx", "keyboard", has_typo: true) is none

test "it finds what measuring every beginning finds" (stem: Word, word: Word, has_typo: Bool) {
  letters = spell(stem).char_list()
  longest = List
    .filled_by(word.size, size => size)
    .last_where(size => distance(letters, spell(word[..size]).char_list()) <= Int(has_typo))
  expect rest(spell(stem), spell(word), has_typo) == longest.map(size => spell(word[size..]))
}
