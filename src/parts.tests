fn keys_in(text: Str) -> List<Text> { find(text).map(part => key(text, part)) }

expect keys_in(" Straße-42 RX\u{200b}PRO") == ["strasse", "-", "4", "2", "rx", "pro"]

// A code's signature relies on this, since it ends each key with a space.
test "no key has a space in it" (text: Text) { expect not keys_in(text).any(each => each.has(' ')) }
