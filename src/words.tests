fn parts(text: Str, spans: [Span]) -> List<Text> {
  spans.map(span => copy text[span.start..span.end])
}

fn words_in(text: Str) -> List<Text> { parts(text, find(text)) }
fn numbers_in(text: Str) -> List<Text> { parts(text, find_numbers(text)) }

expect words_in("") == []
expect words_in("  Red,shoes! ") == ["Red", "shoes"]

expect words_in("men's t-shirt kids’ 'hat' a--b c-")
  == ["men's", "t-shirt", "kids", "hat", "a", "b", "c"]

expect words_in("cafe\u{301} обувь ❤\u{fe0f}cats") == ["cafe\u{301}", "обувь", "cats"]

expect is_one_word("t-shirt")
expect not is_one_word(each("", "mp3", "two words", "-a", "a.", "<s>"))

expect numbers_in("usb cable") == []
expect numbers_in("3.5mm jack for xj-900") == ["3.5mm", "xj-900"]
expect numbers_in("½in\u{a0}pipe ٣kg m² Ⅻ") == ["½in", "٣kg", "m²", "Ⅻ"]

expect normalize("Men's") == "men's"
expect normalize("MEN’S") == "men's"
expect normalize("CAFE\u{301}") == "café"

test "words come in order, and each is a word by itself" (text: Text) {
  spans = find(text)
  for i, span in spans {
    expect i == 0 or spans[i - 1].end < span.start
    expect is_one_word(text[span.start..span.end])
  }
}
