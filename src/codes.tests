import ./plain

fn found(file: Str, text: Str) -> List<Text> {
  parse(file).find_by_parts(text).map(span => copy text[span.start..span.end])
}

expect found("", "kallax") == []
expect found("\u{feff}KALLAX\r\n\n", "Kallax, kallax's (kallax)") == ["Kallax", "kallax", "kallax"]
expect found("Straße\nPOÄNG", "STRASSE poa\u{308}ng") == ["STRASSE", "poa\u{308}ng"]

// A code may have punctuation and spaces in it.
expect found("WH-CH\nC++", "sony-wh-ch wh ch c++") == ["wh-ch", "c++"]
expect found("RX PRO", "rx  pro rx") == ["rx  pro"]

// It doesn't count inside a longer word.
expect found("ab", "table abs crab") == []

// One code may begin another, or overlap it.
expect found(each("rx\nrx pro\npro max", "pro max\nrx pro\nrx"), "rx pro max")
  == ["rx", "rx pro", "pro max"]

// Codes are built from these. `typed` is another way to type the same thing.
table Piece | listed: Str | typed: Str {
  plain     | "Rx"        | "rX"
  sharp     | "ß"         | "SS"
  accent    | "É"         | "e\u{301}"
  sigma     | "Σ"         | "ς"
  hyphen    | "-"         | " -\u{a0}"
  unbroken  | "-"         | "\u{2011}"
  typeset   | "\u{2010}"  | "-"
  quote     | "'"         | "’"
  turned    | "'"         | "‘"
  modifier  | "\u{2bc}"   | "'"
  dotted    | "İ"         | "i"
  dotless   | "I"         | "ı"
  plus      | "+"         | "+"
  spaced    | "a b"       | "A\t\u{3000}b"
}

// A piece has two parts at most, so any of these could fit in a phrase.
type Code = List<Piece> where 1 <= it.size <= 128

// Makes any text into a line that a file may have.
fn as_line(text: Str) -> Text {
  unicode.split_where(text, is_line_break).join(" ").first_bytes(256)
}

test "a code is found whole, however it's typed and whatever is around it" (
  code: Code,
  others: List<Text>,
  before: Text,
  after: Text,
) {
  other_lines = others.map(other => as_line(other)).join("\n")
  listed = code.map(piece => copy piece.listed).join("")
  typed = unicode.trim(code.map(piece => copy piece.typed).join(""))
  gap = each(" ", ",", "-", "7")
  start = before.size + 1
  expect parse("{other_lines}\n{listed}\n{other_lines}")
    .find("{before}{gap}{typed}{gap}{after}")
    .has(Span { start, end: start + typed.size })
}

test "any code is found where it's typed just as it's listed" (line: Text, before: Text) {
  code = unicode.trim_where(
    as_line(line),
    char => char.is_space() or characters.is_layout(char) or unicode.is_default_ignorable(char),
  )
  if code.is_empty() { return }
  expect found(code, "{before} {code}").has(code)
}

fn with_text(text: Str, at: Int, added: Str) -> Text { "{text[..at]}{added}{text[at..]}" }

test "no unseen character hides a code, wherever it is in the file or the phrase" {
  code: Str = each("ab-c d", "a™", "e\u{301}x", "\u{1100}\u{1161}\u{11a8}")
  for char in plain.unseen_chars() {
    for at in 0..=code.size {
      if not code.is_boundary(at) { continue }
      expect found("x-\n{with_text(code, at, "{char}")}", code) == [code]
      expect found(code, with_text(code, at, "{char}")).size == 1
    }
  }
}

fn sprinkle(take text: Text, unseen: [(u8, plain.Unseen)]) -> Text {
  for (place, char) in unseen {
    text = with_text(text, text.first_bytes(Int(place) % (text.size + 1)).size, char.text)
  }

  text
}

// The code's own spaces may be typed as zero-width ones too.
test "a code's words are all held, whatever unseen characters are in it and set it off" (
  code: Code,
  in_file: List<(u8, plain.Unseen)>,
  in_phrase: List<(u8, plain.Unseen)>,
) {
  pieces = code.first_items(each(1, 2, 3, 8))
  listed = sprinkle(pieces.map(piece => copy piece.listed).join(""), in_file)
  typed = unicode.words(pieces.map(piece => copy piece.typed).join("")).join(each(" ", "\u{200b}"))
  gap = each(" ", "\u{200b}", "\u{200c}", "\u{200d}")
  text = "w{gap}{sprinkle(typed, in_phrase)}{gap}w"
  held = parse(listed).find(text)
  for (at, char) in unicode.char_indices(text) {
    if characters.is_letter(char) and char != 'w' and not unicode.is_default_ignorable(char) {
      expect held.any(span => span.start <= at < span.end)
    }
  }
}

// Persian attaches an ending with the first of these, and Thai divides words with the second.
expect found("ab", each("ab\u{200c}ها", "ab\u{200b}ดี")) == ["ab"]

// An unseen character doesn't make a code of what wouldn't be one.
expect found("abc", each("a b\u{200b}c", "a\u{200b} bc", "a\u{200d}bcd", "abc\u{fe0f}d")) == []

// Unicode's ways of ending a line.
table Ending   | text: Str {
  lf           | "\n"
  cr_lf        | "\r\n"
  cr           | "\r"
  vertical_tab | "\u{b}"
  form_feed    | "\u{c}"
  next_line    | "\u{85}"
  line         | "\u{2028}"
  paragraph    | "\u{2029}"
}

test "however a file's lines end, it's either refused or all its codes are found" (
  lines: List<(plain.Word, Ending)>,
) {
  file = lines.map(((code, ending)) => "{plain.spell(code)}{ending.text}").join("")
  listed = parse(file) catch _ {
    expect lines.any(((_, ending)) => ending is not :lf | :cr_lf)
    return
  }

  for (code, _) in lines { expect listed.find_by_parts(plain.spell(code)).size == 1 }
}

test "the longest code that a phrase can hold is found, and a longer one is refused" {
  longest = "+".repeat(256)
  expect found("  {longest}\r\r\n", longest) == [longest]
  expect parse("rx\n{longest}+") fails FileError { line_number: 2 }
}
