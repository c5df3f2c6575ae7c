fn found(file: Str, text: Str) -> List<Text> {
  parse(file).find(text).map(span => copy text[span.start..span.end])
}

expect found("", "kallax") == []
expect found("\u{feff}KALLAX\r\n\n", "Kallax, kallax's (kallax)") == ["Kallax", "kallax", "kallax"]
expect found("Straße\nPOÄNG", "STRASSE poa\u{308}ng") == ["STRASSE", "poa\u{308}ng"]

// A code may have punctuation and spaces in it.
expect found("WH-CH\nC++", "sony-wh-ch wh ch c++") == ["wh-ch", "c++"]
expect found("RX PRO", "rx  pro rx") == ["rx  pro"]

// It doesn't count inside a longer word.
expect found("ab", "table abs crab") == []

// One code may begin another, or overlap it.
expect found(each("rx\nrx pro\npro max", "pro max\nrx pro\nrx"), "rx pro max")
  == ["rx", "rx pro", "pro max"]
