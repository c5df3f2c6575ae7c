fn numbers_in(text: Str) -> List<Text> { find(text).map(span => copy text[span.start..span.end]) }

expect numbers_in("usb cable") == []
expect numbers_in("3.5mm jack for xj-900") == ["3.5mm", "xj-900"]
expect numbers_in("½in\u{a0}pipe ٣kg m² Ⅻ") == ["½in", "٣kg", "m²", "Ⅻ"]
