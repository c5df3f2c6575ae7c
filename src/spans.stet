// Places in a text, and the terms in which claims speak of them.

// A range of bytes in a text. `end` is just past the last one.
pub data Span { start: Size, end: Size } where start <= end

pub fn Span.overlaps(self, other: Span) -> Bool { @start < other.end and other.start < @end }

// The spans are inside the text, in order and apart, and each has one whole character or more.
pub spec fn are_in_order(text: [u8], spans: [Span]) -> Bool {
  (every span in spans {
    span.start < span.end <= text.size
      and text.is_boundary(span.start)
      and text.is_boundary(span.end)
  })
    and every j in 0..spans.size {
      every i in 0..j { spans[i].end <= spans[j].start }
    }
}

// The character that begins at a byte of a text, if one does.
pub spec fn char_at(text: [u8], at: Int) -> Char? {
  if not (0 <= at < text.size and utf8_whole(text, at)) { return none }
  Char.of(try u32.of(utf8_point(text, at)))
}

// The span is inside the text, and begins with a character that isn't a space.
pub spec fn is_visible(text: [u8], span: Span) -> Bool {
  span.start < span.end <= text.size
    and char_at(text, span.start) is some(char)
    and not char.is_space()
}

pub spec fn cover(spans: [Span], part: Span) -> Bool {
  any span in spans { span.start <= part.start and part.end <= span.end }
}
