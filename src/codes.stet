// The product codes that the operator has asked to protect.
import unicode
import ./long_codes { LongCodes }
import ./words { Span }

// A code is compared as a row of parts, so its case and the spaces between its parts don't matter.
// `is_whole` has each code's first part, its first two, and so on, and says which are whole codes.
// A long code is also in `long`, which finds it where its parts differ.
pub type Codes { is_whole: Map<Text, Bool> = Map(), long: LongCodes }

// A part is a run of letters, or any other single character that isn't a space or for layout.
fn find_parts(text: Str) -> List<Span> {
  claim words.are_in_order(text, result) and every part in result { words.is_visible(text, part) }

  var parts = List<Span>(), is_in_letters = false
  spec var done = 0
  for (at, char) in unicode.char_indices(text) {
    end = at + char.utf8_size()
    prove at == done and words.char_at(text, at) == char and text.is_boundary(end)
    spec done = end
    if words.is_hidden(char) { continue }
    continues = is_in_letters and (words.is_letter(char) or words.is_mark(char))
    if continues {
      parts[parts.size - 1].end = end
    } else if not (char.is_space() or words.is_format(char)) {
      parts.push(Span { start: at, end })
    }

    is_in_letters = continues or words.is_letter(char)
  }

  parts
}

fn part_key(text: Str, part: Span) -> Text { words.fold(text[part.start..part.end]) + " " }

fn part_keys(text: Str) -> List<Text> {
  claim result.size == find_parts(text).size

  find_parts(text).map(part => part_key(text, part))
}

spec fn joined(keys: [Text]) -> [u8] { keys.flat_map(key => key.bytes) }

// The map has the parts' keys run together, and marks them as a whole code if they have to be one.
spec fn has_row(is_whole: Map<Text, Bool>, keys: [Text], must_be_whole: Bool) -> Bool {
  any row, whole in is_whole { row.bytes == joined(keys) and (whole or not must_be_whole) }
}

// A search that goes a part at a time gets to the end of this code, and sees that it's whole.
spec fn Codes.lists(self, keys: [Text]) -> Bool {
  every size in 1..=keys.size { has_row(@is_whole, keys[..size], size == keys.size) }
}

fn Codes.add(edit self, keys: [Text]) {
  // The code could fit in a phrase. That also limits the memory for its rows of parts.
  proved require keys.size <= words.max_phrase_bytes
  claim @lists(keys)
  claim every other: List<Text> {
    if (old self).lists(other) { @lists(other) }
  }

  var key = ""
  for i, part in keys {
    invariant key.bytes == joined(keys[..i])
    invariant every size in 1..=i { has_row(@is_whole, keys[..size], size == keys.size) }
    invariant every row, whole in (old self).is_whole {
      @is_whole.get(row) is some(now) and (now or not whole)
    }

    key.add(part)
    edit is_whole = @is_whole.get_or_insert(key, false)
    if i == keys.size - 1 { is_whole = true }
  }
}

pub data FileError { line_number: Int }

FileError is Shown {
  fn text(self) -> LogLine {
    "line {@line_number} should be one code that fits in a phrase, and end with LF or CR LF"
  }
}

fn is_line_break(char: Char) -> Bool { char is '\n'..='\r' | '\u{85}' | '\u{2028}' | '\u{2029}' }

// Reads a file that has one code on each line. Codes that are divided in some other way would be
// taken for one, and none would be protected, so it fails where it can tell.
pub fn parse(file: Str) -> Codes {
  claim if succeeds {
    every line in file.lines() { result.lists(part_keys(line)) }
  }

  claim if succeeds { identical(result.long, LongCodes(file.lines())) }

  var codes = Codes { long: LongCodes(file.lines()) }
  for index, line in file.lines() {
    keys = part_keys(line)
    if keys.size > words.max_phrase_bytes or unicode.trim(line).char_list().any(is_line_break) {
      fail FileError { line_number: index + 1 }
    }

    codes.add(keys)
  }

  codes
}

spec fn has_place(found: [Span], first: Span, last: Span) -> Bool {
  any span in found { span.start == first.start and span.end == last.end }
}

// Every listed code that begins at one of the first `count` parts is among those found.
spec fn Codes.has_places(self, found: [Span], parts: [Span], keys: [Text], count: Int) -> Bool {
  0 <= count <= parts.size == keys.size and every first in 0..count {
    every last in first..parts.size {
      if @lists(keys[first..=last]) { has_place(found, parts[first], parts[last]) }
    }
  }
}

// Returns every place where `text` has a code's own row of parts.
fn Codes.find_by_parts(self, text: Str) -> List<Span> {
  claim every span in result { words.is_visible(text, span) }
  claim @has_places(result, find_parts(text), part_keys(text), find_parts(text).size)

  parts = find_parts(text)
  keys = part_keys(text)
  var found = List<Span>()
  for first in 0..parts.size {
    var key = ""
    for last in first..parts.size {
      invariant @has_places(found, parts, keys, first)
      invariant every earlier in first..last {
        if @lists(keys[first..=earlier]) { has_place(found, parts[first], parts[earlier]) }
      }

      key.add(keys[last])
      prove key.bytes == joined(keys[first..=last])

      // Any longer code from here begins with these parts, so stopping at a miss loses none.
      prove every later in last..parts.size {
        if @lists(keys[first..=later]) { @is_whole.has(key) }
      }

      is_whole = @is_whole.get(key) else break
      if is_whole {
        found.push(Span { start: parts[first].start, end: parts[last].end })
      }
    }
  }

  found
}

// Returns spans that cover every code in `text`. They may overlap.
pub fn Codes.find(self, text: Str) -> List<Span> {
  claim every span in result { words.is_visible(text, span) }
  claim every span: Span {
    result.has(span) == (@find_by_parts(text).has(span) or @long.find(text).has(span))
  }

  @find_by_parts(text) + @long.find(text)
}

// Wherever a text has the same row of parts as a line of the file, that place is found. How a text
// is cut into parts, and which parts count as the same, are only tested.
pub proof fn no_code_is_missed(file: Str, line: Str, text: Str, first: Size, last: Size) {
  require file.lines().has(line)
  require first <= last < part_keys(text).size, part_keys(text)[first..=last] == part_keys(line)
  claim if parse(file) returns codes and codes.find(text) returns found {
    has_place(found, find_parts(text)[first], find_parts(text)[last])
  }
}
