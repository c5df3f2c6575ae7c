// The product codes that the operator has asked to protect.
part proofs/codes

import unicode
import ./characters
import ./long_codes { LongCodes }
import ./parts
import ./spans { Span }
import ./words

// A code is compared as a row, which has each of its parts' keys with a space after it. So its case
// and the spaces between its parts don't matter. `is_whole` has the rows for each code's first
// part, its first two, and so on, and says which are whole codes. A long code is also in `long`,
// which finds it where its parts differ.
pub type Codes { is_whole: Map<List<u8>, Bool> = Map(), long: LongCodes }

// A listed code is read as it looks.
fn row_of(line: Str) -> List<u8> {
  code = characters.without_unseen(line)
  parts.find(code).flat_map(part => concat([parts.key(code, part), " "]))
}

// The map has this row, and marks it as a whole code if it has to be one.
spec fn has_row(is_whole: Map<List<u8>, Bool>, row: [u8], must_be_whole: Bool) -> Bool {
  any kept, whole in is_whole { kept == row and (whole or not must_be_whole) }
}

// A search that goes a part at a time gets to the end of this code, and sees that it's whole.
spec fn Codes.lists(self, row: [u8]) -> Bool {
  every at in 0..row.size {
    if row[at] == ' ' { has_row(@is_whole, row[..=at], at == row.size - 1) }
  }
}

fn Codes.add(edit self, row: [u8]) {
  // The code could fit in a phrase. That also limits the memory for its rows of parts.
  proved require row.count(byte => byte == ' ') <= words.max_phrase_bytes
  claim @lists(row)
  claim every other: List<u8> {
    if (old self).lists(other) { @lists(other) }
  }

  for at, byte in row {
    invariant every done in 0..at {
      if row[done] == ' ' { has_row(@is_whole, row[..=done], done == row.size - 1) }
    }

    if byte != ' ' { continue }
    edit is_whole = @is_whole.get_or_insert(row[..=at], false)
    if at == row.size - 1 { is_whole = true }
  }
}

pub data FileError { line_number: Int }

FileError is Shown {
  fn text(self) -> LogLine {
    "line {@line_number} should be one code that fits in a phrase, and end with LF or CR LF"
  }
}

fn is_line_break(char: Char) -> Bool { char is '\n'..='\r' | '\u{85}' | '\u{2028}' | '\u{2029}' }

// Reads a file that has one code on each line. Codes that are divided in some other way would be
// taken for one, and none would be protected, so it fails where it can tell.
pub fn parse(file: Str) -> Codes {
  claim if succeeds {
    every line in file.lines() { result.lists(row_of(line)) }
  }

  claim if succeeds { identical(result.long, LongCodes(file.lines())) }

  var codes = Codes { long: LongCodes(file.lines()) }
  for index, line in file.lines() {
    row = row_of(line)
    if row.count(byte => byte == ' ') > words.max_phrase_bytes
        or unicode.trim(line).char_list().any(is_line_break) {
      fail FileError { line_number: index + 1 }
    }

    codes.add(row)
  }

  codes
}

spec fn has_place(found: [Span], first: Span, last: Span) -> Bool {
  any span in found { span.start == first.start and span.end == last.end }
}

// A part of a phrase. If only unseen characters come before the next, the two may be read as one.
data Typed { span: Span, key: Text, may_run_on: Bool }

fn read_parts(text: Str) -> List<Typed> {
  claim result.map(part => part.span) == parts.find(text)

  found = parts.find(text)
  List.filled_by(found.size, i => {
    gap = text[found[i].end..found.get(i + 1)?.start else text.size]
    may_run_on = not gap.is_empty() and gap.chars.all(characters.is_unseen)
    Typed { span: found[i], key: parts.key(text, found[i]), may_run_on }
  })
}

// Adds a part to each row, and leaves out those that no code begins with.
fn Codes.read_on(self, rows: [List<u8>], part: Typed) -> List<List<u8>> {
  claim every row in rows { @is_carried(row + part.key.bytes, part, result) }

  var longer = List<List<u8>>()
  for row in rows {
    closed = row + part.key.bytes + [' ']
    if @is_whole.has(closed) { longer.push(closed) }
    if part.may_run_on { longer.push(row + part.key.bytes) }
  }

  longer
}

// Returns the place of each code that these parts begin with.
fn Codes.find_at_start(self, typed: [Typed]) -> List<Span> {
  claim every span in result {
    any part in typed {
      span.start == typed[0].span.start and span.end == part.span.end
    }
  }

  claim @has_places(result, typed, typed.size)

  var found = List<Span>(), rows: List<List<u8>> = [[]]
  for at, part in typed {
    invariant @has_places(found, typed, at) and @has_leads(rows, typed, at)

    if rows.is_empty() { break }
    longer = @read_on(rows, part)
    prove every chosen: List<Int> {
      every last in at..typed.size {
        if @is_code(reading(typed[..=last], chosen)) {
          is_among(longer, reading(typed[..=at], chosen))
        }
      }
    } by {
      lead_is_kept(self, rows, longer, typed, chosen, at, last)
    }

    rows = longer
    if rows.any(row => @is_whole.get(row) == true) {
      found.push(Span { start: typed[0].span.start, end: part.span.end })
    }
  }

  found
}

// Returns every place where `text` has a code's own row of parts.
fn Codes.find_by_parts(self, text: Str) -> List<Span> {
  claim every span in result { spans.is_visible(text, span) }
  claim every first in 0..read_parts(text).size {
    @has_places(result, read_parts(text)[first..], read_parts(text).size - first)
  }

  typed = read_parts(text)
  var found = List<Span>()
  for first in 0..typed.size { found.append(@find_at_start(typed[first..])) }

  found
}

// Returns spans that cover every code in `text`. They may overlap.
pub fn Codes.find(self, text: Str) -> List<Span> {
  claim every span in result { spans.is_visible(text, span) }
  claim every span: Span {
    result.has(span) == (@find_by_parts(text).has(span) or @long.find(text).has(span))
  }

  @find_by_parts(text) + @long.find(text)
}

// Wherever a text can be read as the same row of parts as a line of the file, that place is found.
// How a text is cut into parts, and which parts count as the same, are only tested.
pub proof fn no_code_is_missed(
  file: Str,
  line: Str,
  text: Str,
  first: Size,
  last: Size,
  chosen: List<Int>,
) {
  require file.lines().has(line)
  require first <= last < read_parts(text).size, not chosen.has(last - first)
  require reading(read_parts(text)[first..=last], chosen) == row_of(line)
  claim if parse(file) returns codes and codes.find(text) returns found {
    has_place(found, read_parts(text)[first].span, read_parts(text)[last].span)
  }
}
