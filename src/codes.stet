// The product codes that the operator has asked to protect. This file has what runs, and
// proofs/codes.stet has the terms that its claims use and the proof that no code is missed.
part proofs/codes

import unicode
import ./characters
import ./long_codes { LongCodes }
import ./parts
import ./spans { Span }
import ./words

// How much of a listed code a beginning is.
type Extent = partial | whole

// `beginnings` has the signature of each code's first part, of its first two, and so on. A long
// code is also in `long`, which finds it where its parts differ.
pub type Codes { beginnings: Map<List<u8>, Extent> = Map(), long: LongCodes }

// Returns the key of each part of a listed code, which is read as it looks.
fn keys_of(line: Str) -> List<Text> {
  code = characters.without_unseen(line)
  parts.find(code).map(part => parts.key(code, part))
}

// A code is compared by its signature, which has each part's key with a space after it. So its case
// and the spaces between its parts don't matter.
fn signature_of(keys: [Text]) -> List<u8> {
  var signature = List<u8>()
  for key in keys {
    signature.extend(key)
    signature.push(' ')
  }

  signature
}

fn Codes.add(edit self, keys: [Text]) {
  // The code could fit in a phrase. That also limits the memory for its beginnings.
  proved require keys.size <= words.max_phrase_bytes
  claim @lists(signature_of(keys))
  claim every other: List<u8> {
    if (old self).lists(other) { @lists(other) }
  }

  signature = signature_of(keys)
  for at, byte in signature {
    invariant every done in 0..at {
      if signature[done] == ' ' {
        has_beginning(@beginnings, signature[..=done], done == signature.size - 1)
      }
    }

    if byte != ' ' { continue }
    edit extent = @beginnings.get_or_insert(signature[..=at], :partial)
    if at == signature.size - 1 { extent = :whole }
  }
}

pub data FileError { line_number: Int }

FileError is Shown {
  fn text(self) -> LogLine {
    "line {@line_number} should be one code that fits in a phrase, and end with LF or CR LF"
  }
}

fn is_line_break(char: Char) -> Bool { char is '\n'..='\r' | '\u{85}' | '\u{2028}' | '\u{2029}' }

// Reads a file that has one code on each line. Codes that are divided in some other way would be
// taken for one, and none would be protected, so it fails where it can tell.
pub fn parse(file: Str) -> Codes {
  claim if succeeds {
    every line in file.lines() { result.lists(signature_of(keys_of(line))) }
  }

  claim if succeeds { identical(result.long, LongCodes(file.lines())) }

  var codes = Codes { long: LongCodes(file.lines()) }
  for index, line in file.lines() {
    keys = keys_of(line)
    if keys.size > words.max_phrase_bytes or unicode.trim(line).char_list().any(is_line_break) {
      fail FileError { line_number: index + 1 }
    }

    codes.add(keys)
  }

  codes
}

// A part of a phrase. If only unseen characters come before the next, the two may be read as one.
data TypedPart { span: Span, key: Text, may_run_on: Bool }

fn read_parts(text: Str) -> List<TypedPart> {
  claim result.map(part => part.span) == parts.find(text)

  found = parts.find(text)
  List.filled_by(found.size, i => {
    gap = text[found[i].end..found.get(i + 1)?.start else text.size]
    may_run_on = not gap.is_empty() and gap.chars.all(characters.is_unseen)
    TypedPart { span: found[i], key: parts.key(text, found[i]), may_run_on }
  })
}

// Adds a part to each signature. One that closes the part with a space is kept only if some code
// begins so. If the part may run on, it's also left open for the next one to add to. An open one is
// always kept, since `beginnings` has only whole parts and can't rule it out yet.
fn Codes.read_on(self, signatures: [List<u8>], part: TypedPart) -> List<List<u8>> {
  claim every signature in signatures { @is_carried(signature + part.key.bytes, part, result) }

  var longer = List<List<u8>>()
  for signature in signatures {
    closed = signature + part.key.bytes + [' ']
    if @beginnings.has(closed) { longer.push(closed) }
    if part.may_run_on { longer.push(signature + part.key.bytes) }
  }

  longer
}

// Returns the place of each code that these parts begin with.
fn Codes.find_at_start(self, typed: [TypedPart]) -> List<Span> {
  claim every span in result {
    any part in typed {
      span.start == typed[0].span.start and span.end == part.span.end
    }
  }

  claim @has_places(result, typed, typed.size)

  var found = List<Span>(), signatures: List<List<u8>> = [[]]
  for at, part in typed {
    invariant @has_places(found, typed, at) and @has_leads(signatures, typed, at)

    if signatures.is_empty() { break }
    longer = @read_on(signatures, part)
    prove every chosen: List<Int> {
      every last in at..typed.size {
        if @is_code(reading(typed[..=last], chosen)) {
          is_among(longer, reading(typed[..=at], chosen))
        }
      }
    } by {
      lead_is_kept(self, signatures, longer, typed, chosen, at, last)
    }

    signatures = longer
    if signatures.any(signature => @beginnings.get(signature) == :whole) {
      found.push(Span { start: typed[0].span.start, end: part.span.end })
    }
  }

  found
}

// Returns every place where `text` has a code's signature.
fn Codes.find_by_parts(self, text: Str) -> List<Span> {
  claim every span in result { spans.is_visible(text, span) }
  claim every first in 0..read_parts(text).size {
    @has_places(result, read_parts(text)[first..], read_parts(text).size - first)
  }

  typed = read_parts(text)
  var found = List<Span>()
  for first in 0..typed.size { found.append(@find_at_start(typed[first..])) }

  found
}

// Returns spans that cover every code in `text`. They may overlap.
pub fn Codes.find(self, text: Str) -> List<Span> {
  claim every span in result { spans.is_visible(text, span) }
  claim every span: Span {
    result.has(span) == (@find_by_parts(text).has(span) or @long.find(text).has(span))
  }

  @find_by_parts(text) + @long.find(text)
}
