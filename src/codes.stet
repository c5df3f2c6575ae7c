// The product codes that the operator has asked to protect.
import unicode
import ./words { Span }

// A code is compared as a row of parts, so its case and the spaces between its parts don't matter.
// `is_whole` has each code's first part, its first two, and so on, and says which are whole codes.
pub type Codes { is_whole: Map<Text, Bool> = Map() }

// A part is a run of letters, or any other single character that isn't a space.
fn find_parts(text: Str) -> List<Span> {
  var parts = List<Span>(), is_in_letters = false
  for (at, char) in unicode.char_indices(text) {
    end = at + char.utf8_size()
    continues = is_in_letters and (unicode.is_letter(char) or words.is_mark(char))
    if continues {
      parts[parts.size - 1].end = end
    } else if not char.is_space() {
      parts.push(Span { start: at, end })
    }

    is_in_letters = continues or unicode.is_letter(char)
  }

  parts
}

// name_key folds case fully, so that "STRASSE" matches the code "Straße".
fn part_key(text: Str, part: Span) -> Text {
  "{unicode.name_key(words.normalize(text[part.start..part.end]))} "
}

// Reads a file that has one code on each line.
pub fn parse(file: Str) -> Codes {
  var codes = Codes {}
  for line in file.trim_prefix("\u{feff}").lines() {
    parts = find_parts(line)
    var key = ""
    for i, part in parts {
      key.add(part_key(line, part))
      edit is_whole = codes.is_whole.get_or_insert(key, false)
      if i == parts.size - 1 { is_whole = true }
    }
  }

  codes
}

// Returns every place where a code stands in `text`. The places may overlap.
pub fn Codes.find(self, text: Str) -> List<Span> {
  parts = find_parts(text)
  keys = parts.map(part => part_key(text, part))
  var found = List<Span>()
  for first in 0..parts.size {
    var key = ""
    for last in first..parts.size {
      key.add(keys[last])
      is_whole = @is_whole.get(key) else break
      if is_whole {
        found.push(Span { start: parts[first].start, end: parts[last].end })
      }
    }
  }

  found
}
