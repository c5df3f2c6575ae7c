// Cuts a code or a phrase into the parts by which codes are recognized.
import unicode
import ./characters
import ./forms
import ./spans { Span }

// A Korean syllable may be written as several letters.
fn show_as_one(first: Char, second: Char) -> Bool { unicode.grapheme_count("{first}{second}") == 1 }

// A part is a run of letters, or any other single character that can be seen and isn't a space or
// for layout. An unseen character may divide a run, but never takes an accent from its letter.
pub fn find(text: Str) -> List<Span> {
  claim spans.are_in_order(text, result) and every part in result { spans.is_visible(text, part) }

  var parts = List<Span>(), last_in_run: Char? = none, is_divided = false
  spec var done = 0
  for (at, char) in unicode.char_indices(text) {
    end = at + char.utf8_size()
    prove at == done and spans.char_at(text, at) == char and text.is_boundary(end)
    spec done = end
    if characters.unseen_kind(char) is some(kind) {
      if kind.sets_code_off { is_divided = true }
      continue
    }

    continues = last_in_run is some(last)
      and (characters.is_mark(char)
        or (characters.is_letter(char) and (not is_divided or show_as_one(last, char))))
    if continues {
      parts[parts.size - 1].end = end
    } else if not (char.is_space() or characters.is_layout(char)) {
      parts.push(Span { start: at, end })
    }

    last_in_run = if continues or characters.is_letter(char) { char } else { none }
    is_divided = false
  }

  parts
}

// The form in which a part is compared.
pub fn key(text: Str, part: Span) -> Text { forms.code_form(text[part.start..part.end]) }
