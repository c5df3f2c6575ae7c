// The text of a suggestion as it's built, a word at a time.
import unicode
import ./characters
import ./sigma
import ./spans { Span }

pub type Wording {
  pub readonly text: Text = "",

  // The unseen characters in gaps that have a space anyway. They're noted as they're added, since
  // in `text` a gap's joiner can pass for a new word's last letter.
  padding: List<Span> = [],
}

pub fn Wording.new() -> Wording { Wording {} }

pub fn Wording.extended(self, word: Str, gap: Str) -> Wording {
  claim result.text.bytes == @text.bytes + word.bytes + gap.bytes

  var padding = @padding
  if not gap.bytes.is_ascii() and gap.chars.any(char => char.is_space()) {
    for (at, char) in unicode.char_indices(gap) {
      if not characters.is_unseen(char) { continue }
      start = @text.size + word.size + at
      padding.push(Span { start, end: start + char.utf8_size() })
    }
  }

  Wording { text: "{@text}{word}{gap}", padding }
}

// Wordings that differ only in their spacing, or in what the plain form ignores, have the same
// gist.
pub fn Wording.gist(self) -> Text {
  var bare = "", done = 0
  for span in @padding {
    bare.add(@text[done..span.start])
    done = span.end
  }

  bare.add(@text[done..])
  sigma.phrase_form(unicode.words(bare).join(" "))
}
