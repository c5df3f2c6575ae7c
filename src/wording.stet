// The text of a suggestion as it's built, a word at a time, and the gist that it's compared by.
import unicode
import ./characters
import ./sigma

pub type Wording {
  pub readonly text: Text = "",

  // What the gist is read from. It can't be worked out from `text` afterward, where a gap's joiner
  // can pass for a new word's last letter.
  with_plain_gaps: Text = "",
}

pub fn Wording.new() -> Wording { Wording {} }

// Unseen characters make no difference between two words that a space divides anyway.
fn plain_gap(gap: Str) -> Text {
  if gap.chars.any(char => char.is_space()) { characters.without_unseen(gap) } else { gap }
}

pub fn Wording.extended(self, word: Str, gap: Str) -> Wording {
  claim result.text.bytes == @text.bytes + word.bytes + gap.bytes

  Wording {
    text: "{@text}{word}{gap}",
    with_plain_gaps: "{@with_plain_gaps}{word}{plain_gap(gap)}",
  }
}

// Wordings that differ only in their spacing, or in what the plain form ignores, have the same
// gist.
pub fn Wording.gist(self) -> Text { sigma.phrase_form(unicode.words(@with_plain_gaps).join(" ")) }
