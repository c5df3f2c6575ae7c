// When two suggestions count as the same phrase.
import unicode
import ./characters
import ./sigma

// Texts that differ only in their spacing, or in what `plain_form` ignores, have the same gist.
pub fn gist(text: Str) -> Text { sigma.phrase_form(unicode.words(text).join(" ")) }

// Unseen characters make no difference between two words that a space divides anyway.
pub fn plain_gap(gap: Str) -> Text {
  if gap.chars.any(char => char.is_space()) { characters.without_unseen(gap) } else { gap }
}
