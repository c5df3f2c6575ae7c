// When two suggestions count as the same phrase.
import unicode
import ./characters
import ./forms
import ./words

// Texts that differ only in their spacing, or in what `plain_form` ignores, have the same gist.
pub fn gist(text: Str) -> Text {
  spaced = unicode.words(text).join(" ")
  if not spaced.contains("Σ") { return forms.plain_form(spaced) }

  // Each word is lowered by itself, or the "Σ" that ends "ΟΔΟΣ" wouldn't be final in "ΟΔΟΣ.AB".
  var lowered = "", done = 0
  for word in words.find(spaced) {
    lowered.add(spaced[done..word.start])
    lowered.add(unicode.lower(spaced[word.start..word.end]))
    done = word.end
  }

  forms.plain_form(lowered + spaced[done..])
}

// Unseen characters make no difference between two words that a space divides anyway.
pub fn plain_gap(gap: Str) -> Text {
  if gap.chars.any(char => char.is_space()) { characters.without_unseen(gap) } else { gap }
}
