// The rule on "Σ". Greek has two small sigmas, "σ" and the final "ς", and one capital for both. The
// small ones are different letters, and a typed capital stands for either, wherever it is.
import unicode
import ./forms
import ./words

// Whether the text has a capital sigma, and so can be read in more ways than one.
pub fn is_ambiguous(text: Str) -> Bool { text.contains("Σ") }

// The plain form of a typed word, but with each capital sigma kept for `stands_for` to read.
pub fn typed_form(word: Str) -> Text {
  if not is_ambiguous(word) { return forms.plain_form(word) }
  word.split_text("Σ").map(part => forms.plain_form(part)).join("Σ")
}

// Whether a letter of a typed form is this letter of a listed word.
pub fn stands_for(typed: Char, listed: Char) -> Bool {
  if typed == 'Σ' { listed is 'ς' | 'σ' } else { typed == listed }
}

// The letters that a typed one stands for are neighbors in Unicode's order, and begin with this.
pub fn first_letter_for(typed: Char) -> Char {
  if typed == 'Σ' { 'ς' } else { typed }
}

pub fn letter_count_for(typed: Char) -> Size {
  if typed == 'Σ' { 2 } else { 1 }
}

pub spec fn is_spelling(typed: [Char], listed: [Char]) -> Bool {
  typed.size == listed.size and every at in 0..typed.size { stands_for(typed[at], listed[at]) }
}

// Whether the typed letters are the listed ones, with no typo.
pub fn spells(typed: [Char], listed: [Char]) -> Bool {
  claim result == is_spelling(typed, listed)

  if typed.size != listed.size { return false }
  for at, letter in typed {
    if not stands_for(letter, listed[at]) { return false }
  }

  true
}

// Words that differ only in their sigmas have the same key.
pub fn key(word: Str) -> Text { word.replace("ς", "Σ").replace("σ", "Σ") }

// Whether a capital can be read as this small letter. Unicode's lower case of "Σ" is only "σ".
pub fn lowers_to(capital: Char, small: Char) -> Bool {
  if capital == 'Σ' { stands_for(capital, small) } else { unicode.lower_char(capital) == small }
}

// The plain form of a whole phrase. Each word is lowered by itself, or the "Σ" that ends "ΟΔΟΣ"
// wouldn't be final in "ΟΔΟΣ.AB".
pub fn phrase_form(text: Str) -> Text {
  if not is_ambiguous(text) { return forms.plain_form(text) }
  var lowered = "", done = 0
  for word in words.find(text) {
    lowered.add(text[done..word.start])
    lowered.add(unicode.lower(text[word.start..word.end]))
    done = word.end
  }

  forms.plain_form(lowered + text[done..])
}
