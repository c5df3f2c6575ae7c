// Which spellings count as the same. Words are compared in their plain form, and codes in a looser
// one. sigma.stet has the variants of the plain form that a capital sigma calls for.
import unicode
import ./characters

// The form in which words are compared and suggested: lower case, with each accent joined to its
// letter, a plain i, plain apostrophes and hyphens, and nothing hidden.
pub fn plain_form(word: Str) -> Text {
  if word.bytes.is_ascii() { return word.lower_ascii() }
  var plain = ""
  for char in word.chars {
    if characters.unseen_kind(char) != :hidden { plain.push_char(characters.plain_sign(char)) }
  }

  unicode.nfc(with_plain_i(unicode.lower(plain)))
}

const dot_above = "\u{307}"

// The default lower case of İ is an i with a second dot.
fn with_plain_i(take lowered: Text) -> Text {
  if not lowered.contains(dot_above) { return lowered }
  var plain = "", is_on_i = false
  for char in unicode.nfd(lowered).chars {
    if is_on_i and "{char}" == dot_above { continue }
    plain.push_char(char)

    // Unicode sorts a mark that's under the letter ahead of the dot.
    is_on_i = char == 'i' or (is_on_i and unicode.nfd("{dot_above}{char}").ends_with(dot_above))
  }

  plain
}

// The form in which codes are compared, which has nothing unseen. It folds case fully, so that
// "STRASSE" matches the code "Straße". Turkish pairs İ with i and I with ı, so all four count as
// one letter.
pub fn code_form(text: Str) -> Text {
  if text.bytes.is_ascii() { return text.lower_ascii() }
  folded = unicode.name_key(plain_form(characters.without_unseen(text)))

  // Folding takes the ligature "ﬁ" apart, so a dot on that is only now on an i.
  folded.replace("i\u{307}", "i").replace("ı", "i")
}
