// A new word takes the capitals of the typed word that it begins in.
import unicode
import ./forms
import ./sigma

pub type Style = lower_case | leading_capital | all_capitals

fn is_capital(char: Char) -> Bool {
  unicode.is_upper(char) or unicode.category(char) is :titlecase_letter
}

pub fn Style.of(typed: Str) -> Style {
  letters = typed.char_list()
  if letters.count(char => is_capital(char)) >= 2
      and not letters.any(char => unicode.is_lower(char)) {
    return :all_capitals
  }

  if letters.first() is some(first) and is_capital(first) { :leading_capital } else { :lower_case }
}

// The style of whatever begins after a word's first letter.
pub fn Style.further_on(self) -> Style {
  if self is :leading_capital { :lower_case } else { self }
}

// Adds `capital` in place of `letter`, or else its capital of several characters. The letter stays
// small if that would read back as something else, as "SS" for "ß" would.
fn add_capital(edit text: Text, letter: Char, capital: Char) {
  claim text.size > old text.size
  claim if letter != ' ' and not (old text).has(' ') { not text.has(' ') }

  if capital != letter and sigma.lowers_to(capital, letter) {
    text.push_char(capital)
  } else if unicode.is_lower(letter) and forms.plain_form(unicode.upper("{letter}")) == "{letter}" {
    text.add(unicode.upper("{letter}"))
  } else {
    text.push_char(letter)
  }
}

// It goes letter by letter, so a word can be done in parts.
fn Style.apply(self, plain: Str) -> Text {
  claim result.is_empty() == plain.is_empty()
  claim if not plain.has(' ') { not result.has(' ') }

  var text = "", style = self
  for letter in plain.chars {
    invariant if not plain.has(' ') { not text.has(' ') and not _rest.has(' ') }

    match style {
      :lower_case => text.push_char(letter)
      :leading_capital => add_capital(edit text, letter, unicode.title_char(letter))
      :all_capitals => add_capital(edit text, letter, unicode.upper_char(letter))
    }

    style = style.further_on()
  }

  text
}

// A word as it's sent, and the bytes at its end that haven't been typed.
pub data Written { text: Text, rest_size: Size }

// Writes a vocabulary word, whose last `rest_size` bytes haven't been typed. What's written is
// always that word, so it stays in lower case if a "Σ" would be lowered to the other sigma.
pub fn Style.write(self, word: Str, rest_size: Size = 0) -> Written {
  claim result.text == word or forms.plain_form(result.text) == word
  claim if not word.has(' ') { not result.text.has(' ') }
  claim (result.rest_size == 0) == (rest_size == 0)

  // The rest begins at the same letter, however many bytes the capitals take.
  claim result == Written { text: word, rest_size }
    or (result.rest_size <= result.text.size
      and result.text.bytes[..result.text.size - result.rest_size]
        == @apply(word[..word.size - rest_size]).bytes)

  if self is :lower_case { return Written { text: word, rest_size } }
  cut = word.size - rest_size
  rest = @further_on().apply(word[cut..])
  text = @apply(word[..cut]) + rest
  if forms.plain_form(text) != word { return Written { text: word, rest_size } }
  Written { text, rest_size: rest.size }
}
