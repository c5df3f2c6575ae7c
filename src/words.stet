// What counts as a word, in a phrase and in the vocabulary alike.
import unicode
import ./characters { is_mark, unseen_kind }
import ./forms { plain_form }
import ./spans { Span }

pub const max_phrase_bytes = 256

// Whether an unseen character is part of the spelling even at a word's end, since it gives the last
// letter its shape. `letter` is that letter, with any marks.
fn shapes(char: Char, letter: Str) -> Bool {
  if unseen_kind(char) == :joiner {
    return unicode.nfd(plain_form(letter)).char_list().last() is some(last) and is_mark(last)
  }

  is_mark(char) and letter.chars.first() is some(base) and has_variants(base)
}

// Whether it's of a script in which an unseen mark can choose among a letter's shapes.
fn has_variants(letter: Char) -> Bool {
  unicode.script(letter) is :han | :mongolian | :myanmar | :khmer | :phags_pa | :manichaean
    | :egyptian_hieroglyphs
}

type Place = outside | in_word | after_link

// What a character is to the word that's being read.
type Role =
  | letter  // begins a word, or goes on with one
  | accent  // belongs to the last letter
  | link    // is in the word if a letter follows
  | hidden  // is read as if it weren't there
  | layout  // neither begins a word nor ends one
  | divider

// `last_letter` is the letter that the character comes straight after, with any marks.
fn role_of(char: Char, place: Place, last_letter: Str) -> Role {
  is_in_word = place is :in_word
  if unseen_kind(char) is some(kind) {
    if kind is :hidden { return :hidden }
    if is_in_word and shapes(char, last_letter) {
      return if is_mark(char) { :accent } else { :letter }
    }

    return if kind.ends_word { :divider } else { :layout }
  }

  if characters.is_letter(char) { return :letter }
  if is_in_word and is_mark(char) { return :accent }
  if is_in_word and characters.is_link(char) { return :link }
  if characters.is_layout(char) { :layout } else { :divider }
}

// Returns the words of a text, in order.
pub fn find(text: Str) -> List<Span> {
  claim spans.are_in_order(text, result) and every word in result { spans.is_visible(text, word) }
  claim every word in result {
    every at in word.start..word.end { text[at] != ' ' }
  }

  var found = List<Span>(), place = Place.outside, letter_start = 0
  spec var done = 0
  for (at, char) in unicode.char_indices(text) {
    invariant if place is not :outside {
      found.last() is some(word)
        and word.end <= done
        and every i in word.end..done { text[i] != ' ' }
    }

    end = at + char.utf8_size()
    prove at == done and spans.char_at(text, at) == char
    spec done = end

    match role_of(char, place, text[letter_start..at]) {
      :letter => {
        if place is :outside {
          found.push(Span { start: at, end })
        } else {
          found[found.size - 1].end = end
        }

        (place, letter_start) = (:in_word, at)
      }
      :accent => found[found.size - 1].end = end
      :link => place = :after_link
      :hidden => {}
      // What follows isn't straight after the last letter, so it can't shape that. Otherwise a
      // joiner would take an unseen mark that was passed over here for the letter's accent.
      :layout => letter_start = end
      :divider => place = :outside
    }
  }

  found
}

pub fn is_one_word(text: Str) -> Bool {
  claim if result { not text.has(' ') }

  find(text) == [Span { start: 0, end: text.size }]
}
