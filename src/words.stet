// What counts as a word or a number, in a phrase and in the operator's files alike.
import unicode
import ./characters { is_mark, is_unseen, unseen_kind, without_unseen }
import ./spans { Span }

pub const max_phrase_bytes = 256

// The form in which words are compared and suggested: lower case, with each accent joined to its
// letter, a plain i, plain apostrophes and hyphens, and nothing hidden.
pub fn normalize(word: Str) -> Text {
  if word.bytes.is_ascii() { return word.lower_ascii() }
  var plain = ""
  for char in word.chars {
    if unseen_kind(char) != :hidden { plain.push_char(characters.plain_sign(char)) }
  }

  unicode.nfc(with_plain_i(unicode.lower(plain)))
}

const dot_above = "\u{307}"

// The default lower case of İ is an i with a second dot.
fn with_plain_i(take lowered: Text) -> Text {
  if not lowered.contains(dot_above) { return lowered }
  var plain = "", is_on_i = false
  for char in unicode.nfd(lowered).chars {
    if is_on_i and "{char}" == dot_above { continue }
    plain.push_char(char)

    // Unicode sorts a mark that's under the letter ahead of the dot.
    is_on_i = char == 'i' or (is_on_i and unicode.nfd("{dot_above}{char}").ends_with(dot_above))
  }

  plain
}

// The plain form of a typed word. It keeps each "Σ", which doesn't say which small one was meant.
pub fn typed_form(word: Str) -> Text {
  if not word.contains("Σ") { return normalize(word) }
  word.split_text("Σ").map(part => normalize(part)).join("Σ")
}

// Whether a letter of a typed form is this letter of a listed word.
pub fn stands_for(typed: Char, listed: Char) -> Bool {
  if typed == 'Σ' { listed is 'ς' | 'σ' } else { typed == listed }
}

pub spec fn is_spelling(typed: [Char], listed: [Char]) -> Bool {
  typed.size == listed.size and every at in 0..typed.size { stands_for(typed[at], listed[at]) }
}

// Whether the typed letters are the listed ones, with no typo.
pub fn spells(typed: [Char], listed: [Char]) -> Bool {
  claim result == is_spelling(typed, listed)

  if typed.size != listed.size { return false }
  for at, letter in typed {
    if not stands_for(letter, listed[at]) { return false }
  }

  true
}

// The form in which codes are compared. name_key folds case fully, so that "STRASSE" matches the
// code "Straße". Turkish pairs İ with i and I with ı, so all four count as one letter.
pub fn fold(text: Str) -> Text {
  if text.bytes.is_ascii() { return text.lower_ascii() }
  unicode.name_key(normalize(without_unseen(text))).replace("i\u{307}", "i").replace("ı", "i")
}

// Texts that differ only in their spacing, or in what `normalize` ignores, have the same gist.
pub fn gist(text: Str) -> Text {
  spaced = unicode.words(text).join(" ")
  if not spaced.contains("Σ") { return normalize(spaced) }

  // Each word is lowered by itself, or the "Σ" that ends "ΟΔΟΣ" wouldn't be final in "ΟΔΟΣ.AB".
  var lowered = "", done = 0
  for word in find(spaced) {
    lowered.add(spaced[done..word.start])
    lowered.add(unicode.lower(spaced[word.start..word.end]))
    done = word.end
  }

  normalize(lowered + spaced[done..])
}

// Unseen characters make no difference between two words that a space divides anyway.
pub fn plain_gap(gap: Str) -> Text {
  if gap.chars.any(char => char.is_space()) { without_unseen(gap) } else { gap }
}

// Whether an unseen character is part of the spelling even at a word's end, since it gives the last
// letter its shape. `letter` is that letter, with any marks.
fn shapes(char: Char, letter: Str) -> Bool {
  if unseen_kind(char) == :joiner {
    return unicode.nfd(normalize(letter)).char_list().last() is some(last) and is_mark(last)
  }

  is_mark(char) and letter.chars.first() is some(base) and has_variants(base)
}

// Whether it's of a script in which an unseen mark can choose among a letter's shapes.
fn has_variants(letter: Char) -> Bool {
  unicode.script(letter) is :han | :mongolian | :myanmar | :khmer | :phags_pa | :manichaean
    | :egyptian_hieroglyphs
}

fn is_filler(char: Char) -> Bool { unseen_kind(char) == :filler }

type Place = outside | in_word | after_link

// What a character is to the word that's being read.
type Role =
  | letter  // begins a word, or goes on with one
  | accent  // belongs to the last letter
  | link    // is in the word if a letter follows
  | hidden  // is read as if it weren't there
  | layout  // neither begins a word nor ends one
  | divider

// `last_letter` is the letter that the character comes straight after, with any marks.
fn role_of(char: Char, place: Place, last_letter: Str) -> Role {
  is_in_word = place is :in_word
  if unseen_kind(char) is some(kind) {
    if kind is :hidden { return :hidden }
    if is_in_word and shapes(char, last_letter) {
      return if is_mark(char) { :accent } else { :letter }
    }

    return if kind.ends_word { :divider } else { :layout }
  }

  if characters.is_letter(char) { return :letter }
  if is_in_word and is_mark(char) { return :accent }
  if is_in_word and characters.is_link(char) { return :link }
  if characters.is_layout(char) { :layout } else { :divider }
}

// Returns the words of a text, in order.
pub fn find(text: Str) -> List<Span> {
  claim spans.are_in_order(text, result) and every word in result { spans.is_visible(text, word) }
  claim every word in result {
    every at in word.start..word.end { text[at] != ' ' }
  }

  var found = List<Span>(), place = Place.outside, letter_start = 0
  spec var done = 0
  for (at, char) in unicode.char_indices(text) {
    invariant if place is not :outside {
      found.last() is some(word)
        and word.end <= done
        and every i in word.end..done { text[i] != ' ' }
    }

    end = at + char.utf8_size()
    prove at == done and spans.char_at(text, at) == char
    spec done = end

    match role_of(char, place, text[letter_start..at]) {
      :letter => {
        if place is :outside {
          found.push(Span { start: at, end })
        } else {
          found[found.size - 1].end = end
        }

        (place, letter_start) = (:in_word, at)
      }
      :accent => found[found.size - 1].end = end
      :link => place = :after_link
      :hidden => {}
      // What follows isn't straight after the last letter, so it can't shape that. Otherwise a
      // joiner would take an unseen mark that was passed over here for the letter's accent.
      :layout => letter_start = end
      :divider => place = :outside
    }
  }

  found
}

pub fn is_one_word(text: Str) -> Bool {
  claim if result { not text.has(' ') }

  find(text) == [Span { start: 0, end: text.size }]
}

// The plain form of an entry in the vocabulary. A filler at either end is no part of its word.
pub fn listed_form(entry: Str) -> Text {
  plain = normalize(entry)
  if plain.bytes.is_ascii() or unicode.trim_where(plain, is_filler).size == plain.size {
    return plain
  }

  [word] = find(plain) else return plain
  is_padded = plain[..word.start].chars.all(is_filler) and plain[word.end..].chars.all(is_filler)
  if is_padded { copy plain[word.start..word.end] } else { plain }
}

// Whether it has a space, and nothing else that can be seen.
pub fn is_spacing(gap: Str) -> Bool {
  gap.chars.any(char => char.is_space())
    and gap.chars.all(char => char.is_space() or is_unseen(char))
}
