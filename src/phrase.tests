import random
import ./plain

fn free_words(text: Str) -> List<Text> {
  phrase = Phrase(text, codes.parse("kallax\nrx pro"))
  List.filled_by(phrase.words.size, index => copy phrase.word(index))
}

expect free_words("white kallax shelf 2x4cm") == ["white", "shelf"]
expect free_words("rx pro and pro") == ["and", "pro"]
expect free_words("kallax-shelf kallax's") == []
expect free_words("it's t-okal laxe's head") == ["it's", "head"]

test "words run on across spaces, but not across punctuation or a number" {
  phrase = Phrase("(a \t b, c 4 d)", codes.parse(""))
  expect phrase.opening() == "("
  expect List.filled_by(4, i => copy phrase.gap_after(i)) == [" \t ", ", ", " 4 ", ")"]
  expect List.filled_by(4, i => phrase.runs_on_after(i)) == [true, false, false, false]
}

test "words run on across any unseen character, if there's a space too" {
  for char in plain.unseen_chars() {
    for gap in ["{char} ", " {char}", "\u{a0}{char}{char}\t"] {
      phrase = Phrase("a{gap}b", codes.parse(""))
      expect phrase.gap_after(0) == gap and phrase.runs_on_after(0)
    }

    for gap in ["{char}", "{char}, ", " {char}4 "] {
      expect not Phrase("a{gap}b", codes.parse("")).runs_on_after(0)
    }
  }
}

test "the opening, the words and the gaps make up the whole text" (text: Text) {
  phrase = Phrase(text, codes.parse(""))
  var whole: Text = phrase.opening()
  for index in 0..phrase.words.size { whole.add("{phrase.word(index)}{phrase.gap_after(index)}") }
  expect whole == text
}

// Letters and digits, each with another way to type it. `reads` has one character for each that's
// compared, and `count` is how many it adds to the length of a listed code.
table Glyph | listed: Str                | typed: Str         | reads: Str | count: Int {
  plain     | "E"                        | "e"                | "e"        | 1
  accent    | "É"                        | "e\u{ad}\u{301}"   | "é"        | 1
  apart     | "e\u{301}"                 | "É"                | "é"        | 1
  stacked   | "E\u{20d7}"                | "e\u{20d7}"        | "→"        | 1
  single    | "S"                        | "ſ"                | "s"        | 1
  sharp     | "ß"                        | "SS"               | "ss"       | 1
  double    | "SS"                       | "ß"                | "ss"       | 2
  dotted    | "İ"                        | "ı"                | "i"        | 1
  sigma     | "Σ"                        | "ς"                | "σ"        | 1
  open      | "가"                       | "\u{1100}\u{1161}" | "가"       | 1
  closed    | "\u{1100}\u{1161}\u{11a8}" | "각"               | "각"       | 1
  digit     | "7"                        | "7"                | "7"        | 1
  keycap    | "7\u{fe0f}\u{20e3}"        | "7"                | "7"        | 1
  square    | "²"                        | "²"                | "²"        | 1
}

// What may follow a glyph. None of it is a letter that can be seen, a digit or a letter's accent.
const signs: List<Text> = [
  "",
  "",
  "",
  " ",
  " ",
  " ",
  "\u{3000}",
  "-",
  "–",
  "'",
  "\u{2bc}",
  ", ",
  "+",
  "❤\u{fe0f}",
  " \u{301}",
  "\u{ad}",
  "\u{200b}",
  "\u{200d}",
  "\u{fe0f}",
  "\u{3164}",
]

fn draw_glyphs(edit rng: random.Rng, count: Int) -> List<Glyph> {
  var glyphs = List<Glyph>()
  for _ in 0..count { glyphs.push(Glyph.all[rng.below(Glyph.all.size)]) }
  glyphs
}

fn reading(glyphs: [Glyph]) -> List<Char> { glyphs.flat_map(glyph => glyph.reads.char_list()) }

// A file of codes, a phrase, and where the phrase has each letter or digit of a long code.
data Catalog { file: Text = "", typed: Text = "", held: List<Span> = [] }

fn draw_catalog(seed: u32) -> Catalog {
  var rng = random.new(seed), catalog = Catalog {}, places = List<Span>()
  glyphs = draw_glyphs(edit rng, 20)
  for glyph in glyphs {
    start = catalog.typed.size
    catalog.typed.add(glyph.typed)
    places.grow_by(glyph.reads.char_count(), Span { start, end: catalog.typed.size })
    catalog.typed.add(signs[rng.below(signs.size)])
  }

  // Each code is a stretch of the phrase, which may have one glyph changed.
  for _ in 0..=rng.below(4) {
    var code = copy glyphs[rng.below(glyphs.size)..].first_items(3 + rng.below(5))
    if rng.below(2) == 0 { code[rng.below(code.size)] = draw_glyphs(edit rng, 1)[0] }
    for glyph in code {
      catalog.file.add("{glyph.listed}{signs[rng.below(signs.size)]}")
    }

    // No phrase has this sign, so only a code's letters and digits can get it recognized.
    catalog.file.add("#\n")
    if code.sum(glyph => glyph.count) < 5 { continue }
    wanted = reading(code)
    for at in 0..places.size {
      if reading(glyphs)[at..].first_items(wanted.size) == wanted {
        catalog.held.extend(places[at..at + wanted.size])
      }
    }
  }

  catalog
}

test "a word is held just when it has some of a long code's letters and digits" (seed: u32) {
  Catalog { file, typed, held } = draw_catalog(seed)
  expect Phrase(typed, codes.parse(file)).words
    == Phrase(typed, codes.parse("")).words.filter(word => not held.any(at => at.overlaps(word)))
}

test "the drawn phrases often have a long code, and often have none" {
  with_code = List.filled_by(200, seed => draw_catalog(u32(seed))).count(each => each.held.size > 0)
  expect 40 < with_code < 160
}
