// Generates worlds, each of which is a small vocabulary and a phrase that's near its words.
import random
import unicode
import ./setup { Setup }
import ./speller { Answer, Speller }

pub data TypedWord { word: Text, gap: Text }

pub data World {
  counts: Map<Text, Int>,
  pairs: Map<(Text, Text), Int>,
  typed: List<TypedWord>,
  is_typing: Bool = false,
}

pub fn World.phrase(self) -> Text { @typed.map(typed => typed.word + typed.gap).join("") }

pub fn World.lines(self) -> List<Text> {
  @counts.map((word, count) => "{word} {count}")
    + @pairs.map((pair, count) => "{pair.0} {pair.1} {count}")
}

pub fn speller_for(lines: [Text], codes: Str = "XJ") -> Speller {
  Setup { counts: lines.join("\n"), codes }.speller()
}

pub fn World.speller(self) -> Speller { speller_for(@lines()) }

pub const plenty = 10_000_000

pub fn World.ask(self, speller: Speller, limit: Size, max_work: Size) -> Answer {
  speller.suggest(@phrase(), limit, max_work, @is_typing)
}

fn pick(edit rng: random.Rng, choices: [Text]) -> Text { copy choices[rng.below(choices.size)] }

fn make_word(edit rng: random.Rng, longest: Int) -> Text {
  var word = ""
  for _ in 0..=rng.below(longest) { word.add(pick(edit rng, ["a", "b", "é"])) }
  word
}

// Returns a listed word, which may have letters or another word run into it.
pub fn mistype(edit rng: random.Rng, listed: [Text]) -> Text {
  word = pick(edit rng, listed)
  match rng.below(6) {
    0 => word
    1 => word + pick(edit rng, listed)
    2 => word.upper_ascii() + make_word(edit rng, 2)
    3 => make_word(edit rng, 2) + word
    else => make_word(edit rng, 4)
  }
}

// Few letters and few different counts make for many near words and many ties.
pub fn make_world(seed: u32) -> World {
  var rng = random.new(seed), world = World { counts: Map(), pairs: Map(), typed: [] }
  counts = [1, 100, 100, 100, 100_000]
  for _ in 0..=rng.below(16) { world.counts[make_word(edit rng, 5)] = counts[rng.below(5)] }

  listed = world.counts.keys()
  for _ in 0..rng.below(20) {
    pair = (pick(edit rng, listed), pick(edit rng, listed))
    world.pairs[pair] = counts[rng.below(5)]
  }

  gaps: List<Text> = [" ", " ", " ", "  ", "~", " 4k ", " xj "]
  while world.typed.size < 3 and world.typed.sum(typed => typed.word.size) < 10 {
    world.typed.push(TypedWord { word: mistype(edit rng, listed), gap: pick(edit rng, gaps) })
  }

  world
}

// The phrase stops partway through a word, which may have a typo or a space in it, or be run into
// the word before. There are more words and pairs, so that a stem often begins more than five.
pub fn make_typing_world(seed: u32) -> World {
  var world = make_world(seed), rng = random.new(~seed)
  world.is_typing = true
  counts = [1, 100, 100, 100, 100_000]
  for _ in 0..rng.below(30) { world.counts[make_word(edit rng, 7)] = counts[rng.below(5)] }

  listed = world.counts.keys()
  before = pick(edit rng, listed)
  for _ in 0..rng.below(40) {
    first = if rng.below(2) == 0 { copy before } else { pick(edit rng, listed) }
    world.pairs[(first, pick(edit rng, listed))] = counts[rng.below(5)]
  }

  world.typed.truncate(rng.below(2))
  if rng.below(2) == 0 {
    world.typed = [TypedWord { word: before, gap: pick(edit rng, [" ", " ", ","]) }]
  }

  var letters = pick(edit rng, listed).char_list().map(letter => "{letter}")
  letters.truncate(1 + rng.below(letters.size))
  at = rng.below(letters.size)
  match rng.below(8) {
    0 => letters[at] = make_word(edit rng, 2).upper_ascii()
    1 => letters.swap(at, max(at - 1, 0))
    2 => letters.insert(at, " ")
    3 => if world.typed.pop() is some(last) { letters.insert(0, last.word) }
    else => {}
  }

  for word in letters.join("").words() { world.typed.push(TypedWord { word, gap: " " }) }
  world.typed[world.typed.size - 1].gap = if rng.below(10) == 0 {
    pick(edit rng, [" ", "~"])
  } else {
    ""
  }

  world
}

// The last typed word begins more words than are offered, and so do those with another first
// letter.
pub fn make_crowded_world(seed: u32) -> World {
  var world = make_typing_world(seed), rng = random.new(seed)
  stem = unicode.lower(world.typed[world.typed.size - 1].word)
  tail = stem.char_list()[1..].map(letter => "{letter}").join("")
  for _ in 0..16 {
    word = pick(edit rng, ["a", "b", "é"]) + tail + make_word(edit rng, 3)
    world.counts[word] = 100
    if rng.below(2) == 0 and world.counts.has(world.typed[0].word) {
      world.pairs[(world.typed[0].word, word)] = 100
    }
  }

  world
}

// With equal counts and no pairs, most suggestions tie with another.
pub fn make_level_world(seed: u32) -> World { World { ..make_world(seed).leveled(), pairs: Map() } }

// The same world with all its words equally likely, which makes for many ties.
pub fn World.leveled(self) -> World {
  World { ..self, counts: Map.of(@counts.keys(), word => (copy word, 1)) }
}

// The same world with each word changed, wherever it's listed or typed.
pub fn World.respelled(self, change: fn(Str) -> Text) -> World {
  World {
    counts: Map.of_pairs(@counts.map((word, count) => (change(word), count))),
    pairs: Map.of_pairs(@pairs.map((pair, count) => ((change(pair.0), change(pair.1)), count))),
    typed: @typed.map(typed => TypedWord { ..typed, word: change(typed.word) }),
    is_typing: @is_typing,
  }
}

fn in_alphabet(word: Str, alphabet: [Char]) -> Text {
  unicode.lower(word)
    .char_list()
    .map(letter => "{alphabet[if letter == 'a' { 0 } else if letter == 'b' { 1 } else { 2 }]}")
    .join("")
}

// A world in other letters, whose phrase has no capitals. Half of them are leveled. The capitals of
// the default letters sort in another order, or are longer, or would be other letters.
pub fn World.in_other_letters(self, seed: u32, alphabets: Str = "яёа ßàɐ ÿāb") -> World {
  alphabet = alphabets.words().list()[Int(seed % 3)].char_list()
  world = @respelled(word => in_alphabet(word, alphabet))
  if seed % 2 == 0 { world.leveled() } else { world }
}

// Each typed word gets capitals throughout, at its beginning, here and there, or nowhere.
pub fn World.with_capitals(take self, seed: u32) -> World {
  var rng = random.new(seed)
  for edit typed in @typed {
    kind = rng.below(5)
    var word = ""
    for at, letter in typed.word.char_list() {
      is_raised = kind < 2 or (kind == 2 and at == 0) or (kind == 3 and rng.below(2) == 0)
      word.push_char(if is_raised { unicode.upper_char(letter) } else { letter })
    }

    typed.word = word
  }

  self
}
