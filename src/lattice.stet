// The ways of reading a phrase. The letters of its free words are laid in one row with no spaces,
// and a piece reads a stretch of that row as one word. Any chain of pieces from one end to the
// other is a candidate, so wrong letters, joins and splits all combine. If the last word is still
// being typed, the last piece may also read its stretch as just the beginning of a word.
//
// A lattice begins with the typed words, and lookups.stet and finishing.stet add the other pieces.
import ./capitals { Style }
import ./phrase { Phrase }
import ./sigma
import ./stems
import ./vocabulary { Vocabulary, WordId }

// These are on the vocabulary's scale, so a typo is taken to happen once in 1,000 words.
const typo_cost = 300
const space_cost = 200  // for a missing space or an extra one

pub data Piece {
  start: Size,
  end: Size,
  word: WordId?,  // none for a word that isn't in the vocabulary, and is left as it was typed
  cost: Int,      // of all but the vocabulary's word
  is_as_typed: Bool = false,
  rest_size: Size = 0,  // the bytes at the end of a finished word that haven't been typed
}

// A word of the phrase, which has the letters from `start` up to `end`.
pub data TypedWord {
  start: Size,
  end: Size,
  is_listed: Bool,
  meanings: List<Piece>,  // a piece for each listed word that it spells, or else for an unknown one
  runs_on: Bool,          // whether just spacing leads from it to the next
  style: Style,
}

// A place in the letters, and the word before it that the next piece can form a pair with.
pub data Junction { at: Size, before: WordId? }

pub type Lattice {
  pub readonly phrase: Phrase,
  pub readonly letters: List<Char> = [],
  pub readonly owners: List<Size> = [],  // for each letter, the index of its typed word
  pub readonly typed_words: List<TypedWord> = [],
  pub readonly pieces: List<List<Piece>> = [],  // by where they start

  // The finished words that are only worth trying after one word, by their start and that word.
  // Among `pieces`, every reading of the word before would be priced with every other's pairs.
  endings: Map<Junction, List<Piece>> = Map(),
}
  claim @letters.size == @owners.size == @pieces.size
  claim @phrase.words.size == @typed_words.size
  claim counts_up(@owners, @phrase.words.size)
  claim every index, typed in @typed_words { is_whole_word(@owners, typed.start, typed.end, index) }
  claim every index, typed in @typed_words {
    if typed.runs_on { is_clear_between(@phrase, index, index + 1) }
  }
  claim are_sound(@phrase, @owners, @pieces)
  claim keeps_each_word(@owners, @pieces)
  claim @letters == @phrase.letters(@phrase.words.size)
  claim every way, found in @endings {
    every piece in found {
      piece.start == way.at and piece.end == @owners.size and is_sound(@phrase, @owners, piece)
    }
  }

// The owners go from the first of `count` words to the last, and skip none.
spec fn counts_up(owners: [Size], count: Int) -> Bool {
  (if owners.is_empty() {
    count == 0
  } else {
    owners[0] == 0 and owners[owners.size - 1] == count - 1
  })
    and (every at in 1..owners.size { owners[at] <= owners[at - 1] + 1 })
    and every later in 0..owners.size {
      every at in 0..later { owners[at] <= owners[later] }
    }
}

// The letters from `start` up to `end` are just those of the typed word with this index.
spec fn is_whole_word(owners: [Size], start: Size, end: Size, index: Int) -> Bool {
  start < end <= owners.size
    and owners[start] == index
    and owners[end - 1] == index
    and (start == 0 or owners[start - 1] < index)
    and (end == owners.size or owners[end] > index)
}

// No number or code is among the typed words from `first` to `last`.
spec fn is_clear_between(typed: Phrase, first: Int, last: Int) -> Bool {
  0 <= first <= last < typed.words.size
    and phrase.is_clear(typed.protected, typed.words[first].start, typed.words[last].end)
}

// The piece either keeps one typed word, or puts a vocabulary word where nothing is protected.
spec fn is_sound(typed: Phrase, owners: [Size], piece: Piece) -> Bool {
  piece.start < piece.end <= owners.size
    and if piece.is_as_typed {
      is_whole_word(owners, piece.start, piece.end, owners[piece.start])
    } else {
      piece.word is not none and is_clear_between(typed, owners[piece.start], owners[piece.end - 1])
    }
}

spec fn are_sound(typed: Phrase, owners: [Size], pieces: [List<Piece>]) -> Bool {
  every start in 0..pieces.size {
    every piece in pieces[start] { piece.start == start and is_sound(typed, owners, piece) }
  }
}

// Wherever a typed word begins, there's a piece that keeps it.
spec fn keeps_each_word(owners: [Size], pieces: [List<Piece>]) -> Bool {
  owners.size == pieces.size and every at in 0..owners.size {
    if at == 0 or owners[at - 1] != owners[at] { pieces[at].any(piece => piece.is_as_typed) }
  }
}

// If the piece has a rest, it ends an open phrase, and its letters begin its word.
spec fn has_true_rest(typed: Phrase, letters: [Char], piece: Piece, known: Vocabulary) -> Bool {
  piece.rest_size == 0
    or (typed.is_open
      and not piece.is_as_typed
      and piece.start < piece.end == letters.size
      and piece.word is some(word)
      and known.entries.get(Int(word)) is some(entry)
      and stems.is_rest(letters[piece.start..], entry.spelling, piece.rest_size))
}

pub spec fn Lattice.allows_rest(self, piece: Piece, known: Vocabulary) -> Bool {
  has_true_rest(@phrase, @letters, piece, known)
}

pub spec fn Lattice.has_true_rests(self, known: Vocabulary) -> Bool {
  (every found in @pieces {
    every piece in found { @allows_rest(piece, known) }
  })
    and every _, found in @endings {
      every piece in found { @allows_rest(piece, known) }
    }
}

pub spec fn Lattice.allows(self, piece: Piece) -> Bool { is_sound(@phrase, @owners, piece) }

// There are letters from `start` up to `end`, and no number or code is among them.
pub spec fn Lattice.is_unprotected(self, start: Int, end: Int) -> Bool {
  0 <= start < end <= @owners.size and is_clear_between(@phrase, @owners[start], @owners[end - 1])
}

pub spec fn Lattice.has_same_letters(self, other: Lattice) -> Bool {
  @phrase == other.phrase and @owners == other.owners
}

// An unknown word costs more than any one word that's within its allowance of typos.
fn unknown_word_cost(known: Vocabulary, letter_count: Int) -> Int {
  known.rarest_cost + 150 + 100 * letter_count
}

// Returns the pieces that keep a typed word as it is.
fn meanings_of(spelling: Str, start: Size, end: Size, known: Vocabulary) -> List<Piece> {
  claim result.size > 0 and every piece in result {
    piece.start == start and piece.end == end and piece.is_as_typed and piece.rest_size == 0
  }

  listed = known.meanings(spelling)
  if listed.is_empty() {
    cost = unknown_word_cost(known, end - start)
    return [Piece { start, end, word: none, cost, is_as_typed: true }]
  }

  listed.map(word => Piece { start, end, word, cost: 0, is_as_typed: true })
}

// Begins with just the phrase as it was typed.
pub fn Lattice.new(take phrase: Phrase, known: Vocabulary) -> Lattice {
  claim result.phrase == old phrase and result.has_true_rests(known)

  var lattice = Lattice { phrase }
  for index in 0..lattice.phrase.words.size {
    invariant lattice.letters.size == lattice.owners.size == lattice.pieces.size
    invariant index == lattice.typed_words.size
    invariant counts_up(lattice.owners, index)
    invariant are_sound(lattice.phrase, lattice.owners, lattice.pieces)
    invariant lattice.letters == lattice.phrase.letters(index)
    invariant every found in lattice.pieces {
      every piece in found { piece.rest_size == 0 }
    }

    spelling = sigma.typed_form(lattice.phrase.word(index))
    start = lattice.letters.size
    lattice.letters.append(spelling.char_list())
    end = lattice.letters.size
    lattice.owners.grow_to(end, index)
    lattice.pieces.grow_to(end, [])

    meanings = meanings_of(spelling, start, end, known)
    lattice.pieces[start] = meanings
    lattice.typed_words.push(TypedWord {
      start,
      end,
      is_listed: meanings[0].word is not none,
      meanings,
      runs_on: lattice.phrase.runs_on_after(index),
      style: Style.of(lattice.phrase.word(index)),
    })
  }

  lattice
}

pub fn Lattice.add(edit self, piece: Piece) {
  proved require @allows(piece)
  claim @has_same_letters(old self)
  claim every known: Vocabulary {
    if (old self).has_true_rests(known) and (old self).allows_rest(piece, known) {
      @has_true_rests(known)
    }
  }

  @pieces[piece.start].push(piece)
}

// Adds a last piece. With a word before, it's only ever tried after that word.
pub fn Lattice.add_ending(edit self, before: WordId?, piece: Piece) {
  proved require @allows(piece) and piece.end == @letters.size
  claim @has_same_letters(old self)
  claim every known: Vocabulary {
    if (old self).has_true_rests(known) and (old self).allows_rest(piece, known) {
      @has_true_rests(known)
    }
  }

  if before is none {
    @add(piece)
  } else {
    @endings.get_or_insert(Junction { at: piece.start, before }, []).push(piece)
  }
}

// Returns the typed word that has this letter.
pub fn Lattice.word_at(self, at: Size) -> read TypedWord { @typed_words[@owners[at]] }

// Whether a typed word begins or ends at this position.
pub fn Lattice.is_boundary(self, at: Size) -> Bool {
  at == 0 or at == @letters.size or @owners[at - 1] != @owners[at]
}

// Whether a number, a code, punctuation or an end of the phrase is at this position.
pub fn Lattice.is_break(self, at: Size) -> Bool {
  at == 0 or (@is_boundary(at) and not @word_at(at - 1).runs_on)
}

// Returns the style of a new word that begins at this letter.
pub fn Lattice.style_at(self, at: Size) -> Style {
  style = @word_at(at).style
  if @is_boundary(at) { style } else { style.further_on() }
}

// Returns the word that the piece after this one can form a pair with.
pub fn Lattice.context_after(self, piece: Piece) -> WordId? {
  if @is_break(piece.end) { none } else { piece.word }
}

// Returns the pieces that may come at this position after this word, besides those in `pieces`.
pub fn Lattice.endings_after(self, at: Size, before: WordId?) -> [Piece] {
  claim every piece in result {
    piece.start == at and piece.end == @letters.size and @allows(piece)
  }

  if before is none { return [] }
  @endings.get(Junction { at, before }) else []
}

// Whether a join, a split or a stem with these letters may have a typo.
pub fn Lattice.has_room_for_typo(self, start: Size, end: Size) -> Bool {
  // A typo could swallow a lone letter beyond a space, and turn "vitamin k" into "vitamin".
  end - start >= 4 and not @is_boundary(start + 1) and not @is_boundary(end - 1)
}

// A join pays for the spaces that it removes, and a split's later piece for the one that it adds.
pub fn Lattice.change_cost(self, start: Size, end: Size, typos: Size) -> Int {
  spaces = @owners[end - 1] - @owners[start] + Int(not @is_boundary(start))
  typos * typo_cost + spaces * space_cost
}
