// The ways of reading a phrase. The letters of its free words are laid in one row with no spaces,
// and a piece reads a stretch of that row as one word. Any chain of pieces from one end to the
// other is a candidate, so wrong letters, joins and splits all combine.
import ./budget { Budget }
import ./phrase { Phrase }
import ./trie { Trie }
import ./vocabulary { Vocabulary, WordId }
import ./words

// These are on the vocabulary's scale, so a typo is taken to happen once in 1,000 words.
const typo_cost = 300
const space_cost = 200  // for a missing space or an extra one

pub data Piece {
  start: Size,
  end: Size,
  word: WordId?,  // none for a word that isn't in the vocabulary, and is left as it was typed
  cost: Int,      // of all but the vocabulary's word
  is_as_typed: Bool = false,
}

pub type Lattice {
  pub readonly phrase: Phrase,
  pub readonly letters: List<Char> = [],
  pub readonly owners: List<Size> = [],         // for each letter, the index of its typed word
  pub readonly as_typed: List<Piece> = [],      // one for each typed word
  pub readonly pieces: List<List<Piece>> = [],  // by where they start
  runs_on: List<Bool> = [],                     // for each typed word
  seen: Set<(Size, Size, WordId)> = Set(),
}
  claim @letters.size == @owners.size == @pieces.size
  claim @phrase.words.size == @as_typed.size == @runs_on.size
  claim counts_up(@owners, @phrase.words.size)
  claim every index, typed in @as_typed { is_whole_word(@owners, typed, index) }
  claim every index, runs_on in @runs_on {
    if runs_on { is_clear_between(@phrase, index, index + 1) }
  }
  claim are_sound(@phrase, @owners, @pieces)
  claim keeps_each_word(@owners, @pieces)

// The owners go from the first of `count` words to the last, and skip none.
pub spec fn counts_up(owners: [Size], count: Int) -> Bool {
  (if owners.is_empty() {
    count == 0
  } else {
    owners[0] == 0 and owners[owners.size - 1] == count - 1
  })
    and (every at in 1..owners.size { owners[at] <= owners[at - 1] + 1 })
    and every later in 0..owners.size {
      every at in 0..later { owners[at] <= owners[later] }
    }
}

// The piece has just the letters of the typed word with this index.
spec fn is_whole_word(owners: [Size], piece: Piece, index: Int) -> Bool {
  piece.start < piece.end <= owners.size
    and owners[piece.start] == index
    and owners[piece.end - 1] == index
    and (piece.start == 0 or owners[piece.start - 1] < index)
    and (piece.end == owners.size or owners[piece.end] > index)
}

// No number or code is among the typed words from `first` to `last`.
pub spec fn is_clear_between(typed: Phrase, first: Int, last: Int) -> Bool {
  0 <= first <= last < typed.words.size
    and phrase.is_clear(typed.protected, typed.words[first].start, typed.words[last].end)
}

// The piece either keeps one typed word, or puts a vocabulary word where nothing is protected.
pub spec fn is_sound(typed: Phrase, owners: [Size], piece: Piece) -> Bool {
  piece.start < piece.end <= owners.size
    and if piece.is_as_typed {
      is_whole_word(owners, piece, owners[piece.start])
    } else {
      piece.word is not none and is_clear_between(typed, owners[piece.start], owners[piece.end - 1])
    }
}

spec fn are_sound(typed: Phrase, owners: [Size], pieces: [List<Piece>]) -> Bool {
  every start in 0..pieces.size {
    every piece in pieces[start] { piece.start == start and is_sound(typed, owners, piece) }
  }
}

// Wherever a typed word begins, there's a piece that keeps it.
spec fn keeps_each_word(owners: [Size], pieces: [List<Piece>]) -> Bool {
  owners.size == pieces.size and every at in 0..owners.size {
    if at == 0 or owners[at - 1] != owners[at] { pieces[at].any(piece => piece.is_as_typed) }
  }
}

pub spec fn Lattice.allows(self, piece: Piece) -> Bool { is_sound(@phrase, @owners, piece) }

// An unknown word costs more than any one word that's within its allowance of typos.
fn unknown_word_cost(known: Vocabulary, letter_count: Int) -> Int {
  known.rarest_cost + 150 + 100 * letter_count
}

// Begins with just the phrase as it was typed.
pub fn Lattice.new(take phrase: Phrase, known: Vocabulary) -> Lattice {
  claim result.phrase == old phrase

  var lattice = Lattice { phrase }
  for index in 0..lattice.phrase.words.size {
    invariant lattice.letters.size == lattice.owners.size == lattice.pieces.size
    invariant index == lattice.as_typed.size == lattice.runs_on.size
    invariant counts_up(lattice.owners, index)
    invariant are_sound(lattice.phrase, lattice.owners, lattice.pieces)

    spelling = words.normalize(lattice.phrase.word(index))
    start = lattice.letters.size
    lattice.letters.append(spelling.char_list())
    end = lattice.letters.size
    lattice.owners.grow_to(end, index)
    lattice.pieces.grow_to(end, [])
    lattice.runs_on.push(lattice.phrase.runs_on_after(index))

    word = known.ids.get(spelling)
    cost = if word is none { unknown_word_cost(known, end - start) } else { 0 }
    piece = Piece { start, end, word, cost, is_as_typed: true }
    lattice.as_typed.push(piece)
    lattice.pieces[start].push(piece)
    if word is some(id) { lattice.seen.add((start, end, id)) }
  }

  lattice
}

// Whether a typed word begins or ends at this position.
pub fn Lattice.is_boundary(self, at: Size) -> Bool {
  at == 0 or at == @letters.size or @owners[at - 1] != @owners[at]
}

// Whether a number, a code, punctuation or an end of the phrase is at this position.
pub fn Lattice.is_break(self, at: Size) -> Bool {
  at == 0 or (@is_boundary(at) and not @runs_on[@owners[at - 1]])
}

// Short words are near too many others to be corrected. The most goes to a long word that's
// certainly wrong, and that nothing is joined to or split from.
fn Lattice.allowed_typos(self, start: Size, end: Size) -> Size {
  size = end - start
  typed = @as_typed[@owners[start]]
  if typed.start == start and typed.end == end {
    return if size < 3 { 0 } else if size < 6 or typed.word is not none { 1 } else { 2 }
  }

  // A typo could swallow a lone letter beyond a space, and turn "vitamin k" into "vitamin".
  if size < 4 or @is_boundary(start + 1) or @is_boundary(end - 1) { 0 } else { 1 }
}

// A search of the vocabulary for the pieces that begin at `start` and have this many typos.
pub data Lookup { start: Size, typos: Size }

// Returns every lookup, with the cheap and the promising ones first in case the work runs out. At
// each start, those with fewer typos have to come first, since the first find of a piece is kept.
pub fn Lattice.plan(self) -> List<Lookup> {
  unknown = @as_typed.filter(typed => typed.word is none)
  var lookups = List.filled_by(@letters.size, start => Lookup { start, typos: 0 })
  for typed in unknown { lookups.push(Lookup { start: typed.start, typos: 1 }) }
  for typed in unknown {
    if @allowed_typos(typed.start, typed.end) == 2 {
      lookups.push(Lookup { start: typed.start, typos: 2 })
    }
  }

  for start in 0..@letters.size {
    typed = @as_typed[@owners[start]]
    if typed.start != start or typed.word is not none { lookups.push(Lookup { start, typos: 1 }) }
  }

  lookups
}

// Returns the furthest that a lookup's pieces can end.
fn Lattice.reach(self, lookup: Lookup) -> Size {
  claim lookup.start < result <= @letters.size
  claim is_clear_between(@phrase, @owners[lookup.start], @owners[result - 1])

  var last = @owners[lookup.start]
  while lookup.typos < 2 and @runs_on[last] { last += 1 }

  @as_typed[last].end
}

pub fn Lattice.look_up(edit self, lookup: Lookup, index: Trie, edit work: Budget) {
  claim @phrase == old @phrase

  // Each visit to the trie takes a step, and so does weighing each word that was found there.
  claim Trie.walk.calls.size + Lattice.allowed_typos.calls.size
    <= work.spent_since(old work) + Int(fails)

  Lookup { start, typos } = lookup
  for found in index.matches(@letters[start..@reach(lookup)], typos, edit work).words {
    work.spend(1)
    end = start + found.size
    if typos > @allowed_typos(start, end) or not @seen.add((start, end, found.word)) { continue }

    spaces = @owners[end - 1] - @owners[start] + Int(not @is_boundary(start))
    cost = typos * typo_cost + spaces * space_cost
    @pieces[start].push(Piece { start, end, word: found.word, cost })
  }
}
