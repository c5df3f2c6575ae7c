// The ways of reading a phrase. The letters of its free words are laid in one row with no spaces,
// and a piece reads a stretch of that row as one word. Any chain of pieces from one end to the
// other is a candidate, so wrong letters, joins and splits all combine. If the last word is still
// being typed, the last piece may also read its stretch as just the beginning of a word.
import ./budget { Budget }
import ./capitals { Style }
import ./phrase { Phrase }
import ./prices { Prices }
import ./sigma
import ./stems
import ./trie { Trie }
import ./vocabulary { Vocabulary, WordId, WordRange }

// These are on the vocabulary's scale, so a typo is taken to happen once in 1,000 words.
const typo_cost = 300
const space_cost = 200  // for a missing space or an extra one
const finishing_cost = 50

pub data Piece {
  start: Size,
  end: Size,
  word: WordId?,  // none for a word that isn't in the vocabulary, and is left as it was typed
  cost: Int,      // of all but the vocabulary's word
  is_as_typed: Bool = false,
  rest_size: Size = 0,  // the bytes at the end of a finished word that haven't been typed
}

// A word of the phrase, which has the letters from `start` up to `end`.
pub data TypedWord {
  start: Size,
  end: Size,
  is_listed: Bool,
  meanings: List<Piece>,  // a piece for each listed word that it spells, or else for an unknown one
  runs_on: Bool,          // whether just spacing leads from it to the next
  style: Style,
}

pub type Lattice {
  pub readonly phrase: Phrase,
  pub readonly letters: List<Char> = [],
  pub readonly owners: List<Size> = [],  // for each letter, the index of its typed word
  pub readonly typed_words: List<TypedWord> = [],
  pub readonly pieces: List<List<Piece>> = [],  // by where they start
  seen: Set<(Size, Size, WordId)> = Set(),

  // The words that each stem can be finished as, by where it starts and how many typos it has.
  stems: Map<(Size, Size), List<WordRange>> = Map(),
  finished: Set<(Size, Size, WordId?)> = Set(),  // each stem's start and typos, and a word before

  // The finished words that are only worth trying after one word, by their start and that word.
  // Among `pieces`, every reading of the word before would be priced with every other's pairs.
  endings: Map<(Size, WordId), List<Piece>> = Map(),
}
  claim @letters.size == @owners.size == @pieces.size
  claim @phrase.words.size == @typed_words.size
  claim counts_up(@owners, @phrase.words.size)
  claim every index, typed in @typed_words { is_whole_word(@owners, typed.start, typed.end, index) }
  claim every index, typed in @typed_words {
    if typed.runs_on { is_clear_between(@phrase, index, index + 1) }
  }
  claim are_sound(@phrase, @owners, @pieces)
  claim keeps_each_word(@owners, @pieces)
  claim @letters == @phrase.letters(@phrase.words.size)
  claim every stem, _ in @stems { is_stem(@phrase, @owners, stem.0, stem.1) }
  claim every way, found in @endings {
    every piece in found {
      piece.start == way.0 and piece.end == @owners.size and is_sound(@phrase, @owners, piece)
    }
  }

// The owners go from the first of `count` words to the last, and skip none.
pub spec fn counts_up(owners: [Size], count: Int) -> Bool {
  (if owners.is_empty() {
    count == 0
  } else {
    owners[0] == 0 and owners[owners.size - 1] == count - 1
  })
    and (every at in 1..owners.size { owners[at] <= owners[at - 1] + 1 })
    and every later in 0..owners.size {
      every at in 0..later { owners[at] <= owners[later] }
    }
}

// The letters from `start` up to `end` are just those of the typed word with this index.
spec fn is_whole_word(owners: [Size], start: Size, end: Size, index: Int) -> Bool {
  start < end <= owners.size
    and owners[start] == index
    and owners[end - 1] == index
    and (start == 0 or owners[start - 1] < index)
    and (end == owners.size or owners[end] > index)
}

// No number or code is among the typed words from `first` to `last`.
pub spec fn is_clear_between(typed: Phrase, first: Int, last: Int) -> Bool {
  0 <= first <= last < typed.words.size
    and phrase.is_clear(typed.protected, typed.words[first].start, typed.words[last].end)
}

// The piece either keeps one typed word, or puts a vocabulary word where nothing is protected.
pub spec fn is_sound(typed: Phrase, owners: [Size], piece: Piece) -> Bool {
  piece.start < piece.end <= owners.size
    and if piece.is_as_typed {
      is_whole_word(owners, piece.start, piece.end, owners[piece.start])
    } else {
      piece.word is not none and is_clear_between(typed, owners[piece.start], owners[piece.end - 1])
    }
}

spec fn are_sound(typed: Phrase, owners: [Size], pieces: [List<Piece>]) -> Bool {
  every start in 0..pieces.size {
    every piece in pieces[start] { piece.start == start and is_sound(typed, owners, piece) }
  }
}

// Wherever a typed word begins, there's a piece that keeps it.
spec fn keeps_each_word(owners: [Size], pieces: [List<Piece>]) -> Bool {
  owners.size == pieces.size and every at in 0..owners.size {
    if at == 0 or owners[at - 1] != owners[at] { pieces[at].any(piece => piece.is_as_typed) }
  }
}

// The letters from `start` on end an open phrase, have nothing protected among them, and are enough
// for their typos.
spec fn is_stem(typed: Phrase, owners: [Size], start: Int, typos: Int) -> Bool {
  typed.is_open
    and 0 <= start < owners.size
    and is_clear_between(typed, owners[start], owners[owners.size - 1])
    and (typos == 0 or owners.size - start >= 4)
}

// If the piece has a rest, it ends an open phrase, and its letters begin its word.
pub spec fn has_true_rest(typed: Phrase, letters: [Char], piece: Piece, known: Vocabulary) -> Bool {
  piece.rest_size == 0
    or (typed.is_open
      and not piece.is_as_typed
      and piece.start < piece.end == letters.size
      and piece.word is some(word)
      and known.entries.get(Int(word)) is some(entry)
      and stems.is_rest(letters[piece.start..], entry.spelling, piece.rest_size))
}

pub spec fn Lattice.allows_rest(self, piece: Piece, known: Vocabulary) -> Bool {
  has_true_rest(@phrase, @letters, piece, known)
}

pub spec fn Lattice.has_true_rests(self, known: Vocabulary) -> Bool {
  (every found in @pieces {
    every piece in found { @allows_rest(piece, known) }
  })
    and every _, found in @endings {
      every piece in found { @allows_rest(piece, known) }
    }
}

pub spec fn Lattice.allows(self, piece: Piece) -> Bool { is_sound(@phrase, @owners, piece) }

// An unknown word costs more than any one word that's within its allowance of typos.
fn unknown_word_cost(known: Vocabulary, letter_count: Int) -> Int {
  known.rarest_cost + 150 + 100 * letter_count
}

// Returns the pieces that keep a typed word as it is.
fn meanings_of(spelling: Str, start: Size, end: Size, known: Vocabulary) -> List<Piece> {
  claim result.size > 0 and every piece in result {
    piece.start == start and piece.end == end and piece.is_as_typed and piece.rest_size == 0
  }

  listed = known.meanings(spelling)
  if listed.is_empty() {
    cost = unknown_word_cost(known, end - start)
    return [Piece { start, end, word: none, cost, is_as_typed: true }]
  }

  listed.map(word => Piece { start, end, word, cost: 0, is_as_typed: true })
}

// Begins with just the phrase as it was typed.
pub fn Lattice.new(take phrase: Phrase, known: Vocabulary) -> Lattice {
  claim result.phrase == old phrase and result.has_true_rests(known)

  var lattice = Lattice { phrase }
  for index in 0..lattice.phrase.words.size {
    invariant lattice.letters.size == lattice.owners.size == lattice.pieces.size
    invariant index == lattice.typed_words.size
    invariant counts_up(lattice.owners, index)
    invariant are_sound(lattice.phrase, lattice.owners, lattice.pieces)
    invariant lattice.letters == lattice.phrase.letters(index)
    invariant every found in lattice.pieces {
      every piece in found { piece.rest_size == 0 }
    }

    spelling = sigma.typed_form(lattice.phrase.word(index))
    start = lattice.letters.size
    lattice.letters.append(spelling.char_list())
    end = lattice.letters.size
    lattice.owners.grow_to(end, index)
    lattice.pieces.grow_to(end, [])

    meanings = meanings_of(spelling, start, end, known)
    for piece in meanings {
      if piece.word is some(word) { lattice.seen.add((start, end, word)) }
    }

    lattice.pieces[start] = meanings
    lattice.typed_words.push(TypedWord {
      start,
      end,
      is_listed: meanings[0].word is not none,
      meanings,
      runs_on: lattice.phrase.runs_on_after(index),
      style: Style.of(lattice.phrase.word(index)),
    })
  }

  lattice
}

// Returns the typed word that has this letter.
pub fn Lattice.word_at(self, at: Size) -> read TypedWord { @typed_words[@owners[at]] }

// Whether a typed word begins or ends at this position.
pub fn Lattice.is_boundary(self, at: Size) -> Bool {
  at == 0 or at == @letters.size or @owners[at - 1] != @owners[at]
}

// Whether a number, a code, punctuation or an end of the phrase is at this position.
pub fn Lattice.is_break(self, at: Size) -> Bool {
  at == 0 or (@is_boundary(at) and not @word_at(at - 1).runs_on)
}

// Returns the style of a new word that begins at this letter.
pub fn Lattice.style_at(self, at: Size) -> Style {
  style = @word_at(at).style
  if @is_boundary(at) { style } else { style.further_on() }
}

// Returns the word that the piece after this one can form a pair with.
pub fn Lattice.context_after(self, piece: Piece) -> WordId? {
  if @is_break(piece.end) { none } else { piece.word }
}

// Returns the pieces that may come at this position after this word, besides those in `pieces`.
pub fn Lattice.endings_after(self, at: Size, before: WordId?) -> [Piece] {
  claim every piece in result {
    piece.start == at and piece.end == @letters.size and @allows(piece)
  }

  word = before else return []
  @endings.get((at, word)) else []
}

// Whether a join, a split or a stem with these letters may have a typo.
fn Lattice.has_room_for_typo(self, start: Size, end: Size) -> Bool {
  // A typo could swallow a lone letter beyond a space, and turn "vitamin k" into "vitamin".
  end - start >= 4 and not @is_boundary(start + 1) and not @is_boundary(end - 1)
}

// Short words are near too many others to be corrected. The most goes to a long word that's
// certainly wrong, and that nothing is joined to or split from.
fn Lattice.allowed_typos(self, start: Size, end: Size) -> Size {
  size = end - start
  typed = @word_at(start)
  if typed.start == start and typed.end == end {
    return if size < 3 { 0 } else if size < 6 or typed.is_listed { 1 } else { 2 }
  }

  Int(@has_room_for_typo(start, end))
}

// Whether these letters are a stem that may be finished with this many typos.
fn Lattice.may_finish(self, start: Size, end: Size, typos: Size) -> Bool {
  @phrase.is_open
    and end == @letters.size
    and (end - start > 1 or @is_boundary(start))
    and (typos == 0 or (typos == 1 and @has_room_for_typo(start, end)))
}

// A join pays for the spaces that it removes, and a split's later piece for the one that it adds.
fn Lattice.change_cost(self, start: Size, end: Size, typos: Size) -> Int {
  spaces = @owners[end - 1] - @owners[start] + Int(not @is_boundary(start))
  typos * typo_cost + spaces * space_cost
}

// A search of the vocabulary for the pieces that begin at `start` and have this many typos.
pub data Lookup { start: Size, typos: Size }

// Returns every lookup, with the cheap and the promising ones first in case the work runs out. At
// each start, those with fewer typos have to come first, since the first find of a piece is kept.
pub fn Lattice.plan(self) -> List<Lookup> {
  unknown = @typed_words.filter(typed => not typed.is_listed)
  var lookups = List.filled_by(@letters.size, start => Lookup { start, typos: 0 })
  for typed in unknown { lookups.push(Lookup { start: typed.start, typos: 1 }) }
  for typed in unknown {
    if @allowed_typos(typed.start, typed.end) == 2 {
      lookups.push(Lookup { start: typed.start, typos: 2 })
    }
  }

  for start in 0..@letters.size {
    typed = @word_at(start)
    if typed.start != start or typed.is_listed { lookups.push(Lookup { start, typos: 1 }) }
  }

  lookups
}

// Returns the furthest that a lookup's pieces can end.
fn Lattice.reach(self, lookup: Lookup) -> Size {
  claim lookup.start < result <= @letters.size
  claim is_clear_between(@phrase, @owners[lookup.start], @owners[result - 1])

  var last = @owners[lookup.start]
  while lookup.typos < 2 and @typed_words[last].runs_on { last += 1 }

  @typed_words[last].end
}

pub fn Lattice.look_up(edit self, lookup: Lookup, index: Trie, edit work: Budget) {
  claim @phrase == old @phrase
  claim every known: Vocabulary {
    if (old self).has_true_rests(known) { @has_true_rests(known) }
  }

  // Each visit to the trie takes a step, and so does weighing each word that was found there.
  claim Trie.walk.calls.size + Lattice.allowed_typos.calls.size
    <= work.spent_since(old work) + Int(fails)

  Lookup { start, typos } = lookup
  reach = @reach(lookup)
  near = index.matches(@letters[start..reach], typos, edit work)
  for found in near.words {
    work.spend(1)
    end = start + found.size
    if typos > @allowed_typos(start, end) or not @seen.add((start, end, found.word)) { continue }

    cost = @change_cost(start, end, typos)
    @pieces[start].push(Piece { start, end, word: found.word, cost })
  }

  if not @may_finish(start, reach, typos) { return }
  ranges = prices.outermost(index.longer_words(near, edit work))
  if not ranges.is_empty() { @stems[(start, typos)] = ranges }
}

// Returns where a chain could come to a stem, both with no word before and with each that ends
// there.
fn Lattice.ways_into_stems(self, edit work: Budget) -> Set<(Size, WordId?)> {
  claim work.spent >= old work.spent

  var ways = Set<(Size, WordId?)>()
  ways.add((0, none))
  for pieces in @pieces {
    work.spend(pieces.size)
    for piece in pieces {
      if not @stems.has((piece.end, 0)) and not @stems.has((piece.end, 1)) { continue }
      ways.add((piece.end, none))
      ways.add((piece.end, @context_after(piece)))
    }
  }

  ways
}

// What finishing has done so far: the searches of the prices, and a step for each word's rest.
pub spec fn finishing_steps_owed() -> Int { prices.steps_owed() + stems.rest_size.calls.size }

// Reads the letters from `start` on as the beginning of `word`.
fn Lattice.add_finish(
  edit self,
  start: Size,
  typos: Size,
  before: WordId?,
  word: WordId,
  known: Vocabulary,
) {
  proved require is_stem(@phrase, @owners, start, typos) and @has_true_rests(known)
  claim @phrase == old @phrase and @owners == old @owners and @has_true_rests(known)
  claim identical(@stems, old @stems)
  claim stems.rest_size.calls.size <= 1

  end = @letters.size
  rest_size = stems.rest_size(@letters[start..], known.entry(word).spelling, typos > 0)
    else panic("the trie found a beginning that fits")
  cost = @change_cost(start, end, typos) + finishing_cost
  piece = Piece { start, end, word, cost, rest_size }
  if before is some(first) {
    @endings.get_or_insert((start, first), []).push(piece)
  } else {
    @pieces[start].push(piece)
  }
}

// Finishes the stems that have been found so far. A stem can begin thousands of words, so it gets
// just the `count` cheapest by themselves, and the `count` cheapest pairs for each word before it.
// A phrase that ended in any other word would have `count` phrases ahead of it.
pub fn Lattice.finish(edit self, known: Vocabulary, costs: Prices, count: Size, edit work: Budget) {
  proved require @has_true_rests(known)
  claim @phrase == old @phrase and @has_true_rests(known)
  claim finishing_steps_owed() <= work.spent_since(old work) + Int(fails)

  // It takes no steps and changes nothing unless a word is open.
  claim if not @phrase.is_open { work == old work and identical(self, old self) }

  if @stems.is_empty() { return }
  for (start, before) in @ways_into_stems(edit work) {
    invariant finishing_steps_owed() <= work.spent_since(old work)

    for typos in 0..2 {
      ranges = @stems.get((start, typos)) else continue
      if not @finished.add((start, typos, before)) { continue }
      for word in costs.cheapest(before, ranges, @style_at(start), count, edit work) {
        work.spend(@letters.size - start)
        @add_finish(start, typos, before, word, known)
      }
    }
  }
}
