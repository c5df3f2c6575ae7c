// Adds to a lattice the vocabulary's words that are near its letters.
import ./budget { Budget }
import ./lattice { Lattice, Piece }
import ./trie { Found, Trie }
import ./vocabulary { Vocabulary, WordId }

// A search of the vocabulary for the pieces that begin at `start` and have this many typos.
pub data Lookup { start: Size, typos: Size }

// Returns every lookup, with the cheap and the promising ones first in case the work runs out. At
// each start, those with fewer typos have to come first, since the first find of a piece is kept.
pub fn plan(lattice: Lattice) -> List<Lookup> {
  var lookups = List.filled_by(lattice.letters.size, start => Lookup { start, typos: 0 })
  for typed in lattice.typed_words {
    if not typed.is_listed { lookups.push(Lookup { start: typed.start, typos: 1 }) }
  }

  for typed in lattice.typed_words {
    if allowed_typos(lattice, typed.start, typed.end) == 2 {
      lookups.push(Lookup { start: typed.start, typos: 2 })
    }
  }

  for start in 0..lattice.letters.size {
    typed = lattice.word_at(start)
    if typed.start != start or typed.is_listed { lookups.push(Lookup { start, typos: 1 }) }
  }

  lookups
}

// Returns the furthest that its pieces can end. Two typos are only for a word by itself.
fn Lookup.reach(self, lattice: Lattice) -> Size {
  claim lattice.is_unprotected(@start, result)

  var last = lattice.owners[@start]
  while @typos < 2 and lattice.typed_words[last].runs_on { last += 1 }

  lattice.typed_words[last].end
}

// Short words are near too many others to be corrected. The most goes to a long word that's
// certainly wrong, and that nothing is joined to or split from.
fn allowed_typos(lattice: Lattice, start: Size, end: Size) -> Size {
  size = end - start
  typed = lattice.word_at(start)
  if typed.start == start and typed.end == end {
    return if size < 3 { 0 } else if size < 6 or typed.is_listed { 1 } else { 2 }
  }

  Int(lattice.has_room_for_typo(start, end))
}

// The letters from `start` up to `end`, read as this word.
data Placement { start: Size, end: Size, word: WordId }

// Runs one lattice's lookups. Those with more typos find the same words again, so it keeps track of
// what the lattice has already.
pub type Finder { placed: Set<Placement> }

pub fn Finder.new(lattice: Lattice) -> Finder {
  var placed = Set<Placement>()
  for typed in lattice.typed_words {
    for piece in typed.meanings {
      word = piece.word else continue
      placed.add(Placement { start: piece.start, end: piece.end, word })
    }
  }

  Finder { placed }
}

// Adds a lookup's pieces to the lattice. If its letters run to the end of the phrase, it returns
// what the trie found, for finishing to go on from.
pub fn Finder.look_up(
  edit self,
  lookup: Lookup,
  index: Trie,
  edit lattice: Lattice,
  edit work: Budget,
) -> Found? {
  claim lattice.has_same_letters(old lattice)
  claim if succeeds and result is not none {
    lattice.is_unprotected(lookup.start, lattice.letters.size)
  }

  claim every known: Vocabulary {
    if (old lattice).has_true_rests(known) { lattice.has_true_rests(known) }
  }

  // Each visit to the trie takes a step, and so does weighing each word that was found there.
  claim Trie.walk.calls.size + allowed_typos.calls.size <= work.spent_since(old work) + Int(fails)

  Lookup { start, typos } = lookup
  reach = lookup.reach(lattice)
  near = index.matches(lattice.letters[start..reach], typos, edit work)
  for found in near.words {
    work.spend(1)
    (end, word) = (start + found.size, found.word)
    if typos <= allowed_typos(lattice, start, end) and @placed.add(Placement { start, end, word }) {
      lattice.add(Piece { start, end, word, cost: lattice.change_cost(start, end, typos) })
    }
  }

  if reach == lattice.letters.size { near } else { none }
}
