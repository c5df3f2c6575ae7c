// Adds to a lattice the words that the end of an open phrase could be the beginning of.
import ./budget { Budget }
import ./lattice { Junction, Lattice, Piece }
import ./lookups { Lookup }
import ./prices { Prices }
import ./stems
import ./trie { Found, Trie }
import ./vocabulary { Vocabulary, WordId, WordRange }

const finishing_cost = 50

// The letters from `start` to the end of the phrase, read with this many typos.
data Stem { start: Size, typos: Size }

// A search for the cheapest ways to finish a stem, after this word or by itself.
data Search { stem: Stem, before: WordId? }

// Finishes one lattice's stems, as its lookups find them.
pub type Finisher {
  completions: Map<Stem, List<WordRange>> = Map(),  // the words that each stem can be finished as
  searched: Set<Search> = Set(),
}

pub fn Finisher.new() -> Finisher { Finisher {} }

// Its letters end an open phrase, have nothing protected among them, and are enough for its typos.
spec fn Stem.is_sound(self, lattice: Lattice) -> Bool {
  lattice.phrase.is_open
    and lattice.is_unprotected(@start, lattice.owners.size)
    and (@typos == 0 or lattice.owners.size - @start >= 4)
}

pub spec fn Finisher.has_sound_stems(self, lattice: Lattice) -> Bool {
  every stem, _ in @completions { stem.is_sound(lattice) }
}

fn Stem.may_be_finished(self, lattice: Lattice) -> Bool {
  end = lattice.letters.size
  lattice.phrase.is_open
    and (end - @start > 1 or lattice.is_boundary(@start))
    and (@typos == 0 or (@typos == 1 and lattice.has_room_for_typo(@start, end)))
}

// Keeps the words that go on from what a lookup found at the end of the phrase.
pub fn Finisher.note_stem(
  edit self,
  lookup: Lookup,
  near: Found,
  index: Trie,
  lattice: Lattice,
  edit work: Budget,
) {
  proved require @has_sound_stems(lattice)
  proved require lattice.is_unprotected(lookup.start, lattice.letters.size)
  claim @has_sound_stems(lattice) and work.spent >= old work.spent

  stem = Stem { start: lookup.start, typos: lookup.typos }
  if not stem.may_be_finished(lattice) { return }
  ranges = prices.outermost(index.longer_words(near, edit work))
  if not ranges.is_empty() { @completions[stem] = ranges }
}

fn Finisher.has_stem_at(self, start: Size) -> Bool {
  @completions.has(Stem { start, typos: 0 }) or @completions.has(Stem { start, typos: 1 })
}

// Returns where a chain could come to a stem, both with no word before and with each that ends
// there.
fn Finisher.ways_into_stems(self, lattice: Lattice, edit work: Budget) -> Set<Junction> {
  claim work.spent >= old work.spent

  var ways = Set<Junction>()
  ways.add(Junction { at: 0, before: none })
  for pieces in lattice.pieces {
    work.spend(pieces.size)
    for piece in pieces {
      if not @has_stem_at(piece.end) { continue }
      ways.add(Junction { at: piece.end, before: none })
      ways.add(Junction { at: piece.end, before: lattice.context_after(piece) })
    }
  }

  ways
}

// What finishing has done so far: the searches of the prices, and a step for each word's rest.
pub spec fn steps_owed() -> Int { prices.steps_owed() + stems.rest_size.calls.size }

// Returns the piece that reads the stem as the beginning of `word`.
fn Stem.finished_as(self, word: WordId, lattice: Lattice, known: Vocabulary) -> Piece {
  proved require @is_sound(lattice)
  claim result.end == lattice.letters.size and lattice.allows(result)
  claim lattice.allows_rest(result, known)
  claim stems.rest_size.calls.size <= 1

  end = lattice.letters.size
  rest_size = stems.rest_size(lattice.letters[@start..], known.entry(word).spelling, @typos > 0)
    else panic("the trie found a beginning that fits")
  cost = lattice.change_cost(@start, end, @typos) + finishing_cost
  Piece { start: @start, end, word, cost, rest_size }
}

// Finishes the stems that have been found so far. A stem can begin thousands of words, so it gets
// just the `count` cheapest by themselves, and the `count` cheapest pairs for each word before it.
// A phrase that ended in any other word would have `count` phrases ahead of it.
pub fn Finisher.finish(
  edit self,
  known: Vocabulary,
  costs: Prices,
  count: Size,
  edit lattice: Lattice,
  edit work: Budget,
) {
  proved require @has_sound_stems(lattice) and lattice.has_true_rests(known)
  claim lattice.has_same_letters(old lattice) and lattice.has_true_rests(known)
  claim @has_sound_stems(lattice)
  claim steps_owed() <= work.spent_since(old work) + Int(fails)

  // It takes no steps and changes nothing unless a word is open.
  claim if not lattice.phrase.is_open {
    work == old work and identical(self, old self) and identical(lattice, old lattice)
  }

  if @completions.is_empty() { return }
  for way in @ways_into_stems(lattice, edit work) {
    invariant steps_owed() <= work.spent_since(old work)

    for typos in 0..2 {
      stem = Stem { start: way.at, typos }
      ranges = @completions.get(stem) else continue
      if not @searched.add(Search { stem, before: way.before }) { continue }
      for word in costs.cheapest(way.before, ranges, lattice.style_at(way.at), count, edit work) {
        work.spend(lattice.letters.size - way.at)
        lattice.add_ending(way.before, stem.finished_as(word, lattice, known))
      }
    }
  }
}
