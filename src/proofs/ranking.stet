// Why the candidates come out in order. Going on from a path never lowers its total, and only adds
// to its text. So whatever is in the queue belongs after all that has left it.
part of ranking

spec fn price(known: Vocabulary, before: WordId?, piece: Piece) -> Int {
  piece.cost + if piece.word is some(word) { known.cost_in_context(before, word) } else { 0 }
}

// After this word, no choice here finishes for less than `cost`.
spec fn Fork.costs_at_least(self, cost: Int, before: WordId?, known: Vocabulary) -> Bool {
  every choice in @choices { cost <= price(known, before, choice.piece) + choice.ahead }
}

// Only a rival ever beats `cheapest`.
spec fn Fork.has_its_rivals(self, known: Vocabulary) -> Bool {
  cheapest = @cheapest else return true
  @costs_at_least(cheapest, none, known) and every choice in @choices {
    @rivals.has(choice) or every before: WordId? {
      cheapest <= price(known, before, choice.piece) + choice.ahead
    }
  }
}

// Nor does any of the endings that are kept for this word.
spec fn endings_cost_at_least(
  cost: Int,
  at: Size,
  before: WordId?,
  lattice: Lattice,
  known: Vocabulary,
) -> Bool {
  every ending in lattice.endings_after(at, before) { cost <= price(known, before, ending) }
}

// The choice's `ahead` is no more than any way of going on from it, and is 0 at the end.
spec fn is_sound(choice: Choice, forks: [Fork], lattice: Lattice, known: Vocabulary) -> Bool {
  lattice.allows(choice.piece)
    and lattice.allows_rest(choice.piece, known)
    and forks.get(choice.piece.end) is some(next)
    and next.costs_at_least(choice.ahead, lattice.context_after(choice.piece), known)
    and endings_cost_at_least(
      choice.ahead,
      choice.piece.end,
      lattice.context_after(choice.piece),
      lattice,
      known,
    )
    and (choice.piece.end < lattice.letters.size or choice.ahead == 0)
}

spec fn are_sound(forks: [Fork], lattice: Lattice, known: Vocabulary) -> Bool {
  forks.size == lattice.letters.size + 1 and every start, fork in forks {
    fork.has_its_rivals(known) and every choice in fork.choices {
      choice.piece.start == start and is_sound(choice, forks, lattice, known)
    }
  }
}

// Where a chain has got to.
spec fn end_of(pieces: [Piece]) -> Int { pieces.last()?.end else 0 }

spec fn is_chain(pieces: [Piece], lattice: Lattice) -> Bool {
  every i, piece in pieces {
    lattice.allows(piece) and piece.start == if i == 0 { 0 } else { pieces[i - 1].end }
  }
}

// The word that a piece stands for in the suggestion, and the gap after it.
spec fn written(piece: Piece, lattice: Lattice, known: Vocabulary) -> [u8] {
  if not lattice.allows(piece) { return [] }
  typed = lattice.phrase.text.bytes
  owner = lattice.owners[piece.end - 1]
  span = lattice.phrase.words[owner]
  word = if piece.is_as_typed {
    typed[span.start..span.end]
  } else if piece.word is some(id) and known.entries.get(Int(id)) is some(entry) {
    lattice.style_at(piece.start).write(entry.spelling, piece.rest_size).text.bytes
  } else {
    []
  }

  word
    + if lattice.is_boundary(piece.end) {
      typed[span.end..lattice.phrase.start_of(owner + 1)]
    } else {
      " ".bytes
    }
}

// Unless the piece is as typed, the last edit ends with its word, where its typed word ends.
spec fn is_last_edit(edits: [Edit], piece: Piece, lattice: Lattice, known: Vocabulary) -> Bool {
  piece.is_as_typed
    or (lattice.allows(piece)
      and edits.last() is some(last)
      and last.end == lattice.phrase.words[lattice.owners[piece.end - 1]].end
      and piece.word is some(id)
      and known.entries.get(Int(id)) is some(entry)
      and suggestion.has_last_word(
        last.text.bytes,
        lattice.style_at(piece.start).write(entry.spelling, piece.rest_size).text.bytes,
      ))
}

spec fn text_of(pieces: [Piece], lattice: Lattice, known: Vocabulary) -> [u8] {
  pieces.flat_map(piece => written(piece, lattice, known))
}

// The suggestion that has this text from its first word on.
spec fn with_opening(text: [u8], typed: Phrase) -> [u8] {
  typed.text.bytes[..typed.start_of(0)] + text
}

// The path is a chain with the right text, and no way of going on from it has a lower total.
spec fn Path.is_sound(self, forks: [Fork], lattice: Lattice, known: Vocabulary) -> Bool {
  before = @context(lattice)
  is_chain(@pieces, lattice)
    and (if @pieces.last() is some(last) { lattice.allows_rest(last, known) })
    and @text().bytes == text_of(@pieces, lattice, known)
    and forks.get(end_of(@pieces)) is some(next)
    and next.costs_at_least(@total - @cost, before, known)
    and endings_cost_at_least(@total - @cost, end_of(@pieces), before, lattice, known)
    and (end_of(@pieces) < lattice.letters.size or @total == @cost)
}

// None of the candidates belongs after this path, or so after any that grows from it.
spec fn Path.follows(self, candidates: [Candidate]) -> Bool {
  every found in candidates {
    is_no_later(found.cost, found.text.bytes, @total, @text().bytes)
  }
}

proof fn following_is_kept(path: Path, later: Path, candidates: [Candidate]) {
  require path.follows(candidates), not is_before(later, path)
  claim later.follows(candidates)
}
