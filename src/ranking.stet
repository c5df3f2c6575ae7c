// Finds the cheapest chains of pieces through a lattice. A pass from the end works out the exact
// cost of finishing from each piece. With that, a best-first search from the start meets the chains
// in their final order, and wastes almost nothing on others.
part proofs/ranking

import ./budget { Budget }
import ./capitals { Written }
import ./lattice { Lattice, Piece }
import ./phrase { Phrase }
import ./suggestion { Edit }
import ./vocabulary { Vocabulary, WordId }
import ./wording { Wording }

// A candidate that costs this much more than the best, so is 10,000 times less likely, is dropped.
const max_gap = 400

// Copying a path takes about as long as this many steps, and one more for each of its pieces.
const path_steps = 10

pub data Candidate {
  cost: Int,
  edits: List<Edit>,
  text: Text,       // what the edits give, from the first word
  gist: Text,       // that text but for its case and spacing
  rest_size: Size,  // the bytes at its end that finish a word, if any do
}

// Whether two candidates count as one suggestion. The gists nearly always settle that. But one text
// can have two gists, if a joiner is a new word's last letter in one and was left in the gap after
// that word in the other.
fn Candidate.is_same_phrase(self, other: Candidate) -> Bool {
  @gist == other.gist or @text == other.text
}

// A piece, and the least that the pieces after it can cost.
data Choice { piece: Piece, ahead: Int }

// The pieces that start at one position and lead to the end.
data Fork {
  choices: List<Choice> = [],
  cheapest: Int? = none,      // the cost of finishing from here, without help from the word before
  rivals: List<Choice> = [],  // the choices that could beat that, after the right word
}

fn piece_cost(known: Vocabulary, before: WordId?, piece: Piece) -> Int {
  claim result == price(known, before, piece)

  word = piece.word else return piece.cost
  piece.cost
    + if before is some(previous) {
      known.cost_after(previous, word)
    } else {
      known.entry(word).cost
    }
}

fn Fork.new(take choices: List<Choice>, known: Vocabulary) -> Fork {
  claim result.choices == old choices and result.has_its_rivals(known)
  claim (result.cheapest is none) == (old choices).is_empty()
  claim piece_cost.calls.size <= (old choices).size

  cheapest = choices.map(choice => piece_cost(known, none, choice.piece) + choice.ahead).min()
    else return Fork {}
  rivals = choices.filter(choice => {
    choice.piece.word is some(word)
      and choice.piece.cost + known.entry(word).best_cost + choice.ahead < cheapest
  })

  Fork { choices, cheapest, rivals }
}

// Returns the least that finishing from here can cost, or none if nothing leads to the end.
fn Fork.cost_after(self, before: WordId?, known: Vocabulary, edit work: Budget) -> Int? {
  proved require @has_its_rivals(known)
  claim if succeeds and result is some(cost) { @costs_at_least(cost, before, known) }
  claim if succeeds { (result is none) == (@cheapest is none) }
  claim if succeeds and @rivals.is_empty() { result == @cheapest }

  work.spend(1 + @rivals.size)
  var best = try @cheapest
  for rival in @rivals {
    best = min(best, piece_cost(known, before, rival.piece) + rival.ahead)
  }

  best
}

// Returns `cost`, or that of the cheapest ending if it's less.
fn least_cost(
  cost: Int,
  endings: [Piece],
  before: WordId?,
  known: Vocabulary,
  edit work: Budget,
) -> Int {
  claim piece_cost.calls.size <= work.spent_since(old work)
  claim if succeeds {
    result <= cost
      and (result == cost or not endings.is_empty())
      and every ending in endings { result <= price(known, before, ending) }
  }

  work.spend(endings.size)
  var least = cost
  for ending in endings { least = min(least, piece_cost(known, before, ending)) }

  least
}

fn find_forks(lattice: Lattice, known: Vocabulary, edit work: Budget) -> List<Fork> {
  proved require lattice.has_true_rests(known)
  claim piece_cost.calls.size + (if succeeds { lattice.letters.size } else { 0 })
    <= work.spent_since(old work)
  claim if succeeds {
    are_sound(result, lattice, known) and result[lattice.letters.size].cheapest == 0
  }

  // The phrase as typed leads to the end, if nothing else does.
  claim if succeeds { result[0].cheapest is not none }

  size = lattice.letters.size
  work.spend(size)
  var forks = List.filled(size, Fork {})
  forks.push(Fork { cheapest: 0 })
  for start in reverse 0..size {
    invariant piece_cost.calls.size + size <= work.spent_since(old work)
    invariant are_sound(forks, lattice, known)
    invariant every earlier in 0..start { forks[earlier].choices.is_empty() }
    invariant forks[size] == Fork { cheapest: 0 }
    invariant every at in start..=size {
      if lattice.is_boundary(at) { forks[at].cheapest is not none }
    }

    var choices = List<Choice>()
    for i, piece in lattice.pieces[start] {
      invariant if lattice.pieces[start][..i].any(done => done.is_as_typed) { choices.size > 0 }
      invariant piece_cost.calls.size + size + choices.size <= work.spent_since(old work)
      invariant every choice in choices {
        choice.piece.start == start and is_sound(choice, forks, lattice, known)
      }

      before = lattice.context_after(piece)
      usual = forks[piece.end].cost_after(before, known, edit work) else continue
      ahead = least_cost(usual, lattice.endings_after(piece.end, before), before, known, edit work)
      choices.push(Choice { piece, ahead })
    }

    forks[start] = Fork(choices, known)
  }

  forks
}

// A chain of pieces from the start of the phrase.
data Path {
  pieces: List<Piece> = [],
  cost: Int = 0,
  total: Int,                    // with the cheapest way of finishing
  wording: Wording = Wording(),  // as the suggestion would have it, from its first word
}

fn Path.text(self) -> Str { @wording.text }

fn Path.end(self) -> Size { @pieces.last()?.end else 0 }

fn Path.rest_size(self) -> Size { @pieces.last()?.rest_size else 0 }

// Ties go to the text that comes first, byte by byte, and then to the shorter rest. Going on from a
// path can't lower its total or move its text earlier, so the whole paths leave the queue in this
// order too.
fn is_before(a: Path, b: Path) -> Bool {
  if a.total != b.total { return a.total < b.total }
  a.text() < b.text() or (a.rest_size() < b.rest_size() and a.text() == b.text())
}

// Returns the word that a piece brings in, with its capitals.
fn new_word(piece: Piece, lattice: Lattice, known: Vocabulary) -> Written {
  proved require piece.word is not none
  claim known.find(result.text) is not none and not result.text.has(' ')

  entry = known.entry(piece.word else panic("an unknown word is only kept as typed"))
  lattice.style_at(piece.start).write(entry.spelling, piece.rest_size)
}

// Returns every way of going on from the path, whose last word is `before`.
fn Path.choices(self, before: WordId?, forks: [Fork], lattice: Lattice) -> List<Choice> {
  claim every known: Vocabulary {
    if lattice.has_true_rests(known)
        and are_sound(forks, lattice, known)
        and @is_sound(forks, lattice, known)
        and before == @context(lattice) {
      every choice in result {
        choice.piece.start == end_of(@pieces)
          and is_sound(choice, forks, lattice, known)
          and @total <= @cost + price(known, before, choice.piece) + choice.ahead
      }
    }
  }

  at = @end()
  forks[at].choices + lattice.endings_after(at, before).map(piece => Choice { piece, ahead: 0 })
}

// Returns the word that the next piece can form a pair with.
fn Path.context(self, lattice: Lattice) -> WordId? { lattice.context_after(try @pieces.last()) }

fn Path.extended(self, choice: Choice, cost: Int, lattice: Lattice, known: Vocabulary) -> Path {
  proved require lattice.allows(choice.piece)
  claim result.pieces == @pieces + [choice.piece]
  claim result.cost == cost and result.total == cost + choice.ahead
  claim result.text().bytes == @text().bytes + written(choice.piece, lattice, known)

  piece = choice.piece
  owner = lattice.owners[piece.end - 1]
  word: Text = if piece.is_as_typed {
    lattice.phrase.word(owner)
  } else {
    new_word(piece, lattice, known).text
  }

  gap: Str = if lattice.is_boundary(piece.end) { lattice.phrase.gap_after(owner) } else { " " }
  Path {
    pieces: @pieces + [piece],
    cost,
    total: cost + choice.ahead,
    wording: @wording.extended(word, gap),
  }
}

// All that matters about a path for where it can lead. Paths that cut the letters differently can
// come to the same state. The gist alone doesn't settle that, since the same words can use up more
// letters or fewer, or end in another meaning of a word, with other pairs.
data State { at: Size, before: WordId?, gist: Text }

// Examines a path that has left the queue, which means reading all its text. The claims on work
// count the calls of this, so each such path has to go through it.
fn Path.take_up(self, lattice: Lattice) -> State {
  State { at: @end(), before: @context(lattice), gist: @wording.gist() }
}

// Each edit replaces whole typed words, and as few of them as it can.
fn Path.edits(self, lattice: Lattice, known: Vocabulary) -> List<Edit> {
  proved require is_chain(@pieces, lattice)
  proved require end_of(@pieces) == lattice.letters.size
  claim suggestion.are_allowed(result, lattice.phrase, known)

  // The edits give just the text that the path was ranked by.
  claim suggestion.edited(lattice.phrase.text.bytes, result)
    == with_opening(text_of(@pieces, lattice, known), lattice.phrase)

  claim if @pieces.last() is some(last) { is_last_edit(result, last, lattice, known) }

  spec typed = lattice.phrase.text.bytes
  var edits = List<Edit>()
  for i, piece in @pieces {
    spec at = end_of(@pieces[..i])

    invariant suggestion.are_allowed(edits, lattice.phrase, known)
    invariant every change in edits {
      at > 0 and change.end <= lattice.phrase.words[lattice.owners[at - 1]].end
    }

    invariant if i > 0 { is_last_edit(edits, @pieces[i - 1], lattice, known) }

    // A word that has been split has an edit already, which the next piece adds to.
    invariant lattice.is_boundary(at)
      or (edits.last() is some(open) and open.end == lattice.phrase.words[lattice.owners[at]].end)
    invariant with_opening(text_of(@pieces[..i], lattice, known), lattice.phrase)
      == if at == lattice.letters.size {
        suggestion.edited(typed, edits)
      } else if lattice.is_boundary(at) {
        suggestion.edited(typed[..lattice.phrase.words[lattice.owners[at]].start], edits)
      } else {
        suggestion.edited(typed[..lattice.phrase.words[lattice.owners[at]].end], edits) + " ".bytes
      }

    if piece.is_as_typed { continue }
    end = lattice.phrase.words[lattice.owners[piece.end - 1]].end
    word = new_word(piece, lattice, known).text
    if lattice.is_boundary(piece.start) {
      start = lattice.phrase.words[lattice.owners[piece.start]].start
      edits.push(Edit { start, end, text: word })
    } else {
      edit split = edits[edits.size - 1]
      split.end = end
      split.text.add(" {word}")
    }
  }

  edits
}

fn Path.candidate(self, gist: Str, lattice: Lattice, known: Vocabulary) -> Candidate {
  proved require is_chain(@pieces, lattice) and end_of(@pieces) == lattice.letters.size
  proved require @text().bytes == text_of(@pieces, lattice, known)
  proved require if @pieces.last() is some(last) { lattice.allows_rest(last, known) }
  claim result.cost == @cost and result.text == @text() and result.is_allowed(lattice.phrase, known)

  rest_size = if @pieces.last() is some(last) and last.rest_size > 0 {
    new_word(last, lattice, known).rest_size
  } else {
    0
  }

  Candidate { cost: @cost, edits: @edits(lattice, known), text: @text(), gist, rest_size }
}

// One way of reading the typed words so far: the word that the next can pair with, and its cost.
data Reading { before: WordId?, cost: Int }

// A word that has several meanings is taken in whichever makes the phrase cheapest.
fn cost_as_typed(lattice: Lattice, known: Vocabulary, edit work: Budget) -> Int {
  claim piece_cost.calls.size <= lattice.letters.size + work.spent_since(old work)

  prove every at in 0..lattice.owners.size { lattice.owners[at] <= at }
  var readings: List<Reading> = [Reading { before: none, cost: 0 }]
  for index, typed in lattice.typed_words {
    invariant piece_cost.calls.size <= index + work.spent_since(old work)

    var longer = List<Reading>()
    for i, piece in typed.meanings {
      invariant piece_cost.calls.size <= index + Int(i > 0) + work.spent_since(old work)

      // A meaning is priced once for each reading so far. `find_forks` has spent a step on each
      // letter, which pays for each word's first price. So only extra meanings cost anything here.
      prepaid = if i == 0 { 1 } else { 0 }
      work.spend(readings.size - prepaid)
      cost = readings.map(so_far => so_far.cost + piece_cost(known, so_far.before, piece)).min()
        else panic("each typed word can be kept")
      longer.push(Reading { before: lattice.context_after(piece), cost })
    }

    readings = longer
  }

  readings.map(reading => reading.cost).min() else panic("each typed word can be kept")
}

spec fn Candidate.is_allowed(self, typed: Phrase, known: Vocabulary) -> Bool {
  suggestion.are_allowed(@edits, typed, known)
    and @phrase(typed) == with_opening(@text.bytes, typed)
    and (@rest_size == 0 or suggestion.are_finishing(@edits, typed, known, @rest_size))
}

pub spec fn are_allowed(candidates: [Candidate], typed: Phrase, known: Vocabulary) -> Bool {
  every candidate in candidates { candidate.is_allowed(typed, known) }
}

// The order of suggestions: by cost, and then by phrase, byte by byte.
pub spec fn is_no_later(cost: Int, text: [u8], other_cost: Int, other_text: [u8]) -> Bool {
  cost < other_cost or (cost == other_cost and not other_text.less(text))
}

spec fn Candidate.phrase(self, typed: Phrase) -> [u8] {
  suggestion.edited(typed.text.bytes, @edits)
}

// The phrases all have the same opening, so their texts are in the same order as they are.
pub spec fn are_in_order(candidates: [Candidate]) -> Bool {
  every j, later in candidates {
    every earlier in candidates[..j] {
      is_no_later(earlier.cost, earlier.text.bytes, later.cost, later.text.bytes)
    }
  }
}

pub spec fn are_distinct(candidates: [Candidate]) -> Bool {
  every j, later in candidates {
    every earlier in candidates[..j] { earlier.text != later.text }
  }
}

spec fn has_just_paid(least: Int) -> Bool {
  last Budget.spend(_, steps) returned _ and steps >= least
}

// What ranking has done so far: pricing a piece is a step, and making or taking up a path is ten.
pub spec fn steps_owed() -> Int {
  piece_cost.calls.size + 10 * (Path.extended.calls.size + Path.take_up.calls.size)
}

// Finds up to `limit` candidates that cost less than the phrase as typed, with the best first. If
// the work runs out, `candidates` has those that it got to.
pub fn rank(
  lattice: Lattice,
  known: Vocabulary,
  limit: Size,
  edit candidates: List<Candidate>,
  edit work: Budget,
) {
  proved require candidates.is_empty() and lattice.has_true_rests(known)
  claim candidates.size <= limit and are_allowed(candidates, lattice.phrase, known)
  claim are_in_order(candidates) and are_distinct(candidates)

  // A path is paid for by its length before it's made, and again before it's taken up, and no
  // payment does for two. The 10 is written out, so that lowering `path_steps` can't pass.
  claim before Path.extended(path) { has_just_paid(10 + path.pieces.size) }
  claim before Path.take_up(path) { has_just_paid(10 + path.pieces.size) }
  claim steps_owed() <= work.spent_since(old work)

  forks = find_forks(lattice, known, edit work)
  best = forks[0].cheapest else panic("the phrase as typed leads to the end")
  ceiling = min(best + max_gap, cost_as_typed(lattice, known, edit work) - 1)

  var queue = Heap<Path>(), visited = Set<State>()
  if best <= ceiling { queue.push(Path { total: best }, is_before) }
  while candidates.size < limit and queue.pop(is_before) is some(path) {
    invariant steps_owed() <= work.spent_since(old work)
    invariant is_heap(queue.items(), is_before)
    invariant every waiting in queue.items() { waiting.is_sound(forks, lattice, known) }
    invariant every waiting in queue.items() { waiting.follows(candidates) }
    invariant are_in_order(candidates) and are_distinct(candidates)
    invariant are_allowed(candidates, lattice.phrase, known)

    prove path.is_sound(forks, lattice, known) and path.follows(candidates)
    prove every waiting in queue.items() { not is_before(waiting, path) }
    before = path.context(lattice)
    choices = path.choices(before, forks, lattice)
    work.spend(path_steps + path.pieces.size + choices.size)
    state = path.take_up(lattice)

    // The first path to reach a state is the best, so a later one could only repeat its phrases.
    if not visited.add(state) { continue }
    if path.end() == lattice.letters.size {
      candidate = path.candidate(state.gist, lattice, known)
      if not candidates.any(found => found.is_same_phrase(candidate)) { candidates.push(candidate) }
    }

    prove path.follows(candidates)
    prove every waiting in queue.items() { waiting.follows(candidates) } by {
      following_is_kept(path, waiting, candidates)
    }

    for i, choice in choices {
      invariant steps_owed() + choices.size - i <= work.spent_since(old work)
      invariant is_heap(queue.items(), is_before)
      invariant every waiting in queue.items() { waiting.is_sound(forks, lattice, known) }
      invariant every waiting in queue.items() { waiting.follows(candidates) }

      cost = path.cost + piece_cost(known, before, choice.piece)
      if cost + choice.ahead > ceiling { continue }
      work.spend(path_steps + path.pieces.size)
      longer = path.extended(choice, cost, lattice, known)
      prove longer.is_sound(forks, lattice, known)
      prove not is_before(longer, path) by {
        less_past(longer.text().bytes, path.text().bytes, path.text().size)
      }

      proof following_is_kept(path, longer, candidates)
      queue.push(longer, is_before)
    }
  }
}

// Fills up a ranking that was cut short with the one before it. That had fewer pieces to choose
// from, so each of its candidates has either been found again or belongs after those that were.
pub fn top_up(take found: List<Candidate>, earlier: [Candidate], limit: Size) -> List<Candidate> {
  proved require found.size <= limit and are_in_order(found) and are_distinct(found)
  claim result.size <= limit and are_in_order(result) and are_distinct(result)
  claim every kept in result { (old found).has(kept) or earlier.has(kept) }

  for candidate in earlier {
    if found.size < limit and found.all(ahead => candidate.can_follow(ahead)) {
      found.push(candidate)
    }
  }

  found
}

fn Candidate.can_follow(self, ahead: Candidate) -> Bool {
  (ahead.cost < @cost or (ahead.cost == @cost and ahead.text < @text))
    and @cost <= ahead.cost + max_gap
    and not @is_same_phrase(ahead)
}
