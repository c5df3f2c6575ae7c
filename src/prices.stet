// Finds the cheapest few words in some ranges without reading the rest, since a fifth of the
// vocabulary can begin with one letter.
import ./budget { Budget }
import ./vocabulary { Vocabulary, WordId, WordRange }

// A finished word can be any amount longer than what was typed, and a reply has it up to ten times.
// This is as much as surely fits in one datagram, beside the longest phrase's other edits.
const max_word_bytes = 2000

data Price { word: WordId, cost: Int }

// Ties go to the word that comes first, byte by byte.
fn is_cheaper(a: Price, b: Price) -> Bool {
  a.cost < b.cost or (a.cost == b.cost and Int(a.word) < Int(b.word))
}

// A tournament. The second half of `nodes` has the prices, in the order of their words. Each
// earlier node but the 0th, which is unused, has the cheaper of those at twice its index and after.
type Tree { nodes: List<Price> }

fn Tree.new(take prices: List<Price>) -> Tree {
  prices.sort_by_int(price => Int(price.word))
  var nodes = prices + prices
  for at in reverse 1..prices.size {
    (left, right) = (nodes[2 * at], nodes[2 * at + 1])
    nodes[at] = if is_cheaper(right, left) { right } else { left }
  }

  Tree { nodes }
}

// What the searches have done so far: finding an end of a range is a step, and so is queuing a
// node.
pub spec fn steps_owed() -> Int { Tree.leaf_for.calls.size + Tree.enter.calls.size }

// Returns the node of the first price whose word isn't before this one.
fn Tree.leaf_for(self, word: Int, edit work: Budget) -> Int {
  work.spend(1)
  half = @nodes.size / 2
  half + @nodes[half..].partition_point(price => Int(price.word) < word)
}

data Entrant { node: Int, price: Price }

fn is_ahead(a: Entrant, b: Entrant) -> Bool { is_cheaper(a.price, b.price) }

fn Tree.enter(self, node: Int, edit queue: Heap<Entrant>, edit work: Budget) {
  work.spend(1)
  queue.push(Entrant { node, price: @nodes[node] }, is_ahead)
}

// Enters the few nodes that have just this range's prices below them.
fn Tree.enter_range(self, range: WordRange, edit queue: Heap<Entrant>, edit work: Budget) {
  claim steps_owed() <= work.spent_since(old work) + Int(fails)

  var low = @leaf_for(range.first, edit work), high = @leaf_for(range.end, edit work)
  while low < high {
    invariant steps_owed() <= work.spent_since(old work)

    if low % 2 == 1 { @enter(low, edit queue, edit work) }
    if high % 2 == 1 { @enter(high - 1, edit queue, edit work) }
    (low, high) = ((low + 1) / 2, high / 2)
  }
}

fn Tree.cheapest(self, ranges: [WordRange], count: Size, edit work: Budget) -> List<WordId> {
  claim steps_owed() <= work.spent_since(old work) + Int(fails)

  var found = List<WordId>(), queue = Heap<Entrant>()
  if @nodes.is_empty() { return found }
  for range in ranges { @enter_range(range, edit queue, edit work) }

  while found.size < count and queue.pop(is_ahead) is some(best) {
    invariant steps_owed() <= work.spent_since(old work)

    found.push(best.price.word)

    // The next cheapest here is one of those that the winner beat on its way up.
    var node = best.node
    while node < @nodes.size / 2 {
      node = 2 * node + Int(@nodes[2 * node].word != best.price.word)
      @enter(node ^ 1, edit queue, edit work)
    }
  }

  found
}

// Leaves out each range that's inside another. Beginnings' ranges overlap in no other way.
pub fn outermost(ranges: [WordRange]) -> List<WordRange> {
  var kept = List<WordRange>()
  for range in ranges.sorted_by(range => (range.first, -range.end)) {
    if range.first >= (kept.last()?.end else 0) { kept.push(range) }
  }

  kept
}

pub type Prices { alone: Tree, after: List<Tree> }

pub fn Prices.new(known: Vocabulary) -> Prices {
  var alone = List<Price>(), after = List.filled(known.entries.size, List<Price>())
  is_short = known.entries.map(entry => entry.spelling.size <= max_word_bytes)
  for index, entry in known.entries {
    if is_short[index] { alone.push(Price { word: WordId(index), cost: entry.cost }) }
  }

  for (before, word), cost in known.pair_costs {
    if is_short[Int(word)] { after[Int(before)].push(Price { word, cost }) }
  }

  Prices { alone: Tree(alone), after: after.map(prices => Tree(prices)) }
}

// Returns the `count` cheapest words in the ranges, which are apart. With a word before, it looks
// only at the words that a pair with that one makes cheaper.
pub fn Prices.cheapest(
  self,
  before: WordId?,
  ranges: [WordRange],
  count: Size,
  edit work: Budget,
) -> List<WordId> {
  claim steps_owed() <= work.spent_since(old work) + Int(fails)

  word = before else return @alone.cheapest(ranges, count, edit work)
  @after[Int(word)].cheapest(ranges, count, edit work)
}
