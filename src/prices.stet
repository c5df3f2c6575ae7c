// Finds the cheapest few words in some ranges without reading the rest, since a fifth of the
// vocabulary can begin with one letter.
import ./budget { Budget }
import ./capitals { Style }
import ./vocabulary { Vocabulary, WordId, WordRange }

// A finished word can be any amount longer than what was typed, and a reply has it up to ten times.
// This is as much as surely fits in one datagram, beside the longest phrase's other edits.
const max_word_bytes = 2000

data Price { word: WordId, cost: Int }

// How words sort when they're written in one style, since "ё" comes after "я" but "Ё" before "Я".
// A word that's too long in this style has no place.
type Order { style: Style, places: List<Size?> }

fn Order.new(style: Style, known: Vocabulary) -> Order {
  written = known.entries.map(entry => style.write(entry.spelling).text)
  sorted = List.filled_by(written.size, word => word).sorted_by(word => written[word][..])
  var places = List<Size?>.filled(written.size, none)
  for place, word in sorted {
    if written[word].size <= max_word_bytes { places[word] = place }
  }

  Order { style, places }
}

// What a word competes with. Ties go to the word that comes first, byte by byte, as it's sent.
data Bid { cost: Int, place: Size }

fn Order.bid(self, price: Price) -> Bid? {
  Bid { cost: price.cost, place: try @places[Int(price.word)] }
}

fn is_cheaper(a: Bid, b: Bid) -> Bool {
  a.cost < b.cost or (a.cost == b.cost and a.place < b.place)
}

// A tournament for each style. The second half of the nodes are the prices, in the order of their
// words. Each earlier node but the 0th, which is unused, is won by the cheaper of those at twice
// its index and after.
type Tree { prices: List<Price>, winners: List<[u32; 3]> }

// Returns the index of the price that wins at a node.
fn Tree.winner(self, node: Int, style: Style) -> Int {
  if node < @prices.size { Int(@winners[node][Int(style)]) } else { node - @prices.size }
}

fn Tree.new(take prices: List<Price>, orders: [Order]) -> Tree {
  prices.sort_by_int(price => Int(price.word))
  var tree = Tree { winners: List.filled(prices.size, [u32(0); 3]), prices }
  for order in orders {
    for at in reverse 1..tree.prices.size {
      (left, right) = (tree.winner(2 * at, order.style), tree.winner(2 * at + 1, order.style))
      does_right_win = order.bid(tree.prices[right]) is some(bid)
        and (order.bid(tree.prices[left]) is not some(other) or is_cheaper(bid, other))
      tree.winners[at][Int(order.style)] = u32(if does_right_win { right } else { left })
    }
  }

  tree
}

// What the searches have done so far: finding an end of a range is a step, and so is queuing a
// node.
pub spec fn steps_owed() -> Int { Tree.leaf_for.calls.size + Tree.enter.calls.size }

// Returns the node of the first price whose word isn't before this one.
fn Tree.leaf_for(self, word: Int, edit work: Budget) -> Int {
  work.spend(1)
  @prices.size + @prices.partition_point(price => Int(price.word) < word)
}

data Entrant { node: Int, bid: Bid }

fn is_ahead(a: Entrant, b: Entrant) -> Bool { is_cheaper(a.bid, b.bid) }

fn Tree.enter(self, node: Int, order: Order, edit queue: Heap<Entrant>, edit work: Budget) {
  work.spend(1)
  bid = order.bid(@prices[@winner(node, order.style)]) else return
  queue.push(Entrant { node, bid }, is_ahead)
}

// Enters the few nodes that have just this range's prices below them.
fn Tree.enter_range(
  self,
  range: WordRange,
  order: Order,
  edit queue: Heap<Entrant>,
  edit work: Budget,
) {
  claim steps_owed() <= work.spent_since(old work) + Int(fails)

  var low = @leaf_for(range.first, edit work), high = @leaf_for(range.end, edit work)
  while low < high {
    invariant steps_owed() <= work.spent_since(old work)

    if low % 2 == 1 { @enter(low, order, edit queue, edit work) }
    if high % 2 == 1 { @enter(high - 1, order, edit queue, edit work) }
    (low, high) = ((low + 1) / 2, high / 2)
  }
}

fn Tree.cheapest(
  self,
  ranges: [WordRange],
  order: Order,
  count: Size,
  edit work: Budget,
) -> List<WordId> {
  claim steps_owed() <= work.spent_since(old work) + Int(fails)

  var found = List<WordId>(), queue = Heap<Entrant>()
  if @prices.is_empty() { return found }
  for range in ranges { @enter_range(range, order, edit queue, edit work) }

  while found.size < count and queue.pop(is_ahead) is some(best) {
    invariant steps_owed() <= work.spent_since(old work)

    winner = @winner(best.node, order.style)
    found.push(@prices[winner].word)

    // The next cheapest here is one of those that the winner beat on its way up.
    var node = best.node
    while node < @prices.size {
      node = 2 * node + Int(@winner(2 * node, order.style) != winner)
      @enter(node ^ 1, order, edit queue, edit work)
    }
  }

  found
}

// Leaves out each range that's inside another. Beginnings' ranges overlap in no other way.
pub fn outermost(ranges: [WordRange]) -> List<WordRange> {
  var kept = List<WordRange>()
  for range in ranges.sorted_by(range => (range.first, -range.end)) {
    if range.first >= (kept.last()?.end else 0) { kept.push(range) }
  }

  kept
}

pub type Prices { orders: List<Order>, alone: Tree, after: List<Tree> }

pub fn Prices.new(known: Vocabulary) -> Prices {
  var alone = List<Price>(), after = List.filled(known.entries.size, List<Price>())
  is_short = known.entries.map(entry => entry.spelling.size <= max_word_bytes)
  for index, entry in known.entries {
    if is_short[index] { alone.push(Price { word: WordId(index), cost: entry.cost }) }
  }

  for (before, word), cost in known.pair_costs {
    if is_short[Int(word)] { after[Int(before)].push(Price { word, cost }) }
  }

  orders = Style.all.map(style => Order(style, known))
  Prices { alone: Tree(alone, orders), after: after.map(prices => Tree(prices, orders)), orders }
}

// Returns the `count` cheapest words in the ranges, which are apart. With a word before, it looks
// only at the words that a pair with that one makes cheaper.
pub fn Prices.cheapest(
  self,
  before: WordId?,
  ranges: [WordRange],
  style: Style,
  count: Size,
  edit work: Budget,
) -> List<WordId> {
  claim steps_owed() <= work.spent_since(old work) + Int(fails)

  order = @orders[Int(style)]
  word = before else return @alone.cheapest(ranges, order, count, edit work)
  @after[Int(word)].cheapest(ranges, order, count, edit work)
}
