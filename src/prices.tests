import random
import ./budget { OutOfWork }

fn range(first: Int, end: Int) -> WordRange { WordRange { first, end } }

expect outermost([range(4, 5), range(2, 3), range(7, 9), range(2, 7), range(7, 9)])
  == [range(2, 7), range(7, 9)]

fn cheapest(
  counts: Str,
  before: Str = "",
  limit: Size = 100,
  style: Style = :lower_case,
) -> List<Text> {
  known = vocabulary.parse(counts.replace(",", "\n"))
  var work = Budget(limit)
  Prices(known)
    .cheapest(known.ids.get(before), [range(0, known.entries.size)], style, 2, edit work)
    .map(word => copy known.entry(word).spelling)
}

expect cheapest("d 1, c 5, b 5, a 1, e 9") == ["e", "b"]
expect cheapest("a 1, b 1", limit: 2) fails OutOfWork {}

// The pair "a a" doesn't make "a" cheaper, so it's among the words by themselves.
expect cheapest("a 90, b 1, c 1, a a 1, a c 50", before: "a") == ["c"]
expect cheapest("a 90, b 1, c 1, a a 1, a c 50", before: "b") == []

test "a word that a reply might not hold is left out" {
  (long, too_long) = ("é".repeat(1000), "é".repeat(1000) + "s")
  counts = "a 1000, {long} 1, {too_long} 2, a {long} 100, a {too_long} 200"
  expect cheapest(counts) == ["a", long]
  expect cheapest(counts, before: "a") == [long]
}

// "Ɐ" has one byte more than "ɐ", and "Ⱥ" one less than "ⱥ".
test "a word has to be short enough both as it's listed and with its capitals" {
  (fits, grows, shrinks) = ("ɐ".repeat(666), "ɐ".repeat(1000), "ⱥ".repeat(667))
  counts = "{fits} 1, {grows} 2, {shrinks} 3"
  expect cheapest(counts) == [grows, fits]
  expect cheapest(counts, style: each(:leading_capital, :all_capitals)) == [fits]
}

test "ties go to the word that's first as it's written" {
  counts = "аа 1, аб 1, аё 1, ёа 1"
  expect cheapest(counts) == ["аа", "аб"]
  expect cheapest(counts, style: :leading_capital) == ["ёа", "аа"]
  expect cheapest(counts, style: :all_capitals) == ["ёа", "аё"]
}

// The words are in any order, and a few are too long.
fn draw_order(edit rng: random.Rng, style: Style, size: Int) -> Order {
  var places = List<Size?>()
  for place in 0..size {
    places.push(if rng.below(8) == 0 { none } else { place })
  }

  rng.shuffle(edit places)
  Order { style, places }
}

test "it finds what sorting all the ranges' prices finds" (seed: u32, style: Style) {
  var rng = random.new(seed), prices = List<Price>(), ranges = List<WordRange>()
  size = rng.below(80)
  for word in 0..size {
    if rng.below(3) > 0 {
      prices.push(Price { word: WordId(word), cost: rng.below(6) })
    }
  }

  var at = rng.below(10)
  while at < size {
    end = at + 1 + rng.below(40)
    ranges.push(range(at, end))
    at = end + rng.below(10)
  }

  orders = Style.all.map(each => draw_order(edit rng, each, size))
  order = orders[Int(style)]
  expected = prices
    .filter(price => order.places[Int(price.word)] is not none)
    .filter(price => ranges.any(each => each.first <= Int(price.word) < each.end))
    .sorted_by(price => (price.cost, order.places[Int(price.word)] else 0))
    .map(price => price.word)
  rng.shuffle(edit prices)
  count = rng.below(8)
  var work = Budget(10_000)
  expect Tree(prices, orders).cheapest(ranges, order, count, edit work)
    == expected.first_items(count)
}

test "the work is small even if thousands of words tie" {
  order = Order { style: :lower_case, places: List<Size?>.filled_by(30_000, word => word) }
  tree = Tree(List.filled_by(30_000, word => Price { word: WordId(word), cost: 1 }), [order])
  var work = Budget(150)
  expect tree.cheapest([range(777, 29_000)], order, 5, edit work).map(word => Int(word))
    == [777, 778, 779, 780, 781]
}
