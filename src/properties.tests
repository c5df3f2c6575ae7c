// Rules that hold between the speller's own answers on generated worlds, and need no model.
import unicode
import ./plain
import ./worlds { make_typing_world, make_world, plenty }

// Capitals may change which of the tied phrases make the limit.
test "capitals never change what a suggestion costs" (seed: u32) {
  world = each(make_world(seed), make_typing_world(seed)).in_other_letters(seed)
  speller = world.speller()
  small = world.ask(speller, 5, plenty).suggestions
  raised = world.with_capitals(seed).ask(speller, 5, plenty).suggestions
  expect raised.map(found => found.cost) == small.map(found => found.cost)
  for found in raised {
    expect found.cost == raised[raised.size - 1].cost
      or small.any(
        same => same.cost == found.cost
          and same.phrase.words().list() == unicode.lower(found.phrase).words().list()
      )
  }

  expect small.all(found => found.phrase == unicode.lower(found.phrase))
}

test "no edit changes just the capitals of what was typed" (seed: u32) {
  world = each(make_world(seed), make_typing_world(seed)).in_other_letters(seed).with_capitals(seed)
  for found in world.ask(world.speller(), 5, plenty).suggestions {
    for change in found.edits {
      expect unicode.lower(change.text) != unicode.lower(world.phrase()[change.start..change.end])
    }
  }
}

fn without_unseen(text: Str) -> Text {
  unicode.split_where(text, unicode.is_default_ignorable).join("")
}

// Unseen characters may change the order of tied phrases.
test "unseen characters beside spaces change no suggestion" (
  seed: u32,
  first: plain.Unseen,
  second: plain.Unseen,
) {
  world = each(make_world(seed), make_typing_world(seed))
  speller = world.speller()
  gap = each(
    "{first.text} ",
    " {first.text}",
    " {first.text} ",
    "{first.text}{second.text} {second.text}",
  )

  // A joiner after an accent would be a letter.
  typed = world.phrase().replace(" ", gap).replace("é{first.text}", "é {first.text}")
  found = speller.suggest(typed, 5, plenty, world.is_typing).suggestions
  expected = speller.suggest(without_unseen(typed), 5, plenty, world.is_typing).suggestions
  expect found.map(offer => offer.cost) == expected.map(offer => offer.cost)
  for offer in found {
    expect offer.cost == found[found.size - 1].cost
      or expected.any(
        same => same.cost == offer.cost
          and same.phrase.words().list() == without_unseen(offer.phrase).words().list()
      )
  }
}

test "typing makes no difference if something follows the last word" (seed: u32) {
  world = make_world(seed)
  speller = world.speller()
  expect speller.suggest(world.phrase(), 5, plenty, is_typing: true)
    == speller.suggest(world.phrase(), 5, plenty)
}

test "more work never makes the first suggestion worse" (seed: u32) {
  world = each(make_world(seed), make_typing_world(seed))
  speller = world.speller()
  needed = world.ask(speller, 3, plenty).work
  var best = Int.max_value()
  for tenths in 0..=10 {
    answer = world.ask(speller, 3, needed * tenths / 10)
    expect answer.is_complete == (tenths == 10)
    cost = answer.suggestions.first()?.cost else Int.max_value()
    expect cost <= best
    best = cost
  }
}

// Until there's a first suggestion, how many were asked for makes no difference to the search. So
// if a limit of 1 gets one, the same work has found it for any limit.
test "asking for more suggestions never delays the first one" (seed: u32) {
  world = each(make_world(seed), make_typing_world(seed))
  speller = world.speller()
  needed = world.ask(speller, 1, plenty).work
  least = List
    .filled_by(needed, steps => steps)
    .partition_point(steps => world.ask(speller, 1, steps).suggestions.is_empty())
  expect world.ask(speller, each(2, 5), least).suggestions.first_items(1)
    == world.ask(speller, 1, least).suggestions
}

test "with more work, a suggestion only gives way to a better one" (seed: u32) {
  world = each(make_world(seed), make_typing_world(seed))
  speller = world.speller()
  needed = world.ask(speller, 5, plenty).work
  var costs = List<Int>()
  for part in 0..=40 {
    found = world.ask(speller, 5, needed * part / 40).suggestions
    for i, before in costs {
      expect (found.get(i) is some(now) and now.cost <= before) or before > found[0].cost + 400
    }

    expect found.all(offer => offer.cost <= found[0].cost + 400)
    expect Set.of(found.map(offer => unicode.lower(offer.phrase).words().list().join(" "))).size
      == found.size
    costs = found.map(offer => offer.cost)
  }
}
