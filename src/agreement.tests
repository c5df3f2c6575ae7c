// Compares the speller with the model, on generated worlds.
import random
import ./model
import ./speller { Speller }
import ./suggestion { Suggestion }
import ./worlds {
  TypedWord, World, make_crowded_world, make_level_world, make_typing_world, make_world, mistype,
  plenty, speller_for,
}

fn rest_of(found: Suggestion) -> Text {
  rest = found.rest else return ""
  found.phrase[rest.start..rest.end]
}

fn compare_at_each_limit(world: World, speller: Speller) {
  expected = model.best_readings(world, 5).map(best => (best.cost, copy best.text, copy best.rest))
  for limit in 1..=5 {
    answer = world.ask(speller, limit, plenty)
    expect answer.is_complete
    expect answer.suggestions.map(found => (found.cost, copy found.phrase, rest_of(found)))
      == expected.first_items(limit)
  }
}

test "the speller agrees with the model, whatever the order of the file" (seed: u32) {
  world = make_world(seed)
  limit = 1 + Int(seed % 5)
  answer = world.speller().suggest(world.phrase(), limit, plenty)
  expect answer.is_complete
  expect answer.suggestions.map(found => (found.cost, copy found.phrase))
    == model.suggestions(world, limit)
  expect speller_for(world.lines().reversed()).suggest(world.phrase(), limit, plenty) == answer
}

test "the speller finishes words as the model does, for any limit" (seed: u32, is_level: Bool) {
  var world = make_typing_world(seed)
  if is_level { world = world.leveled() }
  compare_at_each_limit(world, world.speller())
  expect world.ask(speller_for(world.lines().reversed()), 5, plenty)
    == world.ask(world.speller(), 5, plenty)
}

test "the speller agrees with the model on capitals, for any limit" (seed: u32) {
  world = each(make_world(seed), make_typing_world(seed), make_crowded_world(seed))
    .in_other_letters(seed)
    .with_capitals(seed)
  compare_at_each_limit(world, world.speller())
}

test "the speller agrees with the model on sigmas and dotted capitals" (seed: u32) {
  var world = each(make_world(seed), make_typing_world(seed), make_crowded_world(seed))
    .in_other_letters(seed, "σςα ασς iςσ")
    .with_capitals(seed)
  for edit typed in world.typed { typed.word = typed.word.replace("I", "İ") }
  compare_at_each_limit(world, world.speller())
}

// The model takes a joiner for a letter like any other.
test "the speller agrees with the model on words that end in a joiner" (seed: u32) {
  world = each(make_world(seed), make_typing_world(seed))
    .respelled(word => word.replace("é", "\u{d28}\u{d4d}\u{200d}"))
  compare_at_each_limit(world, world.speller())
}

test "the speller agrees with the model around a long code" (seed: u32) {
  var world = make_world(seed), rng = random.new(seed)
  world.typed.push(TypedWord { word: mistype(edit rng, world.counts.keys()), gap: "" })

  // The code is from the phrase, unless that's too short.
  var code = model.symbols_of(world).map(place => place.letter)
  code.grow_to(6, 'a')
  code = code[rng.below(code.size - 4)..].first_items(5 + rng.below(2))
  listed = code.map(letter => "{letter}").join(each("", "-"))
  speller = speller_for(world.lines(), codes: "XJ\n{listed}")
  found = speller.suggest(world.phrase(), 5, plenty).suggestions
  expect found.map(offer => (offer.cost, copy offer.phrase)) == model.suggestions_with(world, code)
}

test "a limit that falls inside a tie keeps the phrases that come first" (seed: u32) {
  world = make_level_world(seed)
  var lines = world.lines(), rng = random.new(seed)
  rng.shuffle(edit lines)
  compare_at_each_limit(world, speller_for(lines))
}

// --- Agreement would mean little if the worlds were dull ---

test "the generated worlds aren't all dull" {
  results = List.filled_by(200, seed => model.suggestions(make_world(u32(seed)), 5))
  expect results.count(found => found.size > 1) > 50
  expect results.count(found => found.size > 1 and found[0].0 == found[1].0) > 5
}

test "the typing worlds often finish a word, and often in more ways than are offered" {
  results = List.filled_by(200, seed => model.best_readings(make_typing_world(u32(seed)), 6))
  finished = results.map(found => found.count(reading => reading.rest.size > 0))
  expect finished.count(count => count > 0) > 60 and finished.count(count => count == 6) > 15
}

test "the level worlds often have a tie for a limit to cut" {
  results = List.filled_by(200, seed => model.suggestions(make_level_world(u32(seed)), 6))
  expect results.count(found => found.chunks_by(each => each.0).any(tied => tied.size > 1)) > 80
}
