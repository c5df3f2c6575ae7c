// Compares the speller with a model that tries every way of cutting up a phrase. The model is
// written from README.md's "How phrases are ranked", "Finishing the last word" and "Capitals", and
// calls none of the real code.
import random
import unicode
import ./plain { distance }
import ./setup { Setup }
import ./speller { Answer, Speller }
import ./suggestion { Suggestion }

data Typed { word: Text, gap: Text }

data World {
  counts: Map<Text, Int>,
  pairs: Map<(Text, Text), Int>,
  typed: List<Typed>,
  is_typing: Bool = false,
}

// A letter of the phrase, and the index of its word.
data Place { letter: Char, owner: Int }

// `words` leaves out case and spacing, which don't make a suggestion a different one.
data Reading {
  cost: Int = 0,
  text: Text = "",
  words: Text = "",
  last: Text = "",
  rest: Text = "",
  is_as_typed: Bool = true,
}

// A capital sigma stays, since `distance` takes it for either small one.
fn letters_of(typed: Str) -> List<Char> {
  typed.char_list().map(letter => match letter {
    'Σ' => 'Σ'
    'İ' => 'i'
    else => unicode.lower_char(letter)
  })
}

fn cost_of(part: Int, whole: Int) -> Int {
  (100.0 * (F64(whole) / F64(part)).log10()).round().to_int() else panic("counts are positive")
}

fn World.word_cost(self, before: Text, word: Text) -> Int {
  total = @counts.values().sum()
  count = @counts.get(word) else {
    rarest = @counts.values().min() else panic("there's a word")
    return cost_of(rarest, total) + 150 + 100 * word.char_count()
  }

  together = @pairs.get((before, word)) else return cost_of(count, total)
  followers = @pairs.map((pair, times) => if pair.0 == before { times } else { 0 }).sum()
  min(cost_of(count, total), cost_of(together, max(@counts[before], followers)))
}

fn World.then(self, so_far: Reading, word: Str, shown: Str, gap: Str, change_cost: Int) -> Reading {
  lowered = unicode.lower(shown.replace("İ", "i"))
  Reading {
    cost: so_far.cost + change_cost + @word_cost(so_far.last, word),
    text: "{so_far.text}{shown}{gap}",
    words: "{so_far.words}{lowered}{if gap.is_blank() { " " } else { "|" }}",
    last: if gap.is_blank() { word } else { "" },
    is_as_typed: so_far.is_as_typed and change_cost == 0,
  }
}

// Returns each letter of a new word, with the capitals of the typed word that it begins in.
fn World.dress(self, word: Str, owner: Int, is_mid_word: Bool) -> List<Text> {
  typed = @typed[owner].word.char_list()
  is_all_capitals = typed.count(letter => unicode.is_upper(letter)) >= 2
    and not typed.any(letter => unicode.is_lower(letter))
  is_leading = unicode.is_upper(typed[0]) and not is_mid_word
  small = word.char_list().map(letter => "{letter}")
  var letters = small
  for at in 0..letters.size {
    capital = unicode.upper(letters[at])
    reads_back = capital == "Σ" or unicode.lower(capital) == letters[at]
    if (is_all_capitals or (is_leading and at == 0)) and reads_back { letters[at] = capital }
  }

  if unicode.lower(letters.join("")) == word { letters } else { small }
}

// Returns a reading for each word that the stem could be the beginning of.
fn World.finishes(
  self,
  so_far: Reading,
  stem: [Place],
  allowed: Int,
  spaces: Int,
  is_mid_word: Bool,
) -> List<Reading> {
  typed = stem.map(place => place.letter)
  @counts.keys().filter_map(word => {
    letters = word.char_list()
    fits = List.filled_by(letters.size, size => (distance(typed, letters[..size]), size))
    (typos, size) = try fits.min_by(((far, long)) => (far, -long))
    if typos > allowed { return none }
    shown = @dress(word, stem[0].owner, is_mid_word)
    rest = shown[size..].join("")
    Reading { ..@then(so_far, word, shown.join(""), "", 50 + 300 * typos + 200 * spaces), rest }
  })
}

// Returns every way of reading the letters that are left.
fn World.readings(self, so_far: Reading, left: [Place], is_mid_word: Bool) -> List<Reading> {
  first = left.first() else return [so_far]
  var all = List<Reading>()
  for size in 1..=left.size {
    stretch = left[..size]
    owner = stretch[size - 1].owner
    if @typed[first.owner..owner].any(joined => not joined.gap.is_blank()) { break }

    splits = size < left.size and left[size].owner == owner
    gap: Text = if splits { " " } else { @typed[owner].gap }
    is_whole = not is_mid_word and not splits and owner == first.owner
    has_lone_end = [first.owner, owner].any(end => stretch.count(place => place.owner == end) == 1)
    letters = stretch.map(place => place.letter)
    var meanings =
      @counts.keys().filter(word => is_whole and distance(letters, word.char_list()) == 0)
    is_known = not meanings.is_empty()
    allowed = if is_whole {
      Int(size >= 3) + Int(size >= 6 and not is_known)
    } else {
      Int(size >= 4 and not has_lone_end)
    }

    if is_whole {
      if not is_known { meanings.push(@typed[owner].word) }
      for word in meanings {
        all.append(@readings(@then(so_far, word, @typed[owner].word, gap, 0), left[size..], false))
      }
    }

    if @is_typing and size == left.size and gap.is_empty() and (size > 1 or is_whole) {
      spaces = owner - first.owner
      all.append(
        @finishes(so_far, stretch, Int(size >= 4 and not has_lone_end), spaces, is_mid_word)
      )
    }

    for word, _ in @counts {
      typos = distance(letters, word.char_list())
      if typos > allowed or (is_whole and typos == 0) { continue }
      change_cost = 300 * typos + 200 * (owner - first.owner + Int(splits))
      shown = @dress(word, first.owner, is_mid_word).join("")
      all.append(@readings(@then(so_far, word, shown, gap, change_cost), left[size..], splits))
    }
  }

  all
}

fn World.best_readings(self, limit: Int) -> List<Reading> {
  var places = List<Place>()
  for owner, typed in @typed {
    for letter in letters_of(typed.word) { places.push(Place { letter, owner }) }
  }

  all = @readings(Reading {}, places, false)
    .sorted_by(reading => (reading.cost, reading.text[..], reading.rest.size))
  as_typed = all.first_where(reading => reading.is_as_typed) else panic("it can be left alone")
  var seen = Set<Text>(), found = List<Reading>()
  for reading in all {
    is_worth_it = reading.cost < as_typed.cost and reading.cost <= all[0].cost + 400
    if seen.add(reading.words) and is_worth_it { found.push(reading) }
  }

  found.truncate(limit)
  found
}

fn World.suggestions(self, limit: Int) -> List<(Int, Text)> {
  @best_readings(limit).map(reading => (reading.cost, copy reading.text))
}

fn pick(edit rng: random.Rng, choices: [Text]) -> Text { copy choices[rng.below(choices.size)] }

fn make_word(edit rng: random.Rng, longest: Int) -> Text {
  var word = ""
  for _ in 0..=rng.below(longest) { word.add(pick(edit rng, ["a", "b", "é"])) }
  word
}

// Returns a listed word, which may have letters or another word run into it.
fn mistype(edit rng: random.Rng, listed: [Text]) -> Text {
  word = pick(edit rng, listed)
  match rng.below(6) {
    0 => word
    1 => word + pick(edit rng, listed)
    2 => word.upper_ascii() + make_word(edit rng, 2)
    3 => make_word(edit rng, 2) + word
    else => make_word(edit rng, 4)
  }
}

// Few letters and few different counts make for many near words and many ties.
fn make_world(seed: u32) -> World {
  var rng = random.new(seed), world = World { counts: Map(), pairs: Map(), typed: [] }
  counts = [1, 100, 100, 100, 100_000]
  for _ in 0..=rng.below(16) { world.counts[make_word(edit rng, 5)] = counts[rng.below(5)] }

  listed = world.counts.keys()
  for _ in 0..rng.below(20) {
    pair = (pick(edit rng, listed), pick(edit rng, listed))
    world.pairs[pair] = counts[rng.below(5)]
  }

  gaps: List<Text> = [" ", " ", " ", "  ", "~", " 4k ", " xj "]
  while world.typed.size < 3 and world.typed.sum(typed => typed.word.size) < 10 {
    world.typed.push(Typed { word: mistype(edit rng, listed), gap: pick(edit rng, gaps) })
  }

  world
}

fn World.phrase(self) -> Text { @typed.map(typed => typed.word + typed.gap).join("") }

fn World.lines(self) -> List<Text> {
  @counts.map((word, count) => "{word} {count}")
    + @pairs.map((pair, count) => "{pair.0} {pair.1} {count}")
}

fn speller_for(lines: [Text], codes: Str = "XJ") -> Speller {
  Setup { counts: lines.join("\n"), codes }.speller()
}

fn World.speller(self) -> Speller { speller_for(@lines()) }

const plenty = 10_000_000

test "the speller agrees with the model, whatever the order of the file" (seed: u32) {
  world = make_world(seed)
  limit = 1 + Int(seed % 5)
  answer = world.speller().suggest(world.phrase(), limit, plenty)
  expect answer.is_complete
  expect answer.suggestions.map(found => (found.cost, copy found.phrase))
    == world.suggestions(limit)
  expect speller_for(world.lines().reversed()).suggest(world.phrase(), limit, plenty) == answer
}

// The phrase stops partway through a word, which may have a typo or a space in it, or be run into
// the word before. There are more words and pairs, so that a stem often begins more than five.
fn make_typing_world(seed: u32) -> World {
  var world = make_world(seed), rng = random.new(~seed)
  world.is_typing = true
  counts = [1, 100, 100, 100, 100_000]
  for _ in 0..rng.below(30) { world.counts[make_word(edit rng, 7)] = counts[rng.below(5)] }

  listed = world.counts.keys()
  before = pick(edit rng, listed)
  for _ in 0..rng.below(40) {
    first = if rng.below(2) == 0 { copy before } else { pick(edit rng, listed) }
    world.pairs[(first, pick(edit rng, listed))] = counts[rng.below(5)]
  }

  world.typed.truncate(rng.below(2))
  if rng.below(2) == 0 {
    world.typed = [Typed { word: before, gap: pick(edit rng, [" ", " ", ","]) }]
  }

  var letters = pick(edit rng, listed).char_list().map(letter => "{letter}")
  letters.truncate(1 + rng.below(letters.size))
  at = rng.below(letters.size)
  match rng.below(8) {
    0 => letters[at] = make_word(edit rng, 2).upper_ascii()
    1 => letters.swap(at, max(at - 1, 0))
    2 => letters.insert(at, " ")
    3 => if world.typed.pop() is some(last) { letters.insert(0, last.word) }
    else => {}
  }

  for word in letters.join("").words() { world.typed.push(Typed { word, gap: " " }) }
  world.typed[world.typed.size - 1].gap = if rng.below(10) == 0 {
    pick(edit rng, [" ", "~"])
  } else {
    ""
  }

  world
}

fn World.ask(self, speller: Speller, limit: Size, max_work: Size) -> Answer {
  speller.suggest(@phrase(), limit, max_work, @is_typing)
}

fn rest_of(found: Suggestion) -> Text {
  rest = found.rest else return ""
  found.phrase[rest.start..rest.end]
}

test "the speller finishes words as the model does, for any limit" (seed: u32, is_level: Bool) {
  var world = make_typing_world(seed)
  if is_level { world = world.leveled() }
  compare_at_each_limit(world, world.speller())
  expect world.ask(speller_for(world.lines().reversed()), 5, plenty)
    == world.ask(world.speller(), 5, plenty)
}

fn in_alphabet(word: Str, alphabet: [Char]) -> Text {
  unicode.lower(word)
    .char_list()
    .map(letter => "{alphabet[if letter == 'a' { 0 } else if letter == 'b' { 1 } else { 2 }]}")
    .join("")
}

// The same world with each word changed, wherever it's listed or typed.
fn World.respelled(self, change: fn(Str) -> Text) -> World {
  World {
    counts: Map.of_pairs(@counts.map((word, count) => (change(word), count))),
    pairs: Map.of_pairs(@pairs.map((pair, count) => ((change(pair.0), change(pair.1)), count))),
    typed: @typed.map(typed => Typed { ..typed, word: change(typed.word) }),
    is_typing: @is_typing,
  }
}

// The same world with all its words equally likely, which makes for many ties.
fn World.leveled(self) -> World {
  World { ..self, counts: Map.of(@counts.keys(), word => (copy word, 1)) }
}

// A world in other letters, whose phrase has no capitals. Half of them are leveled. The capitals of
// the default letters sort in another order, or are longer, or would be other letters.
fn World.in_other_letters(self, seed: u32, alphabets: Str = "яёа ßàɐ ÿāb") -> World {
  alphabet = alphabets.words().list()[Int(seed % 3)].char_list()
  world = @respelled(word => in_alphabet(word, alphabet))
  if seed % 2 == 0 { world.leveled() } else { world }
}

// Each typed word gets capitals throughout, at its beginning, here and there, or nowhere.
fn World.with_capitals(take self, seed: u32) -> World {
  var rng = random.new(seed)
  for edit typed in @typed {
    kind = rng.below(5)
    var word = ""
    for at, letter in typed.word.char_list() {
      is_raised = kind < 2 or (kind == 2 and at == 0) or (kind == 3 and rng.below(2) == 0)
      word.push_char(if is_raised { unicode.upper_char(letter) } else { letter })
    }

    typed.word = word
  }

  self
}

// The last typed word begins more words than are offered, and so do those with another first
// letter.
fn make_crowded_world(seed: u32) -> World {
  var world = make_typing_world(seed), rng = random.new(seed)
  stem = unicode.lower(world.typed[world.typed.size - 1].word)
  tail = stem.char_list()[1..].map(letter => "{letter}").join("")
  for _ in 0..16 {
    word = pick(edit rng, ["a", "b", "é"]) + tail + make_word(edit rng, 3)
    world.counts[word] = 100
    if rng.below(2) == 0 and world.counts.has(world.typed[0].word) {
      world.pairs[(world.typed[0].word, word)] = 100
    }
  }

  world
}

test "the speller agrees with the model on capitals, for any limit" (seed: u32) {
  world = each(make_world(seed), make_typing_world(seed), make_crowded_world(seed))
    .in_other_letters(seed)
    .with_capitals(seed)
  compare_at_each_limit(world, world.speller())
}

test "the speller agrees with the model on sigmas and dotted capitals" (seed: u32) {
  var world = each(make_world(seed), make_typing_world(seed), make_crowded_world(seed))
    .in_other_letters(seed, "σςα ασς iςσ")
    .with_capitals(seed)
  for edit typed in world.typed { typed.word = typed.word.replace("I", "İ") }
  compare_at_each_limit(world, world.speller())
}

// The model takes a joiner for a letter like any other.
test "the speller agrees with the model on words that end in a joiner" (seed: u32) {
  world = each(make_world(seed), make_typing_world(seed))
    .respelled(word => word.replace("é", "\u{d28}\u{d4d}\u{200d}"))
  compare_at_each_limit(world, world.speller())
}

fn compare_at_each_limit(world: World, speller: Speller) {
  expected = world.best_readings(5).map(best => (best.cost, copy best.text, copy best.rest))
  for limit in 1..=5 {
    answer = world.ask(speller, limit, plenty)
    expect answer.is_complete
    expect answer.suggestions.map(found => (found.cost, copy found.phrase, rest_of(found)))
      == expected.first_items(limit)
  }
}

// This doesn't use the model. Capitals may change which of the tied phrases make the limit.
test "capitals never change what a suggestion costs" (seed: u32) {
  world = each(make_world(seed), make_typing_world(seed)).in_other_letters(seed)
  speller = world.speller()
  small = world.ask(speller, 5, plenty).suggestions
  raised = world.with_capitals(seed).ask(speller, 5, plenty).suggestions
  expect raised.map(found => found.cost) == small.map(found => found.cost)
  for found in raised {
    expect found.cost == raised[raised.size - 1].cost
      or small.any(
        same => same.cost == found.cost
          and same.phrase.words().list() == unicode.lower(found.phrase).words().list()
      )
  }

  expect small.all(found => found.phrase == unicode.lower(found.phrase))
}

fn without_unseen(text: Str) -> Text {
  unicode.split_where(text, unicode.is_default_ignorable).join("")
}

// This doesn't use the model either. Unseen characters may change the order of tied phrases.
test "unseen characters beside spaces change no suggestion" (
  seed: u32,
  first: plain.Unseen,
  second: plain.Unseen,
) {
  world = each(make_world(seed), make_typing_world(seed))
  speller = world.speller()
  gap = each(
    "{first.text} ",
    " {first.text}",
    " {first.text} ",
    "{first.text}{second.text} {second.text}",
  )

  // A joiner after an accent would be a letter.
  typed = world.phrase().replace(" ", gap).replace("é{first.text}", "é {first.text}")
  found = speller.suggest(typed, 5, plenty, world.is_typing).suggestions
  expected = speller.suggest(without_unseen(typed), 5, plenty, world.is_typing).suggestions
  expect found.map(offer => offer.cost) == expected.map(offer => offer.cost)
  for offer in found {
    expect offer.cost == found[found.size - 1].cost
      or expected.any(
        same => same.cost == offer.cost
          and same.phrase.words().list() == without_unseen(offer.phrase).words().list()
      )
  }
}

test "no edit changes just the capitals of what was typed" (seed: u32) {
  world = each(make_world(seed), make_typing_world(seed)).in_other_letters(seed).with_capitals(seed)
  for found in world.ask(world.speller(), 5, plenty).suggestions {
    for change in found.edits {
      expect unicode.lower(change.text) != unicode.lower(world.phrase()[change.start..change.end])
    }
  }
}

test "the typing worlds often finish a word, and often in more ways than are offered" {
  results = List.filled_by(200, seed => make_typing_world(u32(seed)).best_readings(6))
  finished = results.map(found => found.count(reading => reading.rest.size > 0))
  expect finished.count(count => count > 0) > 60 and finished.count(count => count == 6) > 15
}

test "typing makes no difference if something follows the last word" (seed: u32) {
  world = make_world(seed)
  speller = world.speller()
  expect speller.suggest(world.phrase(), 5, plenty, is_typing: true)
    == speller.suggest(world.phrase(), 5, plenty)
}

// The phrase's letters and digits in a row. Those that are in a gap have an owner of -1.
fn World.row(self) -> List<Place> {
  var row = List<Place>()
  for owner, typed in @typed {
    for letter in typed.word.lower_ascii().chars { row.push(Place { letter, owner }) }
    for letter in typed.gap.chars {
      if letter is not ' ' | '~' { row.push(Place { letter, owner: -1 }) }
    }
  }

  row
}

// A word that has any of a long code is no more than a gap between the others.
fn World.suggestions_with(self, long_code: [Char]) -> List<(Int, Text)> {
  row = @row()
  var held = Set<Int>()
  for at in 0..row.size {
    stretch = row[at..].first_items(long_code.size)
    if stretch.map(place => place.letter) == long_code {
      held.extend(stretch.map(place => place.owner))
    }
  }

  var rest = World { ..self, typed: [] }, opening = ""
  for index, typed in @typed {
    if not held.has(index) {
      rest.typed.push(typed)
    } else if rest.typed.is_empty() {
      opening.add(typed.word + typed.gap)
    } else {
      rest.typed[rest.typed.size - 1].gap.add(typed.word + typed.gap)
    }
  }

  rest.suggestions(5).map(((cost, text)) => (cost, opening + text))
}

test "the speller agrees with the model around a long code" (seed: u32) {
  var world = make_world(seed), rng = random.new(seed)
  world.typed.push(Typed { word: mistype(edit rng, world.counts.keys()), gap: "" })

  // The code is from the phrase, unless that's too short.
  var code = world.row().map(place => place.letter)
  code.grow_to(6, 'a')
  code = code[rng.below(code.size - 4)..].first_items(5 + rng.below(2))
  listed = code.map(letter => "{letter}").join(each("", "-"))
  speller = speller_for(world.lines(), codes: "XJ\n{listed}")
  found = speller.suggest(world.phrase(), 5, plenty).suggestions
  expect found.map(offer => (offer.cost, copy offer.phrase)) == world.suggestions_with(code)
}

// With equal counts and no pairs, most suggestions tie with another.
fn make_level_world(seed: u32) -> World { World { ..make_world(seed).leveled(), pairs: Map() } }

test "a limit that falls inside a tie keeps the phrases that come first" (seed: u32) {
  world = make_level_world(seed)
  var lines = world.lines(), rng = random.new(seed)
  rng.shuffle(edit lines)
  compare_at_each_limit(world, speller_for(lines))
}

test "the level worlds often have a tie for a limit to cut" {
  results = List.filled_by(200, seed => make_level_world(u32(seed)).suggestions(6))
  expect results.count(found => found.chunks_by(each => each.0).any(tied => tied.size > 1)) > 80
}

test "more work never makes the first suggestion worse" (seed: u32) {
  world = each(make_world(seed), make_typing_world(seed))
  speller = world.speller()
  needed = world.ask(speller, 3, plenty).work
  var best = Int.max_value()
  for tenths in 0..=10 {
    answer = world.ask(speller, 3, needed * tenths / 10)
    expect answer.is_complete == (tenths == 10)
    cost = answer.suggestions.first()?.cost else Int.max_value()
    expect cost <= best
    best = cost
  }
}

// Until there's a first suggestion, how many were asked for makes no difference to the search. So
// if a limit of 1 gets one, the same work has found it for any limit.
test "asking for more suggestions never delays the first one" (seed: u32) {
  world = each(make_world(seed), make_typing_world(seed))
  speller = world.speller()
  needed = world.ask(speller, 1, plenty).work
  least = List
    .filled_by(needed, steps => steps)
    .partition_point(steps => world.ask(speller, 1, steps).suggestions.is_empty())
  expect world.ask(speller, each(2, 5), least).suggestions.first_items(1)
    == world.ask(speller, 1, least).suggestions
}

test "with more work, a suggestion only gives way to a better one" (seed: u32) {
  world = each(make_world(seed), make_typing_world(seed))
  speller = world.speller()
  needed = world.ask(speller, 5, plenty).work
  var costs = List<Int>()
  for part in 0..=40 {
    found = world.ask(speller, 5, needed * part / 40).suggestions
    for i, before in costs {
      expect (found.get(i) is some(now) and now.cost <= before) or before > found[0].cost + 400
    }

    expect found.all(offer => offer.cost <= found[0].cost + 400)
    expect Set.of(found.map(offer => unicode.lower(offer.phrase).words().list().join(" "))).size
      == found.size
    costs = found.map(offer => offer.cost)
  }
}

test "the generated worlds aren't all dull" {
  results = List.filled_by(200, seed => make_world(u32(seed)).suggestions(5))
  expect results.count(found => found.size > 1) > 50
  expect results.count(found => found.size > 1 and found[0].0 == found[1].0) > 5
}
