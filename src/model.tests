// A model of the speller, which tries every way of cutting up a phrase. It's written from
// README.md's rules on ranking, finishing, capitals and codes, and calls none of the real code.
import unicode
import ./plain { distance }
import ./worlds { World }

// A letter of the phrase, and the index of its word.
pub data Place { letter: Char, owner: Int }

// `words` leaves out case and spacing, which don't make a suggestion a different one.
pub data Reading {
  cost: Int = 0,
  text: Text = "",
  words: Text = "",
  last: Text = "",
  rest: Text = "",
  is_as_typed: Bool = true,
}

// A capital sigma stays, since `distance` takes it for either small one.
fn letters_of(typed: Str) -> List<Char> {
  typed.char_list().map(letter => match letter {
    'Σ' => 'Σ'
    'İ' => 'i'
    else => unicode.lower_char(letter)
  })
}

fn cost_of(part: Int, whole: Int) -> Int {
  (100.0 * (F64(whole) / F64(part)).log10()).round().to_int() else panic("counts are positive")
}

fn World.word_cost(self, before: Text, word: Text) -> Int {
  total = @counts.values().sum()
  count = @counts.get(word) else {
    rarest = @counts.values().min() else panic("there's a word")
    return cost_of(rarest, total) + 150 + 100 * word.char_count()
  }

  together = @pairs.get((before, word)) else return cost_of(count, total)
  followers = @pairs.map((pair, times) => if pair.0 == before { times } else { 0 }).sum()
  min(cost_of(count, total), cost_of(together, max(@counts[before], followers)))
}

fn World.then(self, so_far: Reading, word: Str, shown: Str, gap: Str, change_cost: Int) -> Reading {
  lowered = unicode.lower(shown.replace("İ", "i"))
  Reading {
    cost: so_far.cost + change_cost + @word_cost(so_far.last, word),
    text: "{so_far.text}{shown}{gap}",
    words: "{so_far.words}{lowered}{if gap.is_blank() { " " } else { "|" }}",
    last: if gap.is_blank() { word } else { "" },
    is_as_typed: so_far.is_as_typed and change_cost == 0,
  }
}

// Returns each letter of a new word, with the capitals of the typed word that it begins in.
fn World.dress(self, word: Str, owner: Int, is_mid_word: Bool) -> List<Text> {
  typed = @typed[owner].word.char_list()
  is_all_capitals = typed.count(letter => unicode.is_upper(letter)) >= 2
    and not typed.any(letter => unicode.is_lower(letter))
  is_leading = unicode.is_upper(typed[0]) and not is_mid_word
  small = word.char_list().map(letter => "{letter}")
  var letters = small
  for at in 0..letters.size {
    capital = unicode.upper(letters[at])
    reads_back = capital == "Σ" or unicode.lower(capital) == letters[at]
    if (is_all_capitals or (is_leading and at == 0)) and reads_back { letters[at] = capital }
  }

  if unicode.lower(letters.join("")) == word { letters } else { small }
}

// Returns a reading for each word that the stem could be the beginning of.
fn World.finishes(
  self,
  so_far: Reading,
  stem: [Place],
  allowed: Int,
  spaces: Int,
  is_mid_word: Bool,
) -> List<Reading> {
  typed = stem.map(place => place.letter)
  @counts.keys().filter_map(word => {
    letters = word.char_list()
    fits = List.filled_by(letters.size, size => (distance(typed, letters[..size]), size))
    (typos, size) = try fits.min_by(((far, long)) => (far, -long))
    if typos > allowed { return none }
    shown = @dress(word, stem[0].owner, is_mid_word)
    rest = shown[size..].join("")
    Reading { ..@then(so_far, word, shown.join(""), "", 50 + 300 * typos + 200 * spaces), rest }
  })
}

// Returns every way of reading the letters that are left.
fn World.readings(self, so_far: Reading, left: [Place], is_mid_word: Bool) -> List<Reading> {
  first = left.first() else return [so_far]
  var all = List<Reading>()
  for size in 1..=left.size {
    stretch = left[..size]
    owner = stretch[size - 1].owner
    if @typed[first.owner..owner].any(joined => not joined.gap.is_blank()) { break }

    splits = size < left.size and left[size].owner == owner
    gap: Text = if splits { " " } else { @typed[owner].gap }
    is_whole = not is_mid_word and not splits and owner == first.owner
    has_lone_end = [first.owner, owner].any(end => stretch.count(place => place.owner == end) == 1)
    letters = stretch.map(place => place.letter)
    var meanings =
      @counts.keys().filter(word => is_whole and distance(letters, word.char_list()) == 0)
    is_known = not meanings.is_empty()
    allowed = if is_whole {
      Int(size >= 3) + Int(size >= 6 and not is_known)
    } else {
      Int(size >= 4 and not has_lone_end)
    }

    if is_whole {
      if not is_known { meanings.push(@typed[owner].word) }
      for word in meanings {
        all.append(@readings(@then(so_far, word, @typed[owner].word, gap, 0), left[size..], false))
      }
    }

    if @is_typing and size == left.size and gap.is_empty() and (size > 1 or is_whole) {
      spaces = owner - first.owner
      all.append(
        @finishes(so_far, stretch, Int(size >= 4 and not has_lone_end), spaces, is_mid_word)
      )
    }

    for word, _ in @counts {
      typos = distance(letters, word.char_list())
      if typos > allowed or (is_whole and typos == 0) { continue }
      change_cost = 300 * typos + 200 * (owner - first.owner + Int(splits))
      shown = @dress(word, first.owner, is_mid_word).join("")
      all.append(@readings(@then(so_far, word, shown, gap, change_cost), left[size..], splits))
    }
  }

  all
}

pub fn best_readings(world: World, limit: Int) -> List<Reading> {
  var places = List<Place>()
  for owner, typed in world.typed {
    for letter in letters_of(typed.word) { places.push(Place { letter, owner }) }
  }

  all = world.readings(Reading {}, places, false)
    .sorted_by(reading => (reading.cost, reading.text[..], reading.rest.size))
  as_typed = all.first_where(reading => reading.is_as_typed) else panic("it can be left alone")
  var seen = Set<Text>(), found = List<Reading>()
  for reading in all {
    is_worth_it = reading.cost < as_typed.cost and reading.cost <= all[0].cost + 400
    if seen.add(reading.words) and is_worth_it { found.push(reading) }
  }

  found.truncate(limit)
  found
}

pub fn suggestions(world: World, limit: Int) -> List<(Int, Text)> {
  best_readings(world, limit).map(reading => (reading.cost, copy reading.text))
}

// The phrase's letters and digits in a row. Those that are in a gap have an owner of -1.
pub fn symbols_of(world: World) -> List<Place> {
  var row = List<Place>()
  for owner, typed in world.typed {
    for letter in typed.word.lower_ascii().chars { row.push(Place { letter, owner }) }
    for letter in typed.gap.chars {
      if letter is not ' ' | '~' { row.push(Place { letter, owner: -1 }) }
    }
  }

  row
}

// A word that has any of a long code is no more than a gap between the others.
pub fn suggestions_with(world: World, long_code: [Char]) -> List<(Int, Text)> {
  row = symbols_of(world)
  var held = Set<Int>()
  for at in 0..row.size {
    stretch = row[at..].first_items(long_code.size)
    if stretch.map(place => place.letter) == long_code {
      held.extend(stretch.map(place => place.owner))
    }
  }

  var rest = World { ..world, typed: [] }, opening = ""
  for index, typed in world.typed {
    if not held.has(index) {
      rest.typed.push(typed)
    } else if rest.typed.is_empty() {
      opening.add(typed.word + typed.gap)
    } else {
      rest.typed[rest.typed.size - 1].gap.add(typed.word + typed.gap)
    }
  }

  suggestions(rest, 5).map(((cost, text)) => (cost, opening + text))
}
