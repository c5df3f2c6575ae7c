// The operator's words, and how likely each one is by itself and after another.
//
// Likelihoods are kept as costs, which are whole numbers so that sums and ties are exact. Each 100
// means ten times less likely.
import unicode
import ./characters
import ./forms
import ./sigma
import ./words

// A word's place in alphabetical order, so nothing depends on the order of the file's lines.
pub type WordId = distinct Int

// The words from `first` up to `end`. Those that have the same beginning are always such a range.
pub data WordRange { first: Int, end: Int }

type Count = Int where 1 <= it <= 1_000_000_000_000_000_000

pub data Entry {
  spelling: Text,
  cost: Int,       // by itself
  best_cost: Int,  // after the word that suits it best
}

pub type Vocabulary {
  pub readonly entries: List<Entry>,
  pub readonly ids: Map<Text, WordId>,
  pub readonly pair_costs: Map<(WordId, WordId), Int>,
  pub readonly rarest_cost: Int,
  pub readonly skipped_lines: Int,
  with_sigma: Map<Text, List<WordId>>,  // the words that have one, by their `sigma.key`
}
  claim are_listed(@entries, @ids)
  claim has_best_costs(@entries, @pair_costs)

// No word ever costs less than its `best_cost`.
spec fn has_best_costs(entries: [Entry], pair_costs: Map<(WordId, WordId), Int>) -> Bool {
  (every entry in entries { entry.best_cost <= entry.cost }) and every pair, cost in pair_costs {
    entries.get(Int(pair.1)) is some(entry) and entry.best_cost <= cost
  }
}

// Each spelling is a single word that can be looked up.
spec fn are_listed(entries: [Entry], ids: Map<Text, WordId>) -> Bool {
  every entry in entries { ids.has(entry.spelling) and not entry.spelling.has(' ') }
}

pub type FileError = bad_line(Int) | no_words

FileError is Shown {
  fn text(self) -> LogLine {
    match self {
      :bad_line(number) => "line {number} should be one or two words and a count from 1 to 10^18"
      :no_words => "it has no words"
    }
  }
}

// The lines of a file. A word or a pair may be on several.
data Lines { singles: List<(Text, Count)> = [], pairs: List<(Text, Text, Count)> = [] }

fn parse_count(digits: Str) -> Count? { Count.of(try digits.parse_digits(10)) }

fn is_filler(char: Char) -> Bool { characters.unseen_kind(char) == :filler }

// The plain form of an entry in the vocabulary. A filler at either end is no part of its word.
fn listed_form(entry: Str) -> Text {
  plain = forms.plain_form(entry)
  if plain.bytes.is_ascii() or unicode.trim_where(plain, is_filler).size == plain.size {
    return plain
  }

  [word] = words.find(plain) else return plain
  is_padded = plain[..word.start].chars.all(is_filler) and plain[word.end..].chars.all(is_filler)
  if is_padded { copy plain[word.start..word.end] } else { plain }
}

fn parse_lines(file: Str) -> Lines {
  var lines = Lines {}
  for index, line in file.trim_prefix("\u{feff}").lines() {
    fields = line.words().list()
    count = parse_count(fields.last() else continue) else fail FileError.bad_line(index + 1)
    match fields {
      [word, _] => lines.singles.push((listed_form(word), count))
      [first, second, _] => lines.pairs.push((listed_form(first), listed_form(second), count))
      else => fail FileError.bad_line(index + 1)
    }
  }

  lines
}

fn cost_of_share(part: i128, whole: i128) -> Int {
  (100.0 * (F64(whole) / F64(part)).log10()).round().to_int() else panic("a count is at least 1")
}

fn index_sigmas(entries: [Entry]) -> Map<Text, List<WordId>> {
  var with_sigma = Map<Text, List<WordId>>()
  for index, entry in entries {
    key = sigma.key(entry.spelling)
    if key != entry.spelling { with_sigma.get_or_insert(key, []).push(WordId(index)) }
  }

  with_sigma
}

// Reads a file whose lines are `WORD COUNT` or `WORD WORD COUNT`. Counts taken from real text have
// entries such as "mp3" and "<s>", so those are skipped, as is a pair whose words aren't both
// listed.
pub fn parse(file: Str) -> Vocabulary {
  // It has no word that wasn't read from the file.
  claim if succeeds and parse_lines(file) returns read_in {
    every word, _ in result.ids { read_in.singles.any(single => single.0 == word) }
  }

  lines = parse_lines(file)
  var counts = Map<Text, i128>(), total = i128(0), skipped_lines = 0
  for (word, count) in lines.singles {
    invariant every counted, _ in counts {
      not counted.has(' ') and lines.singles.any(single => single.0 == counted)
    }

    if words.is_one_word(word) {
      counts.get_or_insert(word, 0) += i128(count)
      total += i128(count)
    } else {
      skipped_lines += 1
    }
  }

  var entries = List<Entry>(), ids = Map<Text, WordId>()
  for spelling in counts.keys().sorted() {
    invariant are_listed(entries, ids) and every word, _ in ids { counts.has(word) }
    invariant every entry in entries { entry.best_cost <= entry.cost }

    cost = cost_of_share(counts[spelling], total)
    ids[spelling] = WordId(entries.size)
    entries.push(Entry { spelling, cost, best_cost: cost })
  }

  rarest_cost = entries.map(entry => entry.cost).max() else fail FileError.no_words

  var pair_counts = Map<(WordId, WordId), i128>(), followers = List.filled(entries.size, i128(0))
  for (first, second, count) in lines.pairs {
    if ids.get(first) is some(before) and ids.get(second) is some(after) {
      pair_counts.get_or_insert((before, after), 0) += i128(count)
      followers[Int(before)] += i128(count)
    } else {
      skipped_lines += 1
    }
  }

  var pair_costs = Map<(WordId, WordId), Int>()
  for (before, after), count in pair_counts {
    // The pairs may have been counted in more text than the words were.
    uses = max(counts[entries[Int(before)].spelling], followers[Int(before)])
    cost = cost_of_share(count, uses)
    edit entry = entries[Int(after)]
    if cost < entry.cost { pair_costs[(before, after)] = cost }
    entry.best_cost = min(entry.best_cost, cost)
  }

  Vocabulary {
    with_sigma: index_sigmas(entries),
    entries,
    ids,
    pair_costs,
    rarest_cost,
    skipped_lines,
  }
}

pub fn Vocabulary.entry(self, word: WordId) -> read Entry { @entries[Int(word)] }

// Returns the listed word that this is, as it stands or in its plain form.
pub fn Vocabulary.find(self, word: Str) -> WordId? {
  @ids.get(word) else @ids.get(forms.plain_form(word))
}

// Returns the listed words that a typed form spells.
pub fn Vocabulary.meanings(self, typed: Str) -> List<WordId> {
  if not sigma.is_ambiguous(typed) {
    return if @ids.get(typed) is some(word) { [word] } else { [] }
  }

  alike = @with_sigma.get(sigma.key(typed)) else return []
  alike.filter(word => sigma.spells(typed.char_list(), @entry(word).spelling.char_list()))
}

// What a word costs, after another or with none before it.
pub spec fn Vocabulary.cost_in_context(self, before: WordId?, word: WordId) -> Int {
  claim if @entries.get(Int(word)) is some(entry) { entry.best_cost <= result }

  if before is some(first) and @pair_costs.get((first, word)) is some(cost) { return cost }
  @entries.get(Int(word))?.cost else 0
}

// A listed pair can only make its second word cheaper.
pub fn Vocabulary.cost_after(self, before: WordId, word: WordId) -> Int {
  claim result == @cost_in_context(before, word)

  @pair_costs.get((before, word)) else @entry(word).cost
}
