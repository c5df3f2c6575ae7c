import ./setup { full_lattice }
import ./vocabulary

// Returns each candidate as its cost and its edits.
fn ranked(typed: Str, counts: Str, limit: Size = 5) -> List<Text> {
  known = vocabulary.parse(counts.replace(",", "\n"))
  var work = Budget(100_000), found = List<Candidate>()
  rank(full_lattice(typed, known), known, limit, edit found, edit work)
  found.map(candidate => {
    edits = candidate.edits.map(change => "{typed[change.start..change.end]}>{change.text}")
    "{candidate.cost}: {edits.join(", ")}"
  })
}

// The commoner word comes first, and one that's far behind is dropped.
expect ranked("hax", "hat 100, ham 900") == ["305: hax>ham", "400: hax>hat"]
expect ranked("hax", "hat 100, ham 900", limit: 1) == ["305: hax>ham"]
expect ranked("hax", "hat 1, ham 100000") == ["300: hax>ham"]

// Ties go in alphabetical order, whatever the order of the file.
expect ranked("hax", each("hat 1, ham 1, wax 8, hay 1", "hay 1, wax 8, ham 1, hat 1"))
  == ["314: hax>wax", "404: hax>ham", "404: hax>hat", "404: hax>hay"]

// A pair can outweigh that, but not across punctuation.
expect ranked("red hax", "hat 10, ham 90, red 900, red hat 900", limit: 1) == ["305: hax>hat"]
expect ranked("red, hax", "hat 10, ham 90, red 900, red hat 900", limit: 1) == ["410: hax>ham"]

// A known word is changed only if the result is likelier, typo and all.
expect ranked("red hut", "red 10, hat 1, hut 1, red hat 10") == []
expect ranked("red hut", "the 99988, red 10, hat 1, hut 1, red hat 10") == ["700: hut>hat"]

// A moved space is one edit, and neighbors that are corrected separately are two.
expect ranked("re dhat", "red 1, hat 1", limit: 1) == ["460: re dhat>red hat"]
expect ranked("rad hot", "red 1, hat 1", limit: 1) == ["660: rad>red, hot>hat"]

// The extra x could belong to either word, but the phrase is offered once.
expect ranked("bluexhats", "blue 1, hats 1") == ["560: bluexhats>blue hats"]

// Either "xy" could be the one that's left, which also makes one phrase.
expect ranked("abcd xy xy efgh", "abcdx 1, yefgh 1").filter(found => found.starts_with("1240"))
  == ["1240: abcd xy>abcdx, efgh>yefgh"]

test "that's so even if one way keeps an unseen character that the other removes" {
  gap = each("\u{200b} ", " \u{200e} ", "\u{200d} ")
  found = ranked("abcd xy{gap}xy efgh", "abcdx 1, yefgh 1")
  expect found.count(offer => offer.starts_with("1240")) == 1
}

test "a text is offered once, whether its joiner is a new word's or was left in the gap" {
  (joined, joiner) = ("é\u{200d}", "\u{200d}")
  word = joined.repeat(2)
  known = vocabulary.parse("{word} 1\n{word.trim_suffix(joiner)} 1")
  typed = "{joined}a{joiner} {word}{joined} {word}{joiner} "
  var work = Budget(100_000), found = List<Candidate>()
  rank(full_lattice(typed, known), known, 5, edit found, edit work)
  expect found.count(candidate => candidate.text == "{word} {word} {word}{joiner} ") == 1
}

expect ranked(each("", " 42 ", "zzz"), "red 1") == []

test "a ranking pays for each letter, each piece and each path" {
  known = vocabulary.parse("hat 1")
  var work = Budget(1000), found = List<Candidate>()
  rank(full_lattice("hax hax", known), known, 1, edit found, edit work)
  expect found.size == 1

  // Each word has two pieces, "hax" and "hat".
  backward_pass = 6 + 4
  first_word = (10 + 2) + 2 * 10   // The empty path is taken up, and goes on in two ways.
  second_word = (11 + 2) + 2 * 11  // So is "hat", which has one piece to copy.
  expect work.spent == backward_pass + first_word + second_word + 12
}
