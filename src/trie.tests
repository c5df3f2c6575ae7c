import ./budget { OutOfWork }
import ./plain { Word, distance, spell }
import ./vocabulary

// Returns the words that the whole of `typed` could have been meant as.
fn near(typed: Str, typos: Size, limit: Size = 10_000) -> List<Text> {
  known = vocabulary.parse("form 1\nfrom 1\nfor 1\nforum 1\nfarm 1\nfirms 1")
  var work = Budget(limit)
  Trie(known)
    .matches(typed.char_list(), typos, edit work).words
    .filter(found => found.size == typed.size)
    .map(found => copy known.entry(found.word).spelling)
    .sorted()
}

expect near("form", 0) == ["form"]
expect near("form", 1) == ["farm", "for", "form", "forum", "from"]
expect near("ofmr", 2) == ["for", "form"]
expect near("form", 2, limit: 20) fails OutOfWork {}

type Typos = Int where 0 <= it <= 2

test "it finds just what comparing with every word finds" (
  first: Word,
  others: List<Word>,
  typed: Word,
  typos: Typos,
) {
  known = vocabulary.parse(([first] + others).map(word => "{spell(word)} 1").join("\n"))
  letters = spell(typed).char_list()
  var expected = Set<Match>()
  for spelling, word in known.ids {
    for size in 1..=letters.size {
      if distance(letters[..size], spelling.char_list()) <= typos {
        expected.add(Match { word, size })
      }
    }
  }

  var work = Budget(1_000_000)
  expect Trie(known).matches(letters, typos, edit work).words == expected
}

test "it finds just the words that have a near beginning and go on from it" (
  first: Word,
  others: List<Word>,
  typed: Word,
  typos: Typos,
) {
  known = vocabulary.parse(([first] + others).map(word => "{spell(word)} 1").join("\n"))
  letters = spell(typed).char_list()
  var work = Budget(1_000_000)
  trie = Trie(known)
  ranges = trie.longer_words(trie.matches(letters, typos, edit work), edit work)
  for index, entry in known.entries {
    word = entry.spelling.char_list()
    expect ranges.any(range => range.first <= index < range.end)
      == List.filled_by(word.size, size => distance(letters, word[..size])).any(far => far <= typos)
  }
}
