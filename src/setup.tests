// How the tests build a speller or a lattice, and ask for suggestions.
import ./budget { Budget }
import ./codes
import ./lattice { Lattice }
import ./lookups { Finder }
import ./phrase { Phrase }
import ./speller { Speller }
import ./suggestion { Suggestion }
import ./trie { Trie }
import ./vocabulary { Vocabulary }

pub const sample_counts: Str = embed "../sample/counts.txt"
pub const sample_codes: Str = embed "../sample/codes.txt"

// The two files, and whether the requests say `typing`.
pub data Setup { counts: Text = sample_counts, codes: Text = sample_codes, is_typing: Bool = false }

pub fn Setup.while_typing(self) -> Setup { Setup { ..self, is_typing: true } }

pub fn Setup.speller(self) -> Speller { Speller(vocabulary.parse(@counts), codes.parse(@codes)) }

// Asks with the server's default limits, and expects those to be enough.
pub fn Setup.ask(self, typed: Str, limit: Size = 3) -> List<Suggestion> {
  answer = @speller().suggest(typed, limit, 500_000, @is_typing)
  expect answer.is_complete
  answer.suggestions
}

// Returns each suggestion and its cost, with any rest in brackets.
pub fn Setup.offers(self, typed: Str, limit: Size = 3) -> List<Text> {
  @ask(typed, limit).map(found => {
    rest = found.rest else return "{found.phrase} {found.cost}"
    expect rest.end == found.phrase.size
    "{found.phrase[..rest.start]}[{found.phrase[rest.start..]}] {found.cost}"
  })
}

// Returns a phrase's lattice after all its lookups.
pub fn full_lattice(typed: Str, known: Vocabulary) -> Lattice {
  var lattice = Lattice(Phrase(typed, codes.parse("")), known)
  var finder = Finder(lattice), work = Budget(100_000)
  index = Trie(known)
  for lookup in lookups.plan(lattice) { _ = finder.look_up(lookup, index, edit lattice, edit work) }

  lattice
}
