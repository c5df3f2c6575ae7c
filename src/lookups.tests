import ./codes
import ./phrase { Phrase }
import ./setup { full_lattice }
import ./vocabulary

// Returns each piece that changes something, as "LETTERS=WORD COST".
fn changes(typed: Str, listed: Str) -> List<Text> {
  known = vocabulary.parse(listed.words().map(word => "{word} 1").join("\n"))
  lattice = full_lattice(typed, known)
  lattice.pieces.flatten()
    .filter(piece => not piece.is_as_typed)
    .map(piece => {
      letters = lattice.letters[piece.start..piece.end].map(letter => "{letter}").join("")
      word = piece.word else panic("only a typed word can be unknown")
      "{letters}={known.entry(word).spelling} {piece.cost}"
    })
    .sorted()
}

// A join pays for the space that it removes, and a split's second piece for the one that it adds.
expect changes("T  V", "tv") == ["tv=tv 200"]
expect changes("u s b", "usb") == ["usb=usb 400"]
expect changes("tvon", "tv on") == ["on=on 200", "tv=tv 0"]
expect changes(each("t,v", "t 4 v"), "tv") == []

// The allowance of typos grows with the word, unless the word is known.
expect changes("tw", "tv") == []
expect changes("rde", "red") == ["rde=red 300"]
expect changes("xhoez", "shoes") == []
expect changes("xaptoq", "laptop") == ["xaptoq=laptop 600"]
expect changes("xaptoq", "laptop xaptoq") == ["aptoq=xaptoq 500", "xapto=xaptoq 300"]

// A join can have one typo, which can't swallow a lone letter.
expect changes("lap tpo", "laptop") == ["laptp=laptop 500", "laptpo=laptop 500"]
expect changes("xap toq", "laptop") == []
expect changes(each("zinc k", "k zinc"), "zinc").all(change => not change.contains("k"))

test "a lookup pays for each node that it visits and each word that it finds" {
  known = vocabulary.parse("lap 1\nlaptop 1\nlid 1")
  var lattice = Lattice(Phrase("laptops", codes.parse("")), known), work = Budget(100)
  var finder = Finder(lattice)
  _ = finder.look_up(Lookup { start: 0, typos: 0 }, Trie(known), edit lattice, edit work)
  expect work.spent == (1 + "laptop".size) + 2
}
