import unicode
import ./codes
import ./vocabulary

const counts = """
  the 90000
  for 20000
  red 900
  blue 800
  white 700
  shoes 400
  shows 600
  running 300
  lap 20
  top 500
  laptop 400
  stand 200
  shelf 100
  wireless 300
  keyboard 200
  men's 150
  t-shirt 120
  café 50
  kayak 30
  size 300
  running shoes 250
  laptop stand 80
  """

const plenty = 1_000_000

fn shop() -> Speller {
  Speller(vocabulary.parse(counts), codes.parse("kayax\nRX PRO"))
}

fn best(typed: Str) -> Text? {
  answer = shop().suggest(typed, 3, plenty)
  expect answer.is_complete
  copy (try answer.suggestions.first()).phrase
}

expect best("wirelass keybaord") == "wireless keyboard"
expect best("wirles keyboardd") == "wireless keyboard"
expect best("redrunningshoes") == "red running shoes"
expect best("key board") == "keyboard"
expect best("lap top stand") == "laptop stand"
expect best("wireleskeyboard") == "wireless keyboard"
expect best("wire lesskey baord") == "wireless keyboard"
expect best("mens tshirt") == "men's t-shirt"
expect best("cafe") == "café"

// The word before decides between two that are equally near.
expect best("shoxs") == "shows"
expect best("running shoxs") == "running shoes"

// What isn't corrected keeps its case, its spaces and its punctuation.
expect best(" \"RED\"  Shose, Zyxwv! ") == " \"RED\"  Shoes, Zyxwv! "
expect best(each("Red running shoes", "MEN’S CAFE\u{301}", "", "?")) is none

// A word is kept or corrected as a whole, whatever joins its letters.
expect best("wire\u{ad}less key\u{ad}baord") == "wire\u{ad}less keyboard"
expect best("t\u{2011}shirtt") == "t-shirt"
expect best("menn‘s") == "men's"

// Numbers and codes stay, though each of these is near a word.
expect best("shose sise 10 5 4lap top2 3-blu") == "shoes size 10 5 4lap top2 3-blu"
expect best("whte KAYAX rx pro kayaq") == "white KAYAX rx pro kayak"

fn is_kept(typed: Str, listed: Str) -> Bool {
  speller = Speller(vocabulary.parse(counts), codes.parse(listed))
  speller.suggest(typed, 3, plenty).suggestions.is_empty()
}

// A code is the same code despite a character that can't be seen, or one that has a look-alike.
expect is_kept("SHOOS", listed: "RX\n\u{feff}SHOOS")
expect is_kept("SHOOS", listed: "SHOOS\u{200b}")
expect is_kept("XJ\u{ad}SHOOS", listed: "XJSHOOS")
expect is_kept("XJ\u{2011}SHOOS", listed: "XJ-SHOOS")
expect is_kept("MEN\u{2bc}SS", listed: "MEN'SS")
expect is_kept("whitte", listed: "WHİTTE")

const sample_counts: Str = embed "../sample/counts.txt"

// Asks with the sample vocabulary, five listed codes and the server's default limits.
fn ask_catalog(typed: Str) -> List<Suggestion> {
  listed = codes.parse("KAYAX\nRX PRO\nSHOOS-900\nWHITT-LAPP\nTOPP")
  answer = Speller(vocabulary.parse(sample_counts), listed).suggest(typed, 3, 500_000)
  expect answer.is_complete
  answer.suggestions
}

fn offers(typed: Str) -> List<(Text, Int)> {
  ask_catalog(typed).map(found => (copy found.phrase, found.cost))
}

// A code of five letters and digits or more is kept however it's spaced.
expect offers(each("KAYAXshoes", "redkayax", "KAYAXs", "KAY AX", "kay-ax")) == []
expect offers(each("SHOOS 900", "WHITT LAPP", "WHITT–LAPP")) == []

// The words that hold it stay and cost nothing, and the rest is still corrected.
expect offers("wirless KAYAXshoes keybaord") == [("wireless KAYAXshoes keyboard", 1134)]

expect ask_catalog("wirless KAYAXshoes keybaord")[0].edits.map(e => (e.start, e.end, copy e.text))
  == [(0, 7, "wireless"), (19, 27, "keyboard")]

expect offers("whittlapp stnad") == [("whittlapp stand", 576)]

expect offers("lap top KAY AX stnad")
  == [("laptop KAY AX stand", 1022), ("lap top KAY AX stand", 1188)]

expect offers("kaya xhoes wirless") == [("kaya xhoes wireless", 558)]

// Part of a code, or a near miss, is corrected like anything else.
expect offers("shoos 90") == [("shows 90", 528), ("shoes 90", 546)]
expect offers("WHITT") == [("WHITE", 522)]
expect offers("kayazshoes") == [("kayak shoes", 1104), ("kayak shows", 1386)]

// A shorter code is kept only where it stands by itself.
expect offers("redtopp") == [("red top", 947)]
expect offers("red topp") == []

const sample_codes: Str = embed "../sample/codes.txt"

// Asks while typing, with the sample files and the server's default work limit.
fn ask_typing(typed: Str, limit: Size = 3, counts_file: Str = sample_counts) -> List<Suggestion> {
  speller = Speller(vocabulary.parse(counts_file), codes.parse(sample_codes))
  answer = speller.suggest(typed, limit, 500_000, is_typing: true)
  expect answer.is_complete
  answer.suggestions
}

// Returns each suggestion and its cost, with any rest in brackets.
fn finishes(typed: Str, limit: Size = 3, counts_file: Str = sample_counts) -> List<Text> {
  ask_typing(typed, limit, counts_file).map(found => {
    rest = found.rest else return "{found.phrase} {found.cost}"
    expect rest.end == found.phrase.size
    "{found.phrase[..rest.start]}[{found.phrase[rest.start..]}] {found.cost}"
  })
}

// The last word is finished along with the other corrections, and only while it's being typed.
expect finishes("wireless keyb") == ["wireless keyb[oard] 360"]
expect finishes("Wirless KEYB") == ["Wireless KEYB[OARD] 660"]
expect offers("wireless keyb") == []

// A pair makes a finished word cheaper, but not across punctuation.
expect finishes("s") == ["s[hows] 278", "s[hoes] 296", "s[ize] 308"]
expect finishes("running s") == ["running s[hoes] 316", "running s[hows] 536", "running s[ize] 566"]

expect finishes("running, sh")
  == ["running, sh[ows] 536", "running, sh[oes] 554", "running, sh[elf] 614"]

// A stem can come from a split or a join, but one letter has to be the whole word.
expect finishes("runningsh", limit: 5)
  == ["running sh[oes] 516", "running sh[ows] 736", "running sh[elf] 814", "running 858"]

expect finishes("runnings") == ["running 558"]
expect finishes("key bo") == ["keybo[ard] 526"]
expect ask_typing("key bo")[0].edits == [suggestion.Edit { start: 0, end: 6, text: "keyboard" }]
expect finishes(each("key,bo", "key 4 bo", "key KAYAX bo")) == []

// A stem of four letters may have one typo, unless a space cuts off its first or last letter.
expect finishes("kyeb") == ["keyb[oard] 626"]
expect finishes("keybx") == ["keybo[ard] 626"]
expect finishes("keybao") == ["keyboa[rd] 626"]
expect finishes("ke ybx") == ["keybo[ard] 826"]
expect finishes(each("kyb", "kyebx", "k eybx", "keyb x")) == []

// Finished and corrected phrases are in one list, each in its cheapest way.
expect finishes("shoe") == ["shoe[s] 296", "show[s] 578", "she[lf] 656"]
expect finishes("shoez") == ["shoes 546"]
expect finishes("lap") == ["lap[top] 296"]
expect finishes(each("top", "shoes")) == []
expect finishes("men") == ["men['s] 339"]
expect finishes("t-s") == ["t-s[hirt] 348"]

// Anything after a word closes it.
expect finishes(each("keyb ", "keyb,", "keyb 42", "keyb stand", "t-", "keyb\u{ad}", "")) == []
expect finishes("keyboa") == ["keyboa[rd] 326"]
expect finishes("keyboa ") == ["keyboard  876"]

// A number or a code isn't open, and a half-typed code is ordinary text.
expect finishes(each("42keyb", "KAY AX", "rx pr")) == []
expect finishes("42 keyb") == ["42 keyb[oard] 326"]
expect finishes("KAYA") == ["KAYA[K] 408"]
expect finishes("KAYAX sh") == ["KAYAX sh[ows] 278", "KAYAX sh[oes] 296", "KAYAX sh[elf] 356"]

// A stem is compared in its plain form, and the rest is placed by the suggestion's bytes.
expect finishes("« E\u{301}\u{ad}T", counts_file: "été 1") == ["« ÉT[É] 50"]
expect finishes("MEN’S", counts_file: "men'sroom 1") == ["MEN'S[ROOM] 50"]

// The stem could be "aa" or "aaa", since the word before has a typo either way.
expect finishes("wxyzaaa", limit: 1, counts_file: "wxyzv 1\naaab 1") == ["wxyzv aaa[b] 610"]

// Asks with the sample files and the server's default work limit.
fn ask(typed: Str, limit: Size = 3, counts_file: Str = sample_counts) -> List<Suggestion> {
  speller = Speller(vocabulary.parse(counts_file), codes.parse(sample_codes))
  answer = speller.suggest(typed, limit, 500_000)
  expect answer.is_complete
  answer.suggestions
}

fn corrections(typed: Str, limit: Size = 3, counts_file: Str = sample_counts) -> List<Text> {
  ask(typed, limit, counts_file).map(found => "{found.phrase} {found.cost}")
}

fn marks_of(found: Suggestion) -> List<(Int, Int)> {
  found.marks.map(mark => (mark.start, mark.end))
}

// Each new word follows its own typed word, and one that isn't corrected stays as it was typed.
expect corrections("Wirless Keybaord") == ["Wireless Keyboard 910"]
expect corrections("WIRLESS keybaord") == ["WIRELESS keyboard 910"]
expect corrections("wirless keybaord") == ["wireless keyboard 910"]
expect corrections("WIrless") == ["Wireless 558"]
expect corrections("wIRLESS") == ["wireless 558"]
expect corrections("rEd Shoez") == ["rEd Shoes 757"]
expect corrections("Wireless KEYBOARD") == []
expect corrections("TSHIRT") == ["T-SHIRT 598"]
expect corrections("Tshirt") == ["T-shirt 598"]
expect corrections("MENS") == ["MEN'S 589"]
expect corrections("KAYAX shoez 42") == ["KAYAX shoes 42 546"]
expect corrections("Kayax Shoez 42") == ["Kayax Shoes 42 546"]

test "the edits have the capitals" {
  found = ask("Wirless Keybaord")[0]
  expect found.edits.map(e => (e.start, e.end, copy e.text))
    == [(0, 7, "Wireless"), (8, 16, "Keyboard")]
  expect marks_of(found) == [(0, 8), (9, 17)]
}

// A split keeps a leading capital on its first word alone, and a join follows its first typed word.
expect corrections("RUNNINGSHOES") == ["RUNNING SHOES 466"]
expect corrections(each("Runningshoes", "RunningShoes")) == ["Running shoes 466"]
expect corrections("Lap Top") == ["Laptop 446"]
expect corrections("LAP top") == ["LAPTOP 446"]
expect corrections("lap TOP") == ["laptop 446"]
expect corrections("Re DHAT", 1, "red 1\nhat 1") == ["Red HAT 460"]

// A finished word follows the same rules to its end.
expect finishes("Wireless Keyb") == ["Wireless Keyb[oard] 360"]

expect finishes("RUNNING SH")
  == ["RUNNING SH[OES] 316", "RUNNING SH[OWS] 536", "RUNNING SH[ELF] 614"]

expect finishes("RUNNING S") == ["RUNNING S[hoes] 316", "RUNNING S[hows] 536", "RUNNING S[ize] 566"]

test "capitals are kept in any script, and marks and rests count the bytes that are sent" {
  listed = each("café 10\nобувь 10", "Café 10\nОБУВЬ 10")
  expect corrections("CAFE", 3, listed) == ["CAFÉ 330"]
  expect marks_of(ask("CAFE", 3, listed)[0]) == [(0, 5)]
  expect corrections("Обувб", 3, listed) == ["Обувь 330"]
  expect marks_of(ask("Обувб", 3, listed)[0]) == [(0, 10)]

  // "Ɐ" has one byte more than "ɐ".
  expect marks_of(ask("ABX ABX", 1, "abɐ 1")[0]) == [(0, 5), (6, 11)]
  expect finishes("ⱯB", 1, "ɐbɐ 1") == ["ⱯB[Ɐ] 50"]
}

// Ties go by the bytes that are sent.
expect corrections("Lap stnad", 3, "lad 1000\nlap 1\nstand 999")
  == ["Lad stand 660", "Lap stand 660"]

expect corrections("Lap stnad", 1, "lad 1000\nlap 1\nstand 999") == ["Lad stand 660"]
expect corrections("всх", 3, "все 1\nвсё 1") == ["все 330", "всё 330"]
expect corrections("ВСХ", 3, "все 1\nвсё 1") == ["ВСЁ 330", "ВСЕ 330"]

// That decides which finishes are offered at all, by themselves or after a word.
test "a stem that begins many tied words gets those that are first in its capitals" {
  listed =
    "абвгдеё".char_list().map(letter => "на{letter} 1\nи на{letter} 1").join("\n") + "\nи 1\nя 92"
  expect finishes("на", 1, listed) == ["на[а] 250"]
  expect finishes("На", 1, listed) == ["На[а] 250"]
  expect finishes("НА", 1, listed) == ["НА[Ё] 250"]
  expect finishes("и НА", 1, listed) == ["и НА[Ё] 335"]

  firsts = "абвгдеё".char_list().map(letter => "{letter}лкаа 1").join("\n")
  expect finishes("ялка", 1, firsts) == ["алка[а] 435"]
  expect finishes("Ялка", 1, firsts) == ["Ёлка[а] 435"]
}

// The last word can begin in either typed word, and is offered once whatever follows its sigma.
test "phrases that differ only in case count as one" {
  expect corrections("abcdw XYZ", 5, "abcd 1\nwxyz 1") == ["abcd wxyz 460", "abcd XYZ 810"]
  tail = each("", ".αβγδ", ".KAYAX")
  expect ask("αβγδο ΔΟΣ{tail}", 5, "αβγδ 1\nοδος 1").map(found => copy found.phrase)
    == ["αβγδ οδος{tail}", "αβγδ ΔΟΣ{tail}"]
}

// Capitals never turn a word into one that isn't listed, into another that is, or into the typo.
expect corrections(each("STRASE", "STRAXE"), 1, "straße 1") == ["STRAßE 300"]
expect corrections("STRASSE", 1, "straße 1") == ["STRAßE 600"]
expect corrections("MASE", 3, "maße 9\nmasse 1") == ["MAßE 305", "MASSE 400"]
expect corrections("KAPI", 3, "kapı 1") == ["KAPı 300"]

const greek = "κοσμος 100\nκαι 1000\nσοφια 50\nπροσφορα 40\nτης 500\nπολης 30"

// A capital sigma is either small one, but those are different letters.
expect finishes("ΚΟΣ", 3, greek) == ["ΚΟΣ[ΜΟΣ] 174"]
expect finishes("ΠΡΟΣ", 3, greek) == ["ΠΡΟΣ[ΦΟΡΑ] 213"]
expect finishes("κος", 3, greek) == []
expect corrections("ΤΗΣΠΟΛΗΣ", 3, greek) == ["ΤΗΣ ΠΟΛΗΣ 430"]
expect corrections("ΚΟΣ ΜΟΣ", 3, greek) == ["ΚΟΣΜΟΣ 324"]
expect corrections("ΚΟΣΜΣΟ", 3, greek) == ["ΚΟΣΜΟΣ 424"]
expect corrections("κοσμοσ", 3, greek) == ["κοσμος 424"]
expect corrections("ΚΟΣΜΟΣ", 3, greek) == []

test "a word that's listed with each sigma has the pairs of both" {
  listed = "ως 10\nωσ 10\nαβγ 1\nαβδ 1\nκαι 978\nως αβγ 10\nωσ αβδ 5"
  expect corrections("ΩΣ ΑΒΧ", 3, listed) == ["ΩΣ ΑΒΓ 500", "ΩΣ ΑΒΔ 530"]
  expect corrections(each("ΩΣ", "ΩΣ ΑΒΓ", "ΩΣ ΑΒΔ"), 3, listed) == []
}

const turkish = "kedi 10\nince 10\nkapı 10"

// A dotted capital I is a plain i, in the phrase and the vocabulary.
expect corrections(each("KEDİ", "İNCE", "İnce", "i\u{307}nce"), 3, turkish) == []
expect corrections("KAPI", 3, turkish) == ["KAPı 348"]
expect finishes("İN", 3, turkish) == ["IN[CE] 98"]
expect ask_typing("İN", 3, turkish)[0].edits == [suggestion.Edit { start: 0, end: 3, text: "INCE" }]
expect corrections(each("İzmir", "İZMİR", "izmir"), 3, "İzmir 10") == []
expect corrections("izmr", 3, "İzmir 10") == ["izmir 300"]

const he = "\u{d05}\u{d35}\u{d28}\u{d4d}\u{200d}"
const to_him = "\u{d05}\u{d35}\u{d28}\u{d41}"

test "a listed word that ends in a joiner is a word like any other" {
  listed = "{he} 1000\n{to_him} 1"
  expect corrections(he, 3, listed) == []
  expect vocabulary.parse(listed).skipped_lines == 0
  expect corrections(he[..12], 3, listed) == ["{he} 300", "{to_him} 600"]

  mistyped = "\u{d05}\u{d2a}\u{d28}\u{d4d}\u{200d}"
  expect corrections(mistyped, 3, listed) == ["{he} 300"]
  expect ask(mistyped, 3, listed)[0].edits == [suggestion.Edit { start: 0, end: 15, text: he }]
  expect finishes(he[..6], 3, listed) == ["{he[..6]}[{he[6..]}] 50", "{he[..6]}[{to_him[6..]}] 350"]
}

// A joiner after a letter that has no mark is outside the word.
expect corrections("shoes\u{200c}") == []

// An unseen character beside a space stops neither a pair nor a join, and only a join removes it.
expect corrections("running\u{200e} shoxs")
  == ["running\u{200e} shoes 566", "running\u{200e} shows 786"]

expect ask("running\u{200e} shoxs").flat_map(found => found.edits.map(e => (e.start, e.end)))
  == [(11, 16), (11, 16)]

expect finishes("running\u{200e} sh")
  == ["running\u{200e} sh[oes] 316", "running\u{200e} sh[ows] 536", "running\u{200e} sh[elf] 614"]

expect corrections("key\u{ad} board") == ["keyboard 476"]
expect ask("key\u{ad} board")[0].edits == [suggestion.Edit { start: 0, end: 11, text: "keyboard" }]

test "a phrase is offered once, though one way to it leaves a joiner after a new word's accent" {
  listed = "ééaaé 100000\nb 100000\nbbaé 100000\nééaaé b 100000"
  expect finishes("ééaaéb\u{200d} b", 5, listed).map(found => found.replace("\u{200d}", ""))
    == finishes("ééaaéb b", 5, listed)
}

// A zero-width space alone isn't a space, and anything after the last word closes it.
expect corrections("key\u{200b}board") == []
expect finishes("running sh\u{200e}") == []

// Asks with the sample vocabulary and just this code.
fn with_code(code: Str, typed: Str) -> List<Text> {
  answer = Speller(vocabulary.parse(sample_counts), codes.parse(code)).suggest(typed, 3, 500_000)
  expect answer.is_complete
  answer.suggestions.map(found => "{found.phrase} {found.cost}")
}

// An unseen character doesn't hide a short code, in the file or in the phrase.
expect with_code("TOPP™\u{fe0f}", "red TOPP™") == []
expect with_code(each("TOPP\u{fe0f}", "TO\u{200b}PP"), "red TOPP") == []
expect with_code(each("TOPP\u{fe0f}", "TO\u{200b}PP"), "TOPP shoez") == ["TOPP shoes 546"]
expect with_code("SHOS", "SHO{each('\u{200c}', '\u{200d}', '\u{34f}', '\u{3164}')}S") == []

// A zero-width space sets a code off from other letters, which are still corrected.
expect with_code("SHOS", "red\u{200b}SHOS") == []
expect with_code("SHOS", "rde\u{200b}SHO\u{200d}S") == ["red\u{200b}SHO\u{200d}S 511"]
expect with_code("SHOS", each("redSHOS", "red\u{ad}SHOS")) == ["red shows 939", "red shoes 957"]

test "a word that's listed isn't corrected in part" {
  (listed, typed) = each(
    ("wireless 9\nwire 1\nlens 1", "wire\u{ad}less"),
    ("t-shirt 9\nshort 1", "t\u{2011}shirt"),
    ("র\u{200d}\u{09cd}যাব 9\nযাবে 1", "র\u{200d}\u{09cd}যাব"),
  )
  speller = Speller(vocabulary.parse(listed), codes.parse(""))
  expect speller.suggest(typed, 3, plenty).suggestions.is_empty()
}

test "a phrase is offered once, though a word could go on either side of a code" {
  speller = Speller(vocabulary.parse("abcd 1\nefgh 1\nx 1"), codes.parse("X"))
  found = speller.suggest(each("abcdx x xefgh", "abcdx X xefgh"), 5, plenty).suggestions
  expect found.map(offer => offer.phrase.lower_ascii())
    == ["abcd x x x efgh", "abcd x x efgh", "abcd x efgh"]
}

test "with too little work, the answer says so and has what was corrected by then" {
  speller = shop()
  typed = "redshoes for the wirles keybaord"
  full = speller.suggest(typed, 3, plenty)
  expect speller.suggest(typed, 3, full.work) == full

  var stages = List<Text>()
  for max_work in 0..full.work by 7 {
    answer = speller.suggest(typed, 3, max_work)
    expect not answer.is_complete
    if answer.suggestions.first() is some(first) { stages.push_unique(first.phrase) }
  }

  // The word with one typo is corrected before the one with two.
  expect stages.has("red shoes for the wirles keyboard")
  expect full.suggestions[0].phrase == "red shoes for the wireless keyboard"
}

test "a phrase that was found is sent, though the work ran out on the way to the next" {
  speller = shop()
  var max_work = 0
  while speller.suggest("shoxs", 1, max_work).suggestions.is_empty() { max_work += 1 }
  expect speller.suggest("shoxs", 3, max_work).suggestions.map(found => copy found.phrase)
    == ["shows"]
}

// Phrases are built from these, since random text is seldom near a word.
table Part | text: Str {
  typo     | "shose"
  lap      | "Lap"
  top      | "top"
  accent   | "CAFE\u{301}x"
  dotted   | "İ"
  code     | "KAYAX"
  number   | "1٣½"
  space    | " "
  spaced   | " rde "
  wide     | "\u{3000}"
  hyphen   | "-"
  quote    | "’"
  mark     | "\u{301}"
  comma    | ","
}

test "on any phrase, the edits give the suggestion and leave numbers and codes alone" (
  parts: List<Part>,
  tail: Text,
) {
  typed = (parts.map(part => copy part.text).join("") + tail).first_bytes(256)
  for found in shop().suggest(typed, 5, plenty).suggestions {
    var text: Text = typed
    for change in reverse found.edits {
      text = "{text[..change.start]}{change.text}{text[change.end..]}"
      expect change.text.words().all(word => is_listed_in_some_style(word))
    }

    expect text == found.phrase and text != typed
    expect numbers_in(text) == numbers_in(typed)
    expect text.count(" KAYAX ") >= typed.count(" KAYAX ")
  }
}

// The claims look at each edit's text. This reads the finished phrase, where an edit of part of a
// word would show as a new word that isn't listed.
test "each word of a suggestion was typed or is listed, and no phrase is offered twice" (
  parts: List<Part>,
  tail: Text,
) {
  typed = (parts.map(part => copy part.text).join("") + tail).first_bytes(256)
  var offered = Set<Text>()
  for found in shop().suggest(typed, 5, plenty).suggestions {
    expect offered.add(found.phrase)
    for word in words_in(found.phrase) {
      expect words_in(typed).has(word) or is_listed_in_some_style(word)
    }
  }
}

fn is_listed_in_some_style(word: Str) -> Bool {
  counts.words().any(listed => {
    word == listed
      or word == unicode.upper(listed)
      or word == listed[..1].upper_ascii() + listed[1..]
  })
}

fn words_in(text: Str) -> List<Text> {
  words.find(text).map(span => copy text[span.start..span.end])
}

fn numbers_in(text: Str) -> List<Text> {
  unicode.words(text)
    .filter(chunk => chunk.bytes.any(byte => byte.is_digit()))
    .map(chunk => copy chunk)
}
