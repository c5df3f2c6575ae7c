import unicode
import ./setup { Setup }
import ./vocabulary
import ./words

const sample = Setup {}
const typing = sample.while_typing()

const shop_counts = """
  the 90000
  for 20000
  red 900
  blue 800
  white 700
  shoes 400
  shows 600
  running 300
  lap 20
  top 500
  laptop 400
  stand 200
  shelf 100
  wireless 300
  keyboard 200
  men's 150
  t-shirt 120
  café 50
  kayak 30
  size 300
  running shoes 250
  laptop stand 80
  """

const shop = Setup { counts: shop_counts, codes: "kayax\nRX PRO" }
const catalog = Setup { codes: "KAYAX\nRX PRO\nSHOOS-900\nWHITT-LAPP\nTOPP" }

fn edits_of(found: Suggestion) -> List<(Int, Int, Text)> {
  found.edits.map(change => (change.start, change.end, copy change.text))
}

fn marks_of(found: Suggestion) -> List<(Int, Int)> {
  found.marks.map(mark => (mark.start, mark.end))
}

// --- Typos, joins and splits ---

expect shop.offers("wirelass keybaord") == ["wireless keyboard 1135"]
expect shop.offers("wirles keyboardd") == ["wireless keyboard 1435", "wirles keyboard 1702"]
expect shop.offers("redrunningshoes") == ["red running shoes 878"]
expect shop.offers("key board") == ["keyboard 476"]
expect shop.offers("lap top stand") == ["laptop stand 516"]
expect shop.offers("wireleskeyboard") == ["wireless keyboard 1035"]
expect shop.offers("wire lesskey baord") == ["wireless keyboard 1435"]
expect shop.offers("mens tshirt") == ["men's t-shirt 1188", "mens t-shirt 1525"]
expect shop.offers("cafe") == ["café 637"]

// The word before decides between two that are equally near.
expect shop.offers("shoxs") == ["shows 529", "shoes 546"]
expect shop.offers("running shoxs") == ["running shoes 567", "running shows 788"]

// What isn't corrected keeps its case, its spaces and its punctuation.
expect shop.offers(" \"RED\"  Shose, Zyxwv! ") == [" \"RED\"  Shoes, Zyxwv!  1783"]
expect shop.offers(each("Red running shoes", "MEN’S CAFE\u{301}", "", "?")) == []

// Two typos can't overlap, a space isn't taken for a hyphen, and a word can't end in an apostrophe.
expect Setup { codes: "" }.offers(each("keybrod", "t shirt")) == []
expect Setup { codes: "" }.offers("mens' shoes") == ["men's' shoes 835", "men's' shows 1117"]

// A word is kept or corrected as a whole, whatever joins its letters.
expect shop.offers("wire\u{ad}less key\u{ad}baord") == ["wire\u{ad}less keyboard 835"]
expect shop.offers("t\u{2011}shirtt") == ["t-shirt 599"]
expect shop.offers("menn‘s") == ["men's 589"]

test "a word that's listed isn't corrected in part" {
  (counts, typed) = each(
    ("wireless 9\nwire 1\nlens 1", "wire\u{ad}less"),
    ("t-shirt 9\nshort 1", "t\u{2011}shirt"),
    ("র\u{200d}\u{09cd}যাব 9\nযাবে 1", "র\u{200d}\u{09cd}যাব"),
  )
  expect Setup { counts, codes: "" }.offers(typed) == []
}

// --- Numbers and codes ---

// Numbers and codes stay, though each of these is near a word.
expect shop.offers("shose sise 10 5 4lap top2 3-blu")
  == ["shoes size 10 5 4lap top2 3-blu 1105", "shoes sise 10 5 4lap top2 3-blu 1472"]

expect shop.offers("whte KAYAX rx pro kayaq")
  == ["white KAYAX rx pro kayak 1181", "white KAYAX rx pro kayaq 1548"]

// A number that's written in letters is an ordinary word, unless it's listed as a code.
expect Setup { counts: "vii 10", codes: "" }.offers("viii") == ["vii 300"]
expect Setup { counts: "vii 10", codes: "VIII" }.offers("viii") == []

// A line of the file is one code, even if it has a comma.
expect Setup { codes: "KAYAX,RX PRO" }.offers("KAYAX") == ["KAYAK 658"]
expect Setup { codes: "KAYAX,RX PRO" }.offers("kayax, rx pro") == []

// A code is the same code despite a character that can't be seen, or one that has a look-alike.
expect Setup { ..shop, codes: "RX\n\u{feff}SHOOS" }.offers("SHOOS") == []
expect Setup { ..shop, codes: "SHOOS\u{200b}" }.offers("SHOOS") == []
expect Setup { ..shop, codes: "XJSHOOS" }.offers("XJ\u{ad}SHOOS") == []
expect Setup { ..shop, codes: "XJ-SHOOS" }.offers("XJ\u{2011}SHOOS") == []
expect Setup { ..shop, codes: "MEN'SS" }.offers("MEN\u{2bc}SS") == []
expect Setup { ..shop, codes: "WHİTTE" }.offers("whitte") == []

// A code of five letters and digits or more is kept however it's spaced.
expect catalog.offers(each("KAYAXshoes", "redkayax", "KAYAXs", "KAY AX", "kay-ax")) == []
expect catalog.offers(each("SHOOS 900", "WHITT LAPP", "WHITT–LAPP")) == []

// The words that hold it stay and cost nothing, and the rest is still corrected.
expect catalog.offers("wirless KAYAXshoes keybaord") == ["wireless KAYAXshoes keyboard 1134"]

expect edits_of(catalog.ask("wirless KAYAXshoes keybaord")[0])
  == [(0, 7, "wireless"), (19, 27, "keyboard")]

expect catalog.offers("whittlapp stnad") == ["whittlapp stand 576"]

expect catalog.offers("lap top KAY AX stnad")
  == ["laptop KAY AX stand 1022", "lap top KAY AX stand 1188"]

expect catalog.offers("kaya xhoes wirless") == ["kaya xhoes wireless 558"]

// Part of a code, or a near miss, is corrected like anything else.
expect catalog.offers("shoos 90") == ["shows 90 528", "shoes 90 546"]
expect catalog.offers("WHITT") == ["WHITE 522"]
expect catalog.offers("kayazshoes") == ["kayak shoes 1104", "kayak shows 1386"]

// A shorter code is kept only where it stands by itself.
expect catalog.offers("redtopp") == ["red top 947"]
expect catalog.offers("red topp") == []

// An unseen character doesn't hide a short code, in the file or in the phrase.
expect Setup { codes: "TOPP™\u{fe0f}" }.offers("red TOPP™") == []
expect Setup { codes: each("TOPP\u{fe0f}", "TO\u{200b}PP") }.offers("red TOPP") == []

expect Setup { codes: each("TOPP\u{fe0f}", "TO\u{200b}PP") }.offers("TOPP shoez")
  == ["TOPP shoes 546"]

expect Setup { codes: "SHOS" }.offers("SHO{each('\u{200c}', '\u{200d}', '\u{34f}', '\u{3164}')}S")
  == []

// A listed code is read as it looks, so a zero-width space in the file isn't a space.
expect Setup { codes: "TO\u{200b}PP" }.offers("red TO PP") == ["red TOP 947"]

// A zero-width space sets a code off from other letters, which are still corrected.
expect Setup { codes: "SHOS" }.offers("red\u{200b}SHOS") == []
expect Setup { codes: "SHOS" }.offers("rde\u{200b}SHO\u{200d}S") == ["red\u{200b}SHO\u{200d}S 511"]

expect Setup { codes: "SHOS" }.offers(each("redSHOS", "red\u{ad}SHOS"))
  == ["red shows 939", "red shoes 957"]

// --- Finishing the last word ---

// The last word is finished along with the other corrections, and only while it's being typed.
expect typing.offers("wireless keyb") == ["wireless keyb[oard] 360"]
expect typing.offers("Wirless KEYB") == ["Wireless KEYB[OARD] 660"]
expect catalog.offers("wireless keyb") == []

// A pair makes a finished word cheaper, but not across punctuation.
expect typing.offers("s") == ["s[hows] 278", "s[hoes] 296", "s[ize] 308"]

expect typing.offers("running s")
  == ["running s[hoes] 316", "running s[hows] 536", "running s[ize] 566"]

expect typing.offers("running, sh")
  == ["running, sh[ows] 536", "running, sh[oes] 554", "running, sh[elf] 614"]

// A stem can come from a split or a join, but one letter has to be the whole word.
expect typing.offers("runningsh", limit: 5)
  == ["running sh[oes] 516", "running sh[ows] 736", "running sh[elf] 814", "running 858"]

expect typing.offers("runnings") == ["running 558"]
expect typing.offers("key bo") == ["keybo[ard] 526"]
expect edits_of(typing.ask("key bo")[0]) == [(0, 6, "keyboard")]
expect typing.offers(each("key,bo", "key 4 bo", "key KAYAX bo")) == []

// A stem of four letters may have one typo, unless a space cuts off its first or last letter.
expect typing.offers("kyeb") == ["keyb[oard] 626"]
expect typing.offers("keybx") == ["keybo[ard] 626"]
expect typing.offers("keybao") == ["keyboa[rd] 626"]
expect typing.offers("ke ybx") == ["keybo[ard] 826"]
expect typing.offers(each("kyb", "kyebx", "k eybx", "keyb x")) == []

// Finished and corrected phrases are in one list, each in its cheapest way.
expect typing.offers("shoe") == ["shoe[s] 296", "show[s] 578", "she[lf] 656"]
expect typing.offers("shoez") == ["shoes 546"]
expect typing.offers("lap") == ["lap[top] 296"]
expect typing.offers(each("top", "shoes")) == []
expect typing.offers("men") == ["men['s] 339"]
expect typing.offers("t-s") == ["t-s[hirt] 348"]

// Anything after a word closes it.
expect typing.offers(each("keyb ", "keyb,", "keyb 42", "keyb stand", "t-", "keyb\u{ad}", "")) == []
expect typing.offers("keyboa") == ["keyboa[rd] 326"]
expect typing.offers("keyboa ") == ["keyboard  876"]

// A number or a code isn't open, and a half-typed code is ordinary text.
expect typing.offers(each("42keyb", "KAY AX", "rx pr")) == []
expect typing.offers("42 keyb") == ["42 keyb[oard] 326"]
expect typing.offers("KAYA") == ["KAYA[K] 408"]
expect typing.offers("KAYAX sh") == ["KAYAX sh[ows] 278", "KAYAX sh[oes] 296", "KAYAX sh[elf] 356"]

// A stem is compared in its plain form, and the rest is placed by the suggestion's bytes.
expect Setup { counts: "été 1" }.while_typing().offers("« E\u{301}\u{ad}T") == ["« ÉT[É] 50"]
expect Setup { counts: "men'sroom 1" }.while_typing().offers("MEN’S") == ["MEN'S[ROOM] 50"]

test "a Korean syllable is one letter, so a word isn't finished from part of one" {
  korean = Setup { counts: "신발 1", codes: "" }.while_typing()
  expect korean.offers("신") == ["신[발] 50"]
  expect korean.ask("신")[0].rest == Span { start: 3, end: 6 }
  expect korean.offers(each("시", "신바")) == []
}

// The stem could be "aa" or "aaa", since the word before has a typo either way.
expect Setup { counts: "wxyzv 1\naaab 1" }.while_typing().offers("wxyzaaa", limit: 1)
  == ["wxyzv aaa[b] 610"]

// --- Capitals ---

// Each new word follows its own typed word, and one that isn't corrected stays as it was typed.
expect sample.offers("Wirless Keybaord") == ["Wireless Keyboard 910"]
expect sample.offers("WIRLESS keybaord") == ["WIRELESS keyboard 910"]
expect sample.offers("wirless keybaord") == ["wireless keyboard 910"]
expect sample.offers("WIrless") == ["Wireless 558"]
expect sample.offers("wIRLESS") == ["wireless 558"]
expect sample.offers("rEd Shoez") == ["rEd Shoes 757"]
expect sample.offers("Wireless KEYBOARD") == []
expect sample.offers("TSHIRT") == ["T-SHIRT 598"]
expect sample.offers("Tshirt") == ["T-shirt 598"]
expect sample.offers("MENS") == ["MEN'S 589"]
expect sample.offers("KAYAX shoez 42") == ["KAYAX shoes 42 546"]
expect sample.offers("Kayax Shoez 42") == ["Kayax Shoes 42 546"]

test "the edits have the capitals" {
  found = sample.ask("Wirless Keybaord")[0]
  expect edits_of(found) == [(0, 7, "Wireless"), (8, 16, "Keyboard")]
  expect marks_of(found) == [(0, 8), (9, 17)]
}

// A split keeps a leading capital on its first word alone, and a join follows its first typed word.
expect sample.offers("RUNNINGSHOES") == ["RUNNING SHOES 466"]
expect sample.offers(each("Runningshoes", "RunningShoes")) == ["Running shoes 466"]
expect sample.offers("Lap Top") == ["Laptop 446"]
expect sample.offers("LAP top") == ["LAPTOP 446"]
expect sample.offers("lap TOP") == ["laptop 446"]
expect Setup { counts: "red 1\nhat 1" }.offers("Re DHAT", limit: 1) == ["Red HAT 460"]

// A finished word follows the same rules to its end.
expect typing.offers("Wireless Keyb") == ["Wireless Keyb[oard] 360"]

expect typing.offers("RUNNING SH")
  == ["RUNNING SH[OES] 316", "RUNNING SH[OWS] 536", "RUNNING SH[ELF] 614"]

expect typing.offers("RUNNING S")
  == ["RUNNING S[hoes] 316", "RUNNING S[hows] 536", "RUNNING S[ize] 566"]

test "capitals are kept in any script, and marks and rests count the bytes that are sent" {
  listed = Setup { counts: each("café 10\nобувь 10", "Café 10\nОБУВЬ 10") }
  expect listed.offers("CAFE") == ["CAFÉ 330"]
  expect marks_of(listed.ask("CAFE")[0]) == [(0, 5)]
  expect listed.offers("Обувб") == ["Обувь 330"]
  expect marks_of(listed.ask("Обувб")[0]) == [(0, 10)]

  // "Ɐ" has one byte more than "ɐ".
  expect marks_of(Setup { counts: "abɐ 1" }.ask("ABX ABX", limit: 1)[0]) == [(0, 5), (6, 11)]
  expect Setup { counts: "ɐbɐ 1" }.while_typing().offers("ⱯB", limit: 1) == ["ⱯB[Ɐ] 50"]
}

// Ties go by the bytes that are sent.
expect Setup { counts: "lad 1000\nlap 1\nstand 999" }.offers("Lap stnad")
  == ["Lad stand 660", "Lap stand 660"]

expect Setup { counts: "lad 1000\nlap 1\nstand 999" }.offers("Lap stnad", limit: 1)
  == ["Lad stand 660"]

expect Setup { counts: "все 1\nвсё 1" }.offers("всх") == ["все 330", "всё 330"]
expect Setup { counts: "все 1\nвсё 1" }.offers("ВСХ") == ["ВСЁ 330", "ВСЕ 330"]

// That decides which finishes are offered at all, by themselves or after a word.
test "a stem that begins many tied words gets those that are first in its capitals" {
  letters = "абвгдеё".char_list()
  lines = letters.map(letter => "на{letter} 1\nи на{letter} 1\n").join("")
  listed = Setup { counts: "{lines}и 1\nя 92" }.while_typing()
  expect listed.offers("на", limit: 1) == ["на[а] 250"]
  expect listed.offers("На", limit: 1) == ["На[а] 250"]
  expect listed.offers("НА", limit: 1) == ["НА[Ё] 250"]
  expect listed.offers("и НА", limit: 1) == ["и НА[Ё] 335"]

  firsts = Setup { ..listed, counts: letters.map(letter => "{letter}лкаа 1").join("\n") }
  expect firsts.offers("ялка", limit: 1) == ["алка[а] 435"]
  expect firsts.offers("Ялка", limit: 1) == ["Ёлка[а] 435"]
}

// Capitals never turn a word into one that isn't listed, into another that is, or into the typo.
expect Setup { counts: "straße 1" }.offers(each("STRASE", "STRAXE"), limit: 1) == ["STRAßE 300"]
expect Setup { counts: "straße 1" }.offers("STRASSE", limit: 1) == ["STRAßE 600"]
expect Setup { counts: "maße 9\nmasse 1" }.offers("MASE") == ["MAßE 305", "MASSE 400"]
expect Setup { counts: "kapı 1" }.offers("KAPI") == ["KAPı 300"]

const greek = Setup { counts: "κοσμος 100\nκαι 1000\nσοφια 50\nπροσφορα 40\nτης 500\nπολης 30" }

// A capital sigma is either small one, but those are different letters.
expect greek.while_typing().offers("ΚΟΣ") == ["ΚΟΣ[ΜΟΣ] 174"]
expect greek.while_typing().offers("ΠΡΟΣ") == ["ΠΡΟΣ[ΦΟΡΑ] 213"]
expect greek.while_typing().offers("κος") == []
expect greek.offers("ΤΗΣΠΟΛΗΣ") == ["ΤΗΣ ΠΟΛΗΣ 430"]
expect greek.offers("ΚΟΣ ΜΟΣ") == ["ΚΟΣΜΟΣ 324"]
expect greek.offers("ΚΟΣΜΣΟ") == ["ΚΟΣΜΟΣ 424"]
expect greek.offers("κοσμοσ") == ["κοσμος 424"]
expect greek.offers("ΚΟΣΜΟΣ") == []

test "a word that's listed with each sigma has the pairs of both" {
  listed = Setup { counts: "ως 10\nωσ 10\nαβγ 1\nαβδ 1\nκαι 978\nως αβγ 10\nωσ αβδ 5" }
  expect listed.offers("ΩΣ ΑΒΧ") == ["ΩΣ ΑΒΓ 500", "ΩΣ ΑΒΔ 530"]
  expect listed.offers(each("ΩΣ", "ΩΣ ΑΒΓ", "ΩΣ ΑΒΔ")) == []
}

const turkish = Setup { counts: "kedi 10\nince 10\nkapı 10" }

// A dotted capital I is a plain i, in the phrase and the vocabulary.
expect turkish.offers(each("KEDİ", "İNCE", "İnce", "i\u{307}nce")) == []
expect turkish.offers("KAPI") == ["KAPı 348"]
expect turkish.while_typing().offers("İN") == ["IN[CE] 98"]
expect edits_of(turkish.while_typing().ask("İN")[0]) == [(0, 3, "INCE")]
expect Setup { counts: "İzmir 10" }.offers(each("İzmir", "İZMİR", "izmir")) == []
expect Setup { counts: "İzmir 10" }.offers("izmr") == ["izmir 300"]

// --- Unseen characters ---

const he = "\u{d05}\u{d35}\u{d28}\u{d4d}\u{200d}"
const to_him = "\u{d05}\u{d35}\u{d28}\u{d41}"

test "a listed word that ends in a joiner is a word like any other" {
  listed = Setup { counts: "{he} 1000\n{to_him} 1" }
  expect listed.offers(he) == []
  expect vocabulary.parse(listed.counts).skipped_lines == 0
  expect listed.offers(he[..12]) == ["{he} 300", "{to_him} 600"]

  mistyped = "\u{d05}\u{d2a}\u{d28}\u{d4d}\u{200d}"
  expect listed.offers(mistyped) == ["{he} 300"]
  expect edits_of(listed.ask(mistyped)[0]) == [(0, 15, he)]
  expect listed.while_typing().offers(he[..6])
    == ["{he[..6]}[{he[6..]}] 50", "{he[..6]}[{to_him[6..]}] 350"]
}

// A joiner after a letter that has no mark is outside the word.
expect sample.offers("shoes\u{200c}") == []

test "a joiner that's outside a word stays when it's corrected, and one that's in it goes" {
  listed = Setup { counts: "caf\u{e9} 10", codes: "" }
  expect listed.offers("cafe\u{200d}") == ["café\u{200d} 300"]
  expect edits_of(listed.ask("cafe\u{200d}")[0]) == [(0, 4, "café")]
  expect marks_of(listed.ask("cafe\u{200d}")[0]) == [(0, 5)]

  expect listed.offers("café\u{200d}") == ["café 300"]
  expect edits_of(listed.ask("café\u{200d}")[0]) == [(0, 8, "café")]
}

// An unseen character beside a space stops neither a pair nor a join, and only a join removes it.
expect sample.offers("running\u{200e} shoxs")
  == ["running\u{200e} shoes 566", "running\u{200e} shows 786"]

expect sample.ask("running\u{200e} shoxs").flat_map(found => edits_of(found))
  == [(11, 16, "shoes"), (11, 16, "shows")]

expect typing.offers("running\u{200e} sh")
  == ["running\u{200e} sh[oes] 316", "running\u{200e} sh[ows] 536", "running\u{200e} sh[elf] 614"]

expect sample.offers("key\u{ad} board") == ["keyboard 476"]
expect edits_of(sample.ask("key\u{ad} board")[0]) == [(0, 11, "keyboard")]

// A zero-width space alone isn't a space, and anything after the last word closes it.
expect sample.offers("key\u{200b}board") == []
expect typing.offers("running sh\u{200e}") == []

// --- Offering a phrase once ---

// The last word can begin in either typed word, and is offered once whatever follows its sigma.
test "phrases that differ only in case count as one" {
  expect Setup { counts: "abcd 1\nwxyz 1" }.offers("abcdw XYZ", limit: 5)
    == ["abcd wxyz 460", "abcd XYZ 810"]
  tail = each("", ".αβγδ", ".KAYAX")
  expect Setup { counts: "αβγδ 1\nοδος 1" }.ask("αβγδο ΔΟΣ{tail}", limit: 5)
      .map(found => copy found.phrase)
    == ["αβγδ οδος{tail}", "αβγδ ΔΟΣ{tail}"]
}

test "a phrase is offered once, though one way to it leaves a joiner after a new word's accent" {
  listed = Setup { counts: "ééaaé 100000\nb 100000\nbbaé 100000\nééaaé b 100000" }
  expect listed.while_typing()
      .offers("ééaaéb\u{200d} b", limit: 5)
      .map(found => found.replace("\u{200d}", ""))
    == listed.while_typing().offers("ééaaéb b", limit: 5)
}

test "a phrase is offered once, though a word could go on either side of a code" {
  listed = Setup { counts: "abcd 1\nefgh 1\nx 1", codes: "X" }
  found = listed.ask(each("abcdx x xefgh", "abcdx X xefgh"), limit: 5)
  expect found.map(offer => offer.phrase.lower_ascii())
    == ["abcd x x x efgh", "abcd x x efgh", "abcd x efgh"]
}

// --- The work limit ---

test "with too little work, the answer says so and has what was corrected by then" {
  speller = shop.speller()
  typed = "redshoes for the wirles keybaord"
  full = speller.suggest(typed, 3, 500_000)
  expect speller.suggest(typed, 3, full.work) == full

  var stages = List<Text>()
  for max_work in 0..full.work by 7 {
    answer = speller.suggest(typed, 3, max_work)
    expect not answer.is_complete
    if answer.suggestions.first() is some(first) { stages.push_unique(first.phrase) }
  }

  // The word with one typo is corrected before the one with two.
  expect stages.has("red shoes for the wirles keyboard")
  expect full.suggestions[0].phrase == "red shoes for the wireless keyboard"
}

test "a phrase that was found is sent, though the work ran out on the way to the next" {
  speller = shop.speller()
  var max_work = 0
  while speller.suggest("shoxs", 1, max_work).suggestions.is_empty() { max_work += 1 }
  expect speller.suggest("shoxs", 3, max_work).suggestions.map(found => copy found.phrase)
    == ["shows"]
}

// --- Any phrase ---

// Phrases are built from these, since random text is seldom near a word.
table Part | text: Str {
  typo     | "shose"
  lap      | "Lap"
  top      | "top"
  accent   | "CAFE\u{301}x"
  dotted   | "İ"
  code     | "KAYAX"
  number   | "1٣½"
  space    | " "
  spaced   | " rde "
  wide     | "\u{3000}"
  hyphen   | "-"
  quote    | "’"
  mark     | "\u{301}"
  comma    | ","
}

test "on any phrase, the edits give the suggestion and leave numbers and codes alone" (
  parts: List<Part>,
  tail: Text,
) {
  typed = (parts.map(part => copy part.text).join("") + tail).first_bytes(256)
  for found in shop.ask(typed, limit: 5) {
    var text: Text = typed
    for change in reverse found.edits {
      text = "{text[..change.start]}{change.text}{text[change.end..]}"
      expect change.text.words().all(word => is_listed_in_some_style(word))
    }

    expect text == found.phrase and text != typed
    expect numbers_in(text) == numbers_in(typed)
    expect text.count(" KAYAX ") >= typed.count(" KAYAX ")
  }
}

// The claims look at each edit's text. This reads the finished phrase, where an edit of part of a
// word would show as a new word that isn't listed.
test "each word of a suggestion was typed or is listed, and no phrase is offered twice" (
  parts: List<Part>,
  tail: Text,
) {
  typed = (parts.map(part => copy part.text).join("") + tail).first_bytes(256)
  var offered = Set<Text>()
  for found in shop.ask(typed, limit: 5) {
    expect offered.add(found.phrase)
    for word in words_in(found.phrase) {
      expect words_in(typed).has(word) or is_listed_in_some_style(word)
    }
  }
}

fn is_listed_in_some_style(word: Str) -> Bool {
  shop_counts.words().any(listed => {
    word == listed
      or word == unicode.upper(listed)
      or word == listed[..1].upper_ascii() + listed[1..]
  })
}

fn words_in(text: Str) -> List<Text> {
  words.find(text).map(span => copy text[span.start..span.end])
}

fn numbers_in(text: Str) -> List<Text> {
  unicode.words(text)
    .filter(chunk => chunk.bytes.any(byte => byte.is_digit()))
    .map(chunk => copy chunk)
}
