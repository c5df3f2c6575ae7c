# Reviews

Everything below has since been fixed, or settled by the owner. README.md has the limits that remain.

## 2027-01-06, second review, at f6d5ced

Two more small bugs, both with invisible characters. The first review's findings, below, are still open. Examples use sample/counts.txt and the default limits unless they say otherwise.

### What was tried

- Vocabularies counted from real translated text in 20 languages, with 5,000 phrases from that text. Every reply was complete, and its edits gave its suggestions. First keystrokes took under 28,000 steps, even with 222,000 words from 17 languages in one file.
- Those phrases in lower case, sent also to builds from before capitals (ab41704) and before finishing (834504b), for rules 12 and 10. The replies were the same, down to `work`, under low work limits too.
- 300 phrases, each under about 100 work limits. `complete` was false just when the limit was below the full search's work, and more work never made a suggestion worse.
- 21,000 different characters in words, the signs among them in long codes, and each cased letter in a short code. Also 50,000 requests in letters that change size or combine. None went unanswered. The one code that was missed had the obsolete `ŉ`, typed in capitals.
- 100,000 UUIDs as codes loaded in seconds, and memory didn't grow over 60,000 requests. Of 80 heavy requests at once under the highest `--max-work`, each got an answer or `busy` within about a second. Odd JSON, bad options, a port in use and a vocabulary from a pipe showed nothing wrong.

### Bugs

**1. A listed word that ends in a zero-width joiner is dropped, and then "corrected" to another word.**

Malayalam is often written with U+200D at the end of a word, where it gives the last letter its shape. Take a vocabulary of two lines:

| Word | Its characters | Count |
|-|-|-|
| അവന്‍ ("he") | U+0D05 U+0D35 U+0D28 U+0D4D U+200D | 1000 |
| അവനു ("to him") | U+0D05 U+0D35 U+0D28 U+0D41 | 1 |

Send the first word as the phrase. It should get no suggestion, since it's spelled just as it's listed and is by far the likelier word. It gets the second word (300), with the U+200D left over after it. The only sign of trouble is `skipped 1 lines` in the log.

NOTES.md says that an entry that isn't a word is skipped, but this is an ordinary word, and a joiner inside a word is accepted. In the real Malayalam text, 1,073 of 5,529 different words ended in U+200D or U+200C. With the vocabulary counted from that text, 324 of them were offered a change when typed as listed. The newer spelling, which ends in U+0D7B, works.

**2. A hidden character beside a space turns off the pair and the join there.**

| Phrase | What it should get | What it gets |
|-|-|-|
| `running`, U+200E, a space, `shoxs` | `shoes` (566), then `shows` (786) | `shows` (786), then `shoes` (804) |
| `running`, U+200E, a space, `sh`, with `typing` | `shoes` first (316) | `shows` first (536) |
| `key`, U+00AD, a space, `board` | `keyboard` (476) | nothing |

The right answers are those for the same phrases without the hidden character. NOTES.md says that words are compared without regard to "hidden characters such as a soft hyphen", and README.md says that only punctuation, a number or a code stops a join or a pair. U+200F, U+2060 and U+FEFF do the same, and so does U+200E after the space. Direction marks come with pasted text, above all in Hebrew and Arabic. Inside a word, a soft hyphen makes no difference.

### For the owner to decide

- **Should a second `--protected` be refused?** With `--protected sample/codes.txt --protected more.txt`, where more.txt has `TOPP`, only the last file counts. The server starts with no warning and offers `KAYAK` for `KAYAX`. Many commands let the last option win, but here it leaves codes unprotected.
- **Should a word be able to end in an apostrophe?** `mens' shoes` gets `men's' shoes`. A listed `kids'` is skipped, so with `kids' 1000`, `kid's 10` and `shoes 100`, the correct `kids' shoes` gets `kid's' shoes`. This follows from README.md's rule for what a word is.
- **Should other signs inside a word count?** By the same rule, Catalan `col·lecció` and Hebrew `צ׳יפס` are skipped, and their halves are corrected separately. With `elecció` and `sol` listed too, the first gets `sol·elecció`. With `typing`, an accent typed for an apostrophe, as in `men´s`, gets `men´shows`.
- **Should `t shirt` get `t-shirt`?** `tshirt` does, but `t shirt` and `men s` get nothing, since a join has no typo when a space cuts off its first or last letter. With `typing`, `t sh` gets `t shows`.
- **Should Korean be finished in the middle of a syllable?** With `신발` listed, its keystrokes show `ㅅ`, `시`, `신`, `신ㅂ` and `신바`. Only `신` is finished, since a whole syllable counts as one letter.

## 2027-01-06, at cf5887a

Two small bugs, both on unusual input. Examples use sample/counts.txt and the default limits unless they say otherwise.

### What was tried

- 92,000 generated requests to the built server, against a new model written from README.md's rules. They mixed typos, joins, splits, pairs, ties, limits, `typing`, capitals in Latin and Cyrillic, numbers and long codes. Every phrase, cost and `rest` agreed.
- By hand: Greek, Turkish, Georgian and Armenian capitals, invisible characters in codes, bad JSON, and datagrams from empty to 65,527 bytes. Files that were empty, cut short, in UTF-16, behind a link, replaced while in use, or held a 3 MB word.
- 300,000 made-up words and two million pairs in Latin, Cyrillic and Japanese letters. Each file loaded in under 3 seconds, and the slowest 256-byte phrase took 37 ms.
- Sixteen callers at once got the same replies as one caller had before a restart. In a flood, requests got `busy` or were dropped, and the server recovered. It stopped cleanly while busy.

### Bugs

**1. A code of four letters or fewer is altered if it has certain invisible characters.**

| The codes file's one line | Phrase | What the server suggests |
|-|-|-|
| `TOPP™` and then U+FE0F, which is how `™` comes from an emoji keyboard | `red TOPP™` | `red TOP™` |
| `TOPP` and then U+FE0F | `red TOPP` | `red TOP` |
| `TO`, U+200B, `PP` | `red TOPP` | `red TOP` |
| `SHOS` | `SHO`, U+200D, `S` | `SHOWS` and `SHOES` |

Each should get no suggestion. SPEC.md says that protected codes are never altered, and NOTES.md says that a code matches "despite characters that can't be seen, in the file or in the phrase". The file loads with no warning, and its line looks right to the operator. U+200C, U+034F and U+3164 inside a code do the same. A soft hyphen and U+2060 don't.

A test in src/codes.tests leaves out U+200B to U+200D between letters on purpose, so the last two rows may call for a narrower rule in NOTES.md. It doesn't try the first two.

**2. With a large Chinese or Japanese vocabulary, one letter after a common word can get an incomplete reply.**

List the 12,000 characters from U+4E00 on, each as a word with a count of 10, and add `international 1000000` and `shoes 1000000`. Send `{"phrase":"international s","typing":true}`.

The reply should have `"complete":true`, by rule 11 in NOTES.md, which sets no limit on the alphabet. It has `"complete":false` and `"work":500000`, and so it does when the file is filled out to 300,000 words and two million pairs. The suggestion, `international shoes`, was still right.

With 6,000 such characters the reply is complete, but takes 253,326 steps, where README.md says that the most that's been measured is under 50,000. With either number, the one misspelled word `internationl` reaches the limit too.

### For the owner to decide

- **Should Greek in capitals get worse answers?** This is NOTES.md's second open question, and it reaches further than its example. With `κοσμος`, `της` and `πολης` listed, `κοσ` is finished but `ΚΟΣ` gets nothing, `τηςπολης` is split but `ΤΗΣΠΟΛΗΣ` gets nothing, and joining `ΚΟΣ ΜΟΣ` costs 300 more than `κοσ μος`. The ticket says that capitals never change a cost.
- **Should good Turkish in capitals be "corrected"?** With `kedi`, `ince` and `kapı` listed, `KEDİ` gets `KEDI`, `İNCE` gets `INCE` and `KAPI` gets `KAPı`. Each was right as typed, and each suggestion is misspelled. While typing, `İN` isn't finished. This follows from NOTES.md's rule on default lower case.
- **Should a codes file with commas be refused?** The line `KAYAX,RX PRO` is one code, as NOTES.md says. So the server starts with no warning and offers `KAYAK` for `KAYAX`.
- **Should finishing stop at an apostrophe or a hyphen?** With `typing`, `men` gets `men's` and `t-s` gets `t-shirt`, but `men'` and `t-` get nothing, as README.md's rule says. So the list empties for one keystroke in the middle of a word.
- **Should two typos be allowed to overlap?** `keybord` and `keybrad` get `keyboard`, but `keybrod`, which drops the `a` and swaps the letters on either side of it, gets nothing. README.md allows two typos and doesn't mention this.
