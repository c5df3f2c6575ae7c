# Reviews

## 2027-01-06, at cf5887a

Two small bugs, both on unusual input. Examples use sample/counts.txt and the default limits unless they say otherwise.

### What was tried

- 92,000 generated requests to the built server, against a new model written from README.md's rules. They mixed typos, joins, splits, pairs, ties, limits, `typing`, capitals in Latin and Cyrillic, numbers and long codes. Every phrase, cost and `rest` agreed.
- By hand: Greek, Turkish, Georgian and Armenian capitals, invisible characters in codes, bad JSON, and datagrams from empty to 65,527 bytes. Files that were empty, cut short, in UTF-16, behind a link, replaced while in use, or held a 3 MB word.
- 300,000 made-up words and two million pairs in Latin, Cyrillic and Japanese letters. Each file loaded in under 3 seconds, and the slowest 256-byte phrase took 37 ms.
- Sixteen callers at once got the same replies as one caller had before a restart. In a flood, requests got `busy` or were dropped, and the server recovered. It stopped cleanly while busy.

### Bugs

**1. A code of four letters or fewer is altered if it has certain invisible characters.**

| The codes file's one line | Phrase | What the server suggests |
|-|-|-|
| `TOPP™` and then U+FE0F, which is how `™` comes from an emoji keyboard | `red TOPP™` | `red TOP™` |
| `TOPP` and then U+FE0F | `red TOPP` | `red TOP` |
| `TO`, U+200B, `PP` | `red TOPP` | `red TOP` |
| `SHOS` | `SHO`, U+200D, `S` | `SHOWS` and `SHOES` |

Each should get no suggestion. SPEC.md says that protected codes are never altered, and NOTES.md says that a code matches "despite characters that can't be seen, in the file or in the phrase". The file loads with no warning, and its line looks right to the operator. U+200C, U+034F and U+3164 inside a code do the same. A soft hyphen and U+2060 don't.

A test in src/codes.tests leaves out U+200B to U+200D between letters on purpose, so the last two rows may call for a narrower rule in NOTES.md. It doesn't try the first two.

**2. With a large Chinese or Japanese vocabulary, one letter after a common word can get an incomplete reply.**

List the 12,000 characters from U+4E00 on, each as a word with a count of 10, and add `international 1000000` and `shoes 1000000`. Send `{"phrase":"international s","typing":true}`.

The reply should have `"complete":true`, by rule 11 in NOTES.md, which sets no limit on the alphabet. It has `"complete":false` and `"work":500000`, and so it does when the file is filled out to 300,000 words and two million pairs. The suggestion, `international shoes`, was still right.

With 6,000 such characters the reply is complete, but takes 253,326 steps, where README.md says that the most that's been measured is under 50,000. With either number, the one misspelled word `internationl` reaches the limit too.

### For the owner to decide

- **Should Greek in capitals get worse answers?** This is NOTES.md's second open question, and it reaches further than its example. With `κοσμος`, `της` and `πολης` listed, `κοσ` is finished but `ΚΟΣ` gets nothing, `τηςπολης` is split but `ΤΗΣΠΟΛΗΣ` gets nothing, and joining `ΚΟΣ ΜΟΣ` costs 300 more than `κοσ μος`. The ticket says that capitals never change a cost.
- **Should good Turkish in capitals be "corrected"?** With `kedi`, `ince` and `kapı` listed, `KEDİ` gets `KEDI`, `İNCE` gets `INCE` and `KAPI` gets `KAPı`. Each was right as typed, and each suggestion is misspelled. While typing, `İN` isn't finished. This follows from NOTES.md's rule on default lower case.
- **Should a codes file with commas be refused?** The line `KAYAX,RX PRO` is one code, as NOTES.md says. So the server starts with no warning and offers `KAYAK` for `KAYAX`.
- **Should finishing stop at an apostrophe or a hyphen?** With `typing`, `men` gets `men's` and `t-s` gets `t-shirt`, but `men'` and `t-` get nothing, as README.md's rule says. So the list empties for one keystroke in the middle of a word.
- **Should two typos be allowed to overlap?** `keybord` and `keybrad` get `keyboard`, but `keybrod`, which drops the `a` and swaps the letters on either side of it, gets nothing. README.md allows two typos and doesn't mention this.
