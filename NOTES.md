# Notes

## Rules that must always hold
1. Every word that a suggestion brings in is in the vocabulary.
2. My numbers and protected product codes are never altered. A character that I can't see never hides a code, whether it's in the file or the phrase. A code with five or more letters and digits is kept wherever I type them all, in order and with no others among them, however I space or punctuate them and whatever they're run together with.
3. The reported edits turn my phrase into exactly the suggestion, and the marks show the changed parts. A word that isn't corrected stays just as I typed it.
4. The same request gets the same suggestions in the same order, and ties always break the same way.
5. No phrase takes more than the work limit. If the limit cuts a search short, I get the best found so far, and I'm told so.
6. No datagram stops the server, or gets two servers answering each other forever.
7. Only the word that I'm still typing is ever finished. `rest` is never empty and is the very end of the suggestion. What comes before it in that word is what I typed last, but for spaces, at most one typo, and the plain form and the capitals that corrected words take.
8. With 300,000 words and two million pairs, a single letter, alone or after one common word, gets a complete reply under the default limit, even if a fifth of the words begin with it. Such a file loads in seconds. A vocabulary with thousands of different letters may get a cut-short reply instead, which says so.
9. The capitals that I type never change what a suggestion costs, except that `Σ` is either small sigma and `I` is never `ı`.

## Other rules

### Words
- An edit replaces whole typed words, so a mark covers whole words too. A corrected word comes back in its plain form, but for its capitals.
- The apostrophes that count as the same are `'`, `’`, `‘` and `ʼ`.
- A layout character, such as a soft hyphen, doesn't end a word, but a zero-width space does.
- A joiner, U+200C or U+200D, straight after a word's last combining mark is its last letter, in the vocabulary and in a phrase. That holds however the mark is encoded, as in `é`, and even with a hidden character between them. A second joiner is outside the word.
- Any other unseen character at a word's edge is outside it, even one that Unicode calls a mark or a letter, such as U+FE0F or U+3164. A listed word loads without one of those. The exception is an unseen mark in a script that spells with them, such as a variation selector in Chinese or Mongolian.
- A typed joiner that's outside a word stays as typed when that word is corrected, even if it then follows a mark. So `cafe`, U+200D gets `café`, U+200D.

### Capitals
- But for `Σ` and `İ`, words use Unicode's default lower case. So `STRASSE` is offered `STRAßE`, and Turkish `ISPARTA` is offered `ıSPARTA`. An `i` loses a U+0307 even if it also has a mark below it.
- `µ` and `ﬁ` stay small in a new word, as `ß` does. A whole word stays in lower case if the default lower case of its capitals would have the other sigma, as with a listed `οδοσ`.
- A title-case letter such as `ǅ` counts as a capital, and is the one that begins a word. A letter that has no case is neither a capital nor a small letter.
- A typed word whose `Σ` makes it several listed words is read as whichever makes each phrase cheapest, with that one's pairs on both sides. Their counts don't add up.

### Finishing
- Even a character that can't be seen closes the last word.
- A stem's letters are those of its plain form, so an apostrophe, a hyphen or an accent that can't be joined to its letter counts as one.
- If a phrase can be reached from several stems at the same cost, it gets the shortest `rest`.

### Numbers and codes
- A digit is a numeral of any script, a fraction or a similar sign, such as `²` or `½`, in a number and in a code alike.
- A number that's written in letters is an ordinary word, so `viii` may become `vii`, and `三百元` may become `五百元`. An operator who needs one kept can list it as a code.
- A code of any length matches whatever spaces are around its punctuation and whichever hyphen or apostrophe it has, and its case may differ even by Turkish rules. A word that's attached to it by a hyphen or an apostrophe is protected with it.
- A listed code is read as it looks, so `TO`, U+200B, `PP` is `TOPP`. In a phrase, a zero-width space or a joiner can also stand for a code's own space, or set a code off from other letters. A soft hyphen or a direction mark can't.
- A code's letters and digits are counted as it's listed, so `Maße` has four and `MASSE` has five, though they match each other.
- Any combining mark on a letter is its accent, even with an unseen character between them. It doesn't add to a code's length, but it has to match, so `KAYAX` isn't in `kayax́s`. A mark on anything else is a sign.

### The files
- The files are read once, at the start.
- In the vocabulary, a count is from 1 to 10^18, and repeated words and pairs add up. An entry that isn't a word, such as `mp3`, is skipped, and so is a pair unless both its words are listed by themselves. The log says how many lines were skipped. Any other bad line, or a file with no words, stops the server from starting.
- A line of the codes file stops the server from starting if it has more than 256 parts, which no phrase could hold as it's listed, or has a line break other than LF or CR LF inside it. A part is a run of letters, a digit or a sign. A tab doesn't divide a line into several codes.

### Requests
- A work limit is from 0 to 100,000,000, in a request and in `--max-work`.
- A request is refused if its `typing` is null, or if it has an unknown member. The message may name a member that it's near, which can be `typing` even though the request doesn't have that.
- The best so far means the best phrases that have been ranked. Ranking is done at intervals that grow with `limit`, so a cut-short request for five phrases can get a worse first one than a request for one.
- A request is refused as `busy` if its search hasn't finished within a second, or if too many are waiting. So a very large `--max-work` needs a machine that can do it in a second.
- Requests that are under way when the server is told to stop may get no reply.
