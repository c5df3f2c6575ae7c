# Notes

## Open questions about the spec
- Should a correction remove a typed joiner that would follow the new word's mark? In `cafe`, U+200D, the joiner is outside the word, so for now it stays as typed, and the edit brings in the listed `café`. But if that suggestion is sent back as a phrase, the joiner is read as its last letter, and `café` is offered again without it.

## Rules that must always hold
1. Every word that a suggestion brings in is in the vocabulary.
2. My numbers and protected product codes are never altered.
3. If I type all the letters and digits of a listed code that has five or more, in order and with no others among them, no suggestion alters them, however I space or punctuate them and whatever they're run together with.
4. A phrase that holds no such code gets the same suggestions as it would without rule 3.
5. The reported edits turn my phrase into exactly the suggestion, and the marks show the changed parts.
6. The same request gets the same suggestions in the same order, and ties always break the same way.
7. No phrase takes more than the work limit. If the limit cuts a search short, I get the best found so far, and I'm told so.
8. No datagram stops the server, or gets two servers answering each other forever.
9. Only the word that I'm still typing is ever finished. `rest` is never empty and is the very end of the suggestion. What comes before it in that word is what I typed last, but for spaces, at most one typo, and the plain form and the capitals that corrected words take.
10. A request without `typing`, or with it false, gets the same reply as if the server couldn't finish words.
11. With 300,000 words and two million pairs, a single letter, alone or after one common word, gets a complete reply under the default limit, even if a fifth of the words begin with it. Such a file loads in seconds. A vocabulary with thousands of different letters may get a cut-short reply instead, which says so.
12. A phrase with no capital in it gets the same reply as if the server didn't keep capitals.
13. The capitals that I type never change what a suggestion costs, except that `Σ` is either small sigma and `I` is never `ı`. A word that isn't corrected stays just as I typed it.
14. A character that I can't see never gets my listed code altered, whether it's in the file or the phrase.

## Other rules
- A number is anything between spaces that has a digit of any script, a fraction or a similar sign in it, so all of `3.5mm`, `xj-900` and `½in` is left alone. A number that's written in letters is an ordinary word, so `viii` may become `vii`, and `三百元` may become `五百元`. An operator who needs one kept can list it as a code.
- The best so far means the best phrases that have been ranked. Ranking is done at intervals that grow with `limit`, so a cut-short request for five phrases can get a worse first one than a request for one.
- The phrase as typed is not a suggestion, so a good phrase gets an empty list.
- Anyone who can reach the port may ask, so it has to stay on a private network.
- But for `Σ` and `İ`, words use Unicode's default lower case. So `STRASSE` is offered `STRAßE`, and Turkish `ISPARTA` is offered `ıSPARTA`. An `i` loses a U+0307 even if it also has a mark below it.
- A new word follows the capitals of the typed word that it begins in, and ties go by the bytes that are sent. A letter stays small if its capital would read back as something else, as with `ß`, `ı`, `µ` and `ﬁ`. A word stays in lower case if the default lower case of its capitals would have the other sigma, as with a listed `οδοσ`.
- A title-case letter such as `ǅ` counts as a capital, and is the one that begins a word. A letter that has no case is neither a capital nor a small letter.
- A word is never offered as a finish if it has more than 2,000 bytes, either in lower case or with the capitals that it would be sent in.
- Words are compared in lower case, and without regard to how an accent is encoded, to which apostrophe (`'` `’` `‘` `ʼ`) or hyphen is used, or to hidden characters such as a soft hyphen. A corrected word comes back in that plain form, but for its capitals, and the rest of the phrase stays as it was typed.
- An edit replaces whole typed words, so a mark covers whole words too. A layout character, such as a soft hyphen, doesn't end a word, but a zero-width space does.
- A last letter has a mark however that's encoded, so a joiner after `é` belongs to the word, even with a hidden character between them. A second joiner doesn't.
- Any other unseen character at a word's edge is outside it, even one that Unicode calls a mark or a letter, such as U+FE0F or U+3164. A listed word loads without one of those. The exception is an unseen mark in a script that spells with them, such as a variation selector in Chinese or Mongolian.
- Anything at all after the last word closes it, even a character that can't be seen. A `typing` of null is a bad request.
- A stem's letters are those of its plain form, so an apostrophe, a hyphen or an accent that can't be joined to its letter counts as one.
- A typed word whose `Σ` makes it several listed words is read as whichever makes each phrase cheapest, with that one's pairs on both sides. Their counts don't add up.
- If a phrase can be reached from several stems at the same cost, it gets the shortest `rest`.
- A code matches whatever its case, even by Turkish rules, whatever spaces are around its punctuation, whichever hyphen or apostrophe it has, and despite characters that can't be seen, in the file or in the phrase. A listed code is read as it looks, so `TO`, U+200B, `PP` is `TOPP`. In a phrase, a zero-width space or a joiner can also stand for a code's own space, or set a code off from other letters. A soft hyphen or a direction mark can't. A word that's attached to a code by a hyphen or an apostrophe is protected with it.
- A code's letters and digits are counted as it's listed, so `Maße` has four and `MASSE` has five, though they match each other. A digit is any numeral, such as `²` or `½`. Any combining mark on a letter is its accent, so `KAYAX` isn't in `kayax́s`. A mark on anything else is a sign. An unseen character counts for nothing, even between a letter and its accent.
- In the vocabulary, repeated words and pairs add up. An entry that isn't a word, such as `mp3`, is skipped, and so is a pair unless both its words are listed by themselves. The log says how many lines were skipped. Any other bad line, or a file with no words, stops the server from starting.
- A line of the codes file stops the server from starting if it has more than 256 parts, which no phrase could hold as it's listed, or has a line break other than LF or CR LF inside it. A shorter line is one code, even if it has commas or tabs.
- A count is from 1 to 10^18, and a work limit from 0 to 100,000,000.
- The files are read once, at the start.
- A request with an unknown member is refused. The message may name a member that it's near, which can be `typing` even though the request doesn't have that.
- A request is refused as `busy` if its search hasn't finished within a second, or if too many are waiting. So a very large `--max-work` needs a machine that can do it in a second.
- Requests that are under way when the server is told to stop may get no reply.
