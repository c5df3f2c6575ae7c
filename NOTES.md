# Notes

## Open questions about the spec
- **What is a number?** Taken as anything between spaces that has a numeral of any script in it, so all of `3.5mm`, `xj-900` and `½in` is left alone. A number that's spelled out, such as `fourty`, is an ordinary word.
- **Which product codes are protected?** Those with a digit, as above, and those in a file that the operator supplies. A listed code counts only where it isn't run together with other letters, or a short code would freeze every word that contains it.
- **Is the phrase as typed a suggestion?** No. A phrase is only suggested if it's likelier than what was typed, so a good phrase gets an empty list.
- **Who may ask?** Anyone who can reach the port. A reply can be much larger than its request, and a UDP sender can be forged, so the port has to stay on a private network.

## Rules that must always hold
1. Every word that a suggestion brings in is in the vocabulary.
2. My numbers and protected product codes are never altered.
3. The reported edits turn my phrase into exactly the suggestion, and the marks show the changed parts.
4. The same request gets the same suggestions in the same order, and ties always break the same way.
5. No phrase takes more than the work limit. If the limit cuts a search short, I get the best found so far, and I'm told so.
6. No datagram stops the server, or gets two servers answering each other forever.
