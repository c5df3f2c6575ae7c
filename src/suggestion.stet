// A suggestion, and the rules that every one has to meet. The search only proposes edits, and this
// module is the one way to turn them into something that can be sent.
import ./capitals { Style }
import ./phrase { Phrase }
import ./spans { Span }
import ./stems
import ./vocabulary { Vocabulary }

// Replaces the bytes from `start` to `end` of the typed phrase with `text`.
pub data Edit { start: Size, end: Size, text: Text }

pub type Suggestion {
  pub readonly phrase: Text,
  pub readonly cost: Int,
  pub readonly edits: List<Edit>,
  pub readonly marks: List<Span>,  // where each edit's text is in `phrase`
  // the end of `phrase` that hasn't been typed, if its last word was finished
  pub readonly rest: Span?,
}

// The edits are inside a text of this size, in order and apart.
pub spec fn fit(edits: [Edit], size: Int) -> Bool {
  (every change in edits { change.start < change.end <= size })
    and (every i in 0..edits.size {
      every j in 0..i { edits[j].end <= edits[i].start }
    })
}

// What a client gets by making the edits, from the last to the first.
pub spec fn edited(typed: [u8], edits: [Edit]) -> [u8] {
  last = edits.last() else return typed
  if not (last.start <= last.end <= typed.size) { return [] }
  edited(typed[..last.start], edits[..edits.size - 1]) + last.text.bytes + typed[last.end..]
}

// Each edit has a mark, which begins where the edit has moved to and covers just its text.
pub spec fn are_marked(text: [u8], edits: [Edit], marks: [Span]) -> Bool {
  marks.size == edits.size and every i, mark in marks {
    mark.start == edits[i].start + edits[..i].sum(change => growth(change))
      and mark.end <= text.size
      and text[mark.start..mark.end] == edits[i].text.bytes
  }
}

spec fn growth(change: Edit) -> Int { change.text.size - (change.end - change.start) }

fn apply(typed: Str, edits: [Edit]) -> (Text, List<Span>) {
  proved require fit(edits, typed.size)
  claim result.0.bytes == edited(typed.bytes, edits)
  claim are_marked(result.0.bytes, edits, result.1)

  var text = "", marks = List<Span>(), done = 0
  for at, change in edits {
    // The text so far is the typed phrase up to `done`, with the earlier edits made.
    invariant text.bytes == edited(typed.bytes[..done], edits[..at])
    invariant text.size == done + edits[..at].sum(earlier => growth(earlier))
    invariant are_marked(text.bytes, edits[..at], marks)

    text.add(typed[done..change.start])
    marks.push(Span { start: text.size, end: text.size + change.text.size })
    text.add(change.text)
    done = change.end
  }

  text.add(typed[done..])
  (text, marks)
}

fn are_in_order(edits: [Edit], size: Int) -> Bool {
  claim result == fit(edits, size)

  var done = 0
  for change in edits {
    if not (done <= change.start < change.end <= size) { return false }
    done = change.end
  }

  true
}

fn Edit.avoids(self, span: Span) -> Bool { @end <= span.start or span.end <= @start }

// How far the edits before a position move it.
spec fn shift(edits: [Edit], position: Int) -> Int {
  edits.sum(change => if change.end <= position { growth(change) } else { 0 })
}

// The bytes of `span` are still in `text`, unbroken, and moved only by the edits before them.
pub spec fn survives(span: Span, typed: [u8], edits: [Edit], text: [u8]) -> Bool {
  moved = shift(edits, span.start)
  0 <= span.start + moved
    and span.end + moved <= text.size
    and span.end <= typed.size
    and text[span.start + moved..span.end + moved] == typed[span.start..span.end]
}

proof fn edited_size(typed: [u8], edits: [Edit], position: Int) {
  require fit(edits, typed.size),
    typed.size <= position or every change in edits { change.end <= position }
  claim edited(typed, edits).size == typed.size + shift(edits, position)

  if edits.last() is some(last) {
    edited_size(typed[..last.start], edits[..edits.size - 1], position)
  }
}

proof fn avoided_survives(span: Span, typed: [u8], edits: [Edit]) {
  require fit(edits, typed.size), span.end <= typed.size
  require every change in edits { change.avoids(span) }
  claim survives(span, typed, edits, edited(typed, edits))

  if edits.last() is some(last) {
    if span.end <= last.start {
      avoided_survives(span, typed[..last.start], edits[..edits.size - 1])
    } else {
      edited_size(typed[..last.start], edits[..edits.size - 1], span.start)
    }
  }
}

// The edits replace whole characters of the phrase, leave its numbers and codes alone, and bring in
// only listed words.
pub spec fn are_allowed(edits: [Edit], typed: Phrase, known: Vocabulary) -> Bool {
  fit(edits, typed.text.size) and every change in edits {
    typed.text.is_boundary(change.start)
      and typed.text.is_boundary(change.end)
      and phrase.is_clear(typed.protected, change.start, change.end)
      and has_only_listed(change.text, known)
  }
}

pub spec fn has_only_listed(text: Str, known: Vocabulary) -> Bool {
  every word in text.split(' ').remaining() { known.find(word) is not none }
}

pub spec fn has_last_word(text: [u8], word: [u8]) -> Bool {
  text == word or text.ends_with(" ".bytes + word)
}

// The phrase is open, and the last edit reaches its end. That edit's last word begins with the last
// letters that were typed, but for a typo and their capitals, and goes on for `rest_size` bytes.
pub spec fn are_finishing(edits: [Edit], typed: Phrase, known: Vocabulary, rest_size: Int) -> Bool {
  letters = typed.letters(typed.words.size)
  typed.is_open
    and edits.last() is some(last)
    and last.end == typed.text.size
    and any entry in known.entries {
      any plain_size in 1..=entry.spelling.size {
        (any start in 0..letters.size {
          stems.is_rest(letters[start..], entry.spelling, plain_size)
        })
          and any style: Style {
            word = style.write(entry.spelling, plain_size)
            has_last_word(last.text.bytes, word.text.bytes) and word.rest_size == rest_size
          }
      }
    }
}

// Returns none if the edits break a rule.
pub fn Suggestion.of(
  typed: Phrase,
  known: Vocabulary,
  edits: [Edit],
  cost: Int,
  rest_size: Size = 0,
) -> Suggestion? {
  claim (result is not none) == are_allowed(edits, typed, known)

  // The edits turn the typed phrase into exactly the suggestion, and each mark is on its edit's
  // text.
  claim if result is some(made) {
    made.edits == edits
      and made.cost == cost
      and fit(edits, typed.text.size)
      and made.phrase.bytes == edited(typed.text.bytes, edits)
      and are_marked(made.phrase.bytes, edits, made.marks)
  }

  claim if result is some(made) {
    if made.rest is some(rest) {
      rest.start < rest.end == made.phrase.size and rest.end - rest.start == rest_size
    } else {
      rest_size == 0
    }
  }

  // Every word that's brought in is in the vocabulary.
  claim if result is not none {
    every change in edits {
      change.text.split(' ').all(word => known.find(word) is not none)
    }
  }

  // Every number and product code comes through as it was typed.
  claim if result is some(made) {
    every span: Span {
      if spans.cover(typed.protected, span) {
        survives(span, typed.text.bytes, edits, made.phrase.bytes)
      }
    }
  }

  if not are_in_order(edits, typed.text.size) { return none }
  for change in edits {
    if not (typed.text.is_boundary(change.start) and typed.text.is_boundary(change.end)) {
      return none
    }

    if not typed.protected.all(span => change.avoids(span)) { return none }
    if not change.text.split(' ').all(word => known.find(word) is not none) { return none }
  }

  prove every span: Span {
    if spans.cover(typed.protected, span) {
      survives(span, typed.text.bytes, edits, edited(typed.text.bytes, edits))
    }
  } by {
    avoided_survives(span, typed.text.bytes, edits)
  }

  (phrase, marks) = apply(typed.text, edits)
  rest = if rest_size > 0 {
    Span { start: phrase.size - rest_size, end: phrase.size }
  } else {
    none
  }

  Suggestion { phrase, cost, edits, marks, rest }
}
