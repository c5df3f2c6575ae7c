// A typed phrase, with the parts that must stay and the words that may change.
import ./characters
import ./codes { Codes }
import ./numbers
import ./sigma
import ./spans { Span }
import ./words

pub type Phrase {
  pub readonly text: Text,
  pub readonly protected: List<Span>,  // the numbers and the product codes
  pub readonly words: List<Span>,      // the words that have no part in those
  pub readonly is_open: Bool,          // whether the last of the words is still being typed
} where every span in protected { span.end <= text.size }
  claim spans.are_in_order(@text, @words)
  claim every span in @protected { spans.is_visible(@text, span) }
  claim every word in @words { is_clear(@protected, word.start, word.end) }
  claim if @is_open { @words.last() is some(last) and last.end == @text.size }

// No protected byte is between these positions.
pub spec fn is_clear(protected: [Span], start: Int, end: Int) -> Bool {
  every span in protected { end <= span.start or span.end <= start }
}

pub fn Phrase.new(text: Str, protected_codes: Codes, is_typing: Bool = false) -> Phrase {
  claim result.text == text
  claim result.is_open == (is_typing and result.words.last()?.end == text.size)
  claim every span: Span {
    if numbers.is_number(text.bytes, span) or protected_codes.find(text).has(span) {
      spans.cover(result.protected, span)
    }
  }

  protected = numbers.find(text) + protected_codes.find(text)
  free = words.find(text).filter(word => not protected.any(span => span.overlaps(word)))
  is_open = is_typing and free.last() is some(last) and last.end == text.size
  Phrase { text, protected, words: free, is_open }
}

pub fn Phrase.word(self, index: Int) -> Str { @text[@words[index].start..@words[index].end] }

// The letters of the first `count` words in one row, in their typed form.
pub spec fn Phrase.letters(self, count: Int) -> [Char] {
  if not (0 < count <= @words.size) { return [] }
  @letters(count - 1) + sigma.typed_form(@word(count - 1)).chars.remaining()
}

// Where a word begins. One past the last begins at the end of the text.
pub spec fn Phrase.start_of(self, index: Int) -> Int { @words.get(index)?.start else @text.size }

// Returns what comes before the first word, or the whole text if there's no word.
pub fn Phrase.opening(self) -> Str { @text[..@words.first()?.start else @text.size] }

// Returns what lies between a word and the next one, or the end of the text.
pub fn Phrase.gap_after(self, index: Int) -> Str {
  @text[@words[index].end..@words.get(index + 1)?.start else @text.size]
}

// Whether it has a space, and nothing else that can be seen.
fn is_spacing(gap: Str) -> Bool {
  gap.chars.any(char => char.is_space())
    and gap.chars.all(char => char.is_space() or characters.is_unseen(char))
}

// Whether just spacing leads from this word to another. Only then can the two be joined, or count
// as a pair.
pub fn Phrase.runs_on_after(self, index: Int) -> Bool {
  // Joining them can't swallow a number or a code.
  claim if result {
    0 <= index < @words.size - 1
      and is_clear(@protected, @words[index].start, @words[index + 1].end)
  }

  if index + 1 >= @words.size { return false }
  gap = Span { start: @words[index].end, end: @words[index + 1].start }
  is_spacing(@gap_after(index)) and not @protected.any(span => span.overlaps(gap))
}
