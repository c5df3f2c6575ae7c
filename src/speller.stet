// Corrects a phrase within a limit on work.
import ./budget { Budget, OutOfWork }
import ./codes { Codes }
import ./finishing { Finisher }
import ./lattice { Lattice }
import ./lookups { Finder }
import ./numbers
import ./phrase { Phrase }
import ./prices { Prices }
import ./ranking { Candidate }
import ./spans { Span }
import ./suggestion { Suggestion }
import ./trie { Trie }
import ./vocabulary { Vocabulary }

// The candidates are ranked again once lookups have done this many times the work of the last
// ranking. So there's always a recent answer to fall back on, and ranking takes a small share.
const lookup_share = 4

// The most suggestions that a request can ask for. A stem is finished in this many ways even if it
// asks for fewer, so that asking for more never delays the first.
pub const max_limit = 5

pub type Speller { known: Vocabulary, index: Trie, costs: Prices, protected: Codes }

pub fn Speller.new(take known: Vocabulary, take protected: Codes) -> Speller {
  // The claims on `suggest` are about the words and codes that were given here.
  claim identical(result.known, old known) and identical(result.protected, old protected)

  Speller { index: Trie(known), costs: Prices(known), known, protected }
}

pub data Answer {
  suggestions: List<Suggestion>,
  is_complete: Bool,  // false if the work ran out, so that there may be better suggestions
  work: Size,
}

// What the search has done so far, counted from its calls and not from what it says it has spent.
spec fn steps_owed() -> Int {
  Trie.walk.calls.size + finishing.steps_owed() + ranking.steps_owed()
}

// Keeps the best candidates so far in `best`. The work limit only decides where this stops, and not
// what it does before that, so more work never makes a candidate worse.
fn Speller.search(self, typed: Phrase, limit: Size, edit best: List<Candidate>, edit work: Budget)
    fails OutOfWork {
  proved require best.is_empty()
  claim best.size <= limit and ranking.are_allowed(best, typed, @known)
  claim ranking.are_in_order(best) and ranking.are_distinct(best)
  claim steps_owed() <= work.spent_since(old work) + Int(fails)

  var lattice = Lattice(typed, @known), rank_at = 0
  var finder = Finder(lattice), finisher = Finisher()
  plan = lookups.plan(lattice)
  for at, lookup in plan {
    if finder.look_up(lookup, @index, edit lattice, edit work) is some(at_end) {
      finisher.note_stem(lookup, at_end, @index, lattice, edit work)
    }

    if work.spent >= rank_at or at == plan.size - 1 {
      finisher.finish(@known, @costs, max(limit, max_limit), edit lattice, edit work)
      spent_before = work.spent
      var found = List<Candidate>()
      ranking.rank(lattice, @known, limit, edit found, edit work) catch e {
        best = ranking.top_up(found, best, limit)
        fail e
      }

      best = found
      rank_at = work.spent + lookup_share * (work.spent - spent_before)
    }
  }
}

// Returns up to `limit` suggestions, with the best first. If `is_typing`, the last word may be
// unfinished.
pub fn Speller.suggest(
  self,
  text: Str,
  limit: Size,
  max_work: Size,
  is_typing: Bool = false,
) -> Answer uses nothing {
  // The work is within the limit, and covers every visit, price and path, but for the one visit to
  // the trie or the prices that may have been turned away.
  claim result.work <= max_work
  claim steps_owed() <= result.work + Int(not result.is_complete)

  // The search gets all the work that's allowed, and the answer says whether that ran out.
  claim before Speller.search(_, _, _, _, allowed) {
    allowed.limit == max_work and allowed.spent == 0
  }

  claim result.is_complete == (Speller.search never failed)

  claim result.suggestions.size <= limit
  claim every found in result.suggestions {
    suggestion.fit(found.edits, text.size)
      and found.phrase.bytes == suggestion.edited(text.bytes, found.edits)
      and suggestion.are_marked(found.phrase.bytes, found.edits, found.marks)
  }

  // The cheaper of two suggestions comes first, and a tie goes to the phrase that's first byte by
  // byte. That holds even if the work ran out.
  claim every j, later in result.suggestions {
    every earlier in result.suggestions[..j] {
      earlier.cost < later.cost or (earlier.cost == later.cost and earlier.phrase <= later.phrase)
    }
  }

  // No phrase is offered twice.
  claim every j, later in result.suggestions {
    every earlier in result.suggestions[..j] { earlier.phrase != later.phrase }
  }

  // The search never proposes edits that are refused, which would leave the request unanswered.
  claim Suggestion.of never returned none

  // Every word that's brought in is in the vocabulary.
  claim every found in result.suggestions {
    every change in found.edits {
      change.text.split(' ').all(word => @known.find(word) is not none)
    }
  }

  // Every number in the text comes through as it was typed, and so does every product code.
  claim every found in result.suggestions {
    every span: Span {
      if numbers.is_number(text.bytes, span) or @protected.find(text).has(span) {
        suggestion.survives(span, text.bytes, found.edits, found.phrase.bytes)
      }
    }
  }

  // Only a word that's still being typed is finished. The rest isn't empty, it's the very end of
  // the suggestion, and what comes before it in that word is what was typed last.
  claim every found in result.suggestions {
    if found.rest is some(rest) {
      is_typing
        and rest.start < rest.end == found.phrase.size
        and suggestion.are_finishing(
          found.edits,
          Phrase(text, @protected, is_typing),
          @known,
          rest.end - rest.start,
        )
    }
  }

  typed = Phrase(text, @protected, is_typing)
  var best = List<Candidate>(), work = Budget(max_work), is_complete = true
  @search(typed, limit, edit best, edit work) catch _ { is_complete = false }

  suggestions = best.map(candidate => {
    Suggestion.of(typed, @known, candidate.edits, candidate.cost, candidate.rest_size)
      else panic("the search proposed edits that break a rule")
  })

  Answer { suggestions, is_complete, work: work.spent }
}
