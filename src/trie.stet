// Finds the vocabulary's words that are within a few typos of some letters, or that begin so.
import ./budget { Budget }
import ./sigma
import ./vocabulary { Vocabulary, WordId, WordRange }

// A node's children lie side by side, in the order of their letters. The root comes first.
data Node { letter: Char, word: WordId? = none, first_child: Size = 0, child_count: Size = 0 }

// `ranges` has the words at and below each node. They're kept apart because a search spends most of
// its time waiting for nodes to be fetched, so larger ones would slow it down.
pub type Trie { nodes: List<Node>, ranges: List<WordRange> }

pub fn Trie.new(known: Vocabulary) -> Trie {
  var nodes: List<Node> = [Node { letter: ' ' }], prefix_sizes = Deque<Int>(), parent = 0
  var ranges: List<WordRange> = [WordRange { first: 0, end: known.entries.size }]
  prefix_sizes.push_back(0)
  while prefix_sizes.pop_front() is some(prefix_size) {
    first_child = nodes.size
    family = ranges[parent]
    for index in family.first..family.end {
      var rest = known.entries[index].spelling[prefix_size..]
      letter = rest.next_char() else {
        nodes[parent].word = WordId(index)
        continue
      }

      if nodes.size > first_child and nodes[nodes.size - 1].letter == letter {
        ranges[nodes.size - 1].end = index + 1
      } else {
        nodes.push(Node { letter })
        ranges.push(WordRange { first: index, end: index + 1 })
        prefix_sizes.push_back(prefix_size + letter.utf8_size())
      }
    }

    nodes[parent].first_child = first_child
    nodes[parent].child_count = nodes.size - first_child
    parent += 1
  }

  Trie { nodes, ranges }
}

fn Trie.children(self, node: Node) -> [Node] {
  @nodes[node.first_child..node.first_child + node.child_count]
}

// Returns the children that a typed letter stands for.
fn Trie.children_for(self, node: Node, typed: Char) -> [Node] {
  claim result.size <= 2

  children = @children(node)
  lowest = sigma.first_letter_for(typed)
  first = children.partition_point(child => child.letter < lowest)
  near = children[first..].first_items(sigma.letter_count_for(typed))
  near[..near.count(child => sigma.stands_for(typed, child.letter))]
}

// A word that the first `size` letters could have been meant as.
pub data Match { word: WordId, size: Size }

pub type Found {
  pub readonly words: Set<Match> = Set(),
  ends: List<Node> = [],  // where the letters ran out and some word goes on
}

// Goes on from `node`, which the letters before `at` have led to, with `typos` still to spare.
// allow(deep-input): Each call uses up a letter or a typo, and a phrase is short.
fn Trie.walk(
  self,
  node: Node,
  letters: [Char],
  at: Size,
  typos: Size,
  edit found: Found,
  edit work: Budget,
) {
  require at <= letters.size
  claim every each in found.words {
    (old found).words.has(each) or 1 <= each.size <= letters.size
  }

  claim Trie.walk.calls.size + Int(succeeds) <= work.spent_since(old work)

  // A step pays for one visit, which searches among children four times at most.
  claim Trie.children_for.calls.size <= 4 * work.spent_since(old work)
  claim terminates
  decreases letters.size - at + typos

  work.spend(1)
  if at > 0 and node.word is some(word) { found.words.add(Match { word, size: at }) }
  has_more = at < letters.size
  if not has_more and node.child_count > 0 { found.ends.push(node) }
  if has_more {
    for child in @children_for(node, letters[at]) {
      invariant Trie.walk.calls.size < work.spent_since(old work)
      invariant Trie.children_for.calls.size + 3 <= 4 * work.spent_since(old work)

      @walk(child, letters, at + 1, typos, edit found, edit work)
    }
  }

  if typos == 0 { return }
  for child in @children(node) {
    invariant Trie.walk.calls.size < work.spent_since(old work)
    invariant Trie.children_for.calls.size + 3 <= 4 * work.spent_since(old work)

    // The child's letter was left out, or a wrong one was typed for it.
    @walk(child, letters, at, typos - 1, edit found, edit work)
    if has_more and not sigma.stands_for(letters[at], child.letter) {
      @walk(child, letters, at + 1, typos - 1, edit found, edit work)
    }
  }

  // The next letter is an extra one.
  if has_more {
    @walk(node, letters, at + 1, typos - 1, edit found, edit work)
  }

  // The next two letters were swapped.
  if at + 1 >= letters.size { return }
  for i, child in @children_for(node, letters[at + 1]) {
    invariant Trie.children_for.calls.size + 2 - i <= 4 * work.spent_since(old work)

    for grandchild in @children_for(child, letters[at]) {
      invariant Trie.walk.calls.size < work.spent_since(old work)
      invariant Trie.children_for.calls.size + 1 - i <= 4 * work.spent_since(old work)

      @walk(grandchild, letters, at + 2, typos - 1, edit found, edit work)
    }
  }
}

// Returns each word that's at most `typos` typos from some beginning of `letters`. A typo is a
// wrong, missing or extra letter, or a swap of two neighbors. Each node that's visited costs a
// step.
pub fn Trie.matches(self, letters: [Char], typos: Size, edit work: Budget) -> Found {
  claim Trie.walk.calls.size <= work.spent_since(old work) + Int(fails)
  claim if succeeds {
    every each in result.words { 1 <= each.size <= letters.size }
  }

  var found = Found {}
  @walk(@nodes[0], letters, 0, typos, edit found, edit work)
  found
}

// Returns the words that go on from a beginning that's within a search's typos of all its letters.
// One range may be inside another.
pub fn Trie.longer_words(self, found: Found, edit work: Budget) -> List<WordRange> {
  work.spend(found.ends.size)
  found.ends.map(node => {
    last_child = node.first_child + node.child_count - 1
    WordRange { first: @ranges[node.first_child].first, end: @ranges[last_child].end }
  })
}
