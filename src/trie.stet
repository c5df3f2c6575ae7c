// Finds the vocabulary's words that are within a few typos of some letters.
import ./budget { Budget }
import ./vocabulary { Vocabulary, WordId }

// A node's children lie side by side, in the order of their letters. The root comes first.
data Node { letter: Char, word: WordId? = none, first_child: Size = 0, child_count: Size = 0 }

pub type Trie { nodes: List<Node> }

// The words from `first` up to `end`, which all begin with the same `prefix_size` bytes.
data Family { first: Int, end: Int, prefix_size: Int }

pub fn Trie.new(known: Vocabulary) -> Trie {
  var nodes: List<Node> = [Node { letter: ' ' }], families = Deque<Family>(), parent = 0
  families.push_back(Family { first: 0, end: known.entries.size, prefix_size: 0 })
  while families.pop_front() is some(family) {
    first_child = nodes.size
    for index in family.first..family.end {
      var rest = known.entries[index].spelling[family.prefix_size..]
      letter = rest.next_char() else {
        nodes[parent].word = WordId(index)
        continue
      }

      if nodes.size > first_child and nodes[nodes.size - 1].letter == letter {
        families[families.size - 1].end = index + 1
      } else {
        nodes.push(Node { letter })
        prefix_size = family.prefix_size + letter.utf8_size()
        families.push_back(Family { first: index, end: index + 1, prefix_size })
      }
    }

    nodes[parent].first_child = first_child
    nodes[parent].child_count = nodes.size - first_child
    parent += 1
  }

  Trie { nodes }
}

fn Trie.children(self, node: Node) -> [Node] {
  @nodes[node.first_child..node.first_child + node.child_count]
}

fn Trie.child(self, node: Node, letter: Char) -> Node? {
  children = @children(node)
  found = try children.get(children.partition_point(child => child.letter < letter))
  if found.letter == letter { found } else { none }
}

// A word that the first `size` letters could have been meant as.
pub data Match { word: WordId, size: Size }

// Goes on from `node`, which the letters before `at` have led to, with `typos` still to spare.
// allow(deep-input): Each call uses up a letter or a typo, and a phrase is short.
fn Trie.walk(
  self,
  node: Node,
  letters: [Char],
  at: Size,
  typos: Size,
  edit found: Set<Match>,
  edit work: Budget,
) {
  require at <= letters.size
  claim every each in found { (old found).has(each) or 1 <= each.size <= letters.size }
  claim Trie.walk.calls.size + Int(succeeds) <= work.spent_since(old work)

  // A step pays for one visit, which searches for three children at most.
  claim Trie.child.calls.size <= 3 * work.spent_since(old work)
  claim terminates
  decreases letters.size - at + typos

  work.spend(1)
  if at > 0 and node.word is some(word) { found.add(Match { word, size: at }) }
  has_more = at < letters.size
  if has_more and @child(node, letters[at]) is some(child) {
    @walk(child, letters, at + 1, typos, edit found, edit work)
  }

  if typos == 0 { return }
  for child in @children(node) {
    invariant Trie.walk.calls.size < work.spent_since(old work)
    invariant Trie.child.calls.size + 2 <= 3 * work.spent_since(old work)

    // The child's letter was left out, or a wrong one was typed for it.
    @walk(child, letters, at, typos - 1, edit found, edit work)
    if has_more and child.letter != letters[at] {
      @walk(child, letters, at + 1, typos - 1, edit found, edit work)
    }
  }

  // The next letter is an extra one.
  if has_more {
    @walk(node, letters, at + 1, typos - 1, edit found, edit work)
  }

  // The next two letters were swapped.
  if at + 1 < letters.size
      and @child(node, letters[at + 1]) is some(child)
      and @child(child, letters[at]) is some(grandchild) {
    @walk(grandchild, letters, at + 2, typos - 1, edit found, edit work)
  }
}

// Returns each word that's at most `typos` typos from some beginning of `letters`. A typo is a
// wrong, missing or extra letter, or a swap of two neighbors. Each node that's visited costs a
// step.
pub fn Trie.matches(self, letters: [Char], typos: Size, edit work: Budget) -> Set<Match> {
  claim Trie.walk.calls.size <= work.spent_since(old work) + Int(fails)
  claim if succeeds {
    every each in result { 1 <= each.size <= letters.size }
  }

  var found = Set<Match>()
  @walk(@nodes[0], letters, 0, typos, edit found, edit work)
  found
}
