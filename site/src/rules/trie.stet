// The listed words as a tree of their beginnings, for looking ahead of what has been written.
import ./dictionary { Dictionary, Familiarity }
import ./reading { Reading }
import ./sheet { blank }

// A node stands for the letters of a word that have been read so far. The root is between words.
pub const root = 0

pub data Branch { letter: u8, node: Int }

// A node that's a whole word has a familiarity.
type Node { branches: List<Branch> = [], familiarity: Familiarity? = none }

pub type Trie { nodes: List<Node> }

pub fn Trie.new(dictionary: Dictionary) -> Trie {
  var trie = Trie { nodes: [Node {}] }
  for word, familiarity in dictionary.entries {
    var node = root
    for letter in word {
      node = trie.child(node, letter) else trie.add_child(node, letter)
    }

    trie.nodes[node].familiarity = familiarity
  }

  trie
}

fn Trie.add_child(edit self, parent: Int, letter: u8) -> Int {
  node = @nodes.size
  @nodes.push(Node {})
  @nodes[parent].branches.push(Branch { letter, node })
  node
}

pub fn Trie.branches(self, node: Int) -> [Branch] { @nodes[node].branches }

pub fn Trie.child(self, node: Int, letter: u8) -> Int? {
  for branch in @branches(node) {
    if branch.letter == letter { return branch.node }
  }

  none
}

// Returns none if no word begins with these letters.
pub fn Trie.find(self, letters: [u8]) -> Int? {
  var node = root
  for letter in letters { node = try @child(node, letter) }
  node
}

pub fn Trie.familiarity(self, node: Int) -> Familiarity? { @nodes[node].familiarity }

// Returns everywhere that a reader could be after one more letter.
pub fn Trie.advance(self, nodes: [Int], letter: u8) -> List<Int> {
  var next = nodes.filter_map(node => @child(node, letter))
  if next.any(node => @familiarity(node) is not none) { next.insert(0, root) }
  next
}

// Returns everywhere that a reader could be after the text.
pub fn Trie.follow(self, text: [u8]) -> List<Int> {
  var nodes: List<Int> = [root]
  for letter in text { nodes = @advance(nodes, letter) }
  nodes
}

pub fn Trie.divides(self, text: [u8]) -> Bool { @follow(text).has(root) }

// A reader is stuck when the letters before their first blank day can't be the start of any words.
pub fn Trie.is_stuck(self, reading: Reading) -> Bool {
  written = reading.text.find(blank) else return not reading.is_whole()
  @follow(reading.text[..written]).is_empty()
}
