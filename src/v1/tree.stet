// A succinct tree of pronunciations, last sound first, that's read in place.
//
// The path from a node up to the root spells the ending that all the words beneath it share. Nodes
// are numbered level by level, so each node's children are neighbors, and the shape takes two bits
// a node and no pointers (LOUDS). These are written in order:
//
//   groups    each node's children, which are all the nodes but the root
//   numbers   the label of each of those children
//   groups    the words that are complete at each node
//   numbers   those words
//   bits      whether each node's branch is large
//   4 bytes   for each large branch, the mask of the rhythms that come before its ending
import cursor { Cursor }
import /src/branch { Branch }
import ./bits { Bits }
import /src/packed/damage { Damaged }
import ./groups { Groups }
import /src/packed/numbers { Numbers }
import /src/rhythm { Mask }

pub type Node = Size

pub const root: Node = 0

pub type Tree {
  shape: Groups,
  labels: Numbers,
  word_groups: Groups,
  words: Numbers,
  is_large: Bits,
  masks: [u8],
}

pub fn read(edit input: Cursor, label_count: Size, word_count: Size) -> Tree {
  shape = groups.read(edit input)
  labels = numbers.read(edit input, shape.item_count(), label_count)
  word_groups = groups.read(edit input)
  words = numbers.read(edit input, word_groups.item_count(), word_count)
  is_large = bits.read(edit input)
  masks = input.bytes(4 * is_large.ones)

  node_count = shape.item_count() + 1
  if shape.count() != node_count
      or word_groups.count() != node_count
      or is_large.size != node_count {
    fail Damaged {}
  }

  Tree { shape, labels, word_groups, words, is_large, masks }
}

pub fn Tree.node_count(self) -> Size { @shape.count() }

// Returns a node's first child, and the node after its last.
pub fn Tree.children(self, node: Node) -> (Node, Node) {
  (start, end) = @shape.items(node)
  (start + 1, end + 1)
}

pub fn Tree.label(self, node: Node) -> Size {
  require node != root

  @labels.get(node - 1)
}

// Returns the ending that a node stands for, first sound first.
pub fn Tree.ending(self, node: Node) -> List<Size> {
  var labels = List<Size>(), at = node
  while at != root {
    labels.push(@label(at))
    parent = @shape.group_of(at - 1)
    if parent >= at { fail Damaged {} }  // It might never reach the root.
    at = parent
  }

  labels
}

// Calls `enter` with the root, and with the children of each node for which it returns true.
pub fn Tree.walk(self, enter: fn(Branch) -> Bool) {
  var waiting: List<(Node, Size)> = [(root, 0)]
  while waiting.pop() is some((node, depth)) {
    if not enter(@branch(node, depth)) { continue }
    (first, end) = @children(node)
    for child in first..end { waiting.push((child, depth + 1)) }
  }
}

fn Tree.branch(self, node: Node, depth: Size) -> Branch {
  (first_entry, end) = @word_groups.items(node)
  Branch {
    depth,
    label: if node == root { 0 } else { @label(node) },
    first_entry,
    entry_count: end - first_entry,
    entries_end: @word_groups.item_count(),
    rhythms: if @is_large.get(node) {
      Mask { bits: @masks.load_le32(4 * @is_large.rank(node)) }
    } else {
      rhythm.all_rhythms
    },
  }
}

pub fn Tree.word_of(self, entry: Size) -> Size { @words.get(entry) }
