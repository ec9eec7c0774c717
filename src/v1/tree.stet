// A succinct tree of pronunciations, last sound first, that's read in place.
//
// The path from a node up to the root spells the ending that all the words beneath it share. Nodes
// are numbered level by level, so each node's children are neighbors, and the shape takes two bits
// a node and no pointers (LOUDS). These are written in order:
//
//   groups    each node's children, which are all the nodes but the root
//   numbers   the label of each of those children
//   groups    the words that are complete at each node
//   numbers   those words
//   bits      whether each node's branch is large
//   4 bytes   for each large branch, the mask of the rhythms that come before its ending
import cursor { Cursor }
import /src/branch { Branch }
import /src/dictionary { Label }
import ./bits { Bits }
import /src/packed/damage { Damaged }
import ./groups { Groups }
import /src/packed/numbers { Numbers }
import /src/rhythm { Mask }
import /src/sound { Kind }

pub type Node = Size

pub const root: Node = 0

// A branch of this many nodes carries a mask. A smaller one is quick enough to walk.
pub const large_branch = 16

// One way to say a word, first sound first.
pub data Entry { word: Size, labels: [Label] }

// A node before it's packed. The root's parent and label mean nothing.
data Draft { parent: Node, label: Label, child_count: Size = 0, word_count: Size = 0 }

pub type Builder {
  drafts: List<Draft>,
  words: List<Size>,                     // In the order of their nodes.
  pub readonly entry_nodes: List<Node>,  // Where each entry is complete.
}

// An entry on its way down from the root. `next` is the label that it follows, or else `complete`.
data Descent { entry: Size, rest: [Label], next: Int = complete }

const complete = -1

fn Descent.advance(edit self) {
  if @rest.last() is some(label) {
    @next = label
    @rest = @rest[..@rest.size - 1]
  } else {
    @next = complete
  }
}

// This is a radix sort from the last sound. Each node sorts its own span of the entries by one more
// sound, and each run in that span becomes a child.
pub fn Builder.new(entries: [Entry]) -> Builder {
  var descents = List.filled_by(entries.size, at => Descent { entry: at, rest: entries[at].labels })
  var drafts: List<Draft> = [Draft { parent: root, label: 0 }]
  var words = List<Size>(), entry_nodes = List.filled(entries.size, root)
  var spans = Deque<(Int, Int)>(), node = root
  spans.push_back((0, entries.size))
  while spans.pop_front() is some((start, end)) {
    for edit descent in descents[start..end] { descent.advance() }
    if end - start > 1 { descents[start..end].sort_by_int(descent => descent.next) }

    var at = start
    while at < end {
      run_start = at
      next = descents[at].next
      while at < end and descents[at].next == next { at += 1 }
      if next == complete {
        drafts[node].word_count = at - run_start
        for descent in descents[run_start..at] {
          words.push(entries[descent.entry].word)
          entry_nodes[descent.entry] = node
        }
      } else {
        drafts[node].child_count += 1
        drafts.push(Draft { parent: node, label: Label(next) })
        spans.push_back((run_start, at))
      }
    }

    node += 1
  }

  Builder { drafts, words, entry_nodes }
}

pub fn Builder.node_count(self) -> Size { @drafts.size }

pub fn Builder.write(self, edit out: List<u8>, kinds: [Kind], word_count: Size, large: Size) {
  groups.write(edit out, @drafts.map(draft => draft.child_count))
  numbers.write(edit out, @drafts[1..].map(draft => Size(draft.label)), kinds.size)
  groups.write(edit out, @drafts.map(draft => draft.word_count))
  numbers.write(edit out, @words, word_count)

  summaries = @summaries(kinds)
  var is_large = bits.Builder.new()
  for summary in summaries { is_large.push(summary.node_count >= large) }
  is_large.write(edit out)
  for summary in summaries {
    if summary.node_count >= large { out.put_le32(summary.rhythms.bits) }
  }
}

data Summary { node_count: Size, rhythms: Mask }

fn Builder.summaries(self, kinds: [Kind]) -> List<Summary> {
  var summaries = @drafts.map(draft => Summary {
    node_count: 1,
    rhythms: if draft.word_count > 0 { rhythm.mask([]) } else { rhythm.no_rhythms },
  })

  // A child comes after its parent, so it's finished by the time that it's reached.
  for node in reverse 1..@drafts.size {
    Summary { node_count, rhythms } = summaries[node]
    added = rhythms.followed_by(kinds[@drafts[node].label])
    edit parent = summaries[@drafts[node].parent]
    parent.node_count += node_count
    parent.rhythms = parent.rhythms.union(added)
  }

  summaries
}

pub type Tree {
  shape: Groups,
  labels: Numbers,
  word_groups: Groups,
  words: Numbers,
  is_large: Bits,
  masks: [u8],
}

pub fn read(edit input: Cursor, label_count: Size, word_count: Size) -> Tree {
  shape = groups.read(edit input)
  labels = numbers.read(edit input, shape.item_count(), label_count)
  word_groups = groups.read(edit input)
  words = numbers.read(edit input, word_groups.item_count(), word_count)
  is_large = bits.read(edit input)
  masks = input.bytes(4 * is_large.ones)

  node_count = shape.item_count() + 1
  if shape.count() != node_count
      or word_groups.count() != node_count
      or is_large.size != node_count {
    fail Damaged {}
  }

  Tree { shape, labels, word_groups, words, is_large, masks }
}

pub fn Tree.node_count(self) -> Size { @shape.count() }

// Returns a node's first child, and the node after its last.
pub fn Tree.children(self, node: Node) -> (Node, Node) {
  (start, end) = @shape.items(node)
  (start + 1, end + 1)
}

pub fn Tree.label(self, node: Node) -> Size {
  require node != root

  @labels.get(node - 1)
}

// Returns the ending that a node stands for, first sound first.
pub fn Tree.ending(self, node: Node) -> List<Size> {
  var labels = List<Size>(), at = node
  while at != root {
    labels.push(@label(at))
    parent = @shape.group_of(at - 1)
    if parent >= at { fail Damaged {} }  // It might never reach the root.
    at = parent
  }

  labels
}

// Calls `enter` with the root, and with the children of each node for which it returns true.
pub fn Tree.walk(self, enter: fn(Branch) -> Bool) {
  var waiting: List<(Node, Size)> = [(root, 0)]
  while waiting.pop() is some((node, depth)) {
    if not enter(@branch(node, depth)) { continue }
    (first, end) = @children(node)
    for child in first..end { waiting.push((child, depth + 1)) }
  }
}

fn Tree.branch(self, node: Node, depth: Size) -> Branch {
  (first_entry, end) = @word_groups.items(node)
  Branch {
    depth,
    label: if node == root { 0 } else { @label(node) },
    first_entry,
    entry_count: end - first_entry,
    entries_end: @word_groups.item_count(),
    rhythms: if @is_large.get(node) {
      Mask { bits: @masks.load_le32(4 * @is_large.rank(node)) }
    } else {
      rhythm.all_rhythms
    },
  }
}

pub fn Tree.word_of(self, entry: Size) -> Size { @words.get(entry) }
