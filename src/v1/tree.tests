import /src/dictionary { Label }
import /src/sound { Kind }
import ./packer { Builder, Entry }

// With so few labels, endings are often shared.
type SmallLabel = u32 where it < 3

const kinds: List<Kind> = [:consonant, :unstressed, :primary]

fn entries_of(spoken: [List<Label>]) -> List<Entry> {
  List.filled_by(spoken.size, word => Entry { word, labels: spoken[word] })
}

fn packed(spoken: [List<Label>], large: Size) -> List<u8> {
  var out = List<u8>()
  Builder.new(entries_of(spoken)).write(edit out, kinds, spoken.size, large)
  out
}

fn read_all(bytes: [u8], word_count: Size) -> Tree {
  var input = cursor.new(bytes)
  tree = read(edit input, kinds.size, word_count)
  expect input.is_at_end()
  tree
}

fn Tree.words_at(self, node: Node) -> List<Size> {
  branch = @branch(node, 0)
  List.filled_by(branch.entry_count, at => @word_of(branch.first_entry + at))
}

fn Tree.may_have(self, node: Node, wanted: Mask) -> Bool {
  @branch(node, 0).rhythms.overlaps(wanted)
}

test "words share the nodes of their endings" {
  bytes = packed([[0, 2, 0], [2, 0], [1], [2, 0]], 3)
  tree = read_all(bytes, 4)
  expect List.filled_by(tree.node_count(), node => tree.ending(node))
    == [[], [0], [1], [2, 0], [0, 2, 0]]
  expect tree.children(root) == (1, 3) and tree.children(1) == (3, 4)
  expect tree.words_at(3) == [1, 3] and tree.words_at(1).is_empty()

  // Node 1 is large, and has just one strong syllable beneath it. Node 3 is too small for a mask.
  expect tree.may_have(1, rhythm.mask([:strong])) and not tree.may_have(1, rhythm.mask([:weak]))
  expect tree.may_have(3, rhythm.mask([:weak]))
}

test "each node agrees with a plain list of pronunciations" (drawn: List<List<SmallLabel>>) {
  spoken = drawn.map(labels => labels.map(label => Label(label)))
  bytes = packed(spoken, 1)
  tree = read_all(bytes, spoken.size)
  for word, node in Builder.new(entries_of(spoken)).entry_nodes {
    expect tree.words_at(node).has(word)
  }

  for node in 0..tree.node_count() {
    ending = tree.ending(node).map(label => Label(label))
    var words = List<Size>(), rhythms = rhythm.no_rhythms
    for word, labels in spoken {
      before = labels.strip_suffix(ending) else continue
      if before.is_empty() { words.push(word) }
      rhythms = rhythms.union(rhythm.mask(before.filter_map(label => kinds[label].beat)))
    }

    expect tree.words_at(node) == words
    expect tree.masks.load_le32(4 * node) == rhythms.bits

    (first, end) = tree.children(node)
    for child in first..end { expect tree.ending(child)[1..] == tree.ending(node) }
  }
}

test "a node that's its own parent is refused" {
  var bytes = packed([[0]], 1)
  expect bytes[..2] == [3, 0b001]
  bytes[1] = 0b010
  expect read_all(bytes, 1).ending(1) fails Damaged {}
}
