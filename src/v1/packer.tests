// The plain packer, which wrote the first format. The tests compare the fast one with it, and use
// it to show that old indexes still open.
import crc
import leb128
import /src/dictionary { Label }
import /src/packed/numbers
import /src/plain_parser { Dictionary }
import /src/rhythm { Mask }
import /src/sound { Kind }
import ./index
import ./tree { Node, root }

pub fn pack(source: Dictionary, large_branch: Size = 16) -> List<u8> {
  var spoken = source.entries.map(entry => (entry.word[..], source.labels[entry.start..entry.end]))
  spoken.sort()
  spoken.dedup()

  var words = List<Str>(), entry_counts = List<Size>(), entries = List<Entry>()
  for (word, labels) in spoken {
    if words.last() != word {
      words.push(word)
      entry_counts.push(0)
    }

    entry_counts[words.size - 1] += 1
    entries.push(Entry { word: words.size - 1, labels })
  }

  builder = Builder.new(entries)
  kinds = source.alphabet.map(written => {
    (sound.parse(written) else panic("a dictionary's sounds were checked")).kind
  })

  var out = copy index.signature.bytes
  write_strings(edit out, source.alphabet.map(written => written[..]))
  write_strings(edit out, words)
  builder.write(edit out, kinds, words.size, large_branch)
  write_groups(edit out, entry_counts)
  numbers.write(edit out, builder.entry_nodes, builder.node_count())
  out.put_le32(crc.crc32c(0, out))
  out
}

pub type BitRow { words: List<u64> = [], pub readonly size: Size = 0 }

pub fn BitRow.new() -> BitRow { BitRow {} }

pub fn BitRow.push(edit self, bit: Bool) {
  if @size % 64 == 0 { @words.push(0) }
  @words[@size / 64] |= u64(bit) << (@size % 64)
  @size += 1
}

pub fn BitRow.write(self, edit out: List<u8>) {
  leb128.put(edit out, u64(@size))
  out.put_le64s(@words, word => word)
}

pub fn write_groups(edit out: List<u8>, sizes: [Size]) {
  var builder = BitRow.new()
  for size in sizes {
    for _ in 0..size { builder.push(true) }
    builder.push(false)
  }

  builder.write(edit out)
}

pub fn write_strings(edit out: List<u8>, strings: [Str]) {
  write_groups(edit out, strings.map(string => string.size))
  for string in strings { out.extend(string) }
}

// One way to say a word, first sound first.
pub data Entry { word: Size, labels: [Label] }

// A node before it's packed. The root's parent and label mean nothing.
data Draft { parent: Node, label: Label, child_count: Size = 0, word_count: Size = 0 }

pub type Builder {
  drafts: List<Draft>,
  words: List<Size>,                     // In the order of their nodes.
  pub readonly entry_nodes: List<Node>,  // Where each entry is complete.
}

// An entry on its way down from the root. `next` is the label that it follows, or else `complete`.
data Descent { entry: Size, rest: [Label], next: Int = complete }

const complete = -1

fn Descent.advance(edit self) {
  if @rest.last() is some(label) {
    @next = label
    @rest = @rest[..@rest.size - 1]
  } else {
    @next = complete
  }
}

// This is a radix sort from the last sound. Each node sorts its own span of the entries by one more
// sound, and each run in that span becomes a child.
pub fn Builder.new(entries: [Entry]) -> Builder {
  var descents = List.filled_by(entries.size, at => Descent { entry: at, rest: entries[at].labels })
  var drafts: List<Draft> = [Draft { parent: root, label: 0 }]
  var words = List<Size>(), entry_nodes = List.filled(entries.size, root)
  var spans = Deque<(Int, Int)>(), node = root
  spans.push_back((0, entries.size))
  while spans.pop_front() is some((start, end)) {
    for edit descent in descents[start..end] { descent.advance() }
    if end - start > 1 { descents[start..end].sort_by_int(descent => descent.next) }

    var at = start
    while at < end {
      run_start = at
      next = descents[at].next
      while at < end and descents[at].next == next { at += 1 }
      if next == complete {
        drafts[node].word_count = at - run_start
        for descent in descents[run_start..at] {
          words.push(entries[descent.entry].word)
          entry_nodes[descent.entry] = node
        }
      } else {
        drafts[node].child_count += 1
        drafts.push(Draft { parent: node, label: Label(next) })
        spans.push_back((run_start, at))
      }
    }

    node += 1
  }

  Builder { drafts, words, entry_nodes }
}

pub fn Builder.node_count(self) -> Size { @drafts.size }

pub fn Builder.write(self, edit out: List<u8>, kinds: [Kind], word_count: Size, large: Size) {
  write_groups(edit out, @drafts.map(draft => draft.child_count))
  numbers.write(edit out, @drafts[1..].map(draft => Size(draft.label)), kinds.size)
  write_groups(edit out, @drafts.map(draft => draft.word_count))
  numbers.write(edit out, @words, word_count)

  summaries = @summaries(kinds)
  var is_large = BitRow.new()
  for summary in summaries { is_large.push(summary.node_count >= large) }
  is_large.write(edit out)
  for summary in summaries {
    if summary.node_count >= large { out.put_le32(summary.rhythms.bits) }
  }
}

data Summary { node_count: Size, rhythms: Mask }

fn Builder.summaries(self, kinds: [Kind]) -> List<Summary> {
  var summaries = @drafts.map(draft => Summary {
    node_count: 1,
    rhythms: if draft.word_count > 0 { rhythm.mask([]) } else { rhythm.no_rhythms },
  })

  // A child comes after its parent, so it's finished by the time that it's reached.
  for node in reverse 1..@drafts.size {
    Summary { node_count, rhythms } = summaries[node]
    added = rhythms.followed_by(kinds[@drafts[node].label])
    edit parent = summaries[@drafts[node].parent]
    parent.node_count += node_count
    parent.rhythms = parent.rhythms.union(added)
  }

  summaries
}
