// The index's first format, which `find` still reads. These are written in order:
//
//   8 bytes   the signature, whose last byte is the version of the format
//   strings   the alphabet of sounds
//   strings   the words, in order
//   tree      the pronunciations, which tree.stet describes
//   groups    each word's pronunciations
//   numbers   the node of each of those
//   4 bytes   the CRC-32C of all that
import crc
import cursor { Cursor }
import /src/alphabet { Alphabet }
import /src/dictionary { Dictionary }
import /src/packed/damage { Damaged }
import ./groups { Groups }
import /src/packed/numbers { Numbers }
import ./strings { Strings }
import /src/sound
import ./tree { Node, Tree }

pub const signature = "RHYMES\u{0}\u{1}"

pub fn pack(source: Dictionary, large_branch: Size = tree.large_branch) -> List<u8> {
  var spoken = source.entries.map(entry => (entry.word[..], source.labels[entry.start..entry.end]))
  spoken.sort()
  spoken.dedup()

  var words = List<Str>(), entry_counts = List<Size>(), entries = List<tree.Entry>()
  for (word, labels) in spoken {
    if words.last() != word {
      words.push(word)
      entry_counts.push(0)
    }

    entry_counts[words.size - 1] += 1
    entries.push(tree.Entry { word: words.size - 1, labels })
  }

  builder = tree.Builder.new(entries)
  kinds = source.alphabet.map(written => {
    (sound.parse(written) else panic("a dictionary's sounds were checked")).kind
  })

  var out = copy signature.bytes
  strings.write(edit out, source.alphabet.map(written => written[..]))
  strings.write(edit out, words)
  builder.write(edit out, kinds, words.size, large_branch)
  groups.write(edit out, entry_counts)
  numbers.write(edit out, builder.entry_nodes, builder.node_count())
  out.put_le32(crc.crc32c(0, out))
  out
}

pub type Index {
  pub readonly words: Strings,
  pub readonly tree: Tree,
  entries: Groups,
  entry_nodes: Numbers,
}

// Reads what comes between the signature and the checksum.
pub fn read(edit input: Cursor) -> (Alphabet, Index) {
  written = strings.read(edit input)
  known = alphabet.of(List.filled_by(written.count(), at => written.get(at)))
  words = strings.read(edit input)
  endings = tree.read(edit input, known.sounds.size, words.count())
  entries = groups.read(edit input)
  if entries.count() != words.count() { fail Damaged {} }
  entry_nodes = numbers.read(edit input, entries.item_count(), endings.node_count())
  (known, Index { words, tree: endings, entries, entry_nodes })
}

// Returns each way to say a word, first sound first.
pub fn Index.labels_of(self, word: Size) -> List<List<Size>> {
  (start, end) = @entries.items(word)
  List.filled_by(end - start, at => @tree.ending(@entry_nodes.get(start + at)))
}
