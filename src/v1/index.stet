// The index file, which holds a whole dictionary and is searched without being unpacked. These are
// written in order:
//
//   8 bytes   the signature, whose last byte is the version of the format
//   strings   the alphabet of sounds
//   strings   the words, in order
//   tree      the pronunciations, which tree.stet describes
//   groups    each word's pronunciations
//   numbers   the node of each of those
//   4 bytes   the CRC-32C of all that
import crc
import cursor { Cursor }
import /src/alphabet { Alphabet }
import /src/branch { Branch }
import /src/dictionary { Dictionary }
import /src/packed/damage { Damaged }
import ./groups { Groups }
import /src/packed/numbers { Numbers }
import ./strings { Strings }
import /src/sound { Sound }
import ./tree { Node, Tree }

const signature = "RHYMES\u{0}\u{1}"

pub data NotAnIndex {}

pub NotAnIndex is Shown {
  fn text(self) -> Text {
    "this isn't an index that this version of `rhyme pack` wrote"
  }
}

pub fn pack(source: Dictionary, large_branch: Size = tree.large_branch) -> List<u8> {
  var spoken = source.entries.map(entry => (entry.word[..], source.labels[entry.start..entry.end]))
  spoken.sort()
  spoken.dedup()

  var words = List<Str>(), entry_counts = List<Size>(), entries = List<tree.Entry>()
  for (word, labels) in spoken {
    if words.last() != word {
      words.push(word)
      entry_counts.push(0)
    }

    entry_counts[words.size - 1] += 1
    entries.push(tree.Entry { word: words.size - 1, labels })
  }

  builder = tree.Builder.new(entries)
  kinds = source.alphabet.map(written => {
    (sound.parse(written) else panic("a dictionary's sounds were checked")).kind
  })

  var out = copy signature.bytes
  strings.write(edit out, source.alphabet.map(written => written[..]))
  strings.write(edit out, words)
  builder.write(edit out, kinds, words.size, large_branch)
  groups.write(edit out, entry_counts)
  numbers.write(edit out, builder.entry_nodes, builder.node_count())
  out.put_le32(crc.crc32c(0, out))
  out
}

pub type Index {
  pub readonly alphabet: Alphabet,
  pub readonly words: Strings,
  pub readonly tree: Tree,
  entries: Groups,
  entry_nodes: Numbers,
}

pub fn open(file: [u8]) -> Index {
  if not file.starts_with(signature) { fail NotAnIndex {} }
  end = file.size - 4
  if end < signature.size or crc.crc32c(0, file[..end]) != file.load_le32(end) { fail Damaged {} }

  var input = cursor.new(file[signature.size..end])
  index = read(edit input) catch cursor.Error(_) { fail Damaged {} }
  if not input.is_at_end() { fail Damaged {} }
  index
}

fn read(edit input: Cursor) -> Index {
  written = strings.read(edit input)
  known = alphabet.of(List.filled_by(written.count(), at => written.get(at)))
  words = strings.read(edit input)
  endings = tree.read(edit input, known.sounds.size, words.count())
  entries = groups.read(edit input)
  if entries.count() != words.count() { fail Damaged {} }
  entry_nodes = numbers.read(edit input, entries.item_count(), endings.node_count())
  Index { alphabet: known, words, tree: endings, entries, entry_nodes }
}

pub fn Index.pronunciation_count(self) -> Size { @entries.item_count() }

pub fn Index.walk(self, enter: fn(Branch) -> Bool) { @tree.walk(enter) }

// Returns the ending that a node stands for, first sound first.
pub fn Index.sounds(self, node: Node) -> List<Sound> {
  @tree.ending(node).map(label => @alphabet.sounds[label])
}

// Returns each way to say a word, which is none at all if it isn't in the dictionary.
pub fn Index.pronunciations(self, spelling: Str) -> List<List<Sound>> {
  from self

  (start, end) = @entries.items(@words.find(spelling) else return [])
  List.filled_by(end - start, at => @sounds(@entry_nodes.get(start + at)))
}
