// The index's first format, which `find` and `sing` still read. These are written in order:
//
//   8 bytes   the signature, whose last byte is the version of the format
//   strings   the alphabet of sounds
//   strings   the words, in order
//   tree      the pronunciations, which tree.stet describes
//   groups    each word's pronunciations
//   numbers   the node of each of those
//   4 bytes   the CRC-32C of all that
import cursor { Cursor }
import /src/alphabet { Alphabet }
import /src/packed/damage { Damaged }
import ./groups { Groups }
import /src/packed/numbers { Numbers }
import ./strings { Strings }
import ./tree { Tree }

pub const signature = "RHYMES\u{0}\u{1}"

pub type Index {
  pub readonly words: Strings,
  pub readonly tree: Tree,
  entries: Groups,
  entry_nodes: Numbers,
}

// Reads what comes between the signature and the checksum.
pub fn read(edit input: Cursor) -> (Alphabet, Index) {
  written = strings.read(edit input)
  known = alphabet.of(List.filled_by(written.count(), at => written.get(at)))
  words = strings.read(edit input)
  endings = tree.read(edit input, known.sounds.size, words.count())
  entries = groups.read(edit input)
  if entries.count() != words.count() { fail Damaged {} }
  entry_nodes = numbers.read(edit input, entries.item_count(), endings.node_count())
  (known, Index { words, tree: endings, entries, entry_nodes })
}

// Returns each way to say a word, first sound first.
pub fn Index.labels_of(self, word: Size) -> List<List<Size>> {
  (start, end) = @entries.items(word)
  List.filled_by(end - start, at => @tree.ending(@entry_nodes.get(start + at)))
}
