// The index file, which holds a whole dictionary and is searched without being unpacked. These are
// written in order, which is also the order in which a search needs them:
//
//   8 bytes   the signature, whose last byte is the version of the format
//   8 bytes   the size of the head
//   head      the alphabet, the counts of entries and words, and what the tree and the words add
//   entries   see entries.stet
//   tree      see tree.stet
//   words     see words.stet
//   4 bytes   the CRC-32C of all that
//
// An index in the first format still opens. It's read whole, by src/v1.
import crc
import cursor { Cursor }
import leb128
import ./alphabet { Alphabet }
import ./branch { Branch }
import ./entries { Entries }
import ./packed/damage { Damaged }
import ./packed/source { Source, checksum_size }
import ./records { Records }
import ./sorting
import ./sound { Sound }
import ./tree { Tree }
import ./v1/index as v1
import ./words { Words }

// An index of any version begins with this. No dictionary can, because of the zero.
pub const magic = "RHYMES\u{0}"

const signature = magic + "\u{2}"
const head_start = 16

pub data NotAnIndex {}

pub NotAnIndex is Shown {
  fn text(self) -> Text {
    "this isn't an index that this version of `rhyme pack` wrote"
  }
}

pub data Packed { file: List<u8>, word_count: Size, entry_count: Size, node_count: Size }

pub fn pack(take parsed: Records, large_branch: Size = tree.large_branch) -> Packed {
  written = parsed.alphabet.join(" ")
  known = alphabet.of(written.split(' ').list()) catch _ {
    panic("a dictionary's sounds were checked")
  }

  var pool = take parsed.pool, items = take parsed.words
  var words_head = List<u8>(), tree_head = List<u8>()
  keys = sorting.layout(pool)
  for edit item in items { item = keys.item(pool, Size(item)) }
  keys.sort(edit items, pool)
  spellings = words.pack(edit items, edit pool, keys, edit words_head)
  keys.sort(edit items, pool)
  endings = tree.pack(edit items, pool, keys, known.sounds, large_branch, edit tree_head)
  _ = pool.take()  // It's the largest list, so free it before making another.

  var head = List<u8>()
  leb128.put(edit head, u64(written.size))
  head.extend(written)
  leb128.put(edit head, u64(endings.entry_count))
  leb128.put(edit head, u64(spellings.count))
  head.extend(tree_head)
  head.extend(words_head)

  entries_size = entries.total_size(endings.entry_count, spellings.count)
  var file = concat([signature, u64(head.size).le_bytes(), head])
  file.reserve_exact(entries_size + endings.body.size + spellings.body.size + checksum_size)
  entries.write(edit file, items.last_items(endings.entry_count), spellings.count)
  file.extend(endings.body)
  file.extend(spellings.body)
  file.put_le32(crc.crc32c(0, file))
  Packed {
    file,
    word_count: spellings.count,
    entry_count: endings.entry_count,
    node_count: endings.node_count,
  }
}

data Sections { entries: Entries, tree: Tree, words: Words }

type Format = current(Sections) | first(v1.Index)

pub type Index { pub readonly alphabet: Alphabet, format: Format }

// Reads as much of the file as `open` needs to have in memory.
pub fn read_head(edit file: Source) -> List<u8> {
  start = file.copy_out(0, min(file.size, head_start))
  if start.starts_with(v1.signature) { return file.copy_out(0, file.size - checksum_size) }
  if not start.starts_with(signature) { fail NotAnIndex {} }
  size = start.le64(signature.size) else fail Damaged {}
  if size > u64(file.size) { fail Damaged {} }
  file.copy_out(0, head_start + Size(size))
}

pub fn open(head: [u8], file_size: Size) -> Index {
  var input = cursor.new(head)
  index = read(edit input, head.size, file_size) catch cursor.Error(_) { fail Damaged {} }
  if not input.is_at_end() { fail Damaged {} }
  index
}

fn read(edit head: Cursor, head_end: Size, file_size: Size) -> Index {
  if head.bytes(signature.size) == v1.signature.bytes {
    (known, first) = v1.read(edit head)
    return Index { alphabet: known, format: :first(first) }
  }

  _ = head.bytes(head_start - signature.size)  // `read_head` has used the size.
  var at = head_end
  written = head.bytes(head.varint_size()).utf8() else fail Damaged {}
  entry_count = head.varint_size()
  word_count = head.varint_size()
  sections = Sections {
    entries: entries.read(entry_count, word_count, edit at, file_size),
    tree: tree.read(edit head, edit at, file_size),
    words: words.read(edit head, word_count, edit at, file_size),
  }

  if at + checksum_size != file_size { fail Damaged {} }
  Index { alphabet: alphabet.of(written.split(' ').list()), format: :current(sections) }
}

pub fn Index.node_count(self) -> Size {
  match @format {
    :current(sections) => sections.tree.node_count
    :first(first) => first.tree.node_count()
  }
}

// Returns a word's number, if it's in the dictionary.
pub fn Index.find(self, edit file: Source, spelling: Str) -> Size? {
  match @format {
    :current(sections) => sections.words.find(edit file, spelling)
    :first(first) => first.words.find(spelling)
  }
}

// Calls `enter` with the root, and with the children of each node for which it returns true.
pub fn Index.walk(self, edit file: Source, enter: fn(Branch) -> Bool) {
  match @format {
    :current(sections) =>
      sections.tree.walk(edit file, @alphabet.sounds, sections.entries.count, enter)
    :first(first) => first.tree.walk(enter)
  }
}

pub inline fn Index.word_of(self, edit file: Source, entry: Size) -> Size {
  match @format {
    :current(sections) => sections.entries.word_of(edit file, entry)
    :first(first) => first.tree.word_of(entry)
  }
}

// Returns each way to say a word, in the order of their labels.
pub fn Index.pronunciations(self, edit file: Source, word: Size) -> List<List<Sound>> {
  spoken = match @format {
    :current(sections) => {
      wanted = sections.entries.of_word(edit file, word)
      @labels_of(edit file, wanted)
    }
    :first(first) => first.labels_of(word)
  }

  spoken.map(labels => labels.map(label => @alphabet.sounds[label]))
}

fn Index.labels_of(self, edit file: Source, wanted: [Size]) -> List<List<Size>> {
  var found = List<List<Size>>(), path = List<Size>()
  @walk(edit file, node => {
    path.truncate(node.depth)
    path.push(node.label)
    while wanted.get(found.size) is some(entry) {
      if entry >= node.first_entry + node.entry_count { return entry < node.entries_end }
      found.push(path[1..].reversed())
    }

    false
  })

  found.sorted()
}

// Spells words, and is quickest if their numbers rise.
pub type Speller = current(words.Speller) | first(read v1.Index)

pub fn Index.speller(self) -> Speller {
  match @format {
    :current(sections) => :current(sections.words.speller())
    :first(first) => :first(first)
  }
}

// Adds a word's letters, and returns where they start.
pub fn Speller.write(
  edit self,
  edit file: Source,
  word: Size,
  edit out: List<u8>,
) -> ignorable Size {
  claim (old out).is_prefix_of(out)
  claim if succeeds { result == old out.size }

  start = out.size
  match edit self {
    :current(speller) => {
      speller.go_to(edit file, word, true)
      speller.write(edit out)
    }
    :first(first) => out.extend(first.words.get(word))
  }

  start
}
