// The number of each entry's word, in the tree's order.
//
// Nothing maps a word back to its entries. They're found by a vector scan, which costs less than
// checking such a map would. For that, a block of entries has the low 16 bits of each number, and
// then the rest of each, as Numbers.
import masks
import ./packed/damage { Damaged }
import ./packed/numbers
import ./packed/source { Source }

const block_entries = 1024
const lanes = 32

pub type Entries { pub readonly count: Size, word_count: Size, start: Size }

fn high_limit(word_count: Size) -> Size { word_count.ceil_div(1 << 16) }

fn block_size(count: Size, word_count: Size) -> Size {
  2 * count + numbers.size(count, high_limit(word_count))
}

pub fn total_size(count: Size, word_count: Size) -> Size {
  rest = count % block_entries
  count / block_entries * block_size(block_entries, word_count)
    + if rest == 0 { 0 } else { block_size(rest, word_count) }
}

pub simd fn write(edit out: List<u8>, words: [u64], word_count: Size) {
  for block in words.chunks(block_entries) {
    out.put_le16s(block, word => u16.wrap(word))
    numbers.write(edit out, block.map(word => Size(word >> 16)), high_limit(word_count))
  }
}

// `at` is where they start in the file, and is moved past them.
pub fn read(count: Size, word_count: Size, edit at: Size, file_size: Size) -> Entries {
  if count > file_size { fail Damaged {} }
  entries = Entries { count, word_count, start: at }
  at += total_size(count, word_count)
  entries
}

data Block { start: Size, size: Size, count: Size }

inline fn Entries.block(self, number: Size) -> Block {
  count = min(@count - number * block_entries, block_entries)
  Block {
    start: @start + number * block_size(block_entries, @word_count),
    size: block_size(count, @word_count),
    count,
  }
}

inline fn Entries.get(self, bytes: [u8], block: Block, at: Size) -> Size {
  high = numbers.of(bytes[2 * block.count..], block.count, high_limit(@word_count)).get(at)
  word = (high << 16) + bytes.load_le16(2 * at)
  if word >= @word_count { fail Damaged {} }
  word
}

pub inline fn Entries.word_of(self, edit file: Source, entry: Size) -> Size {
  require entry < @count

  block = @block(entry / block_entries)
  file.load(block.start, block.size)
  @get(file.loaded(block.start), block, entry % block_entries)
}

// Returns a word's entries, in order.
pub simd fn Entries.of_word(self, edit file: Source, word: Size) -> List<Size> {
  low = u16.wrap(word)
  var found = List<Size>()
  for number in 0..@count.ceil_div(block_entries) {
    block = @block(number)
    file.sweep(block.start, block.size)
    bytes = file.loaded(block.start)
    if block.count == block_entries and not has_low(bytes, block_entries / lanes, low) { continue }
    for row in 0..block.count by lanes {
      if row + lanes <= block.count and not has_low(bytes[2 * row..], 1, low) { continue }
      for at in row..min(row + lanes, block.count) {
        if bytes.load_le16(2 * at) == low and @get(bytes, block, at) == word {
          found.push(number * block_entries + at)
        }
      }
    }
  }

  found
}

inline fn has_low(bytes: [u8], rows: Size, wanted: u16) -> Bool {
  lows = bytes[..2 * rows * lanes]
  var least = [u16.max_value(); lanes]
  for row in 0..rows {
    for k in 0..lanes {
      least[k] = min(least[k], lows.load_le16(2 * (row * lanes + k)) ^ wanted)
    }
  }

  masks.bitmask_x32(k => least[k] == 0) != 0
}

test "each entry has its word, and each word finds its entries" {
  count = each(1, block_entries, 2 * block_entries + 5)
  word_count = each(1, 700, 1 << 16, (1 << 16) + 1, 1 << 40)

  // Many of these agree in their low bits.
  words = List.filled_by(count, at => u64(((at % 5) * (1 << 16) + at * at % 1500) % word_count))
  var bytes = List<u8>()
  write(edit bytes, words, word_count)
  var file = source.of(bytes + [0, 0, 0, 0]), at: Size = 0
  entries = read(count, word_count, edit at, file.size)
  expect at == file.size - 4
  for entry, word in words {
    expect entries.word_of(edit file, entry) == Size(word)
    if entry % 97 == 0 {
      expect entries.of_word(edit file, Size(word))
        == List.filled_by(count, each => Size(each)).filter(each => words[each] == word)
    }
  }
}
