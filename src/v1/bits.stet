// A row of bits that's read in place, and can count its ones (rank) and find the nth one or zero
// (select).
//
// It's written as its size in bits, a varint, and then as 64-bit little-endian words, lowest bit
// first and padded with zeros.
import cursor { Cursor }
import /src/packed/damage { Damaged }

const block_words = 8
const block_bits = 64 * block_words

pub type Bits {
  bytes: [u8],
  pub readonly size: Size,
  pub readonly ones: Size,
  // For each block. It's quicker to count these than to check stored ones.
  ones_before: List<Size>,
}

pub fn read(edit input: Cursor) -> Bits {
  size = input.varint_size()
  bytes = input.bytes(8 * size.ceil_div(64))
  if size % 64 != 0 and bytes.load_le64(bytes.size - 8) >> (size % 64) != 0 { fail Damaged {} }

  var ones_before = List<Size>(), ones = 0
  for block in bytes.chunks(8 * block_words) {
    ones_before.push(ones)
    for at in 0..block.size by 8 { ones += block.load_le64(at).count_ones() }
  }

  Bits { bytes, size, ones, ones_before }
}

pub fn Bits.zeros(self) -> Size { @size - @ones }

fn Bits.word(self, number: Int) -> u64 { @bytes.load_le64(8 * number) }

pub fn Bits.get(self, at: Size) -> Bool {
  require at < @size

  (@word(at / 64) >> (at % 64)) & 1 == 1
}

// Counts the ones before a position.
pub fn Bits.rank(self, at: Size) -> Size {
  require at < @size

  block = at / block_bits
  var ones = @ones_before[block]
  for number in block * block_words..at / 64 { ones += @word(number).count_ones() }
  ones + (@word(at / 64) & ((u64(1) << (at % 64)) - 1)).count_ones()
}

// Finds the position of the bit that has this value, and n others like it before it.
pub inline fn Bits.select(self, value: Bool, n: Size) -> Size {
  require n < if value { @ones } else { @zeros() }

  // Find the last block that has at most n such bits before it.
  var block = 0, span = @ones_before.size
  while span > 1 {
    half = span / 2
    block += half * Int(@count_before(value, block + half) <= n)
    span -= half
  }

  var left = n - @count_before(value, block), number = block * block_words
  loop {
    word = if value { @word(number) } else { ~@word(number) }
    count = word.count_ones()
    if left < count { return 64 * number + select_in_word(word, left) }
    left -= count
    number += 1
  }
}

inline fn Bits.count_before(self, value: Bool, block: Int) -> Int {
  if value { @ones_before[block] } else { block * block_bits - @ones_before[block] }
}

// Finds the one that has n ones below it, by halving the word.
fn select_in_word(word: u64, n: Int) -> Int {
  var at = 0, left = n
  for width in [32, 16, 8, 4, 2, 1] {
    low_ones = ((word >> at) & ((u64(1) << width) - 1)).count_ones()
    is_higher = Int(low_ones <= left)
    at += width * is_higher
    left -= low_ones * is_higher
  }

  at
}

// Finds the first zero at or after a position. There has to be one.
pub fn Bits.next_zero(self, from: Size) -> Size {
  var number = from / 64, zeros = ~@word(from / 64) & (u64.max_value() <<% (from % 64))
  while zeros == 0 {
    number += 1
    zeros = ~@word(number)
  }

  64 * number + zeros.trailing_zeros()
}
