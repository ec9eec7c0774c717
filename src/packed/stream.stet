// A stream of bits, highest first, that's written from its end back to its start. That way a part's
// size is known by the time that it has to be put in front of the part.
import hint
import ./damage { Damaged }

// A value and its offset within a byte have to fit in one load.
pub type Width = Int where 0 <= it <= 56

// A stream ends with this many bytes of zeros, so that a load at its last bit stays inside it.
pub const slack = 8

pub type Writer { reversed: List<u8> = [], pub readonly size: Size = 0, pending: u64 = 0 }

pub fn Writer.new(expected_bytes: Size = 0) -> Writer {
  var writer = Writer {}
  writer.reversed.reserve(expected_bytes)
  writer
}

// Puts a value in front of all that's been written. It has to fit in the width.
pub inline fn Writer.put(edit self, value: u64, width: Width) {
  at = slack + @size / 8
  if at + 8 > @reversed.size { @grow() }
  joined = @pending | (value << (@size % 8))
  @reversed.store_le64(at, joined)
  @pending = joined >> ((@size % 8 + width) & ~7)
  @size += width
}

fn Writer.grow(edit self) {
  hint.no_inline()
  @reversed.grow_by(4096, 0)
}

// Puts a number of any size, in Exp-Golomb code. One below 2^order takes order + 1 bits.
pub fn Writer.put_number(edit self, number: Size, order: Width) {
  value = u64(number) + (u64(1) << order)
  @put(value, value.bit_width())
  @put(0, value.bit_width() - order - 1)
}

// The stream's first bit comes after as many zeros as it takes to fill a byte.
pub fn Writer.finish(take self) -> List<u8> {
  byte_size = slack + @size.ceil_div(8)
  var bytes = take @reversed
  bytes.grow_to(byte_size, 0)
  bytes.truncate(byte_size)
  bytes.reverse()
  bytes
}

// Moves a position in a file past a stream of this many bits, and returns the bit after its last.
pub fn pass(edit at: Size, bits: Size, file_size: Size) -> Size {
  end = at + bits.ceil_div(8)
  if end + slack > file_size { fail Damaged {} }
  at = end + slack
  8 * end
}

pub data Reader { bytes: [u8], at: Size }

// Returns the next 57 bits or more, at the top of a word.
pub inline fn Reader.peek(self) -> u64 { (@bytes.be64(@at / 8) else fail Damaged {}) <<% (@at % 8) }

pub inline fn Reader.get(edit self, width: Width) -> Size {
  value = (@peek() >> 8) >> (56 - width)
  @at += width
  Size(value)
}

pub inline fn Reader.get_number(edit self, order: Width) -> Size {
  zeros = @peek().leading_zeros()
  @at += zeros
  @get(Width.of(zeros + order + 1) else fail Damaged {}) - (1 << order)
}

test "the format, worked by hand" {
  var writer = Writer.new()
  writer.put_number(5, 1)
  writer.put(0b100001, 6)
  expect writer.finish() == [0b10, 0b0001_0111, 0, 0, 0, 0, 0, 0, 0, 0]
}

test "values and numbers are read back, last written first" (drawn: List<(u64, Width, u32)>) {
  var writer = Writer.new()
  for (seed, width, number) in reverse drawn {
    writer.put_number(number, width % 8)
    writer.put(seed % (u64(1) << width), width)
  }

  at = (-writer.size) & 7
  bytes = writer.finish()
  var reader = Reader { bytes, at }
  for (seed, width, number) in drawn {
    expect u64(reader.get(width)) == seed % (u64(1) << width)
    expect reader.get_number(width % 8) == number
  }

  expect reader.get_number(0) fails Damaged {}
}
