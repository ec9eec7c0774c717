// A stream of bits, highest first, that's written from its end back to its start. That way a part's
// size is known by the time that it has to be put in front of the part.
import ./damage { Damaged }

// A value and its offset within a byte have to fit in one load.
pub const max_width = 56
pub type Width = Int where 0 <= it <= max_width

// A stream ends with this many bytes of zeros, so that a load at its last bit stays inside it.
pub const slack = 8

// `pending` has the bits that go in front of the first `byte_count` bytes.
pub type Writer {
  reversed: List<u8> = [],
  byte_count: Size = slack,
  pending: u64 = 0,
  pending_width: Int where 0 <= it < 64 = 0,
}

pub inline fn Writer.size(self) -> Size { 8 * (@byte_count - slack) + @pending_width }

pub fn Writer.new(expected_bytes: Size = 0) -> Writer {
  var writer = Writer {}
  writer.reversed.reserve(expected_bytes)
  writer
}

// Puts a value in front of all that's been written. It has to fit in the width.
pub fn Writer.put(edit self, value: u64, width: Width) {
  require value < 1 << max_width

  @flush()
  @pending |= value << @pending_width
  @pending_width += width
}

// This is quicker than `put`, especially if `flush` is called after every few.
pub inline fn Writer.put_short(edit self, value: u16, width: Int) {
  require 0 <= width < 16

  if @pending_width > 48 {
    @put(value, width)
  } else {
    @pending |= u64(value) << @pending_width
    @pending_width += width
  }
}

pub inline fn Writer.flush(edit self) {
  if @byte_count + 8 > @reversed.size { @grow() }
  @reversed.store_le64(@byte_count, @pending)
  @byte_count += @pending_width / 8
  @pending >>= @pending_width & ~7
  @pending_width %= 8
}

fn Writer.grow(edit self) { @reversed.grow_by(4096, 0) }

// Puts a number of any size, in Exp-Golomb code. One below 2^order takes order + 1 bits.
pub fn Writer.put_number(edit self, number: Size, order: Width) {
  value = u64(number) + (u64(1) << order)
  width = 2 * value.bit_width() - order - 1
  @put(value, min(width, max_width))
  if width > max_width { @put(0, width - max_width) }
}

// The stream's first bit comes after as many zeros as it takes to fill a byte.
pub fn Writer.finish(edit self) -> List<u8> {
  @flush()
  @reversed.truncate(@byte_count + @pending_width.ceil_div(8))
  @reversed.reverse()
  @reversed.take()
}

// Moves a position in a file past a stream of this many bits, and returns the bit after its last.
pub fn pass(edit at: Size, bits: Size, file_size: Size) -> Size {
  end = at + bits.ceil_div(8)
  if end + slack > file_size { fail Damaged {} }
  at = end + slack
  8 * end
}

pub data Reader { bytes: [u8], at: Size }

// Returns the next 57 bits or more, at the top of a word.
pub inline fn Reader.peek(self) -> u64 { (@bytes.be64(@at / 8) else fail Damaged {}) <<% (@at % 8) }

pub inline fn Reader.get(edit self, width: Width) -> Size {
  value = (@peek() >> 8) >> (56 - width)
  @at += width
  Size(value)
}

pub inline fn Reader.get_number(edit self, order: Width) -> Size {
  zeros = @peek().leading_zeros()
  @at += zeros
  @get(Width.of(zeros + order + 1) else fail Damaged {}) - (1 << order)
}

test "the format, worked by hand" {
  var writer = Writer.new()
  writer.put_number(5, 1)
  writer.put(0b100001, 6)
  expect writer.finish() == [0b10, 0b0001_0111, 0, 0, 0, 0, 0, 0, 0, 0]
}

test "values and numbers are read back, last written first" (drawn: List<(u64, Width, u32)>) {
  var writer = Writer.new()
  for (seed, width, number) in reverse drawn {
    writer.put_number(number, width % 8)
    writer.put(seed % (u64(1) << width), width)
  }

  at = (-writer.size()) & 7
  bytes = writer.finish()
  var reader = Reader { bytes, at }
  for (seed, width, number) in drawn {
    expect u64(reader.get(width)) == seed % (u64(1) << width)
    expect reader.get_number(width % 8) == number
  }

  expect reader.get_number(0) fails Damaged {}
}
