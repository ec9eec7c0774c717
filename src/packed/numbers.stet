// A list of numbers below a limit that's read in place. Each takes only as many bits as the limit
// needs.
//
// The bits are written lowest first, with enough zeros after them that any number can be read by
// one 64-bit load. The count and the limit aren't written, since the reader already knows them.
import cursor { Cursor }
import ./damage { Damaged }

// A number and its offset within a byte have to fit in one load.
type Width = Int where 0 <= it <= 56

fn width_below(limit: Size) -> Width {
  claim limit <= 1 << result

  if limit == 0 { 0 } else { (limit - 1).bit_width() }
}

fn byte_size(count: Size, width: Width) -> Int { count * width / 8 + 8 }

pub fn write(edit out: List<u8>, values: [Size], limit: Size) {
  require every value in values { value < limit }

  width = width_below(limit)
  start = out.size
  out.grow_by(byte_size(values.size, width), 0)
  var pending = u64(0), pending_bits = 0, at = start
  for value in values {
    pending |= u64(value) << pending_bits
    pending_bits += width
    out.store_le64(at, pending)
    at += pending_bits / 8
    pending >>= pending_bits & ~7
    pending_bits %= 8
  }
}

pub type Numbers { bytes: [u8], count: Size, limit: Size, width: Width }

pub fn size(count: Size, limit: Size) -> Int { byte_size(count, width_below(limit)) }

pub inline fn of(bytes: [u8], count: Size, limit: Size) -> Numbers {
  Numbers { bytes, count, limit, width: width_below(limit) }
}

pub fn read(edit input: Cursor, count: Size, limit: Size) -> Numbers {
  of(input.bytes(size(count, limit)), count, limit)
}

// A number is checked when it's used, so that opening an index needn't look at them all.
pub fn Numbers.get(self, at: Size) -> Size fails Damaged {
  require at < @count

  claim if succeeds { result < @limit }

  first_bit = at * @width
  value = (@bytes.load_le64(first_bit / 8) >> (first_bit % 8)) & ((u64(1) << @width) - 1)
  if value >= u64(@limit) { fail Damaged {} }
  Size(value)
}
