// Sorts strings that lie in a pool, each with a zero after it.
//
// An item is one 64-bit number. Its low bits say where its string starts, and the bytes above them
// hold a few of the string's bytes, so most of the work is a vector sort of plain numbers. Items
// that tie then get their next few bytes, and are sorted among themselves.
import masks
import sorted/numbers

// How many items ahead to fetch a string from memory.
pub const lookahead = 24

pub type Layout { key_size: Int where 1 <= it <= 7, place_mask: u64 where it < 1 << 56 }

pub fn layout(pool: [u8]) -> Layout {
  key_size = (64 - (pool.size | 1).bit_width()) / 8
  Layout { key_size, place_mask: u64.max_value() >> (8 * key_size) }
}

pub inline fn Layout.item(self, pool: [u8], place: Size, depth: Size = 0) -> u64 {
  bytes = pool.load_le64(place + depth)
  zeros = zero_bytes(bytes)
  ((bytes & (zeros ^ (zeros -% 1))).swap_bytes() & ~@place_mask) | u64(place)
}

pub inline fn Layout.place(self, item: u64) -> Size { Size(item & @place_mask) }

const repeat_mark = u64(1) << 63

// Whether a sorted item's string is the same as the one before it.
pub inline fn is_repeat(item: u64) -> Bool { item & repeat_mark != 0 }

// The lowest bit that this sets is the top bit of the first zero byte.
inline fn zero_bytes(bytes: u64) -> u64 {
  (bytes -% 0x0101_0101_0101_0101) & ~bytes & 0x8080_8080_8080_8080
}

// Takes items as `item` makes them. Afterward, they're only good for `place` and `is_repeat`.
pub simd fn Layout.sort(self, edit items: [u64], pool: [u8]) {
  sort_numbers(edit items)

  // The items from `at` up to `end` agree before `depth`, and are sorted by the bytes there.
  var at = 0, end = items.size, depth = 0, outer_ends = List<Int>(), fetched = 0
  loop {
    if at == end {
      end = outer_ends.pop() else return
      depth -= @key_size
      continue
    }

    first = items[at]
    if at + 1 == end or items[at + 1] ^ first > @place_mask {
      items[at] = first & @place_mask
      at += 1
      continue
    }

    var run_end = at + 2
    while run_end < end and items[run_end] ^ first <= @place_mask { run_end += 1 }
    if (first >> (64 - 8 * @key_size)) & 0xff == 0 {
      for edit item in items[at..run_end] { item = (item & @place_mask) | repeat_mark }
      items[at] = first & @place_mask
      at = run_end
    } else {
      fetch_end = min(run_end + lookahead, items.size)
      for ahead in max(fetched, at)..fetch_end { pool.prefetch(@place(items[ahead]) + @key_size) }
      fetched = max(fetched, fetch_end)

      outer_ends.push(end)
      (end, depth) = (run_end, depth + @key_size)
      for edit item in items[at..end] { item = @item(pool, @place(item), depth) }
      sort_numbers(edit items[at..end])
    }
  }
}

inline fn sort_numbers(edit items: [u64]) {
  if items.size == 2 {
    (items[0], items[1]) = (min(items[0], items[1]), max(items[0], items[1]))
  } else if not items.is_sorted() {
    numbers.sort_u64s(edit items)
  }
}

const block = 32

// Starts to fetch the bytes around a place, which may be in two lines of the cache.
pub inline fn fetch(pool: [u8], place: Size) {
  pool.prefetch(place - 8)
  pool.prefetch(place + block - 1)
}

// Measures the string at `place`, and how much of it also begins the string at `other`.
pub inline fn measure(pool: [u8], place: Size, other: Size) -> (Size, Size) {
  ours = pool[place..place + block]
  theirs = pool[other..other + block]
  zeros = masks.bitmask_x32(k => ours[k] == 0)
  if zeros == 0 { return measure_long(pool, place, other) }
  (zeros.trailing_zeros(), (zeros | masks.bitmask_x32(k => ours[k] != theirs[k])).trailing_zeros())
}

fn measure_long(pool: [u8], place: Size, other: Size) -> (Size, Size) {
  (string, _) = pool[place..].cut(0)
  (string.size, string.common_prefix(pool[other..]).size)
}
