// Huffman codes, one for each context in which a symbol may come.
//
// Codes are short enough to decode by one look in a small table. A symbol that has none is written
// in full after the code for `escape`, so the counts need only come from a sample.
//
// They're saved as a varint for the number of contexts. Each context is a varint for the number of
// its codes, and then a 16-bit Slot for each, in the order of the codes.
import cursor { Cursor }
import leb128
import ./damage { Damaged }
import ./stream { Reader, Width, Writer }

pub const max_contexts = 64
pub type Context = Int where 0 <= it < max_contexts

pub const escape = 0
pub const max_length = 8
const length_bits = 4

// Only symbols below this get codes.
pub const symbol_limit = 1 << (16 - length_bits)

// A symbol, above the length of its code.
pub data Slot { bits: u16 }

pub inline fn Slot.symbol(self) -> Size { Size(@bits >> length_bits) }

pub inline fn Slot.length(self) -> Width { Int(@bits) % (1 << length_bits) }

// Counting the symbols of more entries than this hardly improves the codes.
pub const sample_size = 16_000

// A context's cells are a little more than a power of two apart, to spread them over the cache.
const row_cells = symbol_limit + 96

pub type Counts { cells: List<u16> = [], seen: List<List<u16>> = [] }

pub fn Counts.new() -> Counts {
  var counts = Counts {}
  counts.cells.reserve_exact(max_contexts * row_cells)
  counts
}

// A sample is too small for a count to reach its ceiling, unless the symbol is very common anyway.
pub inline fn Counts.add(edit self, context: Context, symbol: Size) {
  if symbol >= symbol_limit { return }
  if context >= @seen.size {
    @seen.grow_to(context + 1, [])
    @cells.grow_to(@seen.size * row_cells, 0)
  }

  edit count = @cells[context * row_cells + symbol]
  if count == 0 { @seen[context].push(u16(symbol)) }
  count = count.saturating_add(1)
}

// Each cell is a code above its length, or 0 for none. A context with no codes escapes for free.
pub type Encoder {
  cells: List<u16>,
  slots: List<List<Slot>>,
  context_count: Int,
  symbol_width: Width,
}

pub fn Counts.into_encoder(take self, symbol_width: Width) -> Encoder {
  var cells = take @cells, slots = List<List<Slot>>()
  for context, seen in @seen {
    edit row = cells.chunk(context, row_cells)
    chosen = choose(seen.map(symbol => Tally { symbol, count: replace(edit row[symbol], 0) }))
    var first = 0
    for slot in chosen {
      spare = max_length - slot.length()
      row[slot.symbol()] = u16(((first >> spare) << length_bits) | slot.length())
      first += 1 << spare
    }

    slots.push(chosen)
  }

  Encoder { cells, context_count: slots.size, slots, symbol_width }
}

data Tally { symbol: u16, count: Int }

// Picks the symbols that are worth a code. The shortest codes come first.
fn choose(take tallies: List<Tally>) -> List<Slot> {
  total = tallies.sum(each => each.count)
  tallies.sort_by_int(each => -each.count)
  tallies.truncate(3 << (max_length - 2))
  tallies.retain(each => each.count > 1 and 3 * (each.count << max_length) > 2 * total)
  if tallies.is_empty() { return [] }

  tallies.push(Tally { symbol: escape, count: total - tallies.sum(each => each.count) })
  tallies.sort_by_int(each => each.count)
  lengths = code_lengths(tallies.map(each => each.count))
  List
    .filled_by(tallies.size, at => Slot { bits: (tallies[at].symbol << length_bits) | lengths[at] })
    .reversed()
}

// Finds the best lengths for rising counts, by package-merge.
fn code_lengths(counts: [Int]) -> List<u16> {
  // Each level merges the counts with pairs from the level before, and notes which are the counts.
  var levels = List<List<Bool>>(), weights = List<Int>()
  for _ in 0..max_length {
    var merged = List<Int>(), is_count = List<Bool>(), single = 0, pair = 0
    while single < counts.size or pair + 1 < weights.size {
      takes_count = pair + 1 >= weights.size
        or (single < counts.size and counts[single] <= weights[pair] + weights[pair + 1])
      is_count.push(takes_count)
      merged.push(if takes_count { counts[single] } else { weights[pair] + weights[pair + 1] })
      if takes_count { single += 1 } else { pair += 2 }
    }

    levels.push(is_count)
    weights = merged
  }

  var lengths = List.filled(counts.size, u16(0)), used = 2 * counts.size - 2
  for is_count in reverse levels {
    singles = is_count[..used].count(each => each)
    for edit length in lengths[..singles] { length += 1 }
    used = 2 * (used - singles)
  }

  lengths
}

// Returns how many bits the symbol took.
pub inline fn Encoder.put(
  edit self,
  edit out: Writer,
  context: Context,
  symbol: Size,
) -> ignorable Int {
  if symbol < symbol_limit
      and @cells.get(context * row_cells + symbol) is some(cell)
      and cell != 0 {
    length = Int(cell) % (1 << length_bits)
    out.put_short(cell >> length_bits, length)
    return length
  }

  @put_escaped(edit out, context, symbol)
}

fn Encoder.put_escaped(edit self, edit out: Writer, context: Context, symbol: Size) -> Int {
  @context_count = max(@context_count, context + 1)
  cell = @cells.get(context * row_cells + escape) else 0
  width = Int(cell) % (1 << length_bits) + @symbol_width
  out.put((u64(cell >> length_bits) << @symbol_width) | u64(symbol), width)
  width
}

// Call this after the last `put`, which may have used a context that the sample didn't.
pub fn Encoder.write(self, edit out: List<u8>) {
  leb128.put(edit out, u64(@context_count))
  for slots in @slots + List.filled(@context_count - @slots.size, List<Slot>()) {
    leb128.put(edit out, u64(slots.size))
    out.put_le16s(slots, slot => slot.bits)
  }
}

// Codes as they were saved. A Decoder is several times larger, so it's only kept while it's used.
pub type Saved { contexts: List<[u8]> }

pub fn read(edit input: Cursor) -> Saved {
  count = input.varint_size()
  if count > max_contexts { fail Damaged {} }
  var contexts = List<[u8]>()
  for _ in 0..count { contexts.push(input.bytes(2 * input.varint_size())) }
  Saved { contexts }
}

pub type Decoder { slots: List<u16>, symbol_width: Width }

// Most codes fill at most this many slots, so that many are always written, with no loop to
// predict.
const usual_slots = 32

pub simd fn Saved.decoder(self, symbol_width: Width) -> Decoder {
  var slots = List.filled((@contexts.size << max_length) + usual_slots, u16(0))
  for context, saved in @contexts {
    edit row = slots[context << max_length..][..(1 << max_length) + usual_slots]
    var first = 0
    for at in 0..saved.size / 2 {
      slot = Slot { bits: saved.load_le16(2 * at) }
      count = (1 << max_length) >> slot.length()
      if not 1 <= slot.length() <= max_length or first + count > 1 << max_length { fail Damaged {} }
      edit usual = row[first..first + usual_slots]
      for k in 0..usual_slots { usual[k] = slot.bits }
      if count > usual_slots { row[first..first + count].fill(slot.bits) }
      first += count
    }

    row[first..first + usual_slots].fill(0)
  }

  slots.truncate(@contexts.size << max_length)
  Decoder { slots, symbol_width }
}

// Finds the code at the top of some bits.
pub inline fn Decoder.slot(self, context: Context, bits: u64) -> Slot {
  Slot {
    bits: @slots.get((context << max_length) + Int(bits >> (64 - max_length))) else fail Damaged {},
  }
}

pub inline fn Decoder.get(self, edit input: Reader, context: Context) -> Size {
  slot = @slot(context, input.peek())
  input.at += slot.length()
  if slot.symbol() == escape { input.get(@symbol_width) } else { slot.symbol() }
}
