// The index's words, numbered in the order of their spelling.
//
// They're one stream of symbols. A word is the letters that it doesn't share with the one before,
// and then an ending, which says how many the next word shares. Each symbol's code is chosen by the
// symbol before it. The first word of a block shares nothing, so reading can start there. A page of
// blocks begins with a Guide to them.
//
// The index's head has the stream's size in bits, how far each page starts from
// the stream's end, and the codes.
import cursor { Cursor }
import leb128
import ./packed/codes { Context, Decoder }
import ./packed/damage { Damaged }
import ./packed/numbers { Numbers }
import ./packed/source { Source }
import ./packed/stream { Reader, Width, Writer }
import ./records
import ./sorting { Layout }

const block_words = 8
const page_blocks = 128
const page_words = block_words * page_blocks

// A symbol's low bits are the context that follows it. The usual letters get the lowest symbols, so
// that they don't share a context, and the decoder stays small. No word has a zero.
const usual_letters = "\u{0}abcdefghijklmnopqrstuvwxyz'-.0123456789"

const letter_of =
  concat([usual_letters, all_bytes().filter(byte => not usual_letters.bytes.has(byte))])

const symbol_of = all_bytes().map(byte => u8(letter_of.find_or_end(byte)))

fn all_bytes() -> List<u8> { List.filled_by(256, byte => u8(byte)) }

const first_ending = 256
const symbol_width = 12
const max_shared = (codes.symbol_limit - first_ending) / codes.max_contexts - 1

inline fn context_after(symbol: Size) -> Context { symbol % codes.max_contexts }

// Gives a word's symbols, last first.
inline fn each_symbol(unshared: [u8], next_shares: Size, put: fn(Context, Size)) {
  require next_shares <= max_shared

  var symbol: Size = first_ending + next_shares * codes.max_contexts
  for letter in reverse unshared {
    before = symbol_of[letter]
    put(context_after(before), symbol)
    symbol = before
  }

  put(context_after(first_ending), symbol)
}

fn sample(sorted: [u64], pool: [u8], keys: Layout) -> codes.Counts {
  var counts = codes.Counts.new(), start = 0
  while start < sorted.size {
    var next_shares = 0
    for at in reverse start..min(start + block_words, sorted.size) {
      place = keys.place(sorted[at])
      (size, same) = sorting.measure(pool, place, keys.place(sorted[max(at - 1, start)]))
      shared = if at == start { 0 } else { min(same, max_shared) }
      if shared == size { continue }
      each_symbol(
        pool[place + shared..place + size],
        next_shares,
        (context, symbol) => counts.add(context, symbol),
      )
      next_shares = shared
    }

    start += block_words * (1 + sorted.size / codes.sample_size)
  }

  counts
}

pub data Packed { body: List<u8>, count: Size }

// Takes the records sorted by word. While each is at hand, it's given its word's number, and its
// item is made ready for sorting by labels.
pub simd fn pack(edit items: [u64], edit pool: [u8], keys: Layout, edit head: List<u8>) -> Packed {
  count = items.count(item => not sorting.is_repeat(item))
  var encoder = sample(items, pool, keys).into_encoder(symbol_width), out = Writer.new(4 * count)
  var pages: List<Size> = [0], blocks = List<Size>(), left = count, next_shares = 0
  for at in reverse 0..items.size {
    sorting.fetch(pool, keys.place(items[max(at - sorting.lookahead, 0)]))
    place = keys.place(items[at])
    (size, same) = sorting.measure(pool, place, keys.place(items[max(at - 1, 0)]))
    number = Size(left - 1)
    if not sorting.is_repeat(items[at]) {
      shared = if number % block_words == 0 { 0 } else { min(same, max_shared) }
      each_symbol(pool[place + shared..place + size], next_shares, (context, symbol) => {
        encoder.put(edit out, context, symbol)
      })

      out.flush()
      next_shares = shared
      left -= 1

      if number % block_words == 0 { blocks.push(out.size() - pages[pages.size - 1]) }
      if number % page_words == 0 {
        put_guide(edit out, blocks)
        blocks.clear()
        pages.push(out.size())
      }
    }

    labels = place + size + 1
    items[at] = keys.item(pool, labels)
    pool.store_le64(labels - records.number_size, u64(number))
  }

  leb128.put(edit head, u64(out.size()))
  numbers.write(edit head, pages.reversed(), out.size() + 1)
  encoder.write(edit head)
  Packed { body: out.finish(), count }
}

// The nth block from a page's end starts n * stride - bias bits before that end, plus an error. The
// three fields are written first, and then each block's error, from the last block to the first.
data Guide { stride: Size, bias: Size, error_width: Width }

const guide_order = 7

fn put_guide(edit out: Writer, distances: [Size]) {
  stride = distances[distances.size - 1] / distances.size
  var low = 0, high = 0
  for at, distance in distances {
    low = min(low, distance - (at + 1) * stride)
    high = max(high, distance - (at + 1) * stride)
  }

  width = (high - low).bit_width()
  for at, distance in reverse distances { out.put(u64(distance - (at + 1) * stride - low), width) }
  for field in reverse [stride, -low, width] { out.put_number(field, guide_order) }
}

inline fn get_guide(edit input: Reader) -> Guide {
  stride = input.get_number(guide_order)
  bias = input.get_number(guide_order)
  error_width = Width.of(input.get_number(guide_order)) else fail Damaged {}
  if stride > 8 * input.bytes.size { fail Damaged {} }
  Guide { stride, bias, error_width }
}

pub type Words {
  pub readonly count: Size,
  end_bit: Size,  // In the file.
  pages: Numbers,
  codes: codes.Saved,
}

// `at` is where the body starts in the file, and is moved past it.
pub fn read(edit head: Cursor, count: Size, edit at: Size, file_size: Size) -> Words {
  bits = head.varint_size()
  if count > bits { fail Damaged {} }
  end_bit = stream.pass(edit at, bits, file_size)
  pages = numbers.read(edit head, count.ceil_div(page_words) + 1, bits + 1)
  Words { count, end_bit, pages, codes: codes.read(edit head) }
}

pub fn Words.find(self, edit file: Source, wanted: [u8]) -> Size? {
  // Find the last block that doesn't start after the word.
  var speller = @speller(), low = 0, high = @count.ceil_div(block_words)
  while high - low > 1 {
    middle = (low + high) / 2
    speller.go_to(edit file, middle * block_words, false)
    if wanted < speller.word() { high = middle } else { low = middle }
  }

  for number in low * block_words..min(high * block_words, @count) {
    speller.go_to(edit file, number, false)
    if speller.word() == wanted { return number }
  }

  none
}

// Reads words one at a time, and carries on from the last if the next is later in the same block.
pub type Speller {
  words: read Words,
  decoder: Decoder,
  symbols: List<u8>,
  size: Size = 0,
  // The next word's number, its first bit in the file, and how many letters it shares.
  next: Size = 0,
  next_bit: Size = 0,
  next_shares: Size = 0,
}

pub fn Words.speller(self) -> Speller {
  Speller {
    words: self,
    decoder: @codes.decoder(symbol_width),
    symbols: List.filled(2 * max_shared, 0),
  }
}

pub fn Speller.write(self, edit out: List<u8>) {
  for symbol in @symbols[..@size] { out.push(letter_of[symbol]) }
}

fn Speller.word(self) -> List<u8> { @symbols[..@size].map(symbol => letter_of[symbol]) }

// If the caller's numbers only rise, the file can be checked on the way.
pub simd fn Speller.go_to(edit self, edit file: Source, number: Size, is_rising: Bool) {
  require number < @words.count

  page = number / page_words
  start_bit = @words.end_bit - @words.pages.get(page)
  end_bit = @words.end_bit - @words.pages.get(page + 1)
  if end_bit < start_bit { fail Damaged {} }
  (first, count) = (start_bit / 8, end_bit / 8 + stream.slack - start_bit / 8)
  if is_rising { file.sweep(first, count) } else { file.load(first, count) }

  var input = Reader { bytes: file.loaded(first)[..count], at: start_bit % 8 }
  block_start = number - number % block_words
  if block_start < @next <= number {
    input.at = @next_bit - 8 * first
  } else {
    guide = get_guide(edit input)
    from_end = (min((page + 1) * page_words, @words.count) - block_start).ceil_div(block_words)
    input.at += (from_end - 1) * guide.error_width
    distance = from_end * guide.stride - guide.bias + input.get(guide.error_width)
    input.at = Size.of(end_bit - 8 * first - distance) else fail Damaged {}
    (@next, @next_shares) = (block_start, 0)
  }

  (size, next_shares) =
    read_words(@decoder, edit input, number + 1 - @next, @next_shares, edit @symbols)
  (@size, @next, @next_bit, @next_shares) = (size, number + 1, 8 * first + input.at, next_shares)
}

const codes_per_peek = stream.max_width / codes.max_length

// Reads words over the top of `symbols`. Returns the last one's size, and what the next one shares.
inline fn read_words(
  decoder: Decoder,
  edit input: Reader,
  count: Size,
  shared: Size,
  edit symbols: List<u8>,
) -> (Int, Int) {
  var left: Int = count, size: Int = shared, context: Context = 0
  loop {
    if max(size, max_shared) + codes_per_peek > symbols.size { symbols.grow_by(symbols.size, 0) }
    edit out = symbols[..]
    var bits = input.peek(), used = 0
    for _ in 0..codes_per_peek {
      slot = decoder.slot(context, bits)
      bits = bits <<% slot.length()
      used += slot.length()
      var symbol = slot.symbol()
      if symbol == codes.escape {
        input.at += used
        symbol = input.get(symbol_width)
        (bits, used) = (input.peek(), 0)
      }

      // This has no branch on whether a symbol is a letter, since that can't be predicted.
      out[size] = u8.wrap(symbol)
      next_shares = symbol / codes.max_contexts - first_ending / codes.max_contexts
      if_letter = next_shares >> 63
      left += ~if_letter
      if left == 0 {
        input.at += used
        return (size, next_shares)
      }

      size = ((size + 1) & if_letter) | (next_shares & ~if_letter)
      context = context_after(symbol)
    }

    input.at += used
  }
}
