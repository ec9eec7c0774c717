// Packs the tree straight from the sorted pronunciations, without ever holding its nodes. Going
// from the last to the first, each one writes the nodes that it doesn't share with the one before
// it.
part of tree

import hint
import leb128
import ./dictionary { Label }
import ./packed/stream { Writer }
import ./records
import ./sorting { Layout }

// The totals for some sibling branches, with the rhythms that come before their parent's ending.
data Totals {
  nodes: Size = 0,
  entries: Size = 0,
  bits: Size = 0,
  rhythms: Mask = rhythm.no_rhythms,
}

data Draft { context: Context, symbol: Size, entry_count: Size, below: Totals }

type Builder {
  sounds: [Sound],
  large: Size,
  labels: List<Label>,    // Those of the pronunciation in hand.
  written: List<Totals>,  // By depth, the children so far of the nodes that it shares.
}

const vector_labels = 32

fn Builder.new(sounds: [Sound], large: Size) -> Builder {
  Builder {
    sounds,
    large,
    labels: List.filled(vector_labels, 0),
    written: List.filled(vector_labels, Totals {}),
  }
}

// Sets `labels`. Returns their count, how many the string at `before` shares, and whether it goes
// on.
inline fn Builder.read(edit self, pool: [u8], place: Size, before: Size) -> (Size, Size, Bool) {
  (size, shared) = sorting.measure(pool, place, before)
  if size >= vector_labels or @sounds.size > records.short_labels {
    return @read_long(pool, place, before)
  }

  bytes = pool[place..place + vector_labels]
  edit labels = @labels[..vector_labels]
  for k in 0..vector_labels { labels[k] = records.short_label(bytes[k]) }
  (size, shared, pool[before + shared] != 0)
}

fn Builder.read_long(edit self, pool: [u8], place: Size, before: Size) -> (Size, Size, Bool) {
  hint.no_inline()
  var others = List<Label>()
  records.read_labels(pool, before, edit others)
  records.read_labels(pool, place, edit @labels)
  (size, shared) = (@labels.size, @labels.common_prefix(others).size)
  @labels.grow_to(vector_labels, 0)
  @written.grow_to(size + 1, Totals {})
  (size, shared, others.size > shared)
}

inline fn Builder.kind_at(self, depth: Int) -> Int {
  Int(@sounds[@labels[max(depth - 1, 0)]].kind) * Int(depth > 0)
}

inline fn Builder.flags(self, below: Totals) -> Size {
  has_children * Int(below.nodes > 0) + is_large * Int(below.nodes + 1 >= @large)
}

// `put` writes a node, and returns how many bits that took.
inline fn Builder.add(
  edit self,
  pool: [u8],
  place: Size,
  before: Size,
  entries: Size,
  put: fn(Draft) -> Size,
) {
  (size, shared, follows_sibling) = @read(pool, place, before)
  var history = @kind_at(size - 1) + 4 * @kind_at(size - 2) + 16 * @kind_at(size - 3)
  var below = @written[size], entry_count = entries
  below.rhythms = below.rhythms.union(rhythm.mask([]))
  for above in reverse shared..size {
    label = @labels[above]
    siblings = @written[above]
    @written[above + 1] = Totals {}
    bits = put(Draft {
      context: context_of(history, (above == shared) & follows_sibling),
      symbol: (Int(label) << flag_bits)
        + min(entry_count, many)
        + @flags(below)
        + has_next_sibling * Int(siblings.nodes > 0),
      entry_count,
      below,
    })

    below = Totals {
      nodes: siblings.nodes + below.nodes + 1,
      entries: siblings.entries + below.entries + entry_count,
      bits: siblings.bits + below.bits + bits,
      rhythms: siblings.rhythms.union(below.rhythms.followed_by(@sounds[label].kind)),
    }

    entry_count = 0
    history = (history >> 2) + 16 * @kind_at(above - 3)
  }

  @written[shared] = below
}

// The first string comes after an empty one, which is in the pool's slack.
inline fn place_before(sorted: [u64], at: Size, pool: [u8], keys: Layout) -> Size {
  if at == 0 { pool.size - records.slack } else { keys.place(sorted[at - 1]) }
}

simd fn sample(
  sorted: [u64],
  pool: [u8],
  keys: Layout,
  sounds: [Sound],
  large: Size,
) -> codes.Counts {
  run = 128
  var counts = codes.Counts.new(), start = 0
  while start < sorted.size {
    var builder = Builder.new(sounds, large), entries = 0
    for item in sorted[start..].first_items(run) { sorting.fetch(pool, keys.place(item)) }
    for at in reverse start..min(start + run, sorted.size) {
      entries += 1
      if sorting.is_repeat(sorted[at]) { continue }
      builder.add(
        pool,
        keys.place(sorted[at]),
        place_before(sorted, at, pool, keys),
        entries,
        node => {
          counts.add(node.context, node.symbol)
          0
        },
      )

      entries = 0
    }

    start += run * (1 + sorted.size / codes.sample_size)
  }

  counts
}

pub data Packed { body: List<u8>, node_count: Size, entry_count: Size }

// Takes the records sorted by labels, with their words' numbers. It leaves each entry's number in
// the last `entry_count` items.
pub simd fn pack(
  edit items: [u64],
  pool: [u8],
  keys: Layout,
  sounds: [Sound],
  large: Size,
  edit head: List<u8>,
) -> Packed {
  var encoder = sample(items, pool, keys, sounds, large).into_encoder(symbol_width(sounds.size))
  var builder = Builder.new(sounds, large)
  var out = Writer.new(4 * items.size)
  var masks = Map<u32, Size>()
  var first_entry = items.size, entries = 0
  for at in reverse 0..items.size {
    sorting.fetch(pool, keys.place(items[max(at - sorting.lookahead, 0)]))
    item = items[at]
    entries += 1
    items[first_entry - entries] = pool.load_le64(keys.place(item) - records.number_size)
    if sorting.is_repeat(item) { continue }

    if entries > 1 {
      entries = keep_distinct_at_end(edit items[first_entry - entries..first_entry])
    }

    builder.add(pool, keys.place(item), place_before(items, at, pool, keys), entries, node => {
      put_node(edit out, edit encoder, edit masks, node)
    })

    first_entry -= entries
    entries = 0
  }

  below = builder.written[0]
  root = Draft {
    context: context_of(0, false),
    symbol: builder.flags(below),
    entry_count: 0,
    below,
  }

  _ = put_node(edit out, edit encoder, edit masks, root)

  for count in [below.nodes + 1, out.size, masks.size] { leb128.put(edit head, u64(count)) }
  for mask, _ in masks { head.put_le32(mask) }
  encoder.write(edit head)
  Packed { body: out.finish(), node_count: below.nodes + 1, entry_count: items.size - first_entry }
}

// A word that's given twice with the same sounds is kept once. Returns how many are left.
fn keep_distinct_at_end(edit words: [u64]) -> Size {
  words.sort()
  var first = words.size - 1
  for at in reverse 0..words.size - 1 {
    if words[at] != words[first] {
      first -= 1
      words[first] = words[at]
    }
  }

  words.size - first
}

inline fn put_node(
  edit out: Writer,
  edit encoder: codes.Encoder,
  edit masks: Map<u32, Size>,
  node: Draft,
) -> Size {
  start = out.size
  if node.symbol & is_large != 0 {
    out.put_number(node.below.entries, entries_order)
    out.put_number(node.below.bits, bits_order)
    out.put_number(masks.get_or_insert(node.below.rhythms.bits, masks.size), mask_order)
  }

  if node.entry_count >= many { out.put_number(node.entry_count - many, 0) }
  encoder.put(edit out, node.context, node.symbol)
  out.size - start
}
