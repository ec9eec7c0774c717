// Packs the tree straight from the sorted pronunciations, without ever holding its nodes. Going
// from the last to the first, each one writes the nodes that it doesn't share with the one before
// it.
part of tree

import leb128
import ./dictionary { Label }
import ./packed/stream { Writer }
import ./records
import ./sorting { Layout }

// The totals for some sibling branches, with the rhythms that come before their parent's ending.
data Totals { nodes: Int = 0, entries: Int = 0, bits: Int = 0, rhythms: Mask = rhythm.no_rhythms }

inline fn Totals.add(edit self, more: Totals) {
  @nodes += more.nodes
  @entries += more.entries
  @bits += more.bits
  @rhythms = @rhythms.union(more.rhythms)
}

data Draft {
  context: Context,
  symbol: Size,
  entry_count: Size,
  is_large: Bool = false,
  below: Totals = Totals {},
}

type Builder {
  kinds: List<Kind>,  // By label, with one more for the root.
  large: Size,
  labels: List<Label>,    // Those of the pronunciation in hand, after some of the root's.
  written: List<Totals>,  // By depth, the children so far of the nodes that it shares.
  last_shared: Size = 0,  // How many nodes the last one left unwritten.
  added: ProofOnly<List<Added>> = proof_only([]),
}

// A pronunciation that has been added. It hangs beneath the unwritten node at this depth, and so
// beneath all those above, and has these beats before that node's ending.
spec data Added { depth: Int, beats: List<Beat> }

// The same pronunciation, as a node that's higher up sees it.
spec fn Added.raised(self, depth: Int, labels: [Label], kinds: [Kind]) -> Added {
  decreases @depth - depth
  claim result.depth == min(@depth, depth)

  if depth >= @depth { return self }
  beats = @raised(depth + 1, labels, kinds).beats
  Added {
    depth,
    beats: if kind_at(depth, labels, kinds).beat is some(beat) { beats + [beat] } else { beats },
  }
}

// The mask has the rhythm of everything that's beneath the unwritten node at this depth.
spec fn Builder.is_covered(self, depth: Int, rhythms: Mask) -> Bool {
  every each in @added {
    if each.depth >= depth { rhythms.has(each.raised(depth, @labels, @kinds).beats) }
  }
}

const vector_labels = 32

// Enough that every node has a whole history, and so has its parent.
const root_labels = history.length + 1

fn Builder.new(sounds: [Sound], large: Size) -> Builder {
  Builder {
    kinds: sounds.map(each => each.kind) + [Kind.consonant],
    large,
    labels: List.filled(root_labels + vector_labels, Label(sounds.size)),
    written: List.filled(vector_labels, Totals {}),
  }
}

fn Builder.restart(edit self) {
  @written.fill(Totals {})
  (@last_shared, @added) = (0, proof_only([]))
}

// Sets `labels`. Returns their count, how many the string at `before` shares, and whether it goes
// on.
inline fn Builder.read(edit self, pool: [u8], place: Size, before: Size) -> (Size, Size, Bool) {
  claim @added == old @added
    and @last_shared == old @last_shared
    and (old @written).is_prefix_of(@written)

  (size, shared) = sorting.measure(pool, place, before)
  if size >= vector_labels or @kinds.size > records.short_labels {
    return @read_long(pool, place, before)
  }

  bytes = pool[place..place + vector_labels]
  edit labels = @labels[root_labels..root_labels + vector_labels]
  for k in 0..vector_labels { labels[k] = records.short_label(bytes[k]) }
  (size, shared, pool[before + shared] != 0)
}

fn Builder.read_long(edit self, pool: [u8], place: Size, before: Size) -> (Size, Size, Bool) {
  var ours = List<Label>(), others = List<Label>()
  records.read_labels(pool, place, edit ours)
  records.read_labels(pool, before, edit others)
  @labels.grow_to(root_labels + ours.size, 0)
  @labels[root_labels..root_labels + ours.size].copy_from(ours)
  @written.grow_to(ours.size + 1, Totals {})
  shared = ours.common_prefix(others).size
  (ours.size, shared, others.size > shared)
}

// Returns the label at an index, or the root's before the first.
inline fn Builder.label(self, at: Int) -> Label { @labels[root_labels + at] }

inline fn Builder.kind(self, at: Int) -> Kind { @kinds[@label(at)] }

// Takes the history of the node at an index, and returns its parent's.
inline fn Builder.parent_history(self, above: History, at: Size) -> History {
  above.up(@kind(at - 1 - history.length))
}

// Only a node that's drafted here has a mask.
inline fn Builder.draft(
  self,
  depth: ProofOnly<Int>,
  context: Context,
  unflagged: Size,
  entry_count: Size,
  below: Totals,
) -> Draft {
  // A branch's mask has the rhythm of every pronunciation in it.
  proved require @is_covered(depth, below.rhythms)

  claim result.below == below

  is_big = below.nodes >= @large - 1
  symbol = unflagged
    + min(entry_count, many)
    + has_children * Int(below.nodes > 0)
    + is_large * Int(is_big)
  Draft { context, symbol, entry_count, is_large: is_big, below }
}

fn Builder.draft_root(self) -> Draft {
  require @last_shared == 0
  proved require @has_every_rhythm()

  @draft(proof_only(0), history.above_root.context(false), 0, 0, @written[0])
}

// Writes the nodes that a pronunciation doesn't share with the one before it, deepest first. The
// node at index `at` has the pronunciation's label `at`, and its depth is one more. `put` writes a
// node, and returns how many bits that took.
//
// This and its two helpers are inline for speed, since calls here would slow `pack` by about 5%.
inline fn Builder.add(
  edit self,
  pool: [u8],
  place: Size,
  before: Size,
  entries: Size,
  put: fn(Draft) -> Int,
) {
  require entries > 0
  proved require @has_every_rhythm()

  claim @has_every_rhythm() and @added.size == old @added.size + 1

  (size, shared, follows_sibling) = @read(pool, place, before)
  if shared >= size or @last_shared > size { panic("the pronunciations are sorted and distinct") }
  spec own = Added { depth: size, beats: [] }
  @added = proof_only(@added + [own])

  // The chain is the nodes that lead to nothing else, and are too low to need a mask.
  chain_top = max(max(shared, @last_shared), size + 1 - max(@large, 1))
  @last_shared = shared
  var above = history.of(@kind(size - 2), @kind(size - 3), @kind(size - 4))
  var entry_count = entries  // Only the deepest node has any.

  if chain_top < size {
    @add_chain(chain_top, size, entries, chain_top == shared and follows_sibling, edit above, put)
    entry_count = 0
  }

  for at in reverse shared..chain_top {
    invariant every each in old @added { is_noted(each.raised(at, @labels, @kinds), @written) }
    invariant if at == size {
      entry_count > 0
    } else {
      is_noted(own.raised(at, @labels, @kinds), @written)
    }

    @add_fork(at, entry_count, above.context(at == shared and follows_sibling), put)
    entry_count = 0
    above = @parent_history(above, at)
  }

  @added = proof_only(@added.map(each => each.raised(shared, @labels, @kinds)))
}

// Writes the nodes from index `size - 1` up to `top`, which lead to just one pronunciation. `above`
// is the history of the node in hand, and ends as that of the top's parent.
//
// `add_fork` could write these too. But most nodes are in a chain, and this is quicker, since it
// has no totals to look up, and follows one rhythm by its position in place of a whole mask.
inline fn Builder.add_chain(
  edit self,
  top: Size,
  size: Size,
  entries: Size,
  is_later: Bool,
  edit above: History,
  put: fn(Draft) -> Int,
) {
  proved require top < size and above == history_above(size - 1, @labels, @kinds)

  spec own = Added { depth: size, beats: [] }
  claim identical(self, Builder { ..old self, written: @written })
  claim is_noted(own.raised(top, @labels, @kinds), @written)
  claim every each: Added {
    if is_noted(each, old @written) { is_noted(each, @written) }
  }

  var entry_count = entries, flags = min(entries, many), bits = 0
  var beats = rhythm.position_after(rhythm.empty, @kind(size - 1))
  proof position_rises(own, size - 1, rhythm.empty, @labels, @kinds)
  for at in reverse top + 1..size {
    invariant above == history_above(at - 1, @labels, @kinds)
    invariant rhythm.mask_at(beats).has(own.raised(at - 1, @labels, @kinds).beats)

    proof position_rises(own, at - 1, beats, @labels, @kinds)
    symbol = bare_symbol(@label(at), false) + flags
    bits += put(Draft { context: above.context(false), symbol, entry_count })
    (entry_count, flags) = (0, has_children)
    beats = rhythm.position_after(beats, above.parent())
    above = @parent_history(above, at)
  }

  // Only the top node can have siblings.
  symbol = bare_symbol(@label(top), @written[top].nodes > 0) + flags
  bits += put(Draft { context: above.context(is_later), symbol, entry_count })
  proof union_has_both(@written[top].rhythms, rhythm.mask_at(beats))
  @written[top].add(Totals { nodes: size - top, entries, bits, rhythms: rhythm.mask_at(beats) })
  above = @parent_history(above, top)
}

// Writes a node that may have several pronunciations beneath it, or may need a mask. It takes its
// children's totals, and adds its whole branch to those of its siblings.
inline fn Builder.add_fork(
  edit self,
  at: Size,
  entry_count: Size,
  context: Context,
  put: fn(Draft) -> Int,
) {
  // What's beneath the node is in its children's totals, or else ends at the node itself.
  proved require every each in @added {
    if each.depth > at {
      raised = each.raised(at + 1, @labels, @kinds)
      is_noted(raised, @written) or (entry_count > 0 and raised.beats.is_empty())
    }
  }

  var below = replace(edit @written[at + 1], Totals {})
  proof union_has_both(below.rhythms, rhythm.mask([]))
  if entry_count > 0 { below.rhythms = below.rhythms.union(rhythm.mask([])) }
  unflagged = bare_symbol(@label(at), @written[at].nodes > 0)
  bits = put(@draft(proof_only(at + 1), context, unflagged, entry_count, below))
  whole = Totals {
    nodes: below.nodes + 1,
    entries: below.entries + entry_count,
    bits: below.bits + bits,
    rhythms: below.rhythms.followed_by(@kind(at)),
  }

  proof mask_rises(@added, at, below.rhythms, @labels, @kinds)
  proof union_has_both(@written[at].rhythms, whole.rhythms)
  @written[at].add(whole)
}

// The part of a node's symbol that doesn't depend on its branch. Nodes are written backward, so its
// next sibling is one that's already written.
inline fn bare_symbol(label: Label, has_sibling: Bool) -> Size {
  (Int(label) << flag_bits) + has_next_sibling * Int(has_sibling)
}

// The first string comes after an empty one, which is in the pool's slack.
inline fn place_before(sorted: [u64], at: Size, pool: [u8], keys: Layout) -> Size {
  if at == 0 { pool.size - records.slack } else { keys.place(sorted[at - 1]) }
}

simd fn sample(
  sorted: [u64],
  pool: [u8],
  keys: Layout,
  sounds: [Sound],
  large: Size,
) -> codes.Counts {
  run = 128
  var counts = codes.Counts.new(), builder = Builder.new(sounds, large), start = 0
  while start < sorted.size {
    builder.restart()
    var entries = 0
    for item in sorted[start..].first_items(run) { sorting.fetch(pool, keys.place(item)) }
    for at in reverse start..min(start + run, sorted.size) {
      entries += 1
      if sorting.is_repeat(sorted[at]) { continue }
      builder.add(
        pool,
        keys.place(sorted[at]),
        place_before(sorted, at, pool, keys),
        entries,
        node => {
          counts.add(node.context, node.symbol)
          0
        },
      )

      entries = 0
    }

    start += run * (1 + sorted.size / codes.sample_size)
  }

  counts
}

pub data Packed { body: List<u8>, node_count: Size, entry_count: Size }

// Takes the records sorted by labels, with their words' numbers. It leaves each entry's number in
// the last `entry_count` items.
pub simd fn pack(
  edit items: [u64],
  pool: [u8],
  keys: Layout,
  sounds: [Sound],
  large: Size,
  edit head: List<u8>,
) -> Packed {
  var encoder = sample(items, pool, keys, sounds, large).into_encoder(symbol_width(sounds.size))
  var builder = Builder.new(sounds, large)
  var out = Writer.new(4 * items.size)
  var masks = Map<u32, Size>()
  var first_entry = items.size, entries = 0
  for at in reverse 0..items.size {
    sorting.fetch(pool, keys.place(items[max(at - sorting.lookahead, 0)]))
    item = items[at]
    entries += 1
    items[first_entry - entries] = pool.load_le64(keys.place(item) - records.number_size)
    if sorting.is_repeat(item) { continue }

    if entries > 1 {
      entries = keep_distinct_at_end(edit items[first_entry - entries..first_entry])
    }

    builder.add(pool, keys.place(item), place_before(items, at, pool, keys), entries, node => {
      put_node(edit out, edit encoder, edit masks, node)
    })

    out.flush()
    first_entry -= entries
    entries = 0
  }

  root = builder.draft_root()
  below = root.below
  _ = put_node(edit out, edit encoder, edit masks, root)

  for count in [below.nodes + 1, out.size(), masks.size] { leb128.put(edit head, u64(count)) }
  for mask, _ in masks { head.put_le32(mask) }
  encoder.write(edit head)
  Packed { body: out.finish(), node_count: below.nodes + 1, entry_count: items.size - first_entry }
}

// A word that's given twice with the same sounds is kept once. Returns how many are left.
fn keep_distinct_at_end(edit words: [u64]) -> Size {
  words.sort()
  var first = words.size - 1
  for at in reverse 0..words.size - 1 {
    if words[at] != words[first] {
      first -= 1
      words[first] = words[at]
    }
  }

  words.size - first
}

inline fn put_node(
  edit out: Writer,
  edit encoder: codes.Encoder,
  edit masks: Map<u32, Size>,
  node: Draft,
) -> Int {
  if not node.is_large and node.entry_count < many {
    return encoder.put(edit out, node.context, node.symbol)
  }

  put_long_node(edit out, edit encoder, edit masks, node)
}

fn put_long_node(
  edit out: Writer,
  edit encoder: codes.Encoder,
  edit masks: Map<u32, Size>,
  node: Draft,
) -> Int {
  start = out.size()
  if node.is_large {
    out.put_number(node.below.entries, entries_order)
    out.put_number(node.below.bits, bits_order)
    out.put_number(masks.get_or_insert(node.below.rhythms.bits, masks.size), mask_order)
  }

  if node.entry_count >= many { out.put_number(node.entry_count - many, 0) }
  encoder.put(edit out, node.context, node.symbol)
  out.size() - start
}
