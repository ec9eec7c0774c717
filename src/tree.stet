// A succinct tree of pronunciations, last sound first, that's read in place.
//
// It's one stream of nodes, each followed by the nodes beneath it. A node is one Huffman-coded
// symbol, of about six bits, that has its label and its flags. After that come:
//
//   if it has many entries   their count, less two
//   if its branch is large   which mask it has, and the bits and the entries beneath it
//
// So a large branch can be jumped over, and a small one is read through.
//
// The index's head has the count of nodes, the stream's size in bits, the count of distinct masks,
// four bytes for each of those, and the codes.
part tree_builder, proofs/tree_builder

import cursor { Cursor }
import ./branch { Branch }
import ./history { History }
import ./packed/codes { Context }
import ./packed/damage { Damaged }
import ./packed/source { Source }
import ./packed/stream { Reader, Width }
import ./rhythm { Mask }
import ./sound { Beat, Kind, Sound }

// A branch of this many nodes carries a mask. A smaller one is quick enough to walk.
pub const large_branch = 16

// A symbol is a label above these flags. Its lowest two bits count its entries, up to `many`.
const many = 2
const has_children = 4
const has_next_sibling = 8
const is_large = 16
const flag_bits = 5

fn symbol_width(label_count: Size) -> Width { label_count.bit_width() + flag_bits }

// The orders of the Exp-Golomb codes, which suit a branch that's only just large.
const mask_order = 3
const bits_order = 8
const entries_order = 4

// No node takes more than this, with the slack that a reader needs.
const max_node_bytes = 80

pub type Tree {
  pub readonly node_count: Size,
  start_bit: Size,  // In the file.
  end_bit: Size,
  masks: [u8],
  codes: codes.Saved,
}

// `at` is where the body starts in the file, and is moved past it.
pub fn read(edit head: Cursor, edit at: Size, file_size: Size) -> Tree {
  node_count = head.varint_size()
  bits = head.varint_size()
  end_bit = stream.pass(edit at, bits, file_size)
  masks = head.bytes(4 * head.varint_size())
  Tree { node_count, start_bit: end_bit - bits, end_bit, masks, codes: codes.read(edit head) }
}

// A node that's yet to be read. The walk stores two of these for each node, so for speed it's one
// number: its depth, above its history, above one bit for whether it's a later sibling.
data Due { bits: Size }

const depth_step = 2 * history.count

inline fn Due.depth(self) -> Size { @bits / depth_step }

inline fn Due.history(self) -> History { History { number: @bits % depth_step / 2 } }

inline fn Due.is_later(self) -> Bool { @bits & 1 == 1 }

inline fn Due.next_sibling(self) -> Due { Due { bits: @bits | 1 } }

inline fn Due.first_child(self, kind: Kind) -> Due {
  own = if @depth() > 0 { kind } else { Kind.consonant }  // The root's label means nothing.
  Due { bits: (@depth() + 1) * depth_step + 2 * @history().down(own).number }
}

// Calls `enter` with the root, and with the children of each node for which it returns true.
pub simd fn Tree.walk(
  self,
  edit file: Source,
  sounds: [Sound],
  total_entries: Size,
  enter: fn(Branch) -> Bool,
) {
  decoder = @codes.decoder(symbol_width(sounds.size))
  end = @end_bit / 8 + stream.slack
  var due = List.filled(32, Due { bits: 0 }), due_count = 1
  var bit = @start_bit, first_entry: Size = 0, deepest_wanted = 0
  while due_count > 0 {
    if bit > @end_bit { fail Damaged {} }
    start = bit / 8
    file.load(start, min(max_node_bytes, end - start))
    var input = Reader { bytes: file.loaded(start).first_items(end - start), at: bit % 8 }
    reload_at = 8 * max(input.bytes.size - max_node_bytes, 1)

    while (due_count > 0) & (input.at < reload_at) {
      node = due[due_count - 1]
      symbol = decoder.get(edit input, node.history().context(node.is_later()))
      label = symbol >> flag_bits
      heard = sounds.get(label) else fail Damaged {}
      var entry_count = symbol % 4, goes_down = symbol & has_children != 0
      if entry_count >= many { entry_count += input.get_number(0) }

      var rhythms = rhythm.all_rhythms, bits_below = 0, entries_end = total_entries
      if symbol & is_large != 0 {
        rhythms = Mask { bits: @masks.le32(4 * input.get_number(mask_order)) else fail Damaged {} }
        bits_below = input.get_number(bits_order)
        claimed_end = first_entry + entry_count + input.get_number(entries_order)
        if claimed_end > total_entries or bits_below > @end_bit { fail Damaged {} }
        entries_end = claimed_end
      }

      var next_entry = first_entry + entry_count
      if next_entry > total_entries { fail Damaged {} }
      depth = node.depth()
      if depth <= deepest_wanted {
        is_entered = enter(Branch { depth, label, first_entry, entry_count, entries_end, rhythms })
        deepest_wanted = depth + Int(is_entered)
        if not is_entered and symbol & is_large != 0 {
          input.at += bits_below
          (next_entry, goes_down) = (entries_end, false)
        }
      }

      // Both are stored, and only counted if they exist, since a branch would be mispredicted.
      first_entry = next_entry
      if due_count == due.size { due.grow_by(due_count, node) }
      due[due_count - 1] = node.next_sibling()
      due_count -= Int(symbol & has_next_sibling == 0)
      due[due_count] = node.first_child(heard.kind)
      due_count += Int(goes_down)
    }

    bit = 8 * start + input.at
  }
}
