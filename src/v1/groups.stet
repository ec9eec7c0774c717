// Splits a run of items into consecutive groups, such as each node's children or each word's
// letters. It takes one bit for each item and one for each group: a group is written as a one for
// each of its items, and then a zero.
import cursor { Cursor }
import ./bits { Bits }
import /src/packed/damage { Damaged }

pub type Groups { row: Bits }

pub fn read(edit input: Cursor) -> Groups {
  row = bits.read(edit input)
  if row.size > 0 and row.get(row.size - 1) { fail Damaged {} }  // Those items are in no group.
  Groups { row }
}

pub fn Groups.count(self) -> Size { @row.zeros() }

pub fn Groups.item_count(self) -> Size { @row.ones }

// Returns a group's first item, and the one after its last.
pub fn Groups.items(self, group: Size) -> (Size, Size) {
  start = if group == 0 { 0 } else { @row.select(false, group - 1) + 1 }
  (start - group, @row.next_zero(start) - group)
}

pub fn Groups.group_of(self, item: Size) -> Size { @row.select(true, item) - item }
