// A list of strings that's read in place. It's written as the groups that divide their bytes, and
// then those bytes.
import cursor { Cursor }
import /src/packed/damage { Damaged }
import ./groups { Groups }

pub type Strings { bounds: Groups, bytes: [u8] }

pub fn read(edit input: Cursor) -> Strings {
  bounds = groups.read(edit input)
  Strings { bounds, bytes: input.bytes(bounds.item_count()) }
}

pub fn Strings.count(self) -> Size { @bounds.count() }

pub fn Strings.get(self, at: Size) -> Str {
  (start, end) = @bounds.items(at)
  @bytes[start..end].utf8() else fail Damaged {}
}

// Searches a list that was written in order.
pub fn Strings.find(self, wanted: Str) -> Size? {
  var low = 0, high = @count()
  while low < high {
    middle = (low + high) / 2
    found = @get(middle)
    if found == wanted { return middle }
    if found < wanted { low = middle + 1 } else { high = middle }
  }

  none
}
