import ./packer

fn check(sizes: [Size]) {
  var bytes = List<u8>()
  packer.write_groups(edit bytes, sizes)
  var input = cursor.new(bytes), first = 0
  groups = read(edit input)
  for group, size in sizes {
    expect groups.items(group) == (first, first + size)
    for item in first..first + size { expect groups.group_of(item) == group }
    first += size
  }

  expect groups.count() == sizes.size and groups.item_count() == first
}

test "each group has its own items, and each item knows its group" (sizes: List<u8>) {
  check(sizes.map(size => Size(size)))
}

test "groups may be empty, or span many blocks" {
  check([0, 0, 1500, 0, 1] + List.filled(1200, Size(0)) + [2])
}

test "items after the last group are refused" {
  bytes: List<u8> = [3, 0b101, 0, 0, 0, 0, 0, 0, 0]
  var input = cursor.new(bytes)
  expect read(edit input) fails Damaged {}
}
