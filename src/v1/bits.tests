import ./packer

fn written(values: [Bool]) -> List<u8> {
  var builder = packer.BitRow.new(), out = List<u8>()
  for value in values { builder.push(value) }
  builder.write(edit out)
  out
}

fn read_all(bytes: [u8]) -> Bits {
  var input = cursor.new(bytes)
  row = read(edit input)
  expect input.is_at_end()
  row
}

// Compares every answer with what a walk along the plain list finds.
fn check(values: [Bool]) {
  bytes = written(values)
  row = read_all(bytes)
  var ones = 0, run_start = 0
  for at, value in values {
    expect row.get(at) == value and row.rank(at) == ones
    expect row.select(value, if value { ones } else { at - ones }) == at
    if value {
      ones += 1
    } else {
      for from in run_start..=at { expect row.next_zero(from) == at }
      run_start = at + 1
    }
  }

  expect row.size == values.size and row.ones == ones
}

test "the format, worked by hand" {
  expect written([]) == [0]
  expect written([true, false, true, true]) == [4, 0b1101, 0, 0, 0, 0, 0, 0, 0]
}

test "any words agree with a plain list" (words: List<u64>) {
  check(words.flat_map(word => List.filled_by(64, at => (word >> at) & 1 == 1)))
}

test "long runs, at the edges of words and blocks, agree with a plain list" {
  size = each(0, 1, 63, 64, 65, 511, 512, 513, 2600)
  period = each(1, 3, 700)
  rare = each(true, false)
  check(List.filled_by(size, at => (at % period == period - 1) == rare))
}

test "a row that's cut short, or has ones in its padding, is refused" {
  expect read_all([65, 0, 0, 0, 0, 0, 0, 0, 0]) fails cursor.Error { .. }
  expect read_all([3, 0b1000, 0, 0, 0, 0, 0, 0, 0]) fails Damaged {}
}
