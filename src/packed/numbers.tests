fn round_trip(values: [Size], limit: Size) -> List<Size> {
  var bytes = List<u8>()
  write(edit bytes, values, limit)
  var input = cursor.new(bytes)
  numbers = read(edit input, values.size, limit)
  expect input.is_at_end()
  List.filled_by(values.size, at => numbers.get(at))
}

test "the format, worked by hand" {
  var bytes: List<u8> = [99]
  write(edit bytes, [6, 1, 4], 7)
  expect bytes == [99, 0b00_001_110, 0b1, 0, 0, 0, 0, 0, 0, 0]
}

test "numbers of any width are read back" (seeds: List<u64>, width: Width) {
  values = seeds.map(seed => Size(seed % (u64(1) << width)))
  expect round_trip(values, 1 << width) == values
}

test "the largest number of each width is read back at each offset" {
  for width in 0..=56 {
    values = List.filled_by(24, at => Size(if at % 3 == 1 { 0 } else { (1 << width) - 1 }))
    expect round_trip(values, 1 << width) == values
  }
}

test "a number that isn't below the limit is refused" {
  bytes: List<u8> = [0b11_10, 0, 0, 0, 0, 0, 0, 0]
  var input = cursor.new(bytes)
  numbers = read(edit input, 2, 3)
  expect numbers.get(0) == 2
  expect numbers.get(1) fails Damaged {}
}
