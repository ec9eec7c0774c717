import ./packer

test "strings are read back, and found if they're there" (drawn: List<Text>, other: Text) {
  sorted = Set.of(drawn).keys().sorted()
  var bytes = List<u8>()
  packer.write_strings(edit bytes, sorted.map(text => text[..]))
  var input = cursor.new(bytes)
  strings = read(edit input)
  expect input.is_at_end() and strings.count() == sorted.size
  expect strings.find(other) == sorted.find(other)
  for at, text in sorted { expect strings.get(at) == text and strings.find(text) == at }
}
