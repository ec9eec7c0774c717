// Expects the symbols to be read back, and returns how many bits they took.
fn round_trip(symbols: [(Context, Size)], sample_size: Size) -> Size {
  var counts = Counts.new(), writer = Writer.new(), saved = List<u8>()
  for (context, symbol) in symbols.first_items(sample_size) { counts.add(context, symbol) }
  var encoder = counts.into_encoder(20)
  for (context, symbol) in reverse symbols { encoder.put(edit writer, context, symbol) }
  encoder.write(edit saved)

  size = writer.size()
  bytes = writer.finish()
  var input = cursor.new(saved), reader = Reader { bytes, at: (-size) & 7 }
  decoder = read(edit input).decoder(20)
  expect input.is_at_end()
  for (context, symbol) in symbols { expect decoder.get(edit reader, context) == symbol }
  size
}

test "symbols are read back, even if the sample missed them" (
  drawn: List<(Context, u16, u8)>,
  sample_size: u8,
) {
  symbols = drawn.flat_map(
    ((context, symbol, times)) => List.filled(times % 20, (context, Size(Int(symbol) + 1)))
  )
  _ = round_trip(symbols, sample_size)
}

test "counts may be flat or steep" {
  (kinds, steepness) = each((255, 0), (256, 0), (380, 0), (600, 0), (12, 1))
  symbols = List
    .filled_by(kinds, at => List.filled(2 << (at * steepness), (Context(3), Size(at + 1))))
    .flatten()
  _ = round_trip(symbols, symbols.size)
}

test "common symbols get short codes, and none is too long" {
  expect code_lengths([1, 1, 2, 4]) == [3, 3, 2, 1]
  expect code_lengths([0, 1, 2, 4, 8, 16, 32, 64, 128, 256]) == [8, 8, 8, 8, 6, 5, 4, 3, 2, 1]
  expect round_trip(List.filled(100, (Context(0), Size(7))), 100) == 100
}

fn decoder_of(saved: [u8]) -> Decoder {
  var input = cursor.new(saved)
  read(edit input).decoder(12)
}

test "codes that are empty, too long or too many are refused" {
  saved: List<u8> = each([1, 1, 0x10, 0], [1, 1, 0x19, 0], [1, 3, 0x11, 0, 0x21, 0, 0x31, 0], [65])
  expect decoder_of(saved) fails Damaged {}
}
