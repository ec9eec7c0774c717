import random
import ./parser

// Packs the words, and expects each to be numbered, found and spelled as a sorted list has it.
fn check(words: [Text], absent: [Text]) {
  parsed = parser.parse(words.map(word => "{word} A1\n").join(""))
  var pool = copy parsed.pool, head = List<u8>(), at: Size = 0
  keys = sorting.layout(pool)
  var items = parsed.words.map(place => keys.item(pool, Size(place)))
  keys.sort(edit items, pool)
  packed = pack(edit items, edit pool, keys, edit head)
  var file = source.of(packed.body + [0, 0, 0, 0])
  var input = cursor.new(head)
  sorted = Set.of(words).keys().sorted()
  list = read(edit input, packed.count, edit at, file.size)
  expect input.is_at_end() and at == file.size - 4 and list.count == sorted.size
  var speller = list.speller()
  for line, word in words {
    number = Size(pool.load_le64(Size(parsed.words[line]) + word.size + 1 - records.number_size))
    speller.go_to(edit file, number, false)
    expect sorted[number] == word and speller.word() == word.bytes
  }

  for number, word in sorted {
    speller.go_to(edit file, number, true)
    expect speller.word() == word.bytes
  }

  for word in sorted + absent { expect list.find(edit file, word) == sorted.find(word) }
}

fn random_words(seed: u64, count: Size) -> List<Text> {
  var rng = random.new(seed), words: List<Text> = ["b"]
  for _ in 0..count {
    start = words[rng.below(words.size)].first_bytes(rng.below(200))
    more = List.filled_by(
      1 + rng.below([3, 90][rng.below(2)]),
      _ => ["b", "z", "7", "~", "é", "語"][rng.below(6)],
    )
    words.push(start + more.join(""))
  }

  words
}

test "any words are read back, however long and alike" (seed: u64, count: u8) {
  check(random_words(seed, count % 50), random_words(~seed, 5) + ["", "!", "\u{10ffff}"])
}

test "words are read back at the edges of blocks and pages" {
  count = each(1, block_words, block_words + 1, page_words, page_words + 1, 2 * page_words + 9)
  check(List.filled_by(count, at => "w{at * at}"), ["w", "w2", "x"])
}
