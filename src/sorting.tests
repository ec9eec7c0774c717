import random

fn check(strings: [List<u8>], spare_bytes: Size) {
  var pool = List.filled(spare_bytes, u8(1)), places = List<Size>()
  for string in strings {
    places.push(pool.size)
    pool.extend(string + [0])
  }

  pool.grow_by(block, 7)
  keys = layout(pool)
  var items = places.map(place => keys.item(pool, place))
  keys.sort(edit items, pool)
  expect items.map(item => keys.place(item)).sorted() == places

  sorted = strings.sorted()
  for at, item in items {
    before = max(at - 1, 0)
    expect pool[keys.place(item)..].cut(0).0 == sorted[at]
    expect is_repeat(item) == (at > 0 and sorted[before] == sorted[at])
    expect measure(pool, keys.place(item), keys.place(items[before]))
      == (sorted[at].size, sorted[at].common_prefix(sorted[before]).size)
  }
}

test "strings that begin alike are sorted as a plain sort has them" (seed: u64) {
  var rng = random.new(seed), strings: List<List<u8>> = [[]]
  for _ in 0..rng.below(300) {
    start = strings[rng.below(strings.size)].first_items(rng.below(60))
    more = List.filled_by(rng.below([3, 40][rng.below(2)]), _ => [u8(1), 128, 255][rng.below(3)])
    strings.push(concat([start, more]))
  }

  check(strings, [0, 70_000][rng.below(2)])
}

test "there may be no strings" { check([], 0) }
