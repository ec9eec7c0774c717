import ./alphabet
import ./parser

// With so few sounds, endings are often shared.
type Spoken = t | a0 | a1 | a2

// A node's ending, its entries' words, and its mask.
type Seen = (List<Spoken>, List<u64>, Mask)

// Packs the pronunciations, each with its position for its word, and walks all but some branches.
fn walked(spoken: [List<Spoken>], large: Size, shunned: Spoken?) -> List<Seen> {
  parsed =
    parser.parse(spoken.map(sounds => "w {sounds.map(each => each.name).join(" ")}\n").join(""))
  sounds = copy alphabet.of(parsed.alphabet.map(each => each[..])).sounds
  var pool = copy parsed.pool, items = List<u64>(), head = List<u8>(), at: Size = 0
  keys = sorting.layout(pool)
  for word, start in parsed.words {
    pool.store_le64(Size(start) + 2 - records.number_size, u64(word))
    items.push(keys.item(pool, Size(start) + 2))
  }

  keys.sort(edit items, pool)
  packed = pack(edit items, pool, keys, sounds, large, edit head)
  var file = source.of(packed.body)
  var input = cursor.new(head)
  var seen = List<Seen>()
  var path = List<Spoken>()
  read(edit input, edit at, file.size).walk(edit file, sounds, packed.entry_count, node => {
    path.truncate(max(node.depth - 1, 0))
    if node.depth > 0 {
      path.push(Spoken.from_name(parsed.alphabet[node.label]) else panic("it was one"))
    }

    seen.push((path.reversed(), copy items[node.first_entry..][..node.entry_count], node.rhythms))
    node.depth == 0 or path.last() != shunned
  })

  expect input.is_at_end() and at == file.size
  if shunned is none { expect seen.size == packed.node_count }
  seen
}

fn plain(spoken: [List<Spoken>], large: Size, shunned: Spoken?) -> List<Seen> {
  endings = Set.of(
    spoken.flat_map(sounds => List.filled_by(sounds.size + 1, at => copy sounds[at..]))
  ).keys()
  reached =
    endings.filter(ending => ending.is_empty() or not ending[1..].any(each => each == shunned))
  reached.map(ending => {
    var words = List<u64>(), rhythms = rhythm.no_rhythms
    for word, sounds in spoken {
      before = sounds.strip_suffix(ending) else continue
      if before.is_empty() { words.push(u64(word)) }
      rhythms =
        rhythms.union(rhythm.mask(before.filter_map(each => sound.parse(each.name)?.kind.beat)))
    }

    is_small = endings.count(other => other.ends_with(ending)) < large
    (copy ending, words, if is_small { rhythm.all_rhythms } else { rhythms })
  })
}

fn check(spoken: [List<Spoken>], large: Size, shunned: Spoken?) {
  expected = plain(spoken, large, shunned)
  seen = walked(spoken, large, shunned)
  expect seen.size == expected.size and expected.all(node => seen.has(node))
}

test "each node agrees with a plain list of pronunciations" (
  drawn: List<List<Spoken>>,
  large: u8,
  shunned: Spoken?,
) {
  spoken = drawn.filter(sounds => not sounds.is_empty()).map(sounds => copy sounds.first_items(6))
  check(spoken + [[:a1]], large % 8, shunned)
}

test "a tree may be deep, and fork at every depth" {
  check(List.filled_by(40, size => [Spoken.a1] + List.filled(size, Spoken.t)), large_branch, none)
}
