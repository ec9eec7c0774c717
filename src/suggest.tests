import crc
import random
import ./dictionary
import ./packed/damage { Damaged }

// The plain model. It reads every line of a dictionary as text, and calls nothing of the program's.

data Line { word: Text, sounds: List<Text> }

fn name_of(written: Str) -> Text { written.replace("0", "").replace("1", "").replace("2", "") }

fn mark_of(written: Str) -> Text {
  if written.ends_with("0") { "x" } else if name_of(written) != written { "/" } else { "" }
}

fn plain_swaps(a: [Text], b: [Text], kin: [List<Text>]) -> Int? {
  i = try a.find_last_where(written => mark_of(written) == "/")
  j = try b.find_last_where(written => mark_of(written) == "/")
  if a[i..].map(mark_of) != b[j..].map(mark_of) { return none }
  pairs = List
    .filled_by(a.size - i, k => (name_of(a[i + k]), name_of(b[j + k])))
    .filter(((x, y)) => x != y)
  if pairs.is_empty() and a.get(i - 1).map(name_of) == b.get(j - 1).map(name_of) { return none }
  if pairs.all(((x, y)) => kin.any(family => family.has(x) and family.has(y))) {
    pairs.size
  } else {
    none
  }
}

fn pattern_of(line: Line) -> Text { line.sounds.map(mark_of).join("") }

// Returns every pronunciation that rhymes and fits, with the closest first.
fn plain_hits(
  lines: [Line],
  word: Str,
  pattern: Str,
  kin: [List<Text>],
) -> List<(Int, Text, Text)> {
  var hits = List<(Int, Text, Text)>()
  for given in lines.filter(line => line.word == word) {
    for line in lines {
      if line.word == word or pattern_of(line) != pattern { continue }
      swaps = plain_swaps(given.sounds, line.sounds, kin) else continue
      hits.push((swaps, line.word, line.sounds.join(" ")))
    }
  }

  hits.sorted()
}

fn Suggestions.part(self, span: Span) -> Text { @text[span.start..span.end].utf8_lossy() }

// Expects the program's list to be the model's, and returns its size.
fn compare(packed: Index, lines: [Line], word: Str, pattern: Str, kin: [List<Text>]) -> Int {
  beats = rhythm.parse(pattern) else panic("a test's pattern is valid")
  request = Request {
    spelling: word,
    word: packed.words.find(word),
    pronunciations: packed.pronunciations(word),
    beats,
    families: families.parse(kin.map(family => family.join(" ")).join("\n"), packed.alphabet),
  }

  var effort = Effort {}
  suggestions = list(packed, request, edit effort)
  listed = suggestions.ranked.map(
    each => (Int(each.swaps), suggestions.part(each.spelled), suggestions.part(each.said))
  )

  hits = plain_hits(lines, word, pattern, kin)
  var best = List<(Int, Text)>()
  for (swaps, other, _) in hits {
    if not best.any(each => each.1 == other) { best.push((swaps, other)) }
  }

  expect listed.map(each => (each.0, each.1)) == best
  for each in listed { expect hits.has(each) }

  listed.size
}

fn pack_lines(lines: [Line], large_branch: Size) -> List<u8> {
  text = lines.map(line => "{line.word} {line.sounds.join(" ")}\n").join("")
  index.pack(dictionary.parse(text), large_branch)
}

const spoken: List<Text> = ["T", "D", "N", "A0", "A1", "A2", "E0", "E1", "N0"]
const all_families: List<List<Text>> = [["T", "D"], ["D", "N"], ["A", "E"], ["A", "N", "T"]]

// A few sounds and spellings, so that words often rhyme, and often have several pronunciations.
fn random_lines(edit rng: random.Rng, count: Int, max_sounds: Int) -> List<Line> {
  [Line { word: "w0", sounds: ["A1"] }] + List.filled_by(count, _ => Line {
    word: "w{rng.below(count)}",
    sounds: List.filled_by(1 + rng.below(max_sounds), _ => spoken[rng.below(spoken.size)]),
  })
}

test "suggestions agree with the plain model" (seed: u64) {
  var rng = random.new(seed)
  lines = random_lines(edit rng, 1 + rng.below(80), 2 + rng.below(5))
  kin = all_families.filter(_ => rng.below(2) == 0)
  file = pack_lines(lines, 1 + rng.below(8))
  packed = index.open(file)
  for _ in 0..6 {
    pattern = pattern_of(lines[rng.below(lines.size)])
    if pattern != "" {
      _ = compare(packed, lines, lines[rng.below(lines.size)].word, pattern, kin)
    }
  }
}

test "long rhythms, which share a bit of each mask, agree with the plain model" {
  var rng = random.new(7), total = 0
  lines = random_lines(edit rng, 600, 12)
  file = pack_lines(lines, each(1, 16))
  packed = index.open(file)
  for line in lines.filter(line => pattern_of(line).size >= 5).first_items(40) {
    given = lines.first_where(other => {
      other.word != line.word and plain_swaps(other.sounds, line.sounds, all_families) is not none
    }) else continue

    total += compare(packed, lines, given.word, pattern_of(line), all_families)
  }

  expect total >= 30
}

test "one pronunciation has to both rhyme and fit" {
  lines = [
    Line { word: "bed", sounds: ["B", "E1", "D"] },
    Line { word: "odd", sounds: ["R", "E1", "D"] },
    Line { word: "odd", sounds: ["A0", "R", "I1", "D"] },
  ]
  file = pack_lines(lines, 1)
  expect compare(index.open(file), lines, "bed", "/", []) == 1
  expect compare(index.open(file), lines, "bed", "x/", []) == 0
}

// Somebody could mend the checksum of a damaged file. It may then give wrong words, but no panic.
test "a forged index is either refused or searched" {
  var rng = random.new(3), refused = 0
  lines = random_lines(edit rng, 12, 3)
  file = pack_lines(lines, 3)
  for bit in 64..8 * (file.size - 4) {
    var forged = copy file[..file.size - 4]
    forged[bit / 8] ^= u8(1) << (bit % 8)
    forged.put_le32(crc.crc32c(0, forged))
    search_all(forged, lines) catch Damaged {} { refused += 1 }
  }

  expect refused > 0
}

fn search_all(file: [u8], lines: [Line]) {
  packed = index.open(file)
  var effort = Effort {}
  pronunciations = lines.flat_map(line => packed.pronunciations(line.word))
  for beats in [[Beat.strong].list(), [:weak, :strong], [:strong, :weak]] {
    request = Request {
      spelling: "",
      word: none,
      pronunciations,
      beats,
      families: families.parse("T D N\nA E", packed.alphabet),
    }

    _ = list(packed, request, edit effort)
  }
}
