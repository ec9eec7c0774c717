import crc
import random
import ./parser
import ./plain_parser
import ./v1/packer

// The plain model. It reads every line of a dictionary as text, and calls nothing of the program's.

data Line { word: Text, sounds: List<Text> }

// A line of a list. `said` is all that follows the word.
data Listed { swaps: Int, word: Text, said: Text }

Listed is Ordered

fn name_of(written: Str) -> Text { written.replace("0", "").replace("1", "").replace("2", "") }

fn mark_of(written: Str) -> Text {
  if written.ends_with("0") { "x" } else if name_of(written) != written { "/" } else { "" }
}

fn lead_of(head: [Text]) -> List<Text> {
  var lead = List<Text>()
  for written in head {
    if mark_of(written) == "" { lead.push(written) } else { lead.clear() }
  }

  lead
}

// Takes the sounds before each word's last stressed vowel.
fn plain_differs(a: [Text], b: [Text]) -> Bool {
  if a.last().map(name_of) != b.last().map(name_of) { return true }
  (lead_a, lead_b) = (lead_of(a), lead_of(b))
  if lead_a.is_empty() or lead_b.is_empty() { return false }
  (is_first_in_a, is_first_in_b) = (lead_a.size == a.size, lead_b.size == b.size)
  if is_first_in_a and is_first_in_b { return lead_a != lead_b }
  if is_first_in_a { return not lead_b.ends_with(lead_a) }
  is_first_in_b and not lead_a.ends_with(lead_b)
}

fn plain_swaps(a: [Text], b: [Text], kin: [List<Text>]) -> Int? {
  i = try a.find_last_where(written => mark_of(written) == "/")
  j = try b.find_last_where(written => mark_of(written) == "/")
  if a[i..].map(mark_of) != b[j..].map(mark_of) { return none }
  pairs = List
    .filled_by(a.size - i, k => (name_of(a[i + k]), name_of(b[j + k])))
    .filter(((x, y)) => x != y)
  if pairs.is_empty() and not plain_differs(a[..i], b[..j]) { return none }
  if pairs.all(((x, y)) => kin.any(family => family.has(x) and family.has(y))) {
    pairs.size
  } else {
    none
  }
}

fn pattern_of(line: Line) -> Text { line.sounds.map(mark_of).join("") }

// Returns every pronunciation that rhymes and fits, with the closest first.
fn plain_hits(lines: [Line], word: Str, pattern: Str, kin: [List<Text>]) -> List<Listed> {
  var hits = List<Listed>()
  for given in lines.filter(line => line.word == word) {
    for line in lines {
      if line.word == word or pattern_of(line) != pattern { continue }
      swaps = plain_swaps(given.sounds, line.sounds, kin) else continue
      hits.push(Listed { swaps, word: line.word, said: line.sounds.join(" ") })
    }
  }

  hits.sorted()
}

fn first_for_each_word(hits: [Listed]) -> List<Listed> {
  var kept = List<Listed>()
  for hit in hits {
    if not kept.any(each => each.word == hit.word) { kept.push(hit) }
  }

  kept
}

fn Suggestions.part(self, start: Size, last: u8) -> Text {
  field(@text, start, last).trim_end().utf8_lossy()
}

// A dictionary's index, and the one that the plain packer makes in the first format.
data Files { current: List<u8>, first: List<u8> }

data Answer { listed: List<Listed>, effort: Effort }

fn ask(
  bytes: [u8],
  spelling: Str,
  marks: Str,
  kin: Str,
  style: Style = :spoken,
  end: Bool = false,
  liked: Str = "",
) -> Answer {
  index.with_open(bytes, (packed, edit file) => {
    request = Request {
      spelling,
      word: packed.find(edit file, spelling),
      pronunciations: index.ways_to_say(packed, edit file, spelling),
      pattern: rhythm.valid_pattern(marks, style, end),
      families: families.parse(kin, packed.alphabet),
    }

    var effort = Effort {}
    found = list(packed, edit file, request, edit effort).with_first(favorites.parse(liked))
    listed = found.ranked.map(each => Listed {
      swaps: each.rhyme.standing.swaps,
      word: found.part(each.spelling_at, '\t'),
      said: found.part(each.rhyme.sounds_at, '\n'),
    })

    Answer { listed, effort }
  })
}

// Expects the program's list to be the model's, in both formats, and returns its size.
fn compare(files: Files, lines: [Line], word: Str, pattern: Str, kin: [List<Text>]) -> Int {
  kin_text = kin.map(family => family.join(" ")).join("\n")
  answer = ask(files.current, word, pattern, kin_text)
  expect ask(files.first, word, pattern, kin_text) == answer

  hits = plain_hits(lines, word, pattern, kin)
  expect answer.listed.map(each => (each.swaps, each.word))
    == first_for_each_word(hits).map(each => (each.swaps, each.word))
  for each in answer.listed { expect hits.has(each) }

  answer.listed.size
}

fn pack_lines(lines: [Line], large_branch: Size) -> Files {
  text = lines.map(line => "{line.word} {line.sounds.join(" ")}\n").join("")
  Files {
    current: index.pack(parser.parse(text), large_branch).file,
    first: packer.pack(plain_parser.parse(text), large_branch),
  }
}

const spoken: List<Text> = ["T", "D", "N", "A0", "A1", "A2", "E0", "E1", "N0"]
const all_families: List<List<Text>> = [["T", "D"], ["D", "N"], ["A", "E"], ["A", "N", "T"]]

// A few sounds and spellings, so that words often rhyme, and often have several pronunciations.
fn random_lines(edit rng: random.Rng, count: Int, max_sounds: Int) -> List<Line> {
  [Line { word: "w0", sounds: ["A1"] }] + List.filled_by(count, _ => Line {
    word: "w{rng.below(count)}",
    sounds: List.filled_by(1 + rng.below(max_sounds), _ => spoken[rng.below(spoken.size)]),
  })
}

test "suggestions agree with the plain model" (seed: u64) {
  var rng = random.new(seed)
  lines = random_lines(edit rng, 1 + rng.below(80), 2 + rng.below(5))
  kin = all_families.filter(_ => rng.below(2) == 0)
  files = pack_lines(lines, 1 + rng.below(8))
  for _ in 0..6 {
    pattern = pattern_of(lines[rng.below(lines.size)])
    if pattern != "" {
      _ = compare(files, lines, lines[rng.below(lines.size)].word, pattern, kin)
    }
  }
}

test "every head of up to three sounds agrees with the plain model" {
  var heads: List<List<Text>> = [[]]
  for at in 0..1 + 4 + 16 {
    for written in ["T", "N", "N0", "E2"] { heads.push(heads[at] + [written]) }
  }

  lines = List.filled_by(heads.size, at => Line { word: "w{at}", sounds: heads[at] + ["A1"] })
  files = pack_lines(lines, 2)
  pattern = each("/", "x/", "//", "x//")
  expect lines.sum(line => compare(files, lines, line.word, pattern, [])) > 0
}

test "long rhythms, which share a bit of each mask, agree with the plain model" {
  var rng = random.new(7), total = 0
  lines = random_lines(edit rng, 600, 12)
  files = pack_lines(lines, each(1, 16))
  for line in lines.filter(line => pattern_of(line).size >= 5).first_items(40) {
    given = lines.first_where(other => {
      other.word != line.word and plain_swaps(other.sounds, line.sounds, all_families) is not none
    }) else continue

    total += compare(files, lines, given.word, pattern_of(line), all_families)
  }

  expect total >= 30
}

test "an alphabet may be too large for codes, or for labels of one byte" {
  var rng = random.new(5), total = 0
  filler = Line {
    word: "many",
    sounds: List.filled_by(each(123, 244, 245, 246, 250), at => "S{at}s"),
  }

  lines = [filler] + random_lines(edit rng, 120, 4)
  files = pack_lines(lines, 4)
  for line in lines.filter(line => pattern_of(line) != "").first_items(20) {
    total += compare(files, lines, line.word, pattern_of(line), all_families)
  }

  expect total >= 20
}

test "words may be longer than the search's trail is at first" {
  lines = List.filled_by(70, size => Line {
    word: "w{size}",
    sounds: List.filled_by(size, at => spoken[(size - at) % 3]) + ["A1"],
  })

  expect compare(pack_lines(lines, 16), lines, "w0", "/", []) == 69
}

test "one pronunciation has to both rhyme and fit" {
  lines = [
    Line { word: "bed", sounds: ["B", "E1", "D"] },
    Line { word: "odd", sounds: ["R", "E1", "D"] },
    Line { word: "odd", sounds: ["A0", "R", "I1", "D"] },
  ]
  files = pack_lines(lines, 1)
  expect compare(files, lines, "bed", "/", []) == 1
  expect compare(files, lines, "bed", "x/", []) == 0
}

// The plain model of `sing`, which tries every way to sing both words.

// Each way has 1 after its strong vowels and 0 after its weak ones, and comes with its bends.
fn plain_ways(sounds: [Text]) -> List<(List<Text>, Int)> {
  vowels = sounds.filter(written => mark_of(written) != "")
  var ways: List<(List<Text>, Int)> = [([], 0)], passed = 0
  for written in sounds {
    (weak, strong) = ("{name_of(written)}0", "{name_of(written)}1")
    passed += Int(mark_of(written) != "")
    var choices: List<(Text, Int)> = [(written, 0)]
    if written.ends_with("2") { choices = [(strong, 0), (weak, 1)] }
    if written == weak and passed == vowels.size > 1 and vowels[passed - 2].ends_with("0") {
      choices.push((strong, 1))
    }

    ways =
      ways.flat_map(((way, bends)) => choices.map(((sung, bend)) => (way + [sung], bends + bend)))
  }

  ways
}

fn plain_fits(beats: Str, pattern: Str, end: Bool) -> Bool {
  if beats.size > pattern.size or (beats.size < pattern.size and not end) { return false }
  for at, mark in pattern.last_bytes(beats.size).bytes {
    if mark != 'e' and mark != beats[at] { return false }
  }

  true
}

fn plain_sing(
  lines: [Line],
  word: Str,
  pattern: Str,
  kin: [List<Text>],
  end: Bool,
) -> List<Listed> {
  own_ways = lines.filter(line => line.word == word).flat_map(line => plain_ways(line.sounds))
  var hits = List<(Int, Int, Int, Text, Text)>()
  for line in lines.filter(line => line.word != word) {
    for (way, bends) in plain_ways(line.sounds) {
      beats = way.map(mark_of).join("")
      if not plain_fits(beats, pattern, end) { continue }
      for (given, _) in own_ways {
        swaps = plain_swaps(given, way, kin) else continue
        hits.push((swaps, -beats.size, bends, line.word, "{line.sounds.join(" ")}\t{beats}"))
      }
    }
  }

  first_for_each_word(hits.sorted()
    .map(((swaps, _, _, other, said)) => Listed { swaps, word: other, said }))
}

// Expects the program's list to be exactly the model's, in both formats, and returns its size.
fn compare_sung(
  files: Files,
  lines: [Line],
  word: Str,
  pattern: Str,
  kin: [List<Text>],
  end: Bool,
) -> Int {
  kin_text = kin.map(family => family.join(" ")).join("\n")
  answer = ask(files.current, word, pattern, kin_text, :sung, end)
  expect ask(files.first, word, pattern, kin_text, :sung, end) == answer
  expect answer.listed == plain_sing(lines, word, pattern, kin, end)
  if not pattern.has('e') {
    for found in ask(files.current, word, pattern, kin_text).listed {
      expect answer.listed.any(sung => sung.word == found.word and sung.swaps <= found.swaps)
    }
  }

  answer.listed.size
}

fn random_pattern(edit rng: random.Rng, size: Int) -> Text {
  marks = ["x/", "x/e", "x/eeee"][rng.below(3)]
  List.filled_by(size, _ => "{Char(marks[rng.below(marks.size)])}").join("")
}

test "sung suggestions agree with the plain model, and include the spoken ones" (seed: u64) {
  var rng = random.new(seed)
  lines = random_lines(edit rng, 1 + rng.below(60), 2 + rng.below(5))
  kin = all_families.filter(_ => rng.below(2) == 0)
  files = pack_lines(lines, 1 + rng.below(8))
  for _ in 0..6 {
    size = 1 + rng.below(5)
    pattern = random_pattern(edit rng, size)
    _ = compare_sung(
      files,
      lines,
      lines[rng.below(lines.size)].word,
      pattern,
      kin,
      rng.below(2) == 0,
    )
  }
}

test "long words, and words that are said in many ways, are sung as the plain model has it" {
  var rng = random.new(11), total = 0
  words = each(20, 300)
  var lines = random_lines(edit rng, 300, 10)
  for edit line in lines { line.word = "w{rng.below(words)}" }
  files = pack_lines(lines, each(1, 16))
  for at in 0..24 {
    pattern = random_pattern(edit rng, 3 + at % 5)
    total += compare_sung(files, lines, lines[at].word, pattern, all_families, at % 2 == 0)
  }

  expect total >= 100
}

test "favorites only move up, and only within their kind of rhyme" (seed: u64) {
  var rng = random.new(seed)
  lines = random_lines(edit rng, 1 + rng.below(150), 3)
  files = pack_lines(lines, 4)
  liked = List.filled_by(rng.below(lines.size), _ => "w{rng.below(lines.size)}")
  written = liked.join(" ").upper_ascii()
  word = lines[rng.below(lines.size)].word
  for (marks, style) in [("/", Style.spoken), ("/x", :spoken), ("eee", :sung)] {
    Answer { listed: usual, effort } =
      ask(files.current, word, marks, "T D N\nA E", style, style == :sung)
    var expected = List<Listed>()
    for kind in [usual.filter(each => each.swaps == 0), usual.filter(each => each.swaps > 0)] {
      expected += kind.filter(each => liked.has(each.word))
      expected += kind.filter(each => not liked.has(each.word))
    }

    for file in [files.current, files.first] {
      expect ask(file, word, marks, "T D N\nA E", style, style == :sung, written)
        == Answer { listed: expected, effort }
    }
  }
}

// The first format has its words' letters as they are, so it's easy to get one wrong.
test "an index whose spellings would break the list's rules is refused" {
  sound =
    packer.pack(plain_parser.parse("bat B A1 T\ncat K A1 T\nhat H A1 T\nmat M A1 T\nrat R A1 T"))
  expect ask(sound, "hat", "/", "").listed.size == 4

  (twice, out_of_order, itself, cut_short, two_lines) = ("bat", "pat", "hat", "c\tt", "c\nt")
  wrong = each(twice, out_of_order, itself, cut_short, two_lines)
  var forged = sound[..sound.size - 4].replace("cat", wrong)
  forged.put_le32(crc.crc32c(0, forged))
  expect ask(forged, "hat", "/", "", each(Style.all)) fails Damaged {}
}

// Somebody could mend the checksum of a damaged file. It may then give wrong words, but no panic.
test "a forged index is either refused or searched" {
  var rng = random.new(3), refused = 0
  lines = random_lines(edit rng, 12, 3)
  files = pack_lines(lines, 3)
  file = each(files.current, files.first)
  for bit in 64..8 * (file.size - 4) {
    var forged = copy file[..file.size - 4]
    forged[bit / 8] ^= u8(1) << (bit % 8)
    forged.put_le32(crc.crc32c(0, forged))
    search_all(forged, lines) catch Damaged {} { refused += 1 }
  }

  expect refused > 0
}

fn search_all(bytes: [u8], lines: [Line]) {
  index.with_open(bytes, (packed, edit file) => {
    var effort = Effort {}
    pronunciations = lines.flat_map(line => index.ways_to_say(packed, edit file, line.word))
    kin = families.parse("T D N\nA E", packed.alphabet)
    for (marks, style) in [("/", Style.spoken), ("x/", :spoken), ("/x", :spoken), ("eee", :sung)] {
      pattern = rhythm.valid_pattern(marks, style, style == :sung)
      request = Request { spelling: "", word: none, pronunciations, pattern, families: kin }
      _ = list(packed, edit file, request, edit effort)
    }
  })
}
