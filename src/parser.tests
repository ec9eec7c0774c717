import random
import unicode
import ./plain_parser

type Outcome = read(alphabet: List<Text>, entries: List<(Text, List<Label>)>) | refused(Invalid)

fn plain_outcome(file: [u8]) -> Outcome {
  plain = plain_parser.parse(plain_parser.decode(file)) catch e { return :refused(e) }
  :read(
    plain.alphabet,
    plain.entries.map(entry => (entry.word, copy plain.labels[entry.start..entry.end])),
  )
}

fn parse_in_pieces(file: [u8], lines_each: Size) -> Records {
  var parser = Parser.new(0)
  for lines in file.split_inclusive('\n').chunks(lines_each) { parser.add_lines(concat(lines)) }
  parser.finish()
}

// Returns each entry's word and labels, first sound first.
pub fn read_back(parsed: Records) -> List<(Text, List<Label>)> {
  parsed.words.map(start => {
    (word, _) = parsed.pool[Size(start)..].cut(0)
    var labels = List<Label>()
    records.read_labels(parsed.pool, Size(start) + word.size + 1, edit labels)
    (word.utf8_lossy(), labels.reversed())
  })
}

fn outcome(file: [u8], lines_each: Size) -> Outcome {
  parsed = parse_in_pieces(file, lines_each) catch e { return :refused(e) }
  :read(parsed.alphabet, read_back(parsed))
}

// Enough to make its sounds known before a line, and to let the vector code reach one before it.
const ordinary = "CAT  K AE1 T aɪ2 Seven77S Eight888E\n".repeat(5)

test "a line with any byte in any place is read as the plain parser reads it" {
  line = "Ab(2) K\tAE1 \r\n"
  for at in 0..line.size {
    for byte in "\u{0}\t\n\u{b}\r !#();@AZ[a1\u{7f}é".bytes {
      var changed = copy line.bytes
      changed[at] = byte
      file = concat([ordinary, changed, ordinary])
      expect outcome(file, 100) == plain_outcome(file)
    }
  }
}

test "words, sounds and lines of any length are read as the plain parser reads them" {
  for size in 1..70 {
    long = "W".repeat(size)
    for line in [
      "{long} K\n",
      "{long}É K\r\n",
      "{long}(12) T\r\n",
      "a {long}\n",
      "a{" K".repeat(size)}\n",
    ] {
      file = ordinary + line + line + ordinary
      expect outcome(file, 100) == plain_outcome(file)
    }
  }
}

const some_words: List<Text> = [
  "a",
  "READ(2)",
  "(2)",
  "a(b)",
  "#",
  "#a",
  ";;",
  ";;;",
  "a;;",
  ";a",
  " b",
  "DÉJÀ",
  "\u{feff}c",
]

const some_ends: List<Text> = [
  "\n", "\n", "\r\n", " \n", " # K\n", "#K\n", "\n\n", "\t#\n", ";\n", ";;K\n", " ;; K\n",
]

test "generated files are read as the plain parser reads them" (seed: u64, tail: List<u8>) {
  var rng = random.new(seed), file = List<u8>()
  kinds = [3, 40, 900][rng.below(3)]
  for _ in 0..rng.below(150) {
    file.extend(some_words[rng.below(some_words.size)])
    for _ in 0..=rng.below(6) {
      letter = ["s", "s", "õ", "o\u{303}"][rng.below(4)]
      file.extend(" S{rng.below(kinds)}{letter}{["", "1"][rng.below(2)]}")
    }

    file.extend(some_ends[rng.below(some_ends.size)])
  }

  if rng.below(3) == 0 { file.extend(tail) }
  expect outcome(file, 1 + rng.below(200)) == plain_outcome(file)
}

test "a sound that's only like a comment once it's joined doesn't hide a real one" {
  file = ordinary + "a \u{37e}\u{37e}\nb K ;; T\n" + ordinary  // Those are Greek question marks.
  expect outcome(file, 100) == plain_outcome(file)
}

test "sounds may be written in more ways than there are slots" {
  belows = "\u{31c}\u{31d}\u{31e}\u{31f}\u{329}\u{32a}\u{32b}\u{32c}\u{32e}\u{32f}\u{331}\u{332}"
  var ways = Set<Text>()
  for letter in "aeiouAEIOU".chars {
    for below in belows.chars {
      for above in "\u{300}\u{340}\u{301}\u{341}".chars {
        marks = [below, above, '\u{328}']
        for (a, b, c) in [(0, 1, 2), (0, 2, 1), (1, 0, 2), (1, 2, 0), (2, 0, 1), (2, 1, 0)] {
          (start, rest) = ("{letter}{marks[a]}", "{marks[b]}{marks[c]}")
          ways.extend([start + rest, unicode.nfc(start) + rest])
        }
      }
    }
  }

  expect ways.size > slot_count
  file = ordinary + ways.map(way => "w {way}\n").join("") + ordinary
  expect outcome(file, 100) == plain_outcome(file)
}

test "each lost digit is found once, with the first line that lacks it" (seed: u64) {
  var rng = random.new(seed), file = "a EY1\n", line = 2
  var bare = List<(Text, Int)>(), marked = Set<Text>()
  kinds = [3, 40, 900][rng.below(3)]
  for _ in 0..rng.below(300) {
    file.add("w")
    for _ in 0..=rng.below(4) {
      (name, mark) = ("S{rng.below(kinds)}s", ["", "", "0", "1", "2"][rng.below(5)])
      file.add(" {name}{mark}")
      if mark != "" {
        marked.add(name)
      } else if not bare.any(each => each.0 == name) {
        bare.push((name, line))
      }
    }

    end = ["\n", "\n", "\n", "\r\n", "\n\n", " # S1s EY\n", "#S2s1\n", "\n;;; EY\n"][rng.below(8)]
    file.add(end)
    line += end.count("\n")
  }

  found = parse_in_pieces(file, 1 + rng.below(200)).lost_digits()
  expect found.map(each => (each.name, Int(each.line))) == bare.filter(each => marked.has(each.0))
}

test "a file's last line, and a mark before Latin-1, are read as the plain parser reads them" {
  file = each(concat(["a EY1\r"]), concat(["a EY1\r\r\n"]), concat(["\u{feff}a", [0xc9], " EY1"]))
  expect outcome(file, 1) == plain_outcome(file)
}
