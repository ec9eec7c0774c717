import ./parser { parse, read_back }
import ./plain_parser

fn entries_of(file: [u8]) -> List<Text> {
  parsed = parse(file)
  read_back(parsed).map(((word, labels)) => {
    "{word}: {labels.map(label => parsed.alphabet[label]).join(" ")}"
  })
}

// The vector code only tries a line whose sounds it knows, and that isn't near the file's end. So
// this puts ordinary lines on both sides of some others.
fn among_ordinary(lines: [u8]) -> List<u8> {
  filler = "CAT K AE1 T\n".repeat(filler_lines)
  concat([filler, lines, filler])
}

const filler_lines = 12

fn expect_bad_line(line: [u8]) {
  expect parse(among_ordinary(concat([line, "\n"]))) fails :line(number, _)
    and number == filler_lines + 1
}

// Entries.

test "each line is a word and its sounds, and a number marks another pronunciation" {
  expect entries_of("READ  R EH1 D\nREAD(2)  R IY1 D\nthe\tDH AH0")
    == ["read: R EH1 D", "read: R IY1 D", "the: DH AH0"]
  expect parse("dad D AE1 D\nadd AE1 D").alphabet == ["D", "AE1"]
}

test "a word may be made of punctuation" {
  word = each("#hash", ";semi", "(paren", ")paren", "(2)", "a(b)", "a()", "a2)")
  expect entries_of("{word} EY1") == ["{word}: EY1"]
}

test "a number that's too large for an Int is a part of its word" {
  expect entries_of("a({Int.max_value()}) EY1\na(9223372036854775808) EY1")
    == ["a: EY1", "a(9223372036854775808): EY1"]
}

test "a sound may have parentheses or a semicolon" {
  written = each("()", "(r)", "(2)1", "(2a)", "(2)(3)", "a(2)", ";", ";a;")
  expect entries_of("a EY1 {written}") == ["a: EY1 {written}"]
}

test "a word is put in lower case, and otherwise keeps its spelling" {
  expect spelling("Straße") == "straße" and spelling("ΛΟΓΟΣ") == "λογος"
  expect spelling("CAFE\u{301}") == "caf\u{e9}"
}

test "a word's apostrophes are made plain, and a sound's are kept" {
  expect entries_of("‘N’ k’ k‘ k' a1\nʼ´ a1") == ["'n': k’ k‘ k' a1", "ʼ´: a1"]
}

// Comments and layout.

test "comments, blank lines, CR LF and a byte-order mark are passed over" {
  expect entries_of("\u{feff};;; old\r\n\r\n# new\r\n  \t\r\nParis P EH1 R IH0 S # place, 3\r\n")
    == ["paris: P EH1 R IH0 S"]
}

// Ways to lay out a line, which shouldn't change what it says. Any line may have a byte-order mark,
// since files get joined.
table Start | text: Str {
  plain     | ""
  indented  | " \t"
  marked    | "\u{feff}"
  remarked  | "\u{feff};;; a\u{a0}K 3\n"
}

table Gap | text: Str {
  space   | " "
  spaces  | "  "
  tab     | "\t"
}

table End          | text: Str {
  line_feed        | "\n"
  both             | "\r\n"
  comment          | " # T\u{a0}3\n"
  touching_comment | "# T 3\n"
  bare_hash        | "#\n"
}

type Spoken = k | ae1 | t

test "a line says the same however it's laid out" (lines: List<(Start, Gap, List<Spoken>, End)>) {
  var file = "", expected = List<Text>()
  for at, (start, gap, sounds, end) in lines {
    written = sounds.map(each => each.name) + ["ey1"]
    file.add("{start.text}W{at}{gap.text}{written.join(gap.text)}{end.text}")
    expected.push("w{at}: {written.join(" ")}")
  }

  expect entries_of(file + "a ey1") == expected + ["a: ey1"]
}

// What a comment may be made of. That includes whole entries, and what would make one bad.
const remarks: List<List<u8>> = " ,\t,;,#,K, K AE1 T,3,(2),é,\u{a0},\u{8c}".split(',')
    .map(text => concat([text]))
  + [[0x81], [0x92], [0xe9]]

test "a dictionary says the same with any comments as without" (lines: List<(u8, List<u8>)>) {
  var plain = "", noted = List<u8>()
  for at, (place, picks) in lines {
    entry = "{["W", ";W", "#W", "W;;", "W#"][at % 5]}{at}  K; AE1{[" T", " T;T"][at % 2]}"
    remark = concat(picks.map(pick => remarks[pick % remarks.size]))
    mark = ["#", ";;"][place % 2]
    plain.add("{entry}\n")
    noted.extend(match place / 2 % 5 {
      0 => concat([entry, mark, remark, "\n"])
      1 => concat([entry, " ", mark, remark, "\n"])
      else => {
        start = ["", " \t", "\u{feff}"][place / 2 % 5 - 2]
        concat([start, if mark == "#" { "# " } else { mark }, remark, "\n", entry, "\n"])
      }
    })
  }

  expect entries_of(among_ordinary(noted)) == entries_of(among_ordinary(plain))
}

// Mistakes.

test "a mistake is reported with its line" {
  expect parse("a EY1\n\nb\n") fails :line(3, :no_sounds)
  expect parse("b # B IY1") fails :line(1, :no_sounds)
  expect parse("b ;; B IY1") fails :line(1, :no_sounds)
  expect parse("b (12345678901234567890) B IY1") fails :line(1, :stray_number)
  expect parse("a EY1\nb B IY3") fails :line(2, :bad_sound)
  expect parse("a 0.5 EY1") fails :line(1, :bad_sound)
  expect parse("a EY1\rb B IY1") fails :line(1, :control_character)
  expect parse("a\u{1b} EY1") fails :line(1, :control_character)
}

test "a dictionary without stress marks is refused" {
  expect parse(each("", "cat K AE T", "the DH AH0")) fails :no_stress_marks
}

test "digits in parentheses are never a sound" (digits: List<u8>, place: u8) {
  number = "({digits.map(digit => "{digit % 10}").join("")}{place % 10})"
  var sounds: List<Text> = ["K", "AE1", "T"]
  sounds.insert(place % 4, number)
  expect_bad_line("CAT {sounds.join(" ")}{each("", "#", ";;")}")
}

test "no other space gets into a word or a sound" {
  line = "CAT K AE1 T"
  wide = List.filled_by(0x3001 - 0x80, at => Char.of(u32(0x80 + at))).filter_map(c => c)
  for space in wide.filter(c => c.is_space()) + ['\u{200b}', '\u{2060}', '\u{feff}'] {
    for at in Int(space == '\u{feff}')..=line.size {
      expect_bad_line("{line[..at]}{space}{line[at..]}")
    }
  }
}

test "no control character gets into a word or a sound" {
  line = "CAT(2) K AE1 T"
  for code in u8(0x7f)..=0x9f {
    for at in 0..=line.size { expect_bad_line("{line[..at]}{Char(code)}{line[at..]}") }
  }
}

// Encodings.

test "a file may be in UTF-8 or Latin-1" {
  expect decode("DÉJÀ") == "DÉJÀ"
  expect decode(['D', 0xc9, 'J', 0xc0]) == "DÉJÀ"

  // A UTF-8 line was added to an old file.
  expect entries_of(concat([[0xc9], " EY1\nÉ EY1"])) == ["é: EY1", "é: EY1"]
  expect entries_of("DÉJÀ D EY2 ZH AA1") == ["déjà: D EY2 ZH AA1"]
}

test "each byte of Windows-1252 says what its character does in UTF-8, or is refused" {
  (before, after) = each(("W", "D K EY1"), ("W K", " EY1"), ("\u{feff}W", " EY1"))
  for byte in u8(0x80)..=0xff {
    line = concat([before, [byte], after])
    c = plain_parser.from_windows(byte)
    if c is '\u{80}'..='\u{a0}' {
      expect_bad_line(line)
    } else {
      expect entries_of(among_ordinary(line + ['\n']))
        == entries_of(among_ordinary("{before}{c}{after}\n"))
    }
  }
}

test "a line that could be either is read as UTF-8, whatever the other lines are" {
  expect entries_of(concat(["C", [0x8c], "UR ER1\nCAF", [0xc9, 0x92], "S EY1"]))
    == ["cœur: ER1", "cafɒs: EY1"]
}
