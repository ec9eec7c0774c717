import ./parser { parse }
import ./records

fn entries_of(file: [u8]) -> List<Text> {
  parsed = parse(file)
  parsed.words.map(start => {
    (word, _) = parsed.pool[Size(start)..].cut(0)
    var labels = List<Label>()
    records.read_labels(parsed.pool, Size(start) + word.size + 1, edit labels)
    "{word.utf8_lossy()}: {labels.reversed().map(label => parsed.alphabet[label]).join(" ")}"
  })
}

test "each line is a word and its sounds, and a number marks another pronunciation" {
  expect entries_of("READ  R EH1 D\nREAD(2)  R IY1 D\nthe\tDH AH0")
    == ["read: R EH1 D", "read: R IY1 D", "the: DH AH0"]
  expect parse("dad D AE1 D\nadd AE1 D").alphabet == ["D", "AE1"]
}

test "comments, blank lines, CR LF and a byte-order mark are passed over" {
  expect entries_of("\u{feff};;; old\r\n\r\n# new\r\n  \t\r\nParis P EH1 R IH0 S # place, 3\r\n")
    == ["paris: P EH1 R IH0 S"]
}

test "a word may be made of punctuation" {
  word = each("#hash", ";semi", "(paren", ")paren", "(2)", "a(b)", "a()", "a2)")
  expect entries_of("{word} EY1") == ["{word}: EY1"]
}

test "a mistake is reported with its line" {
  expect parse("a EY1\n\nb\n") fails :line(3, :no_sounds)
  expect parse("b # B IY1") fails :line(1, :no_sounds)
  expect parse("a EY1\nb B IY3") fails :line(2, :bad_sound)
  expect parse("a 0.5 EY1") fails :line(1, :bad_sound)
  expect parse("a EY1\rb B IY1") fails :line(1, :control_character)
  expect parse("a\u{1b} EY1") fails :line(1, :control_character)
}

test "a dictionary without stress marks is refused" {
  expect parse(each("", "cat K AE T", "the DH AH0")) fails :no_stress_marks
}

test "a file may be in UTF-8 or Latin-1" {
  expect decode("DÉJÀ") == "DÉJÀ"
  expect decode(['D', 0xc9, 'J', 0xc0]) == "DÉJÀ"

  // A UTF-8 line was added to an old file.
  expect entries_of(concat([[0xc9], " EY1\nÉ EY1"])) == ["é: EY1", "é: EY1"]
  expect entries_of("DÉJÀ D EY2 ZH AA1") == ["déjà: D EY2 ZH AA1"]
}

test "a word is put in lower case, and otherwise keeps its spelling" {
  expect spelling("Straße") == "straße" and spelling("ΛΟΓΟΣ") == "λογος"
  expect spelling("CAFE\u{301}") == "caf\u{e9}"
}
