// A generated line. Each number picks a word, or a way to lay the line out.
pub data DrawnLine { words: List<u8>, start: u8, gap: u8, comment: u8, end: u8 }

pub fn words_in(line: DrawnLine, choices: [Str]) -> List<Str> {
  line.words.map(pick => choices[pick % choices.size])
}

// Writes a file of those lines. Its comments have words that could have been picked.
pub fn laid_out(lines: [DrawnLine], choices: [Str]) -> Text {
  (first, last) = (choices[..2].join(" "), choices[2..].join(" "))
  var text = ""
  for line in lines {
    text.add(["", " ", "\u{feff}"][line.start % 3])
    text.add(words_in(line, choices).join([" ", "\t", " \t "][line.gap % 3]))
    text.add(["", " # {first}", "# {last}", "#{last}", "#"][line.comment % 5])
    text.add(["\n", "\r\n", "\r"][line.end % 3])
  }

  text
}

test "a file has the same lines of words, however it's laid out" (lines: List<DrawnLine>) {
  choices = ["a", "an", "and", "é"]
  expect parse(laid_out(lines, choices)).filter(words => not words.is_empty())
    == lines.map(line => words_in(line, choices)).filter(words => not words.is_empty())
}
