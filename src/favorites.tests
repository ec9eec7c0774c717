test "a favorite is a whole word, in any case" {
  favorites = parse("Night\tCAFE\u{301} read(2) Straße")
  for word in ["night", "café", "straße"] { expect favorites.has(word) }
  for word in ["", "nigh", "knight", "nights", "cafe", "read"] { expect not favorites.has(word) }
}

expect parse("").is_empty() and parse("\u{feff}# white\r\n \t\n").is_empty()

test "the favorites are the words of every line" (lines: List<word_lines.DrawnLine>) {
  choices = ["a", "an", "and", "é"]
  drawn = lines.flat_map(line => word_lines.words_in(line, choices))
  expect parse(word_lines.laid_out(lines, choices)).spellings
    == Set.of(drawn.map(word => copy word.bytes))
}
