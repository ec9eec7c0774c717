// How the user's two lists are written, which are the families and the favorites. Each line has
// words with white space between them, and is a comment from its first #.

pub spec fn words_of(text: Str) -> List<List<List<u8>>> {
  text.lines().flat_map(line => line.split_text("\r")).map(line => words_on(line))
}

spec fn words_on(line: Str) -> List<List<u8>> {
  line.trim_prefix("\u{feff}").cut('#').0.word_list()
}

// Returns each line's words.
pub fn parse(text: Str) -> List<List<Str>> {
  claim result == words_of(text)

  // A line may end in CR alone. Were that only a space, the whole file would be one line.
  text.lines().flat_map(line => line.split_text("\r")).map(line => parse_line(line))
}

fn parse_line(line: Str) -> List<Str> {
  claim result == words_on(line)

  // Any line may have begun a file, before files were joined.
  (words, _) = line.trim_prefix("\u{feff}").cut('#')
  words.words().list()
}
