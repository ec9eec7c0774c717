// The words that the user would like to see first. Their file is written like the families', but it
// doesn't matter which words share a line:
//
//   night tonight  # for the launch
//   Bright
import ./dictionary
import ./families

pub type Favorites { spellings: Set<List<u8>> }

pub spec fn is_named_in(text: Str, spelling: [u8]) -> Bool {
  any line in families.words_by_line(text), word in line {
    dictionary.spelling(word).bytes == spelling
  }
}

pub fn parse(text: Str) -> Favorites {
  claim every spelling: List<u8> { result.has(spelling) == is_named_in(text, spelling) }

  var spellings = Set<List<u8>>()
  for line in families.words_by_line(text) {
    for word in line { spellings.put(dictionary.spelling(word).into_bytes()) }
  }

  Favorites { spellings }
}

pub fn Favorites.is_empty(self) -> Bool { @spellings.is_empty() }

// Takes a word as it's listed.
pub fn Favorites.has(self, spelling: [u8]) -> Bool { @spellings.has(spelling) }

test "a favorite is a whole word, in any case" {
  favorites = parse("Night\tCAFE\u{301} read(2) Straße")
  for word in ["night", "café", "straße"] { expect favorites.has(word) }
  for word in ["", "nigh", "knight", "nights", "cafe", "read"] { expect not favorites.has(word) }
}

expect parse("").is_empty() and parse("\u{feff}# white\r\n \t\n").is_empty()

test "favorites are the same however their file is laid out" (lines: List<(List<u8>, u8, u8, u8)>) {
  words = ["a", "an", "and", "é"]
  var text = ""
  for (picks, start, comment, end) in lines {
    text.add(["", " ", "\u{feff}"][start % 3])
    text.add(picks.map(pick => words[pick % 4]).join([" ", "\t", " \t "][start / 3 % 3]))
    text.add(["", " # a an", "#and é", "#"][comment % 4])
    text.add(["\n", "\r\n", "\r"][end % 3])
  }

  expect parse(text).spellings
    == Set.of(lines.flat_map(line => line.0.map(pick => copy words[pick % 4].bytes)))
}
