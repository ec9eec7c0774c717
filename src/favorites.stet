// The words that the user would like to see first. It doesn't matter which of them share a line:
//
//   night tonight  # for the launch
//   Bright
import ./dictionary
import ./word_lines

pub type Favorites { spellings: Set<List<u8>> }

pub spec fn is_named_in(text: Str, spelling: [u8]) -> Bool {
  any line in word_lines.parse(text), word in line { dictionary.spelling(word).bytes == spelling }
}

pub fn parse(text: Str) -> Favorites {
  claim every spelling: List<u8> { result.has(spelling) == is_named_in(text, spelling) }

  var spellings = Set<List<u8>>()
  for line in word_lines.parse(text) {
    for word in line { spellings.put(dictionary.spelling(word).into_bytes()) }
  }

  Favorites { spellings }
}

pub fn Favorites.is_empty(self) -> Bool { @spellings.is_empty() }

// Takes a word as it's listed.
pub fn Favorites.has(self, spelling: [u8]) -> Bool { @spellings.has(spelling) }
