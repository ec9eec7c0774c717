// A dictionary's entries, laid end to end in one pool of bytes. Each record is:
//
//   padding   if the word is short
//   word      in lower case, and then a zero
//   labels    last sound first, and then a zero
//
// Both are strings that sorting.stet can sort. Labels are written so that higher ones sort first.
// Once the word has been saved, the eight bytes before the labels are reused for its number.
import ./dictionary { Label, LostDigit }
import ./sound

pub const number_size = 8

// The pool has this many bytes after its last record, so that it can be read a word at a time.
pub const slack = 32

// Labels below this take one byte. The rest take a marker, and five bytes of seven bits each.
pub const short_labels = 254
const long_marker = 1
const long_size = 6

pub data Records {
  alphabet: List<Text> = [],     // Each distinct sound, with accents joined, in order of first use.
  first_lines: List<Size> = [],  // The line of each of those uses.
  unended_line: Size? = none,    // The last line's number, if it has no line feed.
  pool: List<u8> = [],
  words: List<u64> = [],  // Where each record's word starts.
}

// Returns each consonant that has a vowel's name, in order of first use.
pub fn Records.lost_digits(self) -> List<LostDigit> {
  sounds = @alphabet.map(written => sound.parse(written) else panic("the parser checked it"))
  vowels = Set.of(sounds.filter(each => each.kind != :consonant).map(each => each.name))
  var found = List<LostDigit>()
  for label, each in sounds {
    if each.kind == :consonant and vowels.has(each.name) {
      found.push(LostDigit { name: each.name, line: @first_lines[label] })
    }
  }

  found
}

pub fn short_byte(label: Label) -> u8 { u8(255 - label) }

pub fn short_label(byte: u8) -> Label { 255 - Label(byte) }

pub fn put_label(edit pool: List<u8>, label: Label) {
  if label < short_labels {
    pool.push(short_byte(label))
  } else {
    pool.push(long_marker)
    for place in reverse 0..long_size - 1 { pool.push(u8.wrap(~label >> (7 * place)) | 0x80) }
  }
}

// Reads a record's labels, whether they're short or long.
pub fn read_labels(pool: [u8], start: Size, edit labels: List<Label>) {
  labels.clear()
  var at = start
  while pool[at] != 0 {
    if pool[at] == long_marker {
      var inverse = Label(0)
      for byte in pool[at + 1..at + long_size] { inverse = (inverse << 7) | Label(byte & 0x7f) }
      labels.push(~inverse)
      at += long_size
    } else {
      labels.push(short_label(pool[at]))
      at += 1
    }
  }
}

test "labels are read back, and higher ones sort first" (a: Label, b: Label) {
  var first = List<u8>(), second = List<u8>(), labels = List<Label>()
  put_label(edit first, a)
  put_label(edit second, b)
  expect (first < second) == (a > b)
  read_labels(first + second + [0], 0, edit labels)
  expect labels == [a, b]
}
