import ./parser
import ./plain_parser
import ./v1/packer

const sample = "READ R IY1 D\nred R EH1 D\nREAD(2) R EH1 D\nRead(3) R IY1 D\nhmm HH M\n"

type Version = first | current

fn packed_as(version: Version, text: Str) -> List<u8> {
  match version {
    :first => packer.pack(plain_parser.parse(text))
    :current => pack(parser.parse(text)).file
  }
}

// Opens an index that's in memory, lends it to `use`, and then checks its checksum, as main does.
pub fn with_open<R: Owned, E>(bytes: [u8], use: fn(Index, edit Source) -> R fails E) -> R {
  var file = source.of(copy bytes)
  head = read_head(edit file)
  answer = use(open(head, file.size), edit file)
  file.finish()
  answer
}

// There are none if the word isn't in the dictionary.
pub fn ways_to_say(packed: Index, edit file: Source, spelling: Str) -> List<List<Sound>> {
  word = packed.find(edit file, spelling) else return []
  packed.pronunciations(edit file, word)
}

fn said(bytes: [u8], spelling: Str) -> List<Text> {
  with_open(bytes, (packed, edit file) => {
    ways_to_say(packed, edit file, spelling)
      .map(sounds => alphabet.show(packed.alphabet, sounds))
      .sorted()
  })
}

test "a word's pronunciations are read back, each one once" {
  file = packed_as(each(Version.all), sample)
  expect said(file, "read") == ["R EH1 D", "R IY1 D"]
  expect said(file, "red") == ["R EH1 D"] and said(file, "hmm") == ["HH M"]
  expect said(file, each("", "a", "rea", "zoo")).is_empty()
  expect pack(parser.parse(sample)) is Packed { word_count: 3, entry_count: 4, .. }
}

type Word = a | ab | b | c
type Spoken = k | t | ah0 | ah1 | ow2

test "nothing in a dictionary is lost or added" (lines: List<(Word, Spoken, List<Spoken>)>) {
  var text = "other AH1\n", expected = Map<Word, Set<Text>>()
  for (word, first, rest) in lines {
    sounds = ([first] + rest).map(each => each.name).join(" ")
    text.add("{word.name} {sounds}\n")
    expected.get_or_insert(word, Set()).add(sounds)
  }

  file = packed_as(each(Version.all), text)
  for word in Word.all {
    expect said(file, word.name) == expected.get_or_insert(word, Set()).keys().sorted()
  }
}

test "any flipped bit is noticed" {
  var file = packed_as(each(Version.all), sample)
  for bit in 0..8 * file.size {
    file[bit / 8] ^= u8(1) << (bit % 8)
    if bit / 8 < signature.size {
      expect said(file, "red") fails NotAnIndex {}
    } else {
      expect said(file, "red") fails Damaged {}
    }

    file[bit / 8] ^= u8(1) << (bit % 8)
  }
}

test "a file that's cut short or has more after it is refused, even with a right checksum" {
  file = packed_as(each(Version.all), sample)
  longer = file[..file.size - 4] + [0]
  for size in signature.size..file.size {
    expect said(file[..size], "red") fails Damaged {}
    if size <= longer.size and size != file.size - 4 {
      expect said(
        concat([longer[..size], crc.crc32c(0, longer[..size]).le_bytes()]),
        "red",
      ) fails Damaged {}
    }
  }
}
