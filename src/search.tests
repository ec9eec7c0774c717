import ./parser
import ./singing { Style }

const sample = """
  night N AY1 T
  light L AY1 T
  knight N AY1 T
  ite AY1 T
  delight D IH0 L AY1 T
  dynamite D AY1 N AH0 M AY2 T
  applied AH0 P L AY1 D
  lighter L AY1 T ER0
  """

const bendable = """
  go G OW1
  plato P L EY1 T OW0
  potato P AH0 T EY1 T OW2
  radio R EY1 D IY0 OW0
  buffalo B AH1 F AH2 L OW0
  oh OW0
  although AO2 L DH OW1
  """

// Each of `words` is a spelling and its count of swaps, and they're sorted.
data Outcome { words: List<Text>, effort: Effort }

fn search(
  given: Str,
  marks: Str,
  large_branch: Size,
  style: Style = :spoken,
  end: Bool = false,
  words: Str = sample,
) -> Outcome {
  pattern = rhythm.valid_pattern(marks, style, end)
  index.with_open(index.pack(parser.parse(words), large_branch).file, (packed, edit file) => {
    var effort = Effort {}
    var found = List<(Size, Size)>(), speller = packed.speller()
    kin = families.parse("T D", packed.alphabet)
    sounds = index.ways_to_say(packed, edit file, given)
    find(packed, edit file, sounds[0], pattern, kin, edit effort, (node, _, _, swaps) => {
      for at in 0..node.entry_count { found.push((node.first_entry + at, swaps)) }
    })

    hits = found.map(((entry, swaps)) => {
      var letters = List<u8>()
      word = packed.word_of(edit file, entry)
      speller.write(edit file, word, edit letters)
      "{letters.utf8_lossy()} {swaps}"
    })

    Outcome { words: hits.sorted(), effort }
  })
}

test "a walk finds the same words, however many branches have masks" {
  large_branch = each(1, 3, 1000)
  expect search("night", "/", large_branch).words == ["ite 0", "light 0"]
  expect search("ite", "/", large_branch).words == ["knight 0", "light 0", "night 0"]
  expect search("night", "x/", large_branch).words == ["applied 1", "delight 0"]
  expect search("light", "x/", large_branch).words == ["applied 1"]
  expect search("night", "/x/", large_branch).words == ["dynamite 0"]
  expect search("night", "/x", large_branch).words.is_empty()
}

test "a slot may take either beat, and a word may fill just the end" {
  large_branch = each(1, 3, 1000)
  expect search("night", "ee", large_branch, :sung).words == ["applied 1", "delight 0"]
  expect search("night", "x/", large_branch, :sung, end: true).words
    == ["applied 1", "delight 0", "ite 0", "light 0"]
  expect search("light", "eeeeee", large_branch, :sung, end: true).words
    == ["applied 1", "dynamite 0", "ite 0", "knight 0", "night 0"]
}

test "a vowel is bent where the rhyme or the pattern calls for it" {
  large_branch = each(1, 3, 1000)
  for (given, marks, hits) in [
    ("plato", "x/x", "potato 0"),
    ("go", "x//", "potato 0"),
    ("go", "x/", "although 0"),
    ("go", "/x/", "radio 0"),
    ("go", "//", "although 0"),
    ("go", "///", ""),
    ("go", "/", ""),
  ] {
    expect search(given, marks, large_branch, :sung, words: bendable).words.join(", ") == hits
  }

  expect search("go", "eee", large_branch, :sung, end: true, words: bendable).words
    == ["although 0", "potato 0", "radio 0"]
}

test "masks skip branches that no bend could help" {
  // No word has four syllables, which the root knows.
  expect search("go", "eeee", 1, :sung, words: bendable).effort == Effort { visited: 1, skipped: 1 }
  expect search("night", "e//", 1, :sung).effort.visited
    < search("night", "e//", 1000, :sung).effort.visited
}

test "the same sound before the tail ends a branch, where no lead can differ" {
  // Both of these turn back at L AY1 T, where a search for "ite" goes on for three nodes.
  expect search(each("light", "delight"), "x/", 1000).effort.visited
    == search("ite", "x/", 1000).effort.visited - 3
}

test "masks skip the hopeless branches" {
  // Without masks, it goes down to the first wrong syllable of every word in T and in D.
  expect search("night", "/x/", 1000).effort == Effort { visited: 17, skipped: 0 }

  // With them, it turns back at D and at AY1 T, and only follows "dynamite".
  expect search("night", "/x/", 1).effort == Effort { visited: 10, skipped: 2 }

  // No word at all has this rhythm, which the root knows.
  expect search("night", "xx/", 1).effort == Effort { visited: 1, skipped: 1 }
}
