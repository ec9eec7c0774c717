// How text is read: comments, line ends, encodings, apostrophes and accents.
import random
import server/scenarios { run_command, write_file }
import /src/main { Sample, basic, listed, trouble, with_index, with_tool, words }

test "a comment may come straight after a word's last sound" with scenarios {
  sample = Sample { words: "NIGHT  N AY1 T\nKITE  K AY1 T# a toy\n" }
  with_index(sample, () => {
    expect run_command("find index night /") == listed(["perfect\tkite\tK AY1 T"])
  })
}

test "a note in a dictionary is neither a word nor a sound" with scenarios {
  sample = Sample { words: "BRIGHT  B R AY1 T\nKITE  K AY1 T ;;; new\n;; NIGHT  N AY1 T\n" }
  with_index(sample, () => {
    expect run_command("find index bright /") == listed(["perfect\tkite\tK AY1 T"])
  })
}

test "a pronunciation's number that's apart from its word is refused" with scenarios {
  with_tool(() => {
    write_file("words", "BRIGHT  B R AY1 T\nBRITE (2)  B R AY1 T\nKITE  K AY1 T\n")
    expect run_command("pack words -o index")
      == trouble("words: line 2: a number such as (2) isn't a sound, so join it to its word")
  })
}

test "a line that was pasted with a no-break space is refused" with scenarios {
  with_tool(() => {
    write_file("words", "{words}LIGHT\u{a0} L AY1 T\n")
    expect run_command("pack words -o index")
      == trouble("words: line 8: there's a no-break or other odd space, so use a plain one")
  })
}

test "a word that was added from a file with a byte-order mark is listed once" with scenarios {
  sample = Sample { words: "{words}\n\u{feff}LIGHT  L AY1 T\n" }
  with_index(sample, () => {
    expect run_command("find index night /")
      == listed(["perfect\tbite\tB AY1 T", "perfect\tlight\tL AY1 T"])
  })
}

test "families whose lines end in CR alone are kept apart" with scenarios {
  with_index(basic, () => {
    write_file("kin", "T B\rD L\r")
    expect run_command("find index night x/ -f kin") == listed(["perfect\tdelight\tD IH0 L AY1 T"])
  })
}

test "a dictionary that was saved on Windows gives the right words" with scenarios {
  with_tool(() => {
    write_file("words", concat([
      "C",
      [0x8c],
      "UR  K ER1\nFUR  F ER1\nWON",
      [0x92],
      "T  W OW1 N T\nDON'T  D OW1 N T\n",
    ]))
    expect run_command("pack words -o index").exit_code == 0
    expect run_command("find index fur /") == listed(["perfect\tcœur\tK ER1"])
    expect run_command("find index cœur /") == listed(["perfect\tfur\tF ER1"])
    expect run_command("find index don’t /") == listed(["perfect\twon't\tW OW1 N T"])

    write_file("words", concat([
      "FUR  F ER1\nC",
      each(concat([[0x81]]), concat(["\u{8c}"])),
      "UR  K ER1\n",
    ]))
    expect run_command("pack words -o index")
      == trouble("words: line 2: there's a garbled character, so type it again")
  })
}

test "a curly apostrophe is a plain one, in the dictionary, my word and my favorites"
    with scenarios {
  sample = Sample {
    words: """
      DON'T  D OW1 N T
      WON’T  W OW1 N T
      WON'T  W OW1 N T
      BAKES  B EY1 K S
      JAKE'S  JH EY1 K S
      SHAKES  SH EY1 K S

      """,
    liked: "Jake‘s\n",
  }

  with_index(sample, () => {
    expect run_command("find index Don’t /") == listed(["perfect\twon't\tW OW1 N T"])
    expect run_command("find index shakes / --prefer liked")
      == listed(["perfect\tjake's\tJH EY1 K S", "perfect\tbakes\tB EY1 K S"])
  })
}

test "a sound is the same whether its accents are joined or apart" with scenarios {
  sample = Sample { words: "BON  b \u{f5}1\nSON  s o\u{303}1\nTON  t \u{d5}1\n" }
  with_index(sample, () => {
    expect run_command("find index bon /") == listed(["perfect\tson\ts \u{f5}1"])
  })
}

// The ways to write a character that shouldn't make any difference.
fn ways_to_write(c: Char) -> List<Text> {
  match c {
    '\'' => ["'", "’", "‘"]
    'é' => ["é", "e\u{301}"]
    'É' => ["É", "E\u{301}"]
    'ậ' => ["ậ", "a\u{323}\u{302}", "a\u{302}\u{323}", "â\u{323}", "ạ\u{302}"]
    else => ["{c}"]
  }
}

fn retyped(text: Str, edit rng: random.Rng) -> Text {
  text.char_list().map(c => one_of(ways_to_write(c), edit rng)).join("")
}

fn one_of(choices: [Text], edit rng: random.Rng) -> Text { choices[rng.below(choices.size)] }

test "no answer depends on how apostrophes and accents were typed" (seed: u64) with scenarios {
  var rng = random.new(seed), spellings = List<Text>(), entries = ""
  for _ in 0..24 {
    word =
      List.filled_by(1 + rng.below(3), _ => one_of(["'", "é", "É", "ậ", "Σ"], edit rng)).join("")

    // There's a long name, one in capitals, and one that has lost its digit.
    sounds = "{one_of(["B", "K", "É", "é"], edit rng)} {one_of(["é1", "ậ1", "ậậậ1"], edit rng)}"
    entries.add("{word}{one_of(["", "(2)"], edit rng)}  {sounds}\n")
    spellings.push(word)
  }

  files: List<(Text, Text)> = [
    ("words", entries),
    ("kin", "é ậ\nậậậ ậ éé\n"),
    ("liked", spellings[..8].join("\n")),
  ]
  commands: List<Text> = [
    "pack words -o index",
    "find index \"{spellings[8]}\" / -f kin",
    "sing index \"{spellings[9]}\" e -f kin --prefer liked",
    "find index \"{spellings[10]}\" / -f kin --sounds \"É é1\"",
    "find index new / --sounds ééé1",
  ]

  with_tool(() => {
    for (name, text) in files { write_file(name, text) }
    usual = commands.map(command => run_command(command))
    expect usual[0].exit_code == 0 and usual[1].exit_code != 2

    for (name, text) in files { write_file(name, retyped(text, edit rng)) }
    expect commands.map(command => run_command(retyped(command, edit rng))) == usual
  })
}

const pasted = Sample {
  words: """
    ;; Pasted from several places
    BRIGHT  B R AY1 T
    KITE  K AY1 T ;;; new
    ;; NIGHT  N AY1 T
    WHITE  W AY1 T;;check
    ;SLIGHT  S L AY1 T
    #TIGHT  T AY1 T
    DON'T  D OW1 N T
    WON’T  W OW1 N T
    WON'T  W OW1 N T
    OWNED  OW1 N D
    BAKES  B EY1 K S
    CAKES  K EY1 K S
    JAKE'S  JH EY1 K S
    DATES  D EY1 T S
    KATE'S  K EY1 T S
    SHAKES  SH EY1 K S
    BON  b \u{f5}1
    SON  s o\u{303}1
    VIN  v \u{1ebd}1

    """,
  kin: "T D\nT K\no\u{303} e\u{303}\n",
  liked: "Kate’s\nJake‘s\n",
  summary: "17 words, 17 pronunciations, 33 nodes, 386 bytes",
}

test "text that was pasted from several places gives the right rhymes" with scenarios {
  with_index(pasted, () => {
    expect run_command("find index bright /") == listed([
      "perfect\t#tight\tT AY1 T",
      "perfect\t;slight\tS L AY1 T",
      "perfect\tkite\tK AY1 T",
      "perfect\twhite\tW AY1 T",
    ])

    expect run_command("find index Don’t / -f kin")
      == listed(["perfect\twon't\tW OW1 N T", "near\towned\tOW1 N D"])
    expect run_command("find index shakes / -f kin --prefer liked") == listed([
      "perfect\tjake's\tJH EY1 K S",
      "perfect\tbakes\tB EY1 K S",
      "perfect\tcakes\tK EY1 K S",
      "near\tkate's\tK EY1 T S",
      "near\tdates\tD EY1 T S",
    ])

    expect run_command("sing index Zon / --sounds \"s o\u{303}1\" -f kin")
      == listed(["perfect\tbon\tb \u{f5}1\t/", "near\tvin\tv \u{1ebd}1\t/"])
    expect run_command("find index bon /") == listed(["perfect\tson\ts \u{f5}1"])
  })
}
