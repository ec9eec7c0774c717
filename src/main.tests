// These tests run the real main on a simulated machine.
import codec
import server/scenarios {
  CommandResult, check_all_or_nothing, read_file, read_file_bytes, run_command, write_file,
}

pub const words = """
  ;;; A few words
  BITE  B AY1 T
  DELIGHT  D IH0 L AY1 T
  LIGHT  L AY1 T
  NIGHT  N AY1 T
  READ  R EH1 D
  READ(1)  R IY1 D

  """

pub fn with_tool(scene: fn()) {
  scenarios.run(main, autostart: false, files: [("words", words)], scene)
}

// A dictionary, and the files that go with it.
pub data Sample {
  words: Text,
  kin: Text = "",
  liked: Text = "",
  summary: Text? = none,  // If it's given, `pack` has to print just this, with no warning.
}

// Saves a sample as the files "words", "kin" and "liked", and packs it as "index".
pub fn with_index(sample: Sample, scene: fn()) {
  with_tool(() => {
    write_file("words", sample.words)
    write_file("kin", sample.kin)
    write_file("liked", sample.liked)
    packed = run_command("pack words -o index")
    expect packed.exit_code == 0
    if sample.summary is some(summary) { expect packed == CommandResult { stdout: "{summary}\n" } }
    scene()
  })
}

pub fn trouble(message: Str) -> CommandResult {
  CommandResult { exit_code: 2, stderr: "rhyme: {message}\n" }
}

pub const basic = Sample {
  words: words + "\n" + """
    APPLIED  AH0 P L AY1 D
    BED  B EH1 D
    RIDE  R AY1 D
    SEED  S IY1 D
    THE  DH AH0
    WRITER  R AY1 T ER0
    """,
  kin: "T D\nAY IY\n",
}

pub fn listed(lines: [Text]) -> CommandResult { CommandResult { stdout: lines.join("\n") + "\n" } }

pub fn no_rhymes(message: Str) -> CommandResult {
  CommandResult { ..trouble(message), exit_code: 1 }
}

test "find lists perfect rhymes, and then near ones with the fewest swaps first" with scenarios {
  with_index(basic, () => {
    perfect: List<Text> = ["perfect\tbite\tB AY1 T", "perfect\tlight\tL AY1 T"]
    expect run_command("find index Night /") == listed(perfect)
    expect run_command("find index night 1 -f kin")
      == listed(perfect + ["near\tride\tR AY1 D", "near\tread\tR IY1 D", "near\tseed\tS IY1 D"])
    expect run_command("find index night x/ --families kin")
      == listed(["perfect\tdelight\tD IH0 L AY1 T", "near\tapplied\tAH0 P L AY1 D"])
  })
}

const clusters = Sample {
  words: """
    SPRITE  S P R AY1 T
    BRIGHT  B R AY1 T
    RIGHT  R AY1 T
    WRITE  R AY1 T
    LIGHT  L AY1 T
    FLIGHT  F L AY1 T
    RIDE  R AY1 D
    DELIGHT  D IH0 L AY1 T
    TONIGHT  T AH0 N AY1 T
    MOONLIGHT  M UW1 N L AY2 T
    TREAT  T R IY1 T
    STREET  S T R IY1 T
    GREET  G R IY1 T
    RETREAT  R IH0 T R IY1 T
    DISCREET  D IH0 S K R IY1 T
    COMPLETE  K AH0 M P L IY1 T

    """,
  kin: "T D\n",
  summary: "16 words, 16 pronunciations, 38 nodes, 390 bytes",
}

test "words rhyme after the same consonant, if their syllables begin differently" with scenarios {
  with_index(clusters, () => {
    expect run_command("find index right / -f kin") == listed([
      "perfect\tbright\tB R AY1 T",
      "perfect\tflight\tF L AY1 T",
      "perfect\tlight\tL AY1 T",
      "perfect\tsprite\tS P R AY1 T",
      "near\tride\tR AY1 D",
    ])

    expect run_command("find index flight x/")
      == listed(["perfect\tdelight\tD IH0 L AY1 T", "perfect\ttonight\tT AH0 N AY1 T"])
    expect run_command("find index flight //") == listed(["perfect\tmoonlight\tM UW1 N L AY2 T"])
    expect run_command("find index light //") == no_rhymes(`no rhyme for "light" fits //`)
    expect run_command("find index retreat /")
      == listed(["perfect\tgreet\tG R IY1 T", "perfect\tstreet\tS T R IY1 T"])
    expect run_command("find index retreat x/") == listed(["perfect\tcomplete\tK AH0 M P L IY1 T"])
    expect run_command(`find index Kleet x/ --sounds "K L IY1 T"`) == listed([
      "perfect\tcomplete\tK AH0 M P L IY1 T",
      "perfect\tdiscreet\tD IH0 S K R IY1 T",
      "perfect\tretreat\tR IH0 T R IY1 T",
    ])
  })
}

test "a word rhymes by each of its pronunciations, but never with itself" with scenarios {
  with_index(basic, () => {
    write_file("kin", "EH IY")
    expect run_command("find index read / -f kin")
      == listed(["perfect\tbed\tB EH1 D", "perfect\tseed\tS IY1 D"])
  })
}

test "a list that takes several batches is printed whole" with scenarios {
  spellings = List.filled_by(50, at => "{100 + at}{"w".repeat(batch_bytes / 20)}")
  sample = Sample { words: "a K AE1 T\n" + spellings.map(word => "{word} B AE1 T\n").join("") }
  with_index(sample, () => {
    expect run_command("find index a /")
      == listed(spellings.map(word => "perfect\t{word}\tB AE1 T"))
  })
}

test "find says why it has nothing to list" with scenarios {
  with_index(basic, () => {
    expect run_command("find index night xx/") == no_rhymes(`no rhyme for "night" fits xx/`)
    expect run_command("find index writer x/")
      == no_rhymes(`to rhyme with "writer", the pattern has to end in /x`)
    expect run_command("find index the /")
      == no_rhymes(`"the" has no stressed vowel, so nothing rhymes with it`)
  })
}

test "find warns of a family's sound that the dictionary doesn't have" with scenarios {
  with_index(basic, () => {
    write_file("kin", "T d AY1")
    expect run_command("find index night x/ -f kin") == CommandResult {
      stdout: "perfect\tdelight\tD IH0 L AY1 T\n",
      stderr: "rhyme: kin: the dictionary has no sound named d or AY1\n",
    }
  })
}

test "find refuses what it can't use" with scenarios {
  with_index(basic, () => {
    expect run_command("find index zippo /")
      == trouble(`"zippo" isn't in the dictionary, so give its --sounds`)
    expect run_command("find index night da-DUM")
      == trouble("a pattern has / or 1 for each strong syllable, and x or 0 for each weak one")
    expect run_command("find index night / -f gone") == trouble("gone: no such file or folder")
    expect run_command("find words night /")
      == trouble("this isn't an index that this version of `rhyme pack` wrote")

    file = read_file_bytes("index") else panic("the index was packed")
    write_file("index", file[..file.size / 2])
    expect run_command("find index night /")
      == trouble("the index is damaged, so pack the dictionary again")
  })
}

test "an index that the first release wrote is still searched" with scenarios {
  with_tool(() => {
    saved = "UkhZTUVTAAEWXV0XAAAAAABOQVkxVERJSDBMQUgwUBZ/fx8AAAAAAGFwcGxpZWRkZWxpZ2h0bmlnaHQXq6UK"
      + "AAAAAABagpafAQAAAAAAAAAPICgAAAAAAAAGAAAAAAAAAAwAAAAAAAAAAAYVAAAAAAAAAKsFAAAAAAAAAKttEsg="
    write_file("index", codec.from_base64(saved) else panic("it's Base64"))
    write_file("kin", "T D")
    expect run_command("find index night x/ -f kin")
      == listed(["perfect\tdelight\tD IH0 L AY1 T", "near\tapplied\tAH0 P L AY1 D"])
    expect run_command("sing index night e/ -f kin")
      == listed(["perfect\tdelight\tD IH0 L AY1 T\tx/", "near\tapplied\tAH0 P L AY1 D\tx/"])
    write_file("liked", "Night")
    expect run_command(`sing index tight e/ --end -s "T AY1 T" --prefer liked`)
      == listed(["perfect\tnight\tN AY1 T\t/", "perfect\tdelight\tD IH0 L AY1 T\tx/"])
  })
}

test "damage anywhere is all that find reports" with scenarios {
  with_index(basic, () => {
    write_file("kin", "T D stranger")
    request = each(
      "night / -f kin --stats",
      "zippo /",
      "the /",
      "x / -s QQ",
      "night / -f gone",
      "night / --prefer gone",
    )
    command = each("find", "sing")
    file = read_file_bytes("index") else panic("the index was packed")
    for at in 8..file.size by 7 {
      write_file("index", concat([file[..at], [~file[at]], file[at + 1..]]))
      expect run_command("{command} index {request}")
        == trouble("the index is damaged, so pack the dictionary again")
    }
  })
}

test "--sounds says a new name, or picks one way to say a word" with scenarios {
  with_index(basic, () => {
    expect run_command(`find index Brite / --sounds "B R AY2 T"`)
      == listed(["perfect\tbite\tB AY1 T", "perfect\tlight\tL AY1 T", "perfect\tnight\tN AY1 T"])
    expect run_command(`find index read / -s "R EH1 D"`) == listed(["perfect\tbed\tB EH1 D"])
  })
}

test "--sounds has to use the dictionary's sounds" with scenarios {
  with_index(basic, () => {
    expect run_command(`find index x / -s " "`) == trouble("--sounds is empty")
    for wrong in ["r", "AY", "AY3", "T1"] {
      expect run_command("find index x / -s \"{wrong} AY1 T\"") == trouble(
        "--sounds: the dictionary has no sound {wrong} (a vowel needs 0, 1 or 2 after it)"
      )
    }
  })
}

test "--stats says how much was searched" with scenarios {
  with_index(basic, () => {
    // The root's mask shows that no word has three syllables.
    expect run_command("find index night xx/ --stats").stderr
      .starts_with("rhyme: nodes visited: 1 of 26, branches skipped: 1\n")
  })
}

const song = Sample {
  words: """
    BRIGHT  B R AY1 T
    NIGHT  N AY1 T
    RIDE  R AY1 D
    DELIGHT  D IH0 L AY1 T
    AIRTIGHT  EH2 R T AY1 T
    POLITE  P L AY1 T
    POLITE(2)  P AH0 L AY1 T
    UPRIGHT  AH1 P R AY2 T
    UPRIGHT(2)  AH0 P R AY1 T
    MOONLIGHT  M UW1 N L AY2 T
    INSIDE  IH0 N S AY1 D
    OUTSIDE  AW1 T S AY1 D
    DYNAMITE  D AY1 N AH0 M AY2 T
    OVERNIGHT  OW2 V ER0 N AY1 T
    ELECTROLYTE  IH0 L EH1 K T R AH0 L AY2 T
    TOMATO  T AH0 M EY1 T OW2
    POTATO  P AH0 T EY1 T OW2
    TORNADO  T AO0 R N EY1 D OW2
    PLATO  P L EY1 T OW0
    GO  G OW1
    FREE  F R IY1
    HAPPY  HH AE1 P IY0
    ENERGY  EH1 N ER0 JH IY0
    FAMILY  F AE1 M L IY0
    FAMILY(2)  F AE1 M AH0 L IY0
    GUARANTEE  G EH2 R AH0 N T IY1

    """,
  kin: "T D\n",
  summary: "23 words, 26 pronunciations, 95 nodes, 673 bytes",
}

test "sing bends a 2 to weak, or a last 0 to strong" with scenarios {
  with_index(song, () => {
    expect run_command("sing index tomato x/x --end -f kin") == listed([
      "perfect\tpotato\tP AH0 T EY1 T OW2\tx/x",
      "perfect\tplato\tP L EY1 T OW0\t/x",
      "near\ttornado\tT AO0 R N EY1 D OW2\tx/x",
    ])

    expect run_command("sing index free 101") == listed([
      "perfect\tguarantee\tG EH2 R AH0 N T IY1\t/x/",
      "perfect\tenergy\tEH1 N ER0 JH IY0\t/x/",
      "perfect\tfamily\tF AE1 M AH0 L IY0\t/x/",
    ])
  })
}

test "with --end, longer words come first, and then those with fewer bends" with scenarios {
  with_index(song, () => {
    expect run_command("sing index bright x/x/ --end -f kin") == listed([
      "perfect\telectrolyte\tIH0 L EH1 K T R AH0 L AY2 T\tx/x/",
      "perfect\tdynamite\tD AY1 N AH0 M AY2 T\t/x/",
      "perfect\tovernight\tOW2 V ER0 N AY1 T\t/x/",
      "perfect\tdelight\tD IH0 L AY1 T\tx/",
      "perfect\tpolite\tP AH0 L AY1 T\tx/",
      "perfect\tupright\tAH0 P R AY1 T\tx/",
      "perfect\tairtight\tEH2 R T AY1 T\tx/",
      "perfect\tnight\tN AY1 T\t/",
      "near\tinside\tIH0 N S AY1 D\tx/",
      "near\tride\tR AY1 D\t/",
    ])
  })
}

test "e takes either beat, and a word is shown with the way that comes first" with scenarios {
  with_index(song, () => {
    expect run_command("sing index bright e/ -f kin") == listed([
      "perfect\tairtight\tEH2 R T AY1 T\t//",
      "perfect\tdelight\tD IH0 L AY1 T\tx/",
      "perfect\tmoonlight\tM UW1 N L AY2 T\t//",
      "perfect\tpolite\tP AH0 L AY1 T\tx/",
      "perfect\tupright\tAH0 P R AY1 T\tx/",
      "near\tinside\tIH0 N S AY1 D\tx/",
      "near\toutside\tAW1 T S AY1 D\t//",
    ])
  })
}

test "my own word may be sung in any of its ways" with scenarios {
  with_index(song, () => {
    expect run_command(`sing index Tastily eee --end --sounds "T EY1 S T AH0 L IY0"`) == listed([
      "perfect\tguarantee\tG EH2 R AH0 N T IY1\t/x/",
      "perfect\tenergy\tEH1 N ER0 JH IY0\t/x/",
      "perfect\tfree\tF R IY1\t/",
    ])

    expect run_command("sing index tomato e --end") == listed(["perfect\tgo\tG OW1\t/"])
  })
}

test "sing says why it has nothing to list" with scenarios {
  with_index(song, () => {
    expect run_command("sing index happy x/ --end")
      == no_rhymes(`to rhyme with "happy", the pattern has to end in /x`)
    expect run_command("sing index energy ex")
      == no_rhymes(`to rhyme with "energy", the pattern has to end in / or /xx`)
    expect run_command("sing index energy e1ee") == no_rhymes(`no rhyme for "energy" fits e/ee`)
    expect run_command(`sing index a e -s "T AH0"`)
      == no_rhymes(`"a" has no stressed vowel, so nothing rhymes with it`)
    expect run_command(`sing index a x -s "T AH0 T AH0"`)
      == no_rhymes(`to rhyme with "a", the pattern has to end in /`)
  })
}

test "only sing takes e and --end" with scenarios {
  with_index(song, () => {
    expect run_command("find index bright e/")
      == trouble("a pattern has / or 1 for each strong syllable, and x or 0 for each weak one")
    expect run_command("find index bright / --end").exit_code == 2
    for wrong in ["E/", "x-", `""`] {
      expect run_command("sing index bright {wrong}") == trouble(
        "a pattern has / or 1 for each strong syllable, x or 0 for each weak one, and e for one that "
          + "can take either beat"
      )
    }
  })
}

test "sing skips hopeless branches" with scenarios {
  with_index(song, () => {
    expect run_command("sing index bright eeee/ --stats").stderr
      .starts_with("rhyme: nodes visited: 1 of 95, branches skipped: 1\n")
  })
}

test "of a word's lines that tie, sing shows the first by its bytes" with scenarios {
  sample = Sample { words: "a K AE1 T\nb M AE1 T\nb B AE2 T\nb B AE1 T\nb S AE1 T\n" }
  with_index(sample, () => {
    expect run_command("sing index a /") == listed(["perfect\tb\tB AE1 T\t/"])
  })
}

const brand = Sample {
  words: """
    BRIGHT  B R AY1 T
    BITE  B AY1 T
    DWIGHT  D W AY1 T
    KITE  K AY1 T
    KNIGHT  N AY1 T
    NIGHT  N AY1 T
    WHITE  W AY1 T
    DELIGHT  D IH0 L AY1 T
    MCKNIGHT  M AH0 K N AY1 T
    TONIGHT  T AH0 N AY1 T
    DYNAMITE  D AY1 N AH0 M AY2 T
    OVERNIGHT  OW2 V ER0 N AY1 T
    BIKE  B AY1 K
    LIKE  L AY1 K
    SNAP  S N AE1 P
    BACK  B AE1 K
    CAT  K AE1 T
    CHECK  CH EH1 K
    JET  JH EH1 T
    STEP  S T EH1 P
    PLAY  P L EY1
    BALLET  B AE0 L EY1
    CAFÉ  K AE0 F EY1
    TODAY  T AH0 D EY1

    """,
  kin: "P T K\nAE EH\n",
  liked: "white\ntonight\nnight\nbright\nsparkle\nnight\njet\ncat\n",
  summary: "24 words, 24 pronunciations, 57 nodes, 516 bytes",
}

test "favorites come first, in the order that they had" with scenarios {
  with_index(brand, () => {
    expect run_command("find index bright / -f kin --prefer liked") == listed([
      "perfect\tnight\tN AY1 T",
      "perfect\twhite\tW AY1 T",
      "perfect\tbite\tB AY1 T",
      "perfect\tdwight\tD W AY1 T",
      "perfect\tkite\tK AY1 T",
      "perfect\tknight\tN AY1 T",
      "near\tbike\tB AY1 K",
      "near\tlike\tL AY1 K",
    ])

    expect run_command("sing index bright ex/ --end --prefer liked") == listed([
      "perfect\ttonight\tT AH0 N AY1 T\tx/",
      "perfect\tnight\tN AY1 T\t/",
      "perfect\twhite\tW AY1 T\t/",
      "perfect\tdynamite\tD AY1 N AH0 M AY2 T\t/x/",
      "perfect\tovernight\tOW2 V ER0 N AY1 T\t/x/",
      "perfect\tdelight\tD IH0 L AY1 T\tx/",
      "perfect\tmcknight\tM AH0 K N AY1 T\tx/",
      "perfect\tbite\tB AY1 T\t/",
      "perfect\tdwight\tD W AY1 T\t/",
      "perfect\tkite\tK AY1 T\t/",
      "perfect\tknight\tN AY1 T\t/",
    ])
  })
}

test "a near favorite passes near rhymes that have fewer swaps" with scenarios {
  with_index(brand, () => {
    expect run_command("find index snap / -f kin --prefer liked") == listed([
      "near\tcat\tK AE1 T",
      "near\tjet\tJH EH1 T",
      "near\tback\tB AE1 K",
      "near\tstep\tS T EH1 P",
      "near\tcheck\tCH EH1 K",
    ])
  })
}

test "a near favorite never passes a perfect rhyme" with scenarios {
  with_index(brand, () => {
    write_file("liked", "like white")
    printed = run_command("{each("find", "sing")} index bright / -f kin --prefer liked").stdout
    expect printed.lines().filter_map(line => line.split('\t').get(1))
      == ["white", "bite", "dwight", "kite", "knight", "night", "like", "bike"]
  })
}

test "the favorites' file is written like the families'" with scenarios {
  with_index(brand, () => {
    write_file(
      "messy",
      "\u{feff}# Words for the launch\r\nTODAY\tCafÉ  # not ballet\r\n\r\nball\r\n",
    )
    expect run_command("find index play x/ --prefer messy") == listed([
      "perfect\tcafé\tK AE0 F EY1",
      "perfect\ttoday\tT AH0 D EY1",
      "perfect\tballet\tB AE0 L EY1",
    ])

    write_file("none", "# white\n\n")
    expect run_command("find index bright / --prefer none") == listed([
      "perfect\tbite\tB AY1 T",
      "perfect\tdwight\tD W AY1 T",
      "perfect\tkite\tK AY1 T",
      "perfect\tknight\tN AY1 T",
      "perfect\tnight\tN AY1 T",
      "perfect\twhite\tW AY1 T",
    ])
  })
}

test "a favorite still has to rhyme and fit" with scenarios {
  with_index(brand, () => {
    expect run_command("sing index snap x/ -f kin --prefer liked")
      == no_rhymes(`no rhyme for "snap" fits x/`)
  })
}

test "favorites that can't be read are refused, as families are" with scenarios {
  with_index(brand, () => {
    write_file("latin", concat(["caf", [0xe9]]))
    request = "{each("find", "sing")} index bright {each("/", "xxx/")}"
    expect run_command("{request} --prefer missing.txt")
      == trouble("missing.txt: no such file or folder")
    for wrong in ["latin", "."] {
      refusal = run_command("{request} -f {wrong}")
      expect refusal.exit_code == 2 and run_command("{request} --prefer {wrong}") == refusal
    }
  })
}

test "only find and sing take --prefer" with scenarios {
  with_index(brand, () => {
    expect run_command("{each("find", "sing")} --help").stdout.contains("--prefer FILE")
    expect run_command("pack words -o index --prefer liked").exit_code == 2
  })
}

test "an index still opens if it has words and sounds that pack no longer writes" with scenarios {
  with_tool(() => {
    saved =
      "UkhZTUVTAAJ1AAAAAAAAAB1CIFIgQVkxIFQgKDIpIFcgSyA7OzsgbmV3IG/MgwYGDnIAEQIBAEEEAAAAAAAAAAAA"
        + "AAAAAAAAAOYCZgEAAAAAAAAAACMAAAAAAAIBEAEAAAAAAAAAAAAAAuEAAQAAAAAAAgEAUQAAAAAAAAAAAAAAAAAA"
        + "AAMABAACAAUAAAABAAAAAAAAAAAAAARDDkGSwTJlLJVIkAqBAAAAAAAAAAAcyAgAAgEgCQBwCAFA4ACkAGGEEYAq"
        + "AkIAAWASApAJgHhAAFwDwcQQATICgQAAAAAAAAAAAIXDcfk="
    write_file("index", codec.from_base64(saved) else panic("it's Base64"))
    expect run_command("find index bright /") == listed([
      "perfect\tbrite\t(2) B R AY1 T",
      "perfect\tc\u{8c}ur\tK AY1 T",
      "perfect\tson\to\u{303} AY1 T",
      "perfect\twon’t\tW AY1 T",
    ])
  })
}
