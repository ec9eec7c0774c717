// These tests run the real main on a simulated machine.
import codec
import server/scenarios {
  CommandResult, check_all_or_nothing, read_file, read_file_bytes, run_command, write_file,
}

pub const words = """
  ;;; A few words
  BITE  B AY1 T
  DELIGHT  D IH0 L AY1 T
  LIGHT  L AY1 T
  NIGHT  N AY1 T
  READ  R EH1 D
  READ(1)  R IY1 D

  """

pub fn with_tool(scene: fn()) {
  scenarios.run(main, autostart: false, files: [("words", words)], scene)
}

// A dictionary, and the files that go with it.
pub data Sample {
  words: Text,
  kin: Text = "",
  liked: Text = "",
  summary: Text? = none,  // If it's given, `pack` has to print just this, with no warning.
}

// Saves a sample as the files "words", "kin" and "liked", and packs it as "index".
pub fn with_index(sample: Sample, scene: fn()) {
  with_tool(() => {
    write_file("words", sample.words)
    write_file("kin", sample.kin)
    write_file("liked", sample.liked)
    packed = run_command("pack words -o index")
    expect packed.exit_code == 0
    if sample.summary is some(summary) { expect packed == CommandResult { stdout: "{summary}\n" } }
    scene()
  })
}

pub fn trouble(message: Str) -> CommandResult {
  CommandResult { exit_code: 2, stderr: "rhyme: {message}\n" }
}

pub const basic = Sample {
  words: words + "\n" + """
    APPLIED  AH0 P L AY1 D
    BED  B EH1 D
    RIDE  R AY1 D
    SEED  S IY1 D
    THE  DH AH0
    WRITER  R AY1 T ER0
    """,
  kin: "T D\nAY IY\n",
}

pub fn listed(lines: [Text]) -> CommandResult { CommandResult { stdout: lines.join("\n") + "\n" } }

pub fn no_rhymes(message: Str) -> CommandResult {
  CommandResult { ..trouble(message), exit_code: 1 }
}

test "find lists perfect rhymes, and then near ones with the fewest swaps first" with scenarios {
  with_index(basic, () => {
    perfect: List<Text> = ["perfect\tbite\tB AY1 T", "perfect\tlight\tL AY1 T"]
    expect run_command("find index Night /") == listed(perfect)
    expect run_command("find index night 1 -f kin")
      == listed(perfect + ["near\tride\tR AY1 D", "near\tread\tR IY1 D", "near\tseed\tS IY1 D"])
    expect run_command("find index night x/ --families kin")
      == listed(["perfect\tdelight\tD IH0 L AY1 T", "near\tapplied\tAH0 P L AY1 D"])
  })
}

const clusters = Sample {
  words: """
    SPRITE  S P R AY1 T
    BRIGHT  B R AY1 T
    RIGHT  R AY1 T
    WRITE  R AY1 T
    LIGHT  L AY1 T
    FLIGHT  F L AY1 T
    RIDE  R AY1 D
    DELIGHT  D IH0 L AY1 T
    TONIGHT  T AH0 N AY1 T
    MOONLIGHT  M UW1 N L AY2 T
    TREAT  T R IY1 T
    STREET  S T R IY1 T
    GREET  G R IY1 T
    RETREAT  R IH0 T R IY1 T
    DISCREET  D IH0 S K R IY1 T
    COMPLETE  K AH0 M P L IY1 T

    """,
  kin: "T D\n",
  summary: "16 words, 16 pronunciations, 38 nodes, 390 bytes",
}

test "words rhyme after the same consonant, if their syllables begin differently" with scenarios {
  with_index(clusters, () => {
    expect run_command("find index right / -f kin") == listed([
      "perfect\tbright\tB R AY1 T",
      "perfect\tflight\tF L AY1 T",
      "perfect\tlight\tL AY1 T",
      "perfect\tsprite\tS P R AY1 T",
      "near\tride\tR AY1 D",
    ])

    expect run_command("find index flight x/")
      == listed(["perfect\tdelight\tD IH0 L AY1 T", "perfect\ttonight\tT AH0 N AY1 T"])
    expect run_command("find index flight //") == listed(["perfect\tmoonlight\tM UW1 N L AY2 T"])
    expect run_command("find index light //") == no_rhymes(`no rhyme for "light" fits //`)
    expect run_command("find index retreat /")
      == listed(["perfect\tgreet\tG R IY1 T", "perfect\tstreet\tS T R IY1 T"])
    expect run_command("find index retreat x/") == listed(["perfect\tcomplete\tK AH0 M P L IY1 T"])
    expect run_command(`find index Kleet x/ --sounds "K L IY1 T"`) == listed([
      "perfect\tcomplete\tK AH0 M P L IY1 T",
      "perfect\tdiscreet\tD IH0 S K R IY1 T",
      "perfect\tretreat\tR IH0 T R IY1 T",
    ])
  })
}

test "a word rhymes by each of its pronunciations, but never with itself" with scenarios {
  with_index(basic, () => {
    write_file("kin", "EH IY")
    expect run_command("find index read / -f kin")
      == listed(["perfect\tbed\tB EH1 D", "perfect\tseed\tS IY1 D"])
  })
}

test "a list that takes several batches is printed whole" with scenarios {
  spellings = List.filled_by(50, at => "{100 + at}{"w".repeat(batch_bytes / 20)}")
  sample = Sample { words: "a K AE1 T\n" + spellings.map(word => "{word} B AE1 T\n").join("") }
  with_index(sample, () => {
    expect run_command("find index a /")
      == listed(spellings.map(word => "perfect\t{word}\tB AE1 T"))
  })
}

test "find says why it has nothing to list" with scenarios {
  with_index(basic, () => {
    expect run_command("find index night xx/") == no_rhymes(`no rhyme for "night" fits xx/`)
    expect run_command("find index writer x/")
      == no_rhymes(`to rhyme with "writer", the pattern has to end in /x`)
    expect run_command("find index the /")
      == no_rhymes(`"the" has no stressed vowel, so nothing rhymes with it`)
  })
}

test "find warns of a family's sound that the dictionary doesn't have" with scenarios {
  with_index(basic, () => {
    write_file("kin", "T d AY1")
    expect run_command("find index night x/ -f kin") == CommandResult {
      stdout: "perfect\tdelight\tD IH0 L AY1 T\n",
      stderr: "rhyme: kin: the dictionary has no sound named d or AY1\n",
    }
  })
}

test "find refuses what it can't use" with scenarios {
  with_index(basic, () => {
    expect run_command("find index zippo /")
      == trouble(`"zippo" isn't in the dictionary, so give its --sounds`)
    expect run_command("find index night da-DUM")
      == trouble("a pattern has / or 1 for each strong syllable, and x or 0 for each weak one")
    expect run_command("find index night / -f gone") == trouble("gone: no such file or folder")
    expect run_command("find words night /")
      == trouble("this isn't an index that this version of `rhyme pack` wrote")

    file = read_file_bytes("index") else panic("the index was packed")
    write_file("index", file[..file.size / 2])
    expect run_command("find index night /")
      == trouble("the index is damaged, so pack the dictionary again")
  })
}

test "an index that the first release wrote is still searched" with scenarios {
  with_tool(() => {
    saved = "UkhZTUVTAAEWXV0XAAAAAABOQVkxVERJSDBMQUgwUBZ/fx8AAAAAAGFwcGxpZWRkZWxpZ2h0bmlnaHQXq6UK"
      + "AAAAAABagpafAQAAAAAAAAAPICgAAAAAAAAGAAAAAAAAAAwAAAAAAAAAAAYVAAAAAAAAAKsFAAAAAAAAAKttEsg="
    write_file("index", codec.from_base64(saved) else panic("it's Base64"))
    write_file("kin", "T D")
    expect run_command("find index night x/ -f kin")
      == listed(["perfect\tdelight\tD IH0 L AY1 T", "near\tapplied\tAH0 P L AY1 D"])
    expect run_command("sing index night e/ -f kin")
      == listed(["perfect\tdelight\tD IH0 L AY1 T\tx/", "near\tapplied\tAH0 P L AY1 D\tx/"])
    write_file("liked", "Night")
    expect run_command(`sing index tight e/ --end -s "T AY1 T" --prefer liked`)
      == listed(["perfect\tnight\tN AY1 T\t/", "perfect\tdelight\tD IH0 L AY1 T\tx/"])
  })
}

test "damage anywhere is all that find reports" with scenarios {
  with_index(basic, () => {
    write_file("kin", "T D stranger")
    request = each(
      "night / -f kin --stats",
      "zippo /",
      "the /",
      "x / -s QQ",
      "night / -f gone",
      "night / --prefer gone",
    )
    command = each("find", "sing")
    file = read_file_bytes("index") else panic("the index was packed")
    for at in 8..file.size by 7 {
      write_file("index", concat([file[..at], [~file[at]], file[at + 1..]]))
      expect run_command("{command} index {request}")
        == trouble("the index is damaged, so pack the dictionary again")
    }
  })
}

test "--sounds says a new name, or picks one way to say a word" with scenarios {
  with_index(basic, () => {
    expect run_command(`find index Brite / --sounds "B R AY2 T"`)
      == listed(["perfect\tbite\tB AY1 T", "perfect\tlight\tL AY1 T", "perfect\tnight\tN AY1 T"])
    expect run_command(`find index read / -s "R EH1 D"`) == listed(["perfect\tbed\tB EH1 D"])
  })
}

test "--sounds has to use the dictionary's sounds" with scenarios {
  with_index(basic, () => {
    expect run_command(`find index x / -s " "`) == trouble("--sounds is empty")
    for wrong in ["r", "AY", "AY3", "T1"] {
      expect run_command("find index x / -s \"{wrong} AY1 T\"") == trouble(
        "--sounds: the dictionary has no sound {wrong} (a vowel needs 0, 1 or 2 after it)"
      )
    }
  })
}

test "--stats says how much was searched" with scenarios {
  with_index(basic, () => {
    // The root's mask shows that no word has three syllables.
    expect run_command("find index night xx/ --stats").stderr
      .starts_with("rhyme: nodes visited: 1 of 26, branches skipped: 1\n")
  })
}

test "an index still opens if it has words and sounds that pack no longer writes" with scenarios {
  with_tool(() => {
    saved =
      "UkhZTUVTAAJ1AAAAAAAAAB1CIFIgQVkxIFQgKDIpIFcgSyA7OzsgbmV3IG/MgwYGDnIAEQIBAEEEAAAAAAAAAAAA"
        + "AAAAAAAAAOYCZgEAAAAAAAAAACMAAAAAAAIBEAEAAAAAAAAAAAAAAuEAAQAAAAAAAgEAUQAAAAAAAAAAAAAAAAAA"
        + "AAMABAACAAUAAAABAAAAAAAAAAAAAARDDkGSwTJlLJVIkAqBAAAAAAAAAAAcyAgAAgEgCQBwCAFA4ACkAGGEEYAq"
        + "AkIAAWASApAJgHhAAFwDwcQQATICgQAAAAAAAAAAAIXDcfk="
    write_file("index", codec.from_base64(saved) else panic("it's Base64"))
    expect run_command("find index bright /") == listed([
      "perfect\tbrite\t(2) B R AY1 T",
      "perfect\tc\u{8c}ur\tK AY1 T",
      "perfect\tson\to\u{303} AY1 T",
      "perfect\twon’t\tW AY1 T",
    ])
  })
}
