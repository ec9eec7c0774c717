// What `find` lists, and what it says when it can't.
import server/scenarios { CommandResult, read_file_bytes, run_command, write_file }
import /src/main { Sample, basic, chain, listed, no_rhymes, trouble, with_index }

test "find lists perfect rhymes, and then near ones with the fewest swaps first" with scenarios {
  with_index(basic, () => {
    perfect: List<Text> = ["perfect\tbite\tB AY1 T", "perfect\tlight\tL AY1 T"]
    expect run_command("find index Night /") == listed(perfect)
    expect run_command("find index night 1 -f kin")
      == listed(perfect + ["near\tride\tR AY1 D", "near\tread\tR IY1 D", "near\tseed\tS IY1 D"])
    expect run_command("find index night x/ --families kin")
      == listed(["perfect\tdelight\tD IH0 L AY1 T", "near\tapplied\tAH0 P L AY1 D"])
  })
}

const clusters = Sample {
  words: """
    SPRITE  S P R AY1 T
    BRIGHT  B R AY1 T
    RIGHT  R AY1 T
    WRITE  R AY1 T
    LIGHT  L AY1 T
    FLIGHT  F L AY1 T
    RIDE  R AY1 D
    DELIGHT  D IH0 L AY1 T
    TONIGHT  T AH0 N AY1 T
    MOONLIGHT  M UW1 N L AY2 T
    TREAT  T R IY1 T
    STREET  S T R IY1 T
    GREET  G R IY1 T
    RETREAT  R IH0 T R IY1 T
    DISCREET  D IH0 S K R IY1 T
    COMPLETE  K AH0 M P L IY1 T

    """,
  kin: "T D\n",
  summary: "16 words, 16 pronunciations, 38 nodes, 390 bytes",
}

test "words rhyme after the same consonant, if their syllables begin differently" with scenarios {
  with_index(clusters, () => {
    expect run_command("find index right / -f kin") == listed([
      "perfect\tbright\tB R AY1 T",
      "perfect\tflight\tF L AY1 T",
      "perfect\tlight\tL AY1 T",
      "perfect\tsprite\tS P R AY1 T",
      "near\tride\tR AY1 D",
    ])

    expect run_command("find index flight x/")
      == listed(["perfect\tdelight\tD IH0 L AY1 T", "perfect\ttonight\tT AH0 N AY1 T"])
    expect run_command("find index flight //") == listed(["perfect\tmoonlight\tM UW1 N L AY2 T"])
    expect run_command("find index light //") == no_rhymes(`no rhyme for "light" fits //`)
    expect run_command("find index retreat /")
      == listed(["perfect\tgreet\tG R IY1 T", "perfect\tstreet\tS T R IY1 T"])
    expect run_command("find index retreat x/") == listed(["perfect\tcomplete\tK AH0 M P L IY1 T"])
    expect run_command(`find index Kleet x/ --sounds "K L IY1 T"`) == listed([
      "perfect\tcomplete\tK AH0 M P L IY1 T",
      "perfect\tdiscreet\tD IH0 S K R IY1 T",
      "perfect\tretreat\tR IH0 T R IY1 T",
    ])
  })
}

test "a word rhymes by each of its pronunciations, but never with itself" with scenarios {
  with_index(basic, () => {
    write_file("kin", "EH IY")
    expect run_command("find index read / -f kin")
      == listed(["perfect\tbed\tB EH1 D", "perfect\tseed\tS IY1 D"])
  })
}

test "a word that's said like one of my word's ways may be a near rhyme for another"
    with scenarios {
  with_index(chain, () => {
    expect run_command("find index read / -f kin")
      == listed(["perfect\tbed\tB EH1 D", "perfect\tseed\tS IY1 D", "near\tred\tR EH1 D"])
  })
}

test "a near rhyme swaps sounds within one family, and never adds one" with scenarios {
  with_index(chain, () => {
    expect run_command("find index bat / -f kin")
      == listed(["perfect\that\tHH AE1 T", "near\tbad\tB AE1 D"])
  })
}

test "--sounds says a new name, or picks one way to say a word" with scenarios {
  with_index(basic, () => {
    expect run_command(`find index Brite / --sounds "B R AY2 T"`)
      == listed(["perfect\tbite\tB AY1 T", "perfect\tlight\tL AY1 T", "perfect\tnight\tN AY1 T"])
    expect run_command(`find index read / -s "R EH1 D"`) == listed(["perfect\tbed\tB EH1 D"])
  })
}

test "--sounds has to use the dictionary's sounds" with scenarios {
  with_index(basic, () => {
    expect run_command(`find index x / -s " "`) == trouble("--sounds is empty")
    for wrong in ["r", "AY", "AY3", "T1"] {
      expect run_command("find index x / -s \"{wrong} AY1 T\"") == trouble(
        "--sounds: the dictionary has no sound {wrong} (a vowel needs 0, 1 or 2 after it)"
      )
    }
  })
}

test "--sounds is refused for a sound that the dictionary has never had" with scenarios {
  with_index(chain, () => {
    expect run_command(`find index Zat / --sounds "ZZ AE1 T"`)
      == trouble("--sounds: the dictionary has no sound ZZ (a vowel needs 0, 1 or 2 after it)")
  })
}

test "find says why it has nothing to list" with scenarios {
  with_index(basic, () => {
    expect run_command("find index night xx/") == no_rhymes(`no rhyme for "night" fits xx/`)
    expect run_command("find index writer x/")
      == no_rhymes(`to rhyme with "writer", the pattern has to end in /x`)
    expect run_command("find index the /")
      == no_rhymes(`"the" has no stressed vowel, so nothing rhymes with it`)
  })
}

test "a word with no stressed vowel has no rhyme, even for a pattern that it fits" with scenarios {
  with_index(chain, () => {
    expect run_command("find index the x")
      == no_rhymes(`"the" has no stressed vowel, so nothing rhymes with it`)
  })
}

test "find warns of a family's sound that the dictionary doesn't have" with scenarios {
  with_index(basic, () => {
    write_file("kin", "T d AY1")
    expect run_command("find index night x/ -f kin") == CommandResult {
      stdout: "perfect\tdelight\tD IH0 L AY1 T\n",
      stderr: "rhyme: kin: the dictionary has no sound named d or AY1\n",
    }
  })
}

test "find refuses what it can't use" with scenarios {
  with_index(basic, () => {
    expect run_command("find index zippo /")
      == trouble(`"zippo" isn't in the dictionary, so give its --sounds`)
    expect run_command("find index night da-DUM")
      == trouble("a pattern has / or 1 for each strong syllable, and x or 0 for each weak one")
    expect run_command("find index night / -f gone") == trouble("gone: no such file or folder")
    expect run_command("find words night /")
      == trouble("this isn't an index that this version of `rhyme pack` wrote")

    file = read_file_bytes("index") else panic("the index was packed")
    write_file("index", file[..file.size / 2])
    expect run_command("find index night /")
      == trouble("the index is damaged, so pack the dictionary again")
  })
}

test "--stats says how much was searched" with scenarios {
  with_index(basic, () => {
    // The root's mask shows that no word has three syllables.
    expect run_command("find index night xx/ --stats").stderr
      .starts_with("rhyme: nodes visited: 1 of 26, branches skipped: 1\n")
  })
}
