// What `sing` lists, and in what order.
import server/scenarios { CommandResult, run_command, write_file }
import /src/main { Sample, chain, listed, no_rhymes, trouble, with_index }

const song = Sample {
  words: """
    BRIGHT  B R AY1 T
    NIGHT  N AY1 T
    RIDE  R AY1 D
    DELIGHT  D IH0 L AY1 T
    AIRTIGHT  EH2 R T AY1 T
    POLITE  P L AY1 T
    POLITE(2)  P AH0 L AY1 T
    UPRIGHT  AH1 P R AY2 T
    UPRIGHT(2)  AH0 P R AY1 T
    MOONLIGHT  M UW1 N L AY2 T
    INSIDE  IH0 N S AY1 D
    OUTSIDE  AW1 T S AY1 D
    DYNAMITE  D AY1 N AH0 M AY2 T
    OVERNIGHT  OW2 V ER0 N AY1 T
    ELECTROLYTE  IH0 L EH1 K T R AH0 L AY2 T
    TOMATO  T AH0 M EY1 T OW2
    POTATO  P AH0 T EY1 T OW2
    TORNADO  T AO0 R N EY1 D OW2
    PLATO  P L EY1 T OW0
    GO  G OW1
    FREE  F R IY1
    HAPPY  HH AE1 P IY0
    ENERGY  EH1 N ER0 JH IY0
    FAMILY  F AE1 M L IY0
    FAMILY(2)  F AE1 M AH0 L IY0
    GUARANTEE  G EH2 R AH0 N T IY1

    """,
  kin: "T D\n",
  summary: "23 words, 26 pronunciations, 95 nodes, 673 bytes",
}

test "sing bends a 2 to weak, or a last 0 to strong" with scenarios {
  with_index(song, () => {
    expect run_command("sing index tomato x/x --end -f kin") == listed([
      "perfect\tpotato\tP AH0 T EY1 T OW2\tx/x",
      "perfect\tplato\tP L EY1 T OW0\t/x",
      "near\ttornado\tT AO0 R N EY1 D OW2\tx/x",
    ])

    expect run_command("sing index free 101") == listed([
      "perfect\tguarantee\tG EH2 R AH0 N T IY1\t/x/",
      "perfect\tenergy\tEH1 N ER0 JH IY0\t/x/",
      "perfect\tfamily\tF AE1 M AH0 L IY0\t/x/",
    ])
  })
}

test "with --end, longer words come first, and then those with fewer bends" with scenarios {
  with_index(song, () => {
    expect run_command("sing index bright x/x/ --end -f kin") == listed([
      "perfect\telectrolyte\tIH0 L EH1 K T R AH0 L AY2 T\tx/x/",
      "perfect\tdynamite\tD AY1 N AH0 M AY2 T\t/x/",
      "perfect\tovernight\tOW2 V ER0 N AY1 T\t/x/",
      "perfect\tdelight\tD IH0 L AY1 T\tx/",
      "perfect\tpolite\tP AH0 L AY1 T\tx/",
      "perfect\tupright\tAH0 P R AY1 T\tx/",
      "perfect\tairtight\tEH2 R T AY1 T\tx/",
      "perfect\tnight\tN AY1 T\t/",
      "near\tinside\tIH0 N S AY1 D\tx/",
      "near\tride\tR AY1 D\t/",
    ])
  })
}

test "e takes either beat, and a word is shown with the way that comes first" with scenarios {
  with_index(song, () => {
    expect run_command("sing index bright e/ -f kin") == listed([
      "perfect\tairtight\tEH2 R T AY1 T\t//",
      "perfect\tdelight\tD IH0 L AY1 T\tx/",
      "perfect\tmoonlight\tM UW1 N L AY2 T\t//",
      "perfect\tpolite\tP AH0 L AY1 T\tx/",
      "perfect\tupright\tAH0 P R AY1 T\tx/",
      "near\tinside\tIH0 N S AY1 D\tx/",
      "near\toutside\tAW1 T S AY1 D\t//",
    ])
  })
}

test "my own word may be sung in any of its ways" with scenarios {
  with_index(song, () => {
    expect run_command(`sing index Tastily eee --end --sounds "T EY1 S T AH0 L IY0"`) == listed([
      "perfect\tguarantee\tG EH2 R AH0 N T IY1\t/x/",
      "perfect\tenergy\tEH1 N ER0 JH IY0\t/x/",
      "perfect\tfree\tF R IY1\t/",
    ])

    expect run_command("sing index tomato e --end") == listed(["perfect\tgo\tG OW1\t/"])
  })
}

test "of a word's lines that tie, sing shows the first by its bytes" with scenarios {
  sample = Sample { words: "a K AE1 T\nb M AE1 T\nb B AE2 T\nb B AE1 T\nb S AE1 T\n" }
  with_index(sample, () => {
    expect run_command("sing index a /") == listed(["perfect\tb\tB AE1 T\t/"])
  })
}

test "sing says why it has nothing to list" with scenarios {
  with_index(song, () => {
    expect run_command("sing index happy x/ --end")
      == no_rhymes(`to rhyme with "happy", the pattern has to end in /x`)
    expect run_command("sing index energy ex")
      == no_rhymes(`to rhyme with "energy", the pattern has to end in / or /xx`)
    expect run_command("sing index energy e1ee") == no_rhymes(`no rhyme for "energy" fits e/ee`)
    expect run_command(`sing index a e -s "T AH0"`)
      == no_rhymes(`"a" has no stressed vowel, so nothing rhymes with it`)
    expect run_command(`sing index a x -s "T AH0 T AH0"`)
      == no_rhymes(`to rhyme with "a", the pattern has to end in /`)
  })
}

test "sing names each ending that would rhyme" with scenarios {
  with_index(chain, () => {
    expect run_command("sing index energy ex")
      == no_rhymes(`to rhyme with "energy", the pattern has to end in / or /xx`)
  })
}

test "if an option is given twice, only the last counts" with scenarios {
  with_index(chain, () => {
    write_file("typo", "T D\nT ZH\n")
    expect run_command("sing index bad / -f kin -f typo --prefer liked") == CommandResult {
      stdout: "near\that\tHH AE1 T\t/\nnear\tbat\tB AE1 T\t/\n",
      stderr: "rhyme: typo: the dictionary has no sound named ZH\n",
    }
  })
}

test "only sing takes e and --end" with scenarios {
  with_index(song, () => {
    expect run_command("find index bright e/")
      == trouble("a pattern has / or 1 for each strong syllable, and x or 0 for each weak one")
    expect run_command("find index bright / --end").exit_code == 2
    for wrong in ["E/", "x-", `""`] {
      expect run_command("sing index bright {wrong}") == trouble(
        "a pattern has / or 1 for each strong syllable, x or 0 for each weak one, and e for one that "
          + "can take either beat"
      )
    }
  })
}

test "sing skips hopeless branches" with scenarios {
  with_index(song, () => {
    expect run_command("sing index bright eeee/ --stats").stderr
      .starts_with("rhyme: nodes visited: 1 of 95, branches skipped: 1\n")
  })
}
