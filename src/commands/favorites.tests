// How `--prefer` reorders a list.
import server/scenarios { run_command, write_file }
import /src/main { Sample, listed, no_rhymes, trouble, with_index }

const brand = Sample {
  words: """
    BRIGHT  B R AY1 T
    BITE  B AY1 T
    DWIGHT  D W AY1 T
    KITE  K AY1 T
    KNIGHT  N AY1 T
    NIGHT  N AY1 T
    WHITE  W AY1 T
    DELIGHT  D IH0 L AY1 T
    MCKNIGHT  M AH0 K N AY1 T
    TONIGHT  T AH0 N AY1 T
    DYNAMITE  D AY1 N AH0 M AY2 T
    OVERNIGHT  OW2 V ER0 N AY1 T
    BIKE  B AY1 K
    LIKE  L AY1 K
    SNAP  S N AE1 P
    BACK  B AE1 K
    CAT  K AE1 T
    CHECK  CH EH1 K
    JET  JH EH1 T
    STEP  S T EH1 P
    PLAY  P L EY1
    BALLET  B AE0 L EY1
    CAFÉ  K AE0 F EY1
    TODAY  T AH0 D EY1

    """,
  kin: "P T K\nAE EH\n",
  liked: "white\ntonight\nnight\nbright\nsparkle\nnight\njet\ncat\n",
  summary: "24 words, 24 pronunciations, 57 nodes, 516 bytes",
}

test "favorites come first, in the order that they had" with scenarios {
  with_index(brand, () => {
    expect run_command("find index bright / -f kin --prefer liked") == listed([
      "perfect\tnight\tN AY1 T",
      "perfect\twhite\tW AY1 T",
      "perfect\tbite\tB AY1 T",
      "perfect\tdwight\tD W AY1 T",
      "perfect\tkite\tK AY1 T",
      "perfect\tknight\tN AY1 T",
      "near\tbike\tB AY1 K",
      "near\tlike\tL AY1 K",
    ])

    expect run_command("sing index bright ex/ --end --prefer liked") == listed([
      "perfect\ttonight\tT AH0 N AY1 T\tx/",
      "perfect\tnight\tN AY1 T\t/",
      "perfect\twhite\tW AY1 T\t/",
      "perfect\tdynamite\tD AY1 N AH0 M AY2 T\t/x/",
      "perfect\tovernight\tOW2 V ER0 N AY1 T\t/x/",
      "perfect\tdelight\tD IH0 L AY1 T\tx/",
      "perfect\tmcknight\tM AH0 K N AY1 T\tx/",
      "perfect\tbite\tB AY1 T\t/",
      "perfect\tdwight\tD W AY1 T\t/",
      "perfect\tkite\tK AY1 T\t/",
      "perfect\tknight\tN AY1 T\t/",
    ])
  })
}

test "a near favorite passes near rhymes that have fewer swaps" with scenarios {
  with_index(brand, () => {
    expect run_command("find index snap / -f kin --prefer liked") == listed([
      "near\tcat\tK AE1 T",
      "near\tjet\tJH EH1 T",
      "near\tback\tB AE1 K",
      "near\tstep\tS T EH1 P",
      "near\tcheck\tCH EH1 K",
    ])
  })
}

test "a near favorite never passes a perfect rhyme" with scenarios {
  with_index(brand, () => {
    write_file("liked", "like white")
    printed = run_command("{each("find", "sing")} index bright / -f kin --prefer liked").stdout
    expect printed.lines().filter_map(line => line.split('\t').get(1))
      == ["white", "bite", "dwight", "kite", "knight", "night", "like", "bike"]
  })
}

test "a favorite still has to rhyme and fit" with scenarios {
  with_index(brand, () => {
    expect run_command("sing index snap x/ -f kin --prefer liked")
      == no_rhymes(`no rhyme for "snap" fits x/`)
  })
}

test "the favorites' file is written like the families'" with scenarios {
  with_index(brand, () => {
    write_file(
      "messy",
      "\u{feff}# Words for the launch\r\nTODAY\tCafÉ  # not ballet\r\n\r\nball\r\n",
    )
    expect run_command("find index play x/ --prefer messy") == listed([
      "perfect\tcafé\tK AE0 F EY1",
      "perfect\ttoday\tT AH0 D EY1",
      "perfect\tballet\tB AE0 L EY1",
    ])

    write_file("none", "# white\n\n")
    expect run_command("find index bright / --prefer none") == listed([
      "perfect\tbite\tB AY1 T",
      "perfect\tdwight\tD W AY1 T",
      "perfect\tkite\tK AY1 T",
      "perfect\tknight\tN AY1 T",
      "perfect\tnight\tN AY1 T",
      "perfect\twhite\tW AY1 T",
    ])
  })
}

test "favorites that can't be read are refused, as families are" with scenarios {
  with_index(brand, () => {
    write_file("latin", concat(["caf", [0xe9]]))
    request = "{each("find", "sing")} index bright {each("/", "xxx/")}"
    expect run_command("{request} --prefer missing.txt")
      == trouble("missing.txt: no such file or folder")
    for wrong in ["latin", "."] {
      refusal = run_command("{request} -f {wrong}")
      expect refusal.exit_code == 2 and run_command("{request} --prefer {wrong}") == refusal
    }
  })
}

test "only find and sing take --prefer" with scenarios {
  with_index(brand, () => {
    expect run_command("{each("find", "sing")} --help").stdout.contains("--prefer FILE")
    expect run_command("pack words -o index --prefer liked").exit_code == 2
  })
}
