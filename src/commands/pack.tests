// What `pack` saves, and which files it may replace.
import server/scenarios {
  CommandResult, check_all_or_nothing, read_file, read_file_bytes, run_command, write_file,
}
import /src/main { chain, trouble, with_index, with_tool, words }

test "pack says what it saved" with scenarios {
  with_tool(() => {
    expect run_command("pack words -o index")
      == CommandResult { stdout: "5 words, 6 pronunciations, 13 nodes, 202 bytes\n" }
  })
}

test "pack saves nothing if it can't read the dictionary" with scenarios {
  with_tool(() => {
    write_file("bad", "a EY1\nb\n")
    expect run_command("pack bad -o index")
      == trouble("bad: line 2: expected a word, and then its sounds")
    write_file("flat", "cat K AE T\n")
    expect run_command("pack flat -o index")
      == trouble("flat: no word has a stressed vowel, such as AE1")
    expect run_command("pack words").exit_code == 2
    expect run_command("pack gone -o index") == trouble("gone: no such file or folder")
    expect read_file("index") is none
  })
}

test "a mistake has its line's number, however many pieces the file is read in" with scenarios {
  with_tool(() => {
    write_file("bad", "a{" EY1".repeat(20_000)}\n{"cat K AE1 T\n".repeat(12_000)}b\n")
    expect run_command("pack bad -o index")
      == trouble("bad: line 12002: expected a word, and then its sounds")
  })
}

test "the dictionary survives being named as the index" with scenarios {
  with_tool(() => {
    expect run_command("pack words -o ./words") == trouble("--out is the dictionary itself")
    expect run_command("pack words -o index").exit_code == 0
    expect run_command("pack index -o words")
      == trouble("index: line 1: there's a control character, so this isn't a dictionary")
    expect read_file("words") == words
  })
}

test "pack never replaces a file of the user's" (first: u8, rest: List<u8>) with scenarios {
  with_tool(() => {
    own = each(concat([[first], rest]), concat([words]), concat(["RHYMES  R AY1 M Z\n", rest]))
    write_file("own", own)
    expect run_command("pack words -o own")
      == trouble("--out isn't an index, so remove it first if you mean to replace it")
    expect read_file_bytes("own") == own
  })
}

test "the families survive being named as the index" with scenarios {
  with_index(chain, () => {
    expect run_command("pack words -o kin")
      == trouble("--out isn't an index, so remove it first if you mean to replace it")
    expect read_file("kin") == chain.kin
  })
}

test "pack replaces an empty file, or an index of any version, even a damaged one" with scenarios {
  with_tool(() => {
    expect run_command("pack words -o fresh").exit_code == 0
    fresh = read_file_bytes("fresh") else panic("the index was packed")
    for was in [[], fresh[..8], fresh[..100], fresh + [0], concat([fresh[..7], [1, 0]])] {
      write_file("index", was)
      expect run_command("pack words -o index").exit_code == 0
      expect read_file_bytes("index") == fresh
    }
  })
}

test "whatever fails, the index is the old one or the new one" with scenarios {
  with_tool(() => {
    write_file("older", "a EY1")
    expect run_command("pack older -o index").exit_code == 0
    check_all_or_nothing("pack words -o index")
  })
}
