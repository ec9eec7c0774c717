// What `pack` warns of: a lost stress digit, and a dictionary that's cut short.
import server/scenarios { CommandResult, read_file_bytes, run_command, write_file }
import /src/main { listed, trouble, with_tool }

fn lost_digit(line: Int, name: Str) -> Text {
  "rhyme: words: line {line}: {name} has no stress digit here, but has one elsewhere\n"
}

test "pack warns once of a sound that seems to have lost its digit" with scenarios {
  with_tool(() => {
    write_file(
      "words",
      """
        ;;; IH alone in a comment doesn't count
        KITE  K AY1 T
        DELITE  D IH L AY1 T
        INVITE  IH0 N V AY1 T
        EXCITE  IH K S AY1 T

        """,
    )
    expect run_command("pack words -o index") == CommandResult {
      stdout: "4 words, 4 pronunciations, 13 nodes, 192 bytes\n",
      stderr: lost_digit(3, "IH"),
    }

    // It's still read as a consonant.
    expect run_command("find index kite /")
      == listed(["perfect\tdelite\tD IH L AY1 T", "perfect\texcite\tIH K S AY1 T"])
  })
}

test "warnings come in the order of the first uses without a digit" with scenarios {
  with_tool(() => {
    write_file("words", "a AA1 EY2 IY0 K # K0 OW\n\nb IY EY OW1\nc AA IY\n")
    expect run_command("pack words -o index").stderr
      == lost_digit(3, "IY") + lost_digit(3, "EY") + lost_digit(4, "AA")
  })
}

test "a pack that's refused has no warnings" with scenarios {
  with_tool(() => {
    write_file("bad", "a EY1 EY\nb\n")
    expect run_command("pack bad -o index")
      == trouble("bad: line 2: expected a word, and then its sounds")
    write_file("flat", "a AH0 AH\n")
    expect run_command("pack flat -o index")
      == trouble("flat: no word has a stressed vowel, such as AE1")
    write_file("slip", "a EY1 EY\n")
    expect run_command("pack slip -o words")
      == trouble("--out isn't an index, so remove it first if you mean to replace it")
  })
}

fn cut_short(line: Int) -> Text {
  "rhyme: words: line {line}: there's no line feed at the end, so the file may be cut short\n"
}

test "pack warns of a dictionary that doesn't end in a line feed" with scenarios {
  with_tool(() => {
    write_file("words", "SKY  S K AY1\nBRIGHT  B R AY1 T\nNIGHT  N AY1")
    expect run_command("pack words -o index") == CommandResult {
      stdout: "3 words, 3 pronunciations, 9 nodes, 165 bytes\n",
      stderr: cut_short(3),
    }
  })
}

// The line feed that would end the last line changes nothing but the warning.
fn expect_cut_noticed(cut: [u8]) {
  write_file("words", concat([cut, "\n"]))
  (ended, saved) = (run_command("pack words -o index"), read_file_bytes("index"))
  write_file("index", "")
  write_file("words", cut)
  packed = run_command("pack words -o index")
  if ended.exit_code != 0 or cut.ends_with("\n") {
    expect packed == ended
  } else if cut.ends_with("\r") {
    expect packed.exit_code == 2 and packed.stderr.count("\n") == 1
  } else {
    last_line = cut.count(byte => byte == '\n') + 1
    expect packed == CommandResult { ..ended, stderr: ended.stderr + cut_short(last_line) }
    expect read_file_bytes("index") == saved
  }
}

test "wherever a line is cut, pack either refuses the dictionary or warns" with scenarios {
  whole = "SKY  S K AY1\n\n ;; a\nÉH(2)  AY õ1 # b\r\n\u{feff}I  AY1 T\n"
  with_tool(() => {
    for size in 0..=whole.size { expect_cut_noticed(whole.bytes[..size]) }
  })
}

test "a cut is noticed at the end of a piece that the file is read in" with scenarios {
  whole = "CAT  K AE1 T  T\n".repeat(4100)
  with_tool(() => expect_cut_noticed(whole[..64 * 1024 + each(-1, 0, 1, 6)]))
}
