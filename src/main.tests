// These tests run the real main on a simulated machine.
import server/scenarios { CommandResult, check_all_or_nothing, read_file, run_command, write_file }

const words = """
  ;;; A few words
  BITE  B AY1 T
  DELIGHT  D IH0 L AY1 T
  LIGHT  L AY1 T
  NIGHT  N AY1 T
  READ  R EH1 D
  READ(1)  R IY1 D
  """

fn with_tool(scene: fn()) {
  scenarios.run(main, autostart: false, files: [("words", words)], scene)
}

fn trouble(message: Str) -> CommandResult {
  CommandResult { exit_code: 2, stderr: "rhyme: {message}\n" }
}

test "pack says what it saved" with scenarios {
  with_tool(() => {
    expect run_command("pack words -o index")
      == CommandResult { stdout: "5 words, 6 pronunciations, 13 nodes, 144 bytes\n" }
  })
}

test "pack saves nothing if it can't read the dictionary" with scenarios {
  with_tool(() => {
    write_file("bad", "a EY1\nb\n")
    expect run_command("pack bad -o index")
      == trouble("bad: line 2: expected a word, and then its sounds")
    expect run_command("pack gone -o index") == trouble("gone: no such file or folder")
    expect read_file("index") is none
  })
}

test "the dictionary survives being named as the index" with scenarios {
  with_tool(() => {
    expect run_command("pack words -o ./words") == trouble("--out is the dictionary itself")
    expect run_command("pack words -o index").exit_code == 0
    expect run_command("pack index -o words")
      == trouble("index: line 1: there's a control character, so this isn't a dictionary")
    expect read_file("words") == words
  })
}

test "whatever fails, the index is the old one or the new one" with scenarios {
  with_tool(() => {
    write_file("older", "a EY1")
    expect run_command("pack older -o index").exit_code == 0
    check_all_or_nothing("pack words -o index")
  })
}
