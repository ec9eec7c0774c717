// The setup for the tests in commands/, which run the real main on a simulated machine.
import server/scenarios { CommandResult, run_command, write_file }

pub const words = """
  ;;; A few words
  BITE  B AY1 T
  DELIGHT  D IH0 L AY1 T
  LIGHT  L AY1 T
  NIGHT  N AY1 T
  READ  R EH1 D
  READ(1)  R IY1 D

  """

// Starts with that dictionary as the file "words".
pub fn with_tool(scene: fn()) {
  scenarios.run(main, autostart: false, files: [("words", words)], scene)
}

// A dictionary, and the files that go with it.
pub data Sample {
  words: Text,
  kin: Text = "",
  liked: Text = "",
  summary: Text? = none,  // If it's given, `pack` has to print just this, with no warning.
}

// Saves a sample as the files "words", "kin" and "liked", and packs it as "index".
pub fn with_index(sample: Sample, scene: fn()) {
  with_tool(() => {
    write_file("words", sample.words)
    write_file("kin", sample.kin)
    write_file("liked", sample.liked)
    packed = run_command("pack words -o index")
    expect packed.exit_code == 0
    if sample.summary is some(summary) { expect packed == CommandResult { stdout: "{summary}\n" } }
    scene()
  })
}

pub fn trouble(message: Str) -> CommandResult {
  CommandResult { exit_code: 2, stderr: "rhyme: {message}\n" }
}

pub fn listed(lines: [Text]) -> CommandResult { CommandResult { stdout: lines.join("\n") + "\n" } }

pub fn no_rhymes(message: Str) -> CommandResult {
  CommandResult { ..trouble(message), exit_code: 1 }
}

pub const basic = Sample {
  words: words + "\n" + """
    APPLIED  AH0 P L AY1 D
    BED  B EH1 D
    RIDE  R AY1 D
    SEED  S IY1 D
    THE  DH AH0
    WRITER  R AY1 T ER0
    """,
  kin: "T D\nAY IY\n",
}

// Its families form a chain: T and B are each related to D, but not to each other.
pub const chain = Sample {
  words: """
    READ  R EH1 D
    READ(2)  R IY1 D
    READ(3)  R IY1 D
    RED  R EH1 D
    BED  B EH1 D
    SEED  S IY1 D
    BAT  B AE1 T
    BAD  B AE1 D
    CAB  K AE1 B
    HAT  HH AE1 T
    CATS  K AE1 T S
    THE  DH AH0
    ENERGY  EH1 N ER0 JH IY0

    """,
  kin: "T D\nD B\nEH IY\n",
  liked: "cab hat\n",
  summary: "11 words, 12 pronunciations, 28 nodes, 295 bytes",
}

// This one is here because it needs `batch_bytes`, which is private to main.
test "a list that takes several batches is printed whole" with scenarios {
  spellings = List.filled_by(50, at => "{100 + at}{"w".repeat(batch_bytes / 20)}")
  sample = Sample { words: "a K AE1 T\n" + spellings.map(word => "{word} B AE1 T\n").join("") }
  with_index(sample, () => {
    expect run_command("find index a /")
      == listed(spellings.map(word => "perfect\t{word}\tB AE1 T"))
  })
}
