import ./alphabet

const english = "AA1 AE1 AH0 AY1 B D DH ER0 EY1 F HH IH0 IY0 K L M N P R S T V"

fn sounds_of(written: Str) -> List<Sound> {
  known = alphabet.of(english.words().list())
  written.words().map(each => known.find(each) else panic("a test's sounds are listed above"))
}

fn swaps_between(word: Str, other: Str) -> Size? {
  kin = families.parse("T D\nD B\nAY EY\nAH IH\nER R", alphabet.of(english.words().list()))
  result = swaps(sounds_of(word), sounds_of(other), kin)
  expect swaps(sounds_of(other), sounds_of(word), kin) == result
  result
}

test swaps_between {
  "N AY1 T", "D IH0 L AY1 T"       => 0
  "N AY1 T", "D AY1 N AH0 M AY2 T" => 0  // Secondary stress counts.
  "EY1 T", "L EY1 T"               => 0  // No sound differs from any sound.
  "S IH1 T IY0", "P IH1 T IY0"     => 0
  "S IH1 T IY0", "P AA1 T IY0"     => none  // The match has to begin at the stress.
  "N AY1 T", "N AY1 T"             => none
  "EY1 T", "EY1 T"                 => none
  "L AY1 T", "D IH0 L AY1 T"       => none  // They don't differ just before it.
  "L EY1", "P L EY1"               => none
  "R IY0 AE1 K T", "B IY2 AE1 K T" => none  // Stress alone doesn't make that sound differ.
  "B IY1", "HH AE1 P IY0"          => none
  "DH AH0", "AH0"                  => none  // Nothing is stressed.
  "N AY1 T", "R AY1 D"             => 1
  "B AE1 T", "B AE1 D"             => 1  // A near rhyme may begin the same.
  "N AY1 T", "M EY1 D"             => 2
  "N AY1 T", "V AY1 B"             => none  // T and B are only related through D.
  "N AY1 T", "R AY1 T S"           => none
  "F AY1 ER0", "T AY1 R"           => none  // A vowel can't stand in for a consonant.
  "", ""                           => none
}
