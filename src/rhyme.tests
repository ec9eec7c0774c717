import ./alphabet

const english = "AA1 AE1 AH0 AY1 B D DH ER0 EY1 F HH IH0 IY0 K L M N P R S T V"

fn sounds_of(written: Str) -> List<Sound> {
  known = alphabet.of(english.words().list())
  written.words().map(each => known.find(each) else panic("a test's sounds are listed above"))
}

fn swaps_between(word: Str, other: Str) -> Size? {
  kin = families.parse("T D\nD B\nAY EY\nAH IH\nER R", alphabet.of(english.words().list()))
  result = swaps(sounds_of(word), sounds_of(other), kin)
  expect swaps(sounds_of(other), sounds_of(word), kin) == result
  result
}

test swaps_between {
  "N AY1 T", "D IH0 L AY1 T"       => 0
  "N AY1 T", "D AY1 N AH0 M AY2 T" => 0  // Secondary stress counts.
  "EY1 T", "L EY1 T"               => 0  // No sound differs from any sound.
  "S IH1 T IY0", "P IH1 T IY0"     => 0
  "S IH1 T IY0", "P AA1 T IY0"     => none  // The match has to begin at the stress.
  "N AY1 T", "N AY1 T"             => none
  "EY1 T", "EY1 T"                 => none
  "L AY1 T", "D IH0 L AY1 T"       => none  // "Delight" may have all of "light" as its syllable.
  "L EY1", "P L EY1"               => 0
  "R IY0 AE1 K T", "B IY2 AE1 K T" => none  // Stress alone doesn't make that sound differ.
  "B IY1", "HH AE1 P IY0"          => none
  "DH AH0", "AH0"                  => none  // Nothing is stressed.
  "N AY1 T", "R AY1 D"             => 1
  "B AE1 T", "B AE1 D"             => 1  // A near rhyme may begin the same.
  "N AY1 T", "M EY1 D"             => 2
  "N AY1 T", "V AY1 B"             => none  // T and B are only related through D.
  "N AY1 T", "R AY1 T S"           => none
  "F AY1 ER0", "T AY1 R"           => none  // A vowel can't stand in for a consonant.
  "", ""                           => none
}

test "after the same consonant, leads tell two first vowels apart" {
  expect swaps_between("S P R AY1 T", each("B R AY1 T", "P R AY1 T", "R AY2 T")) == 0
  expect swaps_between("S P R AY1 T", "S P R AY2 T") is none
}

test "a first vowel's lead mustn't end the other word's" {
  expect swaps_between("F L AY1 T", each("D IH0 L AY1 T", "M AA1 N L AY2 T")) == 0
  expect swaps_between("L AY1 T", "M AA1 N L AY2 T") is none
  expect swaps_between("R IH0 T R IY1 T", each("S T R IY1 T", "K R IY1 T")) == 0
  expect swaps_between("R IH0 T R IY1 T", each("T R IY1 T", "R IY1 T")) is none
}

test "leads don't count if both words have an earlier vowel" {
  expect swaps_between("R IH0 T R IY1 T", "D IH0 S K R IY1 T") is none
}

test "a vowel that has a consonant's name is no part of a lead" {
  known = alphabet.of(["S", "N", "N0", "AY1"])
  [s, n, n0, _] = known.sounds[..] else panic("there are four")
  expect not begin_differently([s, n], [s, n0]) and not begin_differently([n0], [n])
  expect begin_differently([n, s], [n0, s])
}
