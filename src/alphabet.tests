pub fn show(known: Alphabet, sounds: [Sound]) -> Text {
  var out = List<u8>()
  known.write(edit out, sounds)
  out.trim_end().utf8_lossy()
}

test "sounds are shown as they were written, however long" {
  written = "abcde1 abcdef abcdef2 abcdefg abcdefghijk0 aɪ1"
  known = of(written.words().list())
  expect show(known, known.sounds) == written
}

test "a vowel is found with any stress, but never as a consonant" {
  known = of(["T", "AY1", "N0", "AY0", "N"])
  expect known.names == ["T", "AY", "N"] and show(known, known.sounds) == "T AY1 N0 AY0 N"
  expect known.find("AY2") == Sound { name: 1, kind: :secondary }
  expect known.find(each("AY", "T1", "D", "AY3")) is none
}

test "a sound with a line feed in it is damage" { expect of(["A\nY1"]) fails Damaged {} }
