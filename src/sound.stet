// One sound of a pronunciation, and how a dictionary writes it.

pub type Beat = weak | strong

// A vowel is written with a digit after it, which gives its stress. Each vowel is one syllable.
pub table Kind | mark: Str | beat: Beat? {
  consonant    | ""        | none
  unstressed   | "0"       | :weak
  primary      | "1"       | :strong
  secondary    | "2"       | :strong
}

// The name leaves out the stress mark, so AY1 and AY2 are both named AY.
pub data Sound { name: Str, kind: Kind }

pub Sound is Shown {
  fn text(self) -> Text { "{@name}{@kind.mark}" }
}

// Reads a sound such as "K" or "AE1". Returns none if it has no name, or an unknown stress mark.
pub fn parse(written: Str) -> Sound? {
  kind = Kind.all.first_where(each => each != :consonant and written.ends_with(each.mark))
    else Kind.consonant
  name = written.trim_suffix(kind.mark)
  if (try name.bytes.last()).is_digit() { return none }
  Sound { name, kind }
}

// A vowel counts as being in an alphabet that has it with any stress.
pub fn Sound.is_in(self, alphabet: [Sound]) -> Bool {
  alphabet.any(known => known.name == @name and (known.kind == :consonant) == (@kind == :consonant))
}

test "a sound is a name, with a stress mark if it's a vowel" {
  expect parse("NG") == Sound { name: "NG", kind: :consonant }
  expect parse("AH0") == Sound { name: "AH", kind: :unstressed }
  expect parse("AY1") == Sound { name: "AY", kind: :primary }
  expect parse("aɪ2") == Sound { name: "aɪ", kind: :secondary }
  expect parse(each("", "1", "AY3", "AY11")) is none
}

test "a sound prints as it was written" (written: Text) {
  if parse(written) is some(sound) { expect "{sound}" == written }
}
