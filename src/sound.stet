// One sound of a pronunciation, and how a dictionary writes it.
import unicode

pub type Beat = weak | strong

// A vowel is written with a digit after it, which gives its stress. Each vowel is one syllable.
pub table Kind | mark: Str | beat: Beat? {
  consonant    | ""        | none
  unstressed   | "0"       | :weak
  primary      | "1"       | :strong
  secondary    | "2"       | :strong
}

// The name leaves out the stress mark, so AY1 and AY2 are both named AY.
pub data Written { name: Str, kind: Kind }

// The number that a dictionary's alphabet gives to a name. It's quicker to compare than the text.
pub type Name = u32

pub data Sound { name: Name, kind: Kind }

pub Written is Shown {
  fn text(self) -> Text { "{@name}{@kind.mark}" }
}

pub spec fn has_mark(written: [u8]) -> Bool { written.last() is some('0') | some('1') | some('2') }

// The form in which sounds are stored, looked up and shown, which has their accents joined. It
// takes one sound or several, since nothing joins with a space.
pub fn joined(written: Str) -> Text {
  if written.is_ascii() { written } else { unicode.nfc(written) }
}

// Reads a sound such as "K" or "AE1". Returns none if it has no name, or an unknown stress mark.
pub fn parse(written: Str) -> Written? {
  claim if result is some(parsed) { written.bytes == parsed.name.bytes + parsed.kind.mark.bytes }
  claim if result is some(parsed) { not has_mark(parsed.name) }
  claim if result is some(parsed) {
    match written.bytes.last() {
      some('0') => parsed.kind.beat == :weak
      some('1') | some('2') => parsed.kind.beat == :strong
      else => parsed.kind.beat is none
    }
  }

  kind = Kind.all.first_where(each => each != :consonant and written.ends_with(each.mark))
    else Kind.consonant
  name = written.trim_suffix(kind.mark)
  if (try name.bytes.last()).is_digit() { return none }
  Written { name, kind }
}

test "a sound is a name, with a stress mark if it's a vowel" {
  expect parse("NG") == Written { name: "NG", kind: :consonant }
  expect parse("AH0") == Written { name: "AH", kind: :unstressed }
  expect parse("AY1") == Written { name: "AY", kind: :primary }
  expect parse("aɪ2") == Written { name: "aɪ", kind: :secondary }
  expect parse(each("", "1", "AY3", "AY11")) is none
}

test "a sound prints as it was written" (written: Text) {
  if parse(written) is some(sound) { expect "{sound}" == written }
}
