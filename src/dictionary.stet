// The rules of a pronouncing dictionary, which parser.stet reads. It has the form of CMUdict:
//
//   ;; a comment
//   READ     R EH1 D  ;; another
//   READ(2)  R IY1 D  # and another
import unicode

// A sound's position in the alphabet.
pub type Label = u32

pub table Mistake   | message: Str {
  control_character | "there's a control character, so this isn't a dictionary"
  odd_space         | "there's a no-break or other odd space, so use a plain one"
  garbled           | "there's a garbled character, so type it again"
  no_sounds         | "expected a word, and then its sounds"
  bad_sound         | "expected each sound to be a name, with 0, 1 or 2 after it if it's a vowel"
  stray_number      | "a number such as (2) isn't a sound, so join it to its word"
}

pub type Invalid = line(Int, Mistake) | no_stress_marks

pub Invalid is Shown {
  fn text(self) -> Text {
    match self {
      :line(number, mistake) => "line {number}: {mistake.message}"
      :no_stress_marks => "no word has a stressed vowel, such as AE1"
    }
  }
}

// The first use of a name without a stress digit, if it's also used with one. That may be
// deliberate, as with N and N0, so it's no Mistake.
pub data LostDigit { name: Text, line: Size }

pub LostDigit is Shown {
  fn text(self) -> Text {
    "line {@line}: {@name} has no stress digit here, but has one elsewhere"
  }
}

pub const control_characters = ascii_set_where(c => (c < ' ' and c != '\t') or c == 0x7f)

// Refuses what a comment may have, but a word or a sound may not.
pub fn check_characters(field: Str) fails Mistake {
  if field.is_ascii() { return }
  for c in field.chars {
    // Such a space may have been meant to end a word or a sound, or to be a part of it.
    if c.is_space() or c is '\u{200b}' | '\u{2060}' | '\u{feff}' { fail :odd_space }
    if c is '\u{80}'..='\u{9f}' { fail :garbled }
  }
}

// The form in which a word is stored, looked up and listed. Case folding wouldn't do, since it
// respells words such as "Straße".
pub fn spelling(word: Str) -> Text {
  if word.is_ascii() { return word.lower_ascii() }
  var lower = unicode.lower(word)

  // Both curly apostrophes begin with this byte, and looking for it saves copying most words.
  if lower.bytes.has(0xe2) { lower = lower.replace("’", "'").replace("‘", "'") }
  unicode.nfc(lower)
}

// A word's later pronunciations are numbered, as in READ(2). This measures it without the number.
pub fn stem_size(word: [u8]) -> Size {
  (stem, some(number)) =
    (word.strip_suffix(")") else return word.size).cut_last('(') else return word.size
  if stem.is_empty() or number.parse_digits(10) is none { word.size } else { stem.size }
}

// Whether it's digits alone in parentheses. An older index may have such a sound, so `sound.parse`
// still takes one.
pub fn is_number(field: Str) -> Bool {
  field.size > 2
    and field.starts_with("(")
    and field.ends_with(")")
    and field.bytes[1..field.size - 1].all(byte => byte.is_digit())
}

// The bytes from 0x80 to 0x9f, which are all that differ from Latin-1. The five that aren't defined
// become control characters, so they're refused outside a comment.
const windows_1252: List<Char> =
  "€\u{81}‚ƒ„…†‡ˆ‰Š‹Œ\u{8d}Ž\u{8f}\u{90}‘’“”•–—˜™š›œ\u{9d}žŸ".char_list()

// A line that isn't UTF-8 is taken for Windows-1252. That covers older releases of CMUdict, which
// are in Latin-1.
pub fn decode(whole: [u8]) -> Text {
  // Any line may have begun a file, before files were joined.
  line = whole.strip_prefix("\u{feff}") else whole
  if line.utf8() is some(text) { return text }
  var text = ""
  for byte in line {
    text.push_char(if byte is 0x80..=0x9f { windows_1252[byte - 0x80] } else { Char(byte) })
  }

  text
}
