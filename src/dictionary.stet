// The rules of a pronouncing dictionary, which parser.stet reads. It has the form of CMUdict:
//
//   ;; a comment
//   READ     R EH1 D  ;; another
//   READ(2)  R IY1 D  # and another
import unicode

// A sound's position in the alphabet.
pub type Label = u32

pub table Mistake   | message: Str {
  control_character | "there's a control character, so this isn't a dictionary"
  odd_space         | "there's a no-break or other odd space, so use a plain one"
  garbled           | "there's a garbled character, so type it again"
  no_sounds         | "expected a word, and then its sounds"
  bad_sound         | "expected each sound to be a name, with 0, 1 or 2 after it if it's a vowel"
  stray_number      | "a number such as (2) isn't a sound, so join it to its word"
}

pub type Invalid = line(Int, Mistake) | no_stress_marks

pub Invalid is Shown {
  fn text(self) -> Text {
    match self {
      :line(number, mistake) => "line {number}: {mistake.message}"
      :no_stress_marks => "no word has a stressed vowel, such as AE1"
    }
  }
}

// The first use of a name without a stress digit, if it's also used with one. That may be
// deliberate, as with N and N0, so it's no Mistake.
pub data LostDigit { name: Text, line: Size }

pub LostDigit is Shown {
  fn text(self) -> Text {
    "line {@line}: {@name} has no stress digit here, but has one elsewhere"
  }
}

// Whether a line that has this for its first field is a comment. CMUdict has words such as
// #HASH-MARK and ;SEMI-COLON, so a mark alone isn't enough.
pub inline fn begins_comment_line(first: Str) -> Bool { first == "#" or first.starts_with(";;") }

// A line is only a comment if its first field begins with such a byte.
pub inline fn may_begin_comment(byte: u8) -> Bool { byte is '#' | ';' }

// After the word, a comment may begin anywhere, even in a field that begins with a sound.
pub inline fn before_comment(field: Str) -> Str { field.cut('#').0.cut_text(";;").0 }

pub const control_characters = ascii_set_where(c => (c < ' ' and c != '\t') or c == 0x7f)

// Refuses what a comment may have, but a word or a sound may not.
pub fn check_characters(field: Str) fails Mistake {
  if field.is_ascii() { return }
  for c in field.chars {
    // Such a space may have been meant to end a word or a sound, or to be a part of it.
    if c.is_space() or c is '\u{200b}' | '\u{2060}' | '\u{feff}' { fail :odd_space }
    if c is '\u{80}'..='\u{9f}' { fail :garbled }
  }
}

// The form in which a word is stored, looked up and listed. Case folding wouldn't do, since it
// respells words such as "Straße".
pub fn spelling(word: Str) -> Text {
  if word.is_ascii() { return word.lower_ascii() }
  var lower = unicode.lower(word)

  // Both curly apostrophes begin with this byte, and looking for it saves copying most words.
  if lower.bytes.has(0xe2) { lower = lower.replace("’", "'").replace("‘", "'") }
  unicode.nfc(lower)
}

// Splits a field that ends in parentheses, such as READ(2), into what's before and inside them.
inline fn split_number(field: [u8]) -> ([u8], [u8])? {
  (stem, inside) = (try field.strip_suffix(")")).cut_last('(')
  (stem, try inside)
}

// A word's later pronunciations are numbered, as in READ(2). This measures it without the number.
// Unlike `is_number`, it only takes one that fits in an Int. Longer ones have always been a part of
// the word, so taking them too would change what such a dictionary says.
pub fn stem_size(word: [u8]) -> Size {
  (stem, number) = split_number(word) else return word.size
  if stem.is_empty() or number.parse_digits(10) is none { word.size } else { stem.size }
}

// Whether it's digits alone in parentheses, however many. An older index may have such a sound, so
// `sound.parse` still takes one.
pub fn is_number(field: Str) -> Bool {
  (stem, number) = split_number(field) else return false
  stem.is_empty() and not number.is_empty() and number.all(byte => byte.is_digit())
}

// The bytes from 0x80 to 0x9f, which are all that differ from Latin-1. The five that aren't defined
// become control characters, so they're refused outside a comment.
const windows_1252: List<Char> =
  "€\u{81}‚ƒ„…†‡ˆ‰Š‹Œ\u{8d}Ž\u{8f}\u{90}‘’“”•–—˜™š›œ\u{9d}žŸ".char_list()

// A line that isn't UTF-8 is taken for Windows-1252. That covers older releases of CMUdict, which
// are in Latin-1.
pub fn decode(whole: [u8]) -> Text {
  // Any line may have begun a file, before files were joined.
  line = whole.strip_prefix("\u{feff}") else whole
  if line.utf8() is some(text) { return text }
  var text = ""
  for byte in line {
    text.push_char(if byte is 0x80..=0x9f { windows_1252[byte - 0x80] } else { Char(byte) })
  }

  text
}
