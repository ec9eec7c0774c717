// The plain parser, which the tests compare the fast one with.
import unicode
import ./dictionary { Invalid, Label, Mistake, check_characters, spelling }
import ./sound

// One way to say a word. Its sounds are the labels from start up to end.
pub data Entry { word: Text, start: Size, end: Size }

pub type Dictionary {
  pub readonly alphabet: List<Text> = [],  // Each distinct sound, with its accents joined.
  pub readonly labels: List<Label> = [],
  pub readonly entries: List<Entry> = [],
}

const control_characters = ascii_set_where(c => (c < ' ' and c != '\t') or c == 0x7f)

pub fn parse(text: Str) -> Dictionary fails Invalid {
  var dictionary = Dictionary {}, known = Map<Text, Label>()
  for at, line in text.split_inclusive('\n') {
    bare = line.strip_suffix("\r\n") else line.trim_suffix("\n")
    dictionary.add_line(bare.trim_prefix("\u{feff}"), edit known) catch mistake {
      fail Invalid.line(at + 1, mistake)
    }
  }

  if not dictionary.alphabet.any(written => sound.parse(written)?.kind.beat == :strong) {
    fail Invalid.no_stress_marks
  }

  dictionary
}

fn Dictionary.add_line(edit self, line: Str, edit known: Map<Text, Label>) fails Mistake {
  if line.find_in(control_characters) is not none { fail :control_character }
  word = line.words().first() else return

  // CMUdict has words such as #HASH-MARK and ;SEMI-COLON, so only these begin a comment.
  if word == "#" or word.starts_with(";;") { return }
  check_characters(word)

  start = @labels.size
  rest = line.trim_start()[word.size..].replace(";;", "#")
  for field in rest.cut('#').0.words() {
    written = unicode.nfc(field)
    @labels.push(known.get_or_insert_by(written, () => {
      check_characters(written)
      if written != "()"
          and written.bytes.filter(byte => not byte.is_digit()) == "()".bytes
          and written.starts_with("(")
          and written.ends_with(")") {
        fail Mistake.stray_number
      }

      if sound.parse(written) is none { fail Mistake.bad_sound }
      @alphabet.push(written)
      Label(@alphabet.size - 1)
    }))
  }

  if @labels.size == start { fail :no_sounds }
  @entries.push(Entry { word: spelling(without_number(word)), start, end: @labels.size })
}

// A word's later pronunciations are numbered, as in READ(2).
fn without_number(word: Str) -> Str {
  (stem, some(number)) = (word.strip_suffix(")") else return word).cut_last('(') else return word
  if stem.is_empty() or number.parse_digits(10) is none { word } else { stem }
}

// Where Windows-1252 differs from Latin-1, by Python's codec, in runs of bytes.
const windows_runs: List<(u8, Text)> = [
  (0x80, "€"),
  (0x82, "‚ƒ„…†‡ˆ‰Š‹Œ"),
  (0x8e, "Ž"),
  (0x91, "‘’“”•–—˜™š›œ"),
  (0x9e, "žŸ"),
]

// A byte that isn't defined gives the control character that has its number.
pub fn from_windows(byte: u8) -> Char {
  for (first, run) in windows_runs {
    if run.char_list().get(Int(byte) - first) is some(c) { return c }
  }

  Char(byte)
}

// A line that isn't UTF-8 is in Windows-1252, apart from any byte-order mark.
pub fn decode(file: [u8]) -> Text {
  if file.utf8() is some(text) { return text }
  var text = ""
  for line in file.split_inclusive('\n') {
    if line.utf8() is some(valid) {
      text.add(valid)
    } else {
      rest = line.strip_prefix("\u{feff}") else line
      if rest.size < line.size { text.add("\u{feff}") }
      for byte in rest { text.push_char(from_windows(byte)) }
    }
  }

  text
}
