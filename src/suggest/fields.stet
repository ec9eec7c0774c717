// A list keeps all its spellings and sounds in one text, so that a line needs no memory of its own.
// Each is a field of that text, which ends in the byte that follows it in a line.
part of suggest

// Adds the field that `shown` describes, and returns where it starts.
fn add_sounds(
  edit text: List<u8>,
  sounds: [Sound],
  way: [Sound],
  known: Alphabet,
  style: Style,
) -> Size {
  require not sounds.is_empty()

  claim (old text).is_prefix_of(text)
  claim has_field(text, result, shown(sounds, way, known, style), '\n')

  start = text.size
  known.write(edit text, sounds)
  text.truncate(text.size - 1)  // That drops the space after the last sound.
  if style == :sung {
    text.push('\t')
    rhythm.write(edit text, way)
  }

  text.push('\n')
  start
}

// Returns a field, along with the byte that ends it.
inline fn field(text: [u8], start: Size, last: u8) -> [u8] {
  text[start..start + text[start..].find_or_end(last) + 1]
}

fn spelling_of(each: Suggestion, text: [u8]) -> [u8] {
  claim if is_spelled(each, text) { result == each.spelling }

  with_tab = field(text, each.spelling_at, '\t')
  with_tab[..with_tab.size - 1]
}

// Whether a field starts there, and runs up to the first `last`.
spec fn has_field(text: [u8], start: Int, field: [u8], last: u8) -> Bool {
  opaque

  appears_at(text, field + [last], start) and not field.has(last)
}

// The sounds, with spaces between them, and then their beats if they're sung.
spec fn shown(sounds: [Sound], way: [Sound], known: Alphabet, style: Style) -> [u8] {
  spoken = known.spoken(sounds)
  said = spoken[..max(spoken.size - 1, 0)]
  if style == :sung { said + ['\t'] + rhythm.marks_of(way) } else { said }
}

spec fn is_said(each: Rhyme, text: [u8], known: Alphabet, style: Style) -> Bool {
  has_field(text, each.sounds_at, shown(each.sounds, each.way, known, style), '\n')
}

spec fn is_spelled(each: Suggestion, text: [u8]) -> Bool {
  has_field(text, each.spelling_at, each.spelling, '\t') and not each.spelling.has('\n')
}
