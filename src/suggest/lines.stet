// Writes a list's lines.
part of suggest

pub fn Suggestions.count(self) -> Size { @ranked.size }

// The list, as the user should see it.
pub spec fn Suggestions.lines(self) -> List<List<u8>> {
  @ranked.map(each => line(each, @known, @style))
}

spec fn line(each: Suggestion, known: Alphabet, style: Style) -> List<u8> {
  kind = if each.rhyme.standing.swaps == 0 { "perfect" } else { "near" }
  kind.bytes
    + ['\t']
    + each.spelling
    + ['\t']
    + shown(each.rhyme.sounds, each.rhyme.way, known, style)
    + ['\n']
}

pub inline fn Suggestions.write_line(self, at: Size, edit out: List<u8>) {
  claim out == old out + @lines()[at]

  each = @ranked[at]

  // Reading up to a field's end gives just that field.
  proof reads_field(@text, each.spelling_at, each.spelling, '\t')
  proof reads_field(
    @text,
    each.rhyme.sounds_at,
    shown(each.rhyme.sounds, each.rhyme.way, @known, @style),
    '\n',
  )
  if each.rhyme.standing.swaps == 0 { out.extend("perfect\t") } else { out.extend("near\t") }
  out.extend(field(@text, each.spelling_at, '\t'))
  out.extend(field(@text, each.rhyme.sounds_at, '\n'))
}
