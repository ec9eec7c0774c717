// Sound families, which say what may stand in for what in a near rhyme. Each line of their file is
// one family, and vowels are written without stress marks:
//
//   M N NG  # nasals
//   IH IY
import ./alphabet { Alphabet }
import ./sound { Name }
import ./word_lines

pub type Families {
  // The families as they were written but with accents joined, and the alphabet's names by number.
  pub readonly members: ProofOnly<List<List<List<u8>>>>,
  pub readonly names: ProofOnly<List<List<u8>>>,
  lines_by_name: List<List<Size>>,
  // The names that aren't in the alphabet. They're harmless, but are likely to be typos.
  pub readonly strangers: Set<Text>,
}
  // The table has just the lines that each name is on.
  claim @lines_by_name.size == @names.size and @members.size <= 1 << 56
  claim every name in 0..@names.size, line: Size {
    @lines_by_name[name].has(line) == (line < @members.size and @members[line].has(@names[name]))
  }

pub fn parse(text: Str, known: Alphabet) -> Families {
  claim result.members == word_lines.words_of(sound.joined(text)) and result.names == known.names

  joined = sound.joined(text)
  written = word_lines.parse(joined)
  var lines_by_name = List.filled(known.names.size, List<Size>()), strangers = Set<Text>()
  for at, family in written {
    invariant every name in 0..known.names.size, line: Size {
      lines_by_name[name].has(line) == (line < at and written[line].has(known.names[name]))
    }

    for done, member in family {
      invariant every name in 0..known.names.size, line: Size {
        lines_by_name[name].has(line)
          == if line == at {
            family[..done].has(known.names[name])
          } else {
            line < at and written[line].has(known.names[name])
          }
      }

      if known.find_name(member) is some(name) {
        if lines_by_name[name].last() != at { lines_by_name[name].push(at) }
      } else {
        strangers.add(member)
      }
    }
  }

  Families {
    members: proof_only(written),
    names: proof_only(known.names),
    lines_by_name,
    strangers,
  }
}

// Whether one family has both sounds. A sound may be in several, but that doesn't relate their
// other members.
pub spec fn Families.have_together(self, a: Name, b: Name) -> Bool {
  a < @names.size
    and b < @names.size
    and any family in @members { family.has(@names[a]) and family.has(@names[b]) }
}

pub fn Families.relate(self, a: Name, b: Name) -> Bool {
  claim result == @have_together(a, b)

  @lines_by_name[a].any(line => @lines_by_name[b].has(line))
}
