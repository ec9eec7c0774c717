// Sound families, which say what may stand in for what in a near rhyme. Each line of their file is
// one family, and vowels are written without stress marks:
//
//   M N NG  # nasals
//   IH IY
import ./alphabet { Alphabet }
import ./sound { Name }

pub type Families {
  // The families as they were written but with accents joined, and the alphabet's names by number.
  pub readonly members: ProofOnly<List<List<List<u8>>>>,
  pub readonly names: ProofOnly<List<List<u8>>>,
  lines_by_name: List<List<Size>>,
  // The names that aren't in the alphabet. They're harmless, but are likely to be typos.
  pub readonly strangers: Set<Text>,
}
  // The table has just the lines that each name is on.
  claim @lines_by_name.size == @names.size and @members.size <= 1 << 56
  claim every name in 0..@names.size, line: Size {
    @lines_by_name[name].has(line) == (line < @members.size and @members[line].has(@names[name]))
  }

// A family is a line's words, up to any comment. Any line may have begun a file, before files were
// joined.
pub spec fn members_of(text: Str) -> List<List<List<u8>>> {
  text.lines().flat_map(line => line.split_text("\r")).map(line => family_on(line))
}

spec fn family_on(line: Str) -> List<List<u8>> {
  line.trim_prefix("\u{feff}").cut('#').0.word_list()
}

pub fn parse(text: Str, known: Alphabet) -> Families {
  claim result.members == members_of(sound.joined(text)) and result.names == known.names

  joined = sound.joined(text)
  written = words_by_line(joined)
  var lines_by_name = List.filled(known.names.size, List<Size>()), strangers = Set<Text>()
  for at, family in written {
    invariant every name in 0..known.names.size, line: Size {
      lines_by_name[name].has(line) == (line < at and written[line].has(known.names[name]))
    }

    for done, member in family {
      invariant every name in 0..known.names.size, line: Size {
        lines_by_name[name].has(line)
          == if line == at {
            family[..done].has(known.names[name])
          } else {
            line < at and written[line].has(known.names[name])
          }
      }

      if known.find_name(member) is some(name) {
        if lines_by_name[name].last() != at { lines_by_name[name].push(at) }
      } else {
        strangers.add(member)
      }
    }
  }

  Families {
    members: proof_only(written),
    names: proof_only(known.names),
    lines_by_name,
    strangers,
  }
}

pub fn words_by_line(text: Str) -> List<List<Str>> {
  claim result == members_of(text)

  // A line may end in CR alone. Were that only a space, the whole file would be one family.
  text.lines().flat_map(line => line.split_text("\r")).map(line => read_family(line))
}

fn read_family(line: Str) -> List<Str> {
  claim result == family_on(line)

  (members, _) = line.trim_prefix("\u{feff}").cut('#')
  members.words().list()
}

// Whether one family has both sounds. A sound may be in several, but that doesn't relate their
// other members.
pub spec fn Families.have_together(self, a: Name, b: Name) -> Bool {
  a < @names.size
    and b < @names.size
    and any family in @members { family.has(@names[a]) and family.has(@names[b]) }
}

pub fn Families.relate(self, a: Name, b: Name) -> Bool {
  claim result == @have_together(a, b)

  @lines_by_name[a].any(line => @lines_by_name[b].has(line))
}

test "each line is a family, and comments and blank lines are passed over" {
  known = alphabet.of(["P", "T", "K", "D", "stops", "voiceless"])
  families = parse("\u{feff}# stops\r\nP T\tK # voiceless\r\n\r\nT D", known)
  expect families.lines_by_name == [[1], [1, 3], [1], [3], [], []]
  expect families.strangers.is_empty()
}

test "sounds are related only within one family" {
  families = parse("P T K\nT D", alphabet.of(["P", "T", "K", "D", "M"]))
  (p, t, k, d, m) = (Name(0), Name(1), Name(2), Name(3), Name(4))
  expect families.relate(p, k) and families.relate(d, t)
  expect not families.relate(p, d) and not families.relate(p, m)
}

test "names that the dictionary doesn't have are found" {
  expect parse("M n\nAY AY1 n", alphabet.of(["M", "AY1"])).strangers.keys() == ["n", "AY1"]
}

test "families are the same however their file is laid out" (lines: List<(List<u8>, u8, u8, u8)>) {
  known = alphabet.of(["P", "T", "K", "D"])
  var text = ""
  for (members, start, comment, end) in lines {
    text.add(["", " ", "\u{feff}"][start % 3])
    text.add(members.map(member => known.names[member % 4]).join(" "))
    text.add(["", " # P T", "# K D", "#"][comment % 4])
    text.add(["\n", "\r\n", "\r"][end % 3])
  }

  families = parse(text, known)
  expect families.strangers.is_empty()
  drawn = lines.map(line => line.0.map(member => Name(member % 4)))
  for a in Name(0)..4 {
    for b in Name(0)..4 {
      expect families.relate(a, b) == drawn.any(family => family.has(a) and family.has(b))
    }
  }
}
