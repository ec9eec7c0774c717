// Sound families, which say what may stand in for what in a near rhyme. Each line of their file is
// one family, and vowels are written without stress marks:
//
//   M N NG  # nasals
//   IH IY
import ./alphabet { Alphabet }
import ./sound { Name }

pub type Families {
  lines_by_name: List<List<Size>>,
  // The names that aren't in the alphabet. They're harmless, but are likely to be typos.
  pub readonly strangers: Set<Text>,
}

pub fn parse(text: Str, known: Alphabet) -> Families {
  var lines_by_name = List.filled(known.names.size, List<Size>()), strangers = Set<Text>()
  for at, line in text.trim_prefix("\u{feff}").lines() {
    for member in line.words() {
      if member.starts_with("#") { break }
      if known.find_name(member) is some(name) {
        if lines_by_name[name].last() != at { lines_by_name[name].push(at) }
      } else {
        strangers.add(member)
      }
    }
  }

  Families { lines_by_name, strangers }
}

// Returns the families that a sound is in, by the numbers of their lines.
pub fn Families.of(self, name: Name) -> [Size] { @lines_by_name[name] }

// A sound may be in several families, but that doesn't relate their other members.
pub fn Families.relate(self, a: Name, b: Name) -> Bool { @of(a).any(family => @of(b).has(family)) }

test "each line is a family, and comments and blank lines are passed over" {
  known = alphabet.of(["P", "T", "K", "D", "stops", "voiceless"])
  expect parse("\u{feff}# stops\r\nP T\tK # voiceless\r\n\r\nT D", known)
    == Families { lines_by_name: [[1], [1, 3], [1], [3], [], []], strangers: Set() }
}

test "sounds are related only within one family" {
  families = parse("P T K\nT D", alphabet.of(["P", "T", "K", "D", "M"]))
  (p, t, k, d, m) = (Name(0), Name(1), Name(2), Name(3), Name(4))
  expect families.relate(p, k) and families.relate(d, t)
  expect not families.relate(p, d) and not families.relate(p, m)
}

test "names that the dictionary doesn't have are found" {
  expect parse("M n\nAY AY1 n", alphabet.of(["M", "AY1"])).strangers.keys() == ["n", "AY1"]
}
