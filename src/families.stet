// Sound families, which say what may stand in for what in a near rhyme. Each line of their file is
// one family, and vowels are written without stress marks:
//
//   M N NG  # nasals
//   IH IY
import ./sound { Sound }

pub type Families { pub readonly members: List<List<Text>> }

pub fn empty() -> Families { Families { members: [] } }

pub fn parse(text: Str) -> Families {
  var members = List<List<Text>>()
  for line in text.trim_prefix("\u{feff}").lines() {
    names = line.words().list()
    end = names.find_where(name => name.starts_with("#")) else names.size
    if end > 0 { members.push(names[..end].map(name => copy name)) }
  }

  Families { members }
}

// A sound may be in several families, but that doesn't relate their other members.
pub fn Families.relate(self, a: Str, b: Str) -> Bool {
  @members.any(family => family.has(a) and family.has(b))
}

// Lists the names that aren't in an alphabet. They're harmless, but are likely to be typos.
pub fn Families.strangers(self, alphabet: [Sound]) -> List<Text> {
  known = Set.of(alphabet.map(sound => sound.name))
  Set.of(@members.flatten().filter(name => not known.has(name))).keys()
}

test "each line is a family, and comments and blank lines are passed over" {
  expect parse("\u{feff}# stops\r\nP T\tK # voiceless\r\n\r\nT D").members
    == [["P", "T", "K"], ["T", "D"]]
}

test "sounds are related only within one family" {
  families = parse("P T K\nT D")
  expect families.relate("P", "K") and families.relate("D", "T")
  expect not families.relate("P", "D") and not families.relate("P", "M")
}

test "names that the dictionary doesn't have are found" {
  alphabet = [Sound { name: "M", kind: :consonant }, Sound { name: "AY", kind: :primary }]
  expect parse("M n\nAY AY1 n").strangers(alphabet) == ["n", "AY1"]
}
