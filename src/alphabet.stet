// The sounds that a dictionary uses. It turns their text into numbers, and back.
import ./packed/damage { Damaged }
import ./sound { Kind, Name, Sound }

pub type Alphabet {
  pub readonly sounds: List<Sound>,  // By label.
  pub readonly names: List<Str>,
  numbers: Map<Str, Name>,
}

// Takes each label's sound, as an index has it.
pub fn of(written: [Str]) -> Alphabet {
  var sounds = List<Sound>(), names = List<Str>(), numbers = Map<Str, Name>()
  for each in written {
    parsed = sound.parse(each) else fail Damaged {}
    name = copy numbers.get_or_insert(parsed.name, Name(names.size))
    if name == names.size { names.push(parsed.name) }
    sounds.push(Sound { name, kind: parsed.kind })
  }

  Alphabet { sounds, names, numbers }
}

pub fn Alphabet.find_name(self, name: Str) -> Name? { @numbers.get(name) }

// A vowel counts as being in an alphabet that has it with any stress.
pub fn Alphabet.find(self, written: Str) -> Sound? {
  parsed = try sound.parse(written)
  name = try @find_name(parsed.name)
  is_consonant = parsed.kind == :consonant
  if not @sounds.any(known => known.name == name and (known.kind == :consonant) == is_consonant) {
    return none
  }

  Sound { name, kind: parsed.kind }
}

pub fn Alphabet.show(self, sounds: [Sound]) -> Text {
  sounds.map(each => "{@names[each.name]}{each.kind.mark}").join(" ")
}

test "a vowel is found with any stress, but never as a consonant" {
  known = of(["T", "AY1", "N0", "AY0", "N"])
  expect known.names == ["T", "AY", "N"] and known.show(known.sounds) == "T AY1 N0 AY0 N"
  expect known.find("AY2") == Sound { name: 1, kind: :secondary }
  expect known.find(each("AY", "T1", "D", "AY3")) is none
}
