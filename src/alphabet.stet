// The sounds that a dictionary uses. It turns their text into numbers, and back.
import ./packed/damage { Damaged }
import ./sound { Kind, Name, Sound }

pub type Alphabet {
  pub readonly sounds: List<Sound>,  // By label.
  pub readonly names: List<Str>,
  numbers: Map<Str, Name>,
  short_texts: List<u64>,  // For each name with each kind, or 0 if it's too long.
}

// Packs up to seven bytes into a number, with their count in the top byte.
fn short_text(name: Str, kind: Kind) -> u64 {
  size = name.size + kind.mark.size
  if size > 6 { return 0 }
  name.bytes.load_le64_padded()
    | (kind.mark.bytes.load_le64_padded() << (8 * name.size))
    | (u64(' ') << (8 * size))
    | (u64(size + 1) << 56)
}

// Takes each label's sound, as an index has it.
pub fn of(written: [Str]) -> Alphabet {
  var sounds = List<Sound>(), names = List<Str>(), numbers = Map<Str, Name>()
  for each in written {
    parsed = sound.parse(each) else fail Damaged {}
    name = copy numbers.get_or_insert(parsed.name, Name(names.size))
    if name == names.size { names.push(parsed.name) }
    sounds.push(Sound { name, kind: parsed.kind })
  }

  short_texts = List.filled_by(
    names.size * Kind.all.size,
    at => short_text(names[at / Kind.all.size], Kind.all[at % Kind.all.size]),
  )

  Alphabet { sounds, names, numbers, short_texts }
}

pub fn Alphabet.find_name(self, name: Str) -> Name? { @numbers.get(name) }

// A vowel counts as being in an alphabet that has it with any stress.
pub fn Alphabet.find(self, written: Str) -> Sound? {
  parsed = try sound.parse(written)
  name = try @find_name(parsed.name)
  is_consonant = parsed.kind == :consonant
  if not @sounds.any(known => known.name == name and (known.kind == :consonant) == is_consonant) {
    return none
  }

  Sound { name, kind: parsed.kind }
}

// Writes each sound with a space after it.
pub fn Alphabet.write(self, edit out: List<u8>, sounds: [Sound]) {
  for each in sounds {
    short = @short_texts[Int(each.name) * Kind.all.size + Int(each.kind)]
    if short == 0 {
      out.extend("{@names[each.name]}{each.kind.mark} ")
    } else {
      end = out.size + Int(short >> 56)
      out.put_le64(short)
      out.truncate(end)
    }
  }
}

pub fn Alphabet.show(self, sounds: [Sound]) -> Text {
  var out = List<u8>()
  @write(edit out, sounds)
  out.trim_end().utf8_lossy()
}

test "sounds are shown as they were written, however long" {
  written = "abcde1 abcdef abcdef2 abcdefg abcdefghijk0 aɪ1"
  known = of(written.words().list())
  expect known.show(known.sounds) == written
}

test "a vowel is found with any stress, but never as a consonant" {
  known = of(["T", "AY1", "N0", "AY0", "N"])
  expect known.names == ["T", "AY", "N"] and known.show(known.sounds) == "T AY1 N0 AY0 N"
  expect known.find("AY2") == Sound { name: 1, kind: :secondary }
  expect known.find(each("AY", "T1", "D", "AY3")) is none
}
