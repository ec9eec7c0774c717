// The sounds that a dictionary uses. It turns their text into numbers, and back.
import ./packed/damage { Damaged }
import ./sound { Kind, Name, Sound }

pub type Alphabet {
  pub readonly sounds: List<Sound>,  // By label.
  pub readonly names: List<Str>,
  numbers: Map<Str, Name>,
  short_texts: List<u64>,  // For each name with each kind, or 0 if it's too long.
}
  // Each name has one number, so comparing two numbers is as good as comparing the names.
  claim every at, name in @names { @numbers.get(name) is some(number) and number == at }
  claim every name, number in @numbers { @names.get(number) == name }
  claim every name in @names { not name.has('\n') }
  // No stress mark hides in a name, so a sound has the beat that its text shows.
  claim every name in @names { not sound.has_mark(name) }
  claim @short_texts.size == 4 * @names.size
  claim every at, short in @short_texts {
    short == 0 or unpacked(short) == spaced(@names[at / 4], Kind.all[at % 4])
  }

spec fn spaced(name: [u8], kind: Kind) -> [u8] { name + kind.mark.bytes + [' '] }

spec fn unpacked(short: u64) -> [u8] { short.le_bytes()[..min(Int(short >> 56), 8)] }

// Packs up to seven bytes into a number, with their count in the top byte.
fn short_text(name: Str, kind: Kind) -> u64 {
  claim result == 0 or unpacked(result) == spaced(name, kind)

  size = name.size + kind.mark.size
  if size > 6 { return 0 }
  var bytes = [u8(0); 8]
  bytes[..name.size].copy_from(name)
  bytes[name.size..size].copy_from(kind.mark)
  (bytes[size], bytes[7]) = (' ', u8(size + 1))
  bytes.load_le64(0)
}

// Takes each label's sound, as an index has it.
pub fn of(written: [Str]) -> Alphabet {
  claim if succeeds {
    result.sounds.size == written.size
      and every label, each in result.sounds { result.text_of(each) == written[label].bytes }
  }

  var sounds = List<Sound>(), names = List<Str>(), numbers = Map<Str, Name>()
  for done, each in written {
    invariant sounds.size == done
    invariant every label, heard in sounds {
      heard.name < names.size
        and names[heard.name].bytes + heard.kind.mark.bytes == written[label].bytes
    }

    parsed = sound.parse(each) else fail Damaged {}
    if parsed.name.has('\n') { fail Damaged {} }  // It would cut a line of the list short.
    name = copy numbers.get_or_insert(parsed.name, Name(names.size))
    if name == names.size { names.push(parsed.name) }
    sounds.push(Sound { name, kind: parsed.kind })
  }

  short_texts = List.filled_by(
    names.size * Kind.all.size,
    at => short_text(names[at / Kind.all.size], Kind.all[at % Kind.all.size]),
  )

  Alphabet { sounds, names, numbers, short_texts }
}

pub spec fn Alphabet.name_of(self, name: Name) -> [u8] {
  if name < @names.size { @names[name].bytes } else { [] }
}

pub spec fn Alphabet.text_of(self, heard: Sound) -> [u8] {
  @name_of(heard.name) + heard.kind.mark.bytes
}

pub fn Alphabet.find_name(self, name: Str) -> Name? {
  claim if result is some(number) { number < @names.size }
  claim every at, known in @names { (known == name) == (result is some(number) and number == at) }

  @numbers.get(name)
}

// A vowel counts as being in an alphabet that has it with any stress.
pub fn Alphabet.find(self, written: Str) -> Sound? {
  claim if result is some(found) { @text_of(found) == written.bytes }

  parsed = try sound.parse(written)
  name = try @find_name(parsed.name)
  is_consonant = parsed.kind == :consonant
  if not @sounds.any(known => known.name == name and (known.kind == :consonant) == is_consonant) {
    return none
  }

  Sound { name, kind: parsed.kind }
}

// Each sound, with a space after it.
pub spec fn Alphabet.spoken(self, sounds: [Sound]) -> [u8] {
  claim not result.has('\n')
  claim if sounds.size > 0 { result.last() == ' ' }

  sounds.flat_map(each => @text_of(each) + [' '])
}

pub fn Alphabet.write(self, edit out: List<u8>, sounds: [Sound]) {
  claim out == old out + @spoken(sounds)

  for done, each in sounds {
    invariant out == old out + @spoken(sounds[..done])

    short = @short_texts[Int(each.name) * Kind.all.size + Int(each.kind)]
    if short == 0 {
      out.extend("{@names[each.name]}{each.kind.mark} ")
    } else {
      end = out.size + Int(short >> 56)
      out.put_le64(short)
      out.truncate(end)
    }
  }
}
