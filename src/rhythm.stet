// Patterns of strong and weak syllables, and the masks that summarize sets of them.
import ./singing { Style }
import ./sound { Beat, Kind, Sound }

// One syllable of a pattern.
pub table Slot | mark: Str {
  weak         | "x"
  strong       | "/"
  either       | "e"
}

pub table Slot.takes(self, beat: Beat) -> Bool {
  :weak   | :strong => false
  :strong | :weak   => false
  _       | _       => true
}

table slot_of(mark: u8, style: Style) -> Slot? {
  '/' or '1' | _     => :strong
  'x' or '0' | _     => :weak
  'e'        | :sung => :either
  _          | _     => none
}

// The gap in a line, and how a word may fill it.
pub data Pattern { slots: List<Slot>, style: Style, is_end_enough: Bool }

// Reads a pattern such as "x/" or "01". Returns none if it's empty or has any other mark.
pub fn parse(written: Str, style: Style, is_end_enough: Bool = false) -> Pattern? {
  claim (result is not none)
    == (written.size > 0 and every mark in written.bytes {
      mark is '/' | '1' | 'x' | '0' or (mark == 'e' and style == :sung)
    })

  claim if result is some(pattern) {
    is_pattern_of(written, pattern.slots)
      and pattern.style == style
      and pattern.is_end_enough == is_end_enough
  }

  if written.is_empty() { return none }
  var slots = List<Slot>()
  for mark in written.bytes { slots.push(try slot_of(mark, style)) }
  Pattern { slots, style, is_end_enough }
}

pub spec fn is_pattern_of(written: [u8], slots: [Slot]) -> Bool {
  slots.size == written.size and every at, mark in written {
    match slots[at] {
      :strong => mark is '/' | '1'
      :weak => mark is 'x' | '0'
      :either => mark == 'e'
    }
  }
}

pub Pattern is Shown {
  fn text(self) -> Text { @slots.map(slot => slot.mark).join("") }
}

pub spec fn marks_of(sounds: [Sound]) -> List<u8> {
  claim not result.has('\n')

  beats_of(sounds).map(beat => if beat == :strong { u8('/') } else { u8('x') })
}

// Adds a mark for each vowel's beat.
pub fn write(edit out: List<u8>, sounds: [Sound]) {
  claim out == old out + marks_of(sounds)

  for sound in sounds {
    beat = sound.kind.beat else continue
    out.push(if beat == :strong { '/' } else { 'x' })
  }
}

pub fn show(sounds: [Sound]) -> Text {
  var out = List<u8>()
  write(edit out, sounds)
  out.utf8_lossy()
}

pub spec fn beats_of(sounds: [Sound]) -> List<Beat> { sounds.filter_map(sound => sound.kind.beat) }

pub spec fn Pattern.may_end_in(self, beats: [Beat]) -> Bool {
  beats.size <= @slots.size and every at, beat in beats {
    slot = @slots[@slots.size - beats.size + at]
    slot == :either or (slot == :strong) == (beat == :strong)
  }
}

pub spec fn Pattern.is_filled_by(self, beats: [Beat]) -> Bool {
  @may_end_in(beats) and (beats.size == @slots.size or @is_end_enough)
}

// Lays the sounds at the pattern's end, and returns how many slots that leaves before them. Returns
// none if they don't go there.
pub fn Pattern.left_before(self, sounds: [Sound]) -> Size? {
  claim (result is not none) == @may_end_in(beats_of(sounds))
  claim if result is some(left) { left == @slots.size - beats_of(sounds).size }

  var left = @slots.size
  for sound in reverse sounds {
    beat = sound.kind.beat else continue
    if left == 0 or not @slots[left - 1].takes(beat) { return none }
    left -= 1
  }

  left
}

// Whether a word may begin with this many slots left before it.
pub inline fn Pattern.may_leave(self, left: Size) -> Bool { (left == 0) | @is_end_enough }

// A set of rhythms. Each rhythm of n syllables, up to four, has its own bit among the 2^n that
// start at bit 2^n. All the longer ones share bit 0, so a mask may seem to have one of those and
// not.
pub data Mask { bits: u32 }

pub const no_rhythms = Mask { bits: 0 }
pub const all_rhythms = Mask { bits: u32.max_value() }

// Returns the set that has just this rhythm.
pub fn mask(beats: [Beat]) -> Mask { mask_at(position(beats)) }

pub fn mask_at(bit: Position) -> Mask { Mask { bits: u32(1) << bit } }

pub type Position = Int where 0 <= it < 32

fn position(beats: [Beat]) -> Position {
  match beats {
    [] => 1
    [a] => 2 + Int(a)
    [a, b] => 4 + Int(a) + 2 * Int(b)
    [a, b, c] => 8 + Int(a) + 2 * Int(b) + 4 * Int(c)
    [a, b, c, d] => 16 + Int(a) + 2 * Int(b) + 4 * Int(c) + 8 * Int(d)
    else => 0
  }
}

// The position of the rhythm that has no syllables.
pub const empty: Position = 1

const positions_after = List.filled_by(32 * Kind.all.size, at => {
  u8(mask_at(at / Kind.all.size).followed_by(Kind.all[at % Kind.all.size]).bits.trailing_zeros())
})

// Does what `followed_by` does, for a set of just one rhythm.
pub inline fn position_after(bit: Position, kind: Kind) -> Position {
  positions_after[bit * Kind.all.size + Int(kind)]
}

pub fn Mask.union(self, other: Mask) -> Mask { Mask { bits: @bits | other.bits } }

pub fn Mask.overlaps(self, other: Mask) -> Bool { @bits & other.bits != 0 }

// Five beats are enough to choose a bit, and a proof's list may be too long to give to code.
pub spec fn Mask.has(self, beats: [Beat]) -> Bool { @overlaps(mask(beats.first_items(5))) }

pub spec fn Mask.includes(self, other: Mask) -> Bool { other.bits & ~@bits == 0 }

// Adds a sound to the end of every rhythm in the set. Those of one length all move together, by one
// step for a weak syllable, two for a strong one, and none for a consonant.
pub inline fn Mask.followed_by(self, kind: Kind) -> Mask {
  steps = min(Int(kind), 2)
  long = @bits & 0xffff_0001
  Mask {
    bits: ((@bits & 0x0002) << steps)
      | ((@bits & 0x000c) << (2 * steps))
      | ((@bits & 0x00f0) << (4 * steps))
      | ((@bits & 0xff00) << (8 * steps))
      | min(long, (0 -% u32(steps == 0)) | 1),
  }
}

// These are the steps by which a branch's mask is built, and none of them loses a rhythm.
pub proof fn sound_keeps_rhythms(set: Mask, beats: [Beat], last: Kind, longer: [Beat]) {
  require if last.beat is some(beat) { longer == beats + [beat] } else { longer == beats }
  require set.overlaps(mask(beats))

  claim set.followed_by(last).overlaps(mask(longer)) by { cases last }
}

pub proof fn one_rhythm_moves_as_a_set_does(bit: Position, kind: Kind) {
  claim mask_at(position_after(bit, kind)) == mask_at(bit).followed_by(kind)
}

// These are the steps by which a search's masks are built and used.
pub proof fn larger_set_keeps_rhythms(
  set: Mask,
  beats: [Beat],
  last: Kind,
  beat: Beat,
  larger: Mask,
) {
  require set.has(beats), last.beat == beat, larger.includes(set.followed_by(last))

  claim larger.has(beats + [beat])

  short = beats.first_items(5)
  sound_keeps_rhythms(set, short, last, short + [beat])
  prove mask(short + [beat]) == mask((beats + [beat]).first_items(5))
}

pub proof fn shared_rhythm_overlaps(a: Mask, b: Mask, beats: [Beat]) {
  claim if a.has(beats) and b.has(beats) { a.overlaps(b) }
}
