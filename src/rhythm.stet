// Patterns of strong and weak syllables, and the masks that summarize sets of them.
import ./sound { Beat, Kind, Sound }

table beat_of(mark: u8) -> Beat? {
  '/' or '1' => :strong
  'x' or '0' => :weak
  _          => none
}

// Reads a pattern such as "x/" or "01". Returns none if it's empty or has any other mark.
pub fn parse(pattern: Str) -> List<Beat>? {
  claim (result is not none)
    == (pattern.size > 0 and every mark in pattern.bytes { mark is '/' | '1' | 'x' | '0' })
  claim if result is some(beats) { is_pattern_of(pattern, beats) }

  if pattern.is_empty() { return none }
  var beats = List<Beat>()
  for mark in pattern.bytes { beats.push(try beat_of(mark)) }
  beats
}

pub spec fn is_pattern_of(pattern: [u8], beats: [Beat]) -> Bool {
  beats.size == pattern.size and every at, mark in pattern {
    if beats[at] == :strong { mark is '/' | '1' } else { mark is 'x' | '0' }
  }
}

pub fn show(beats: [Beat]) -> Text {
  beats.map(beat => if beat == :strong { "/" } else { "x" }).join("")
}

pub fn of(sounds: [Sound]) -> List<Beat> { sounds.filter_map(sound => sound.kind.beat) }

pub spec fn beats_of(sounds: [Sound]) -> List<Beat> { sounds.filter_map(sound => sound.kind.beat) }

pub fn fits(sounds: [Sound], beats: [Beat]) -> Bool {
  claim result == (sounds.filter_map(sound => sound.kind.beat) == beats)

  var count = 0
  for at, sound in sounds {
    invariant 0 <= count <= beats.size
      and sounds[..at].filter_map(each => each.kind.beat) == beats[..count]

    beat = sound.kind.beat else continue
    if count == beats.size or beats[count] != beat { return false }
    count += 1
  }

  count == beats.size
}

// A set of rhythms. Each rhythm of n syllables, up to four, has its own bit among the 2^n that
// start at bit 2^n. All the longer ones share bit 0, so a mask may seem to have one of those and
// not.
pub data Mask { bits: u32 }

pub const no_rhythms = Mask { bits: 0 }
pub const all_rhythms = Mask { bits: u32.max_value() }

// Returns the set that has just this rhythm.
pub fn mask(beats: [Beat]) -> Mask { mask_at(position(beats)) }

pub fn mask_at(bit: Position) -> Mask { Mask { bits: u32(1) << bit } }

pub type Position = Int where 0 <= it < 32

fn position(beats: [Beat]) -> Position {
  match beats {
    [] => 1
    [a] => 2 + Int(a)
    [a, b] => 4 + Int(a) + 2 * Int(b)
    [a, b, c] => 8 + Int(a) + 2 * Int(b) + 4 * Int(c)
    [a, b, c, d] => 16 + Int(a) + 2 * Int(b) + 4 * Int(c) + 8 * Int(d)
    else => 0
  }
}

// The position of the rhythm that has no syllables.
pub const empty: Position = 1

const positions_after = List.filled_by(32 * Kind.all.size, at => {
  u8(mask_at(at / Kind.all.size).followed_by(Kind.all[at % Kind.all.size]).bits.trailing_zeros())
})

// Does what `followed_by` does, for a set of just one rhythm.
pub inline fn position_after(bit: Position, kind: Kind) -> Position {
  positions_after[bit * Kind.all.size + Int(kind)]
}

pub fn Mask.union(self, other: Mask) -> Mask { Mask { bits: @bits | other.bits } }

pub fn Mask.overlaps(self, other: Mask) -> Bool { @bits & other.bits != 0 }

// Five beats are enough to choose a bit, and a proof's list may be too long to give to code.
pub spec fn Mask.has(self, beats: [Beat]) -> Bool { @overlaps(mask(beats.first_items(5))) }

// Adds a sound to the end of every rhythm in the set. Those of one length all move together, by one
// step for a weak syllable, two for a strong one, and none for a consonant.
pub inline fn Mask.followed_by(self, kind: Kind) -> Mask {
  steps = min(Int(kind), 2)
  long = @bits & 0xffff_0001
  Mask {
    bits: ((@bits & 0x0002) << steps)
      | ((@bits & 0x000c) << (2 * steps))
      | ((@bits & 0x00f0) << (4 * steps))
      | ((@bits & 0xff00) << (8 * steps))
      | min(long, (0 -% u32(steps == 0)) | 1),
  }
}

// These are the steps by which a branch's mask is built, and none of them loses a rhythm.
pub proof fn mask_has_its_rhythm(beats: [Beat]) { claim mask(beats).overlaps(mask(beats)) }

pub proof fn union_keeps_rhythms(a: Mask, b: Mask, wanted: Mask) {
  claim a.union(b).overlaps(wanted) == (a.overlaps(wanted) or b.overlaps(wanted))
}

pub proof fn sound_keeps_rhythms(set: Mask, beats: [Beat], last: Kind, longer: [Beat]) {
  require if last.beat is some(beat) { longer == beats + [beat] } else { longer == beats }
  require set.overlaps(mask(beats))

  claim set.followed_by(last).overlaps(mask(longer)) by { cases last }
}

pub proof fn one_rhythm_moves_as_a_set_does(bit: Position, kind: Kind) {
  claim mask_at(position_after(bit, kind)) == mask_at(bit).followed_by(kind)
}
