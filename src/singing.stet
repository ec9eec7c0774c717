// The ways to sing a pronunciation. A way is written as the same sounds, with another stress on
// each vowel that's bent, so the rules for rhyme and rhythm apply to it as they are.
import ./families { Families }
import ./rhyme
import ./sound { Sound }

// A word that's spoken has just one way, in which nothing is bent.
pub type Style = spoken | sung

// Returns a vowel with its other beat. Only one that's marked 0 or 2 ever has one.
pub inline fn bent(sound: Sound) -> Sound {
  claim result.name == sound.name
  claim match sound.kind {
    :unstressed => result.kind.beat == :strong
    :secondary => result.kind.beat == :weak
    :consonant | :primary => result == sound
  }

  match sound.kind {
    :unstressed => Sound { ..sound, kind: :primary }
    :secondary => Sound { ..sound, kind: :unstressed }
    :consonant | :primary => sound
  }
}

fn can_bend(sounds: [Sound], at: Size, style: Style) -> Bool {
  require at < sounds.size

  claim result == may_bend(sounds, at, style)

  if style == :spoken { return false }
  match sounds[at].kind {
    :secondary => true
    :unstressed => rhyme.has_no_vowel(sounds[at + 1..])
      and sounds[..at].last_where(sound => sound.kind != :consonant)?.kind == :unstressed
    :consonant | :primary => false
  }
}

// Counts the vowels that a way bends. Returns none if it isn't a way to sing these sounds.
pub fn bends(sounds: [Sound], way: [Sound], style: Style) -> Size? {
  claim (result is not none) == is_way(sounds, way, style)
  claim if result is some(count) { count == bend_count(sounds, way) }

  if way.size != sounds.size { return none }
  var count = 0
  for at, sound in sounds {
    if way[at] == sound { continue }
    if way[at] != bent(sound) or not can_bend(sounds, at, style) { return none }
    count += 1
  }

  count
}

// Returns each vowel that some way has as its last strong one, from the last to the first. Bending
// an earlier vowel changes no rhyme, so a word has this many ways to rhyme, and not 2^n.
pub fn tail_starts(sounds: [Sound], style: Style) -> List<Size> {
  claim every start in result { may_start_tail(sounds, start, style) }
  claim every at in 0..sounds.size {
    if may_start_tail(sounds, at, style) { result.has(at) }
  }

  var starts = List<Size>()
  for at, sound in reverse sounds {
    is_strong = sound.kind.beat == :strong
    is_free = can_bend(sounds, at, style)
    if is_strong or is_free { starts.push(at) }
    if is_strong and not is_free { break }
  }

  starts
}

// Returns the way that has its tail there, and bends nothing before it.
pub fn with_tail_at(sounds: [Sound], start: Size) -> List<Sound> {
  claim every style: Style {
    if may_start_tail(sounds, start, style) {
      is_way(sounds, result, style) and rhyme.starts_tail(result, start)
    }
  }

  List.filled_by(sounds.size, at => {
    is_strong = sounds[at].kind.beat == :strong
    if at >= start and is_strong != (at == start) { bent(sounds[at]) } else { sounds[at] }
  })
}

// The rest states the rules for bending a vowel again, as plainly as it can, for the claims.

// A vowel that's marked 2 may be bent. So may the last, if it and the one before are marked 0.
pub spec fn may_bend(sounds: [Sound], at: Int, style: Style) -> Bool {
  style == :sung
    and 0 <= at < sounds.size
    and (sounds[at].kind == :secondary
      or (sounds[at].kind == :unstressed
        and (every later in at + 1..sounds.size { sounds[later].kind == :consonant })
        and any before in 0..at {
          sounds[before].kind == :unstressed
            and every between in before + 1..at { sounds[between].kind == :consonant }
        }))
}

pub spec fn is_way(sounds: [Sound], way: [Sound], style: Style) -> Bool {
  way.size == sounds.size and every at in 0..sounds.size {
    way[at] == sounds[at] or (way[at] == bent(sounds[at]) and may_bend(sounds, at, style))
  }
}

pub spec fn bend_count(sounds: [Sound], way: [Sound]) -> Int {
  range_list(0, min(sounds.size, way.size)).count(at => way[at] != sounds[at])
}

// This vowel can be strong, and all the later ones weak.
pub spec fn may_start_tail(sounds: [Sound], at: Int, style: Style) -> Bool {
  0 <= at < sounds.size
    and (sounds[at].kind is :primary | :secondary or may_bend(sounds, at, style))
    and every later in at + 1..sounds.size {
      sounds[later].kind is :consonant | :unstressed or may_bend(sounds, later, style)
    }
}

// Trying one way for each of `tail_starts` loses no rhyme: any way's tail starts at one of them,
// and two ways whose tails start together have the same rhymes.
pub proof fn one_way_for_each_tail(
  sounds: [Sound],
  style: Style,
  way: [Sound],
  start: Int,
  tried: [Sound],
  other: [Sound],
  kin: Families,
) {
  require is_way(sounds, way, style), rhyme.starts_tail(way, start)

  claim may_start_tail(sounds, start, style)
  claim if is_way(sounds, tried, style) and rhyme.starts_tail(tried, start) {
    rhyme.is_perfect(way, other) == rhyme.is_perfect(tried, other)
      and rhyme.is_near(way, other, kin) == rhyme.is_near(tried, other, kin)
  }

  if is_way(sounds, tried, style) and rhyme.starts_tail(tried, start) {
    prove every j in 0..other.size {
      rhyme.heads_differ(way[..start], other[..j]) == rhyme.heads_differ(tried[..start], other[..j])
    } by {
      rhyme.stress_changes_no_head(other[..j], way[..start], tried[..start])
    }
  }
}
