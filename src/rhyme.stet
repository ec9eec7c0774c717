// What it means for two pronunciations to rhyme. Nothing here knows about the tree.
//
// A pronunciation's tail is its sounds from the last stressed vowel onward.
import ./families { Families }
import ./sound { Name, Sound }

// Returns where the tail starts, or none if no vowel is stressed.
pub fn tail_start(sounds: [Sound]) -> Size? {
  claim every at in 0..sounds.size { starts_tail(sounds, at) == (result == at) }

  sounds.find_last_where(sound => sound.kind.beat == :strong)
}

pub type Likeness = same | related | unlike

// Compares two sounds of a tail. A sound can only stand in for one with the same beat, so a family
// never swaps a vowel for a consonant, or moves a stress.
pub fn likeness(a: Sound, b: Sound, families: Families) -> Likeness {
  if a.kind.beat != b.kind.beat { return :unlike }
  if a.name == b.name {
    :same
  } else if families.relate(a.name, b.name) {
    :related
  } else {
    :unlike
  }
}

// Returns the name of the sound just before a position, if there is one.
pub fn name_before(sounds: [Sound], at: Size) -> Name? {
  if at == 0 { none } else { sounds[at - 1].name }
}

// Counts the sounds of the tail that `other` swaps for related ones. That's 0 for a perfect rhyme,
// and more for a near one. Returns none if it's neither.
pub fn swaps(word: [Sound], other: [Sound], families: Families) -> Size? {
  claim (result == 0) == is_perfect(word, other)
  claim (result is some(count) and count > 0) == is_near(word, other, families)

  start = try tail_start(word)
  other_start = try tail_start(other)
  prove starts_tail(word, start) and starts_tail(other, other_start)
  size = word.size - start
  if other.size - other_start != size { return none }

  var count = 0
  for at in 0..size {
    invariant every k in 0..at {
      may_stand_in(word[start + k], other[other_start + k], families)
    }

    invariant (count == 0)
      == every k in 0..at { word[start + k].name == other[other_start + k].name }

    match likeness(word[start + at], other[other_start + at], families) {
      :same => {}
      :related => count += 1
      :unlike => return none
    }
  }

  if count == 0 and name_before(word, start) == name_before(other, other_start) { return none }
  count
}

// The rest says the same in the spec's terms, for the claims.

pub spec fn starts_tail(sounds: [Sound], at: Int) -> Bool {
  0 <= at < sounds.size
    and sounds[at].kind is :primary | :secondary
    and every later in at + 1..sounds.size { sounds[later].kind is :consonant | :unstressed }
}

// Whether both are consonants, both are unstressed vowels, or both are stressed ones.
pub spec fn have_same_role(a: Sound, b: Sound) -> Bool {
  a.kind == b.kind or (a.kind is :primary | :secondary and b.kind is :primary | :secondary)
}

pub spec fn may_stand_in(a: Sound, b: Sound, families: Families) -> Bool {
  have_same_role(a, b) and (a.name == b.name or families.have_together(a.name, b.name))
}

// Whether the tails start at i and j, and are as long as each other.
pub spec fn tails_line_up(a: [Sound], i: Int, b: [Sound], j: Int) -> Bool {
  starts_tail(a, i) and starts_tail(b, j) and a.size - i == b.size - j
}

// "A perfect rhyme matches from the last stressed vowel onward and differs just before it."
pub spec fn is_perfect(a: [Sound], b: [Sound]) -> Bool {
  any i in 0..a.size, j in 0..b.size {
    tails_line_up(a, i, b, j)
      and (every k in 0..a.size - i { have_same_role(a[i + k], b[j + k]) })
      and (every k in 0..a.size - i { a[i + k].name == b[j + k].name })
      and if i > 0 and j > 0 { a[i - 1].name != b[j - 1].name } else { i > 0 or j > 0 }
  }
}

// The tails differ, but only where one family has both sounds.
pub spec fn is_near(a: [Sound], b: [Sound], families: Families) -> Bool {
  any i in 0..a.size, j in 0..b.size {
    tails_line_up(a, i, b, j)
      and (every k in 0..a.size - i { may_stand_in(a[i + k], b[j + k], families) })
      and not every k in 0..a.size - i { a[i + k].name == b[j + k].name }
  }
}
