// What it means for two pronunciations to rhyme. Nothing here knows about the tree.
//
// A pronunciation's tail is its sounds from the last stressed vowel onward, and its head is the
// rest. Its lead is the run of consonants that ends its head.
import ./families { Families }
import ./sound { Name, Sound }

// Returns where the tail starts, or none if no vowel is stressed.
pub fn tail_start(sounds: [Sound]) -> Size? {
  claim every at in 0..sounds.size { starts_tail(sounds, at) == (result == at) }

  sounds.find_last_where(sound => sound.kind.beat == :strong)
}

pub type Likeness = same | related | unlike

// Compares two sounds of a tail. A sound can only stand in for one with the same beat, so a family
// never swaps a vowel for a consonant, or moves a stress.
pub fn likeness(a: Sound, b: Sound, families: Families) -> Likeness {
  if a.kind.beat != b.kind.beat { return :unlike }
  if a.name == b.name {
    :same
  } else if families.relate(a.name, b.name) {
    :related
  } else {
    :unlike
  }
}

// Returns the name of the sound just before a position, if there is one.
pub fn name_before(sounds: [Sound], at: Size) -> Name? {
  if at == 0 { none } else { sounds[at - 1].name }
}

pub fn has_no_vowel(sounds: [Sound]) -> Bool {
  claim result == is_all_consonants(sounds)

  sounds.all(sound => sound.kind == :consonant)
}

// Takes two heads, and says whether the syllables after them begin differently. That's only known
// beyond one sound where a head has no vowel, since then the syllable begins with all of it.
pub fn begin_differently(a: [Sound], b: [Sound]) -> Bool {
  claim result == heads_differ(a, b)

  if name_before(a, a.size) != name_before(b, b.size) { return true }
  if a.last()?.kind != :consonant or b.last()?.kind != :consonant { return false }
  (has_no_vowel(b) and not a.ends_with(b)) or (has_no_vowel(a) and not b.ends_with(a))
}

// Counts the sounds of the tail that `other` swaps for related ones. That's 0 for a perfect rhyme,
// and more for a near one. Returns none if it's neither.
pub fn swaps(word: [Sound], other: [Sound], families: Families) -> Size? {
  claim (result == 0) == is_perfect(word, other)
  claim (result is some(count) and count > 0) == is_near(word, other, families)

  start = try tail_start(word)
  other_start = try tail_start(other)
  size = word.size - start
  if other.size - other_start != size { return none }

  var count = 0
  for at in 0..size {
    invariant every k in 0..at {
      may_stand_in(word[start + k], other[other_start + k], families)
    }

    invariant (count == 0)
      == every k in 0..at { word[start + k].name == other[other_start + k].name }

    match likeness(word[start + at], other[other_start + at], families) {
      :same => {}
      :related => count += 1
      :unlike => return none
    }
  }

  if count == 0 and not begin_differently(word[..start], other[..other_start]) { return none }
  count
}

// The rest says the same in the spec's terms, for the claims.

pub spec fn starts_tail(sounds: [Sound], at: Int) -> Bool {
  0 <= at < sounds.size
    and sounds[at].kind is :primary | :secondary
    and every later in at + 1..sounds.size { sounds[later].kind is :consonant | :unstressed }
}

// Whether both are consonants, both are unstressed vowels, or both are stressed ones.
pub spec fn have_same_role(a: Sound, b: Sound) -> Bool {
  a.kind == b.kind or (a.kind is :primary | :secondary and b.kind is :primary | :secondary)
}

pub spec fn may_stand_in(a: Sound, b: Sound, families: Families) -> Bool {
  have_same_role(a, b) and (a.name == b.name or families.have_together(a.name, b.name))
}

// Whether the tails start at i and j, and are as long as each other.
pub spec fn tails_line_up(a: [Sound], i: Int, b: [Sound], j: Int) -> Bool {
  starts_tail(a, i) and starts_tail(b, j) and a.size - i == b.size - j
}

// Of a head, this says that the stressed vowel is the word's first.
pub spec fn is_all_consonants(sounds: [Sound]) -> Bool {
  every sound in sounds { sound.kind == :consonant }
}

spec fn lead(head: [Sound]) -> [Sound] {
  vowel = head.find_last_where(sound => sound.kind != :consonant) else return head
  head[vowel + 1..]
}

// What "differs just before it" means, case by case as NOTES.md has it.
pub spec fn heads_differ(a: [Sound], b: [Sound]) -> Bool {
  if a.size == 0 or b.size == 0 { return a.size > 0 or b.size > 0 }
  if a[a.size - 1].name != b[b.size - 1].name { return true }
  if a[a.size - 1].kind != :consonant or b[b.size - 1].kind != :consonant { return false }
  match (is_all_consonants(a), is_all_consonants(b)) {
    (true, true) => lead(a) != lead(b)
    (true, false) => lead(b).last_items(lead(a).size) != lead(a)
    (false, true) => lead(a).last_items(lead(b).size) != lead(b)
    (false, false) => false
  }
}

// "A perfect rhyme matches from the last stressed vowel onward and differs just before it."
pub spec fn is_perfect(a: [Sound], b: [Sound]) -> Bool {
  any i in 0..a.size, j in 0..b.size {
    tails_line_up(a, i, b, j)
      and (every k in 0..a.size - i { have_same_role(a[i + k], b[j + k]) })
      and (every k in 0..a.size - i { a[i + k].name == b[j + k].name })
      and heads_differ(a[..i], b[..j])
  }
}

// The tails differ, but only where one family has both sounds.
pub spec fn is_near(a: [Sound], b: [Sound], families: Families) -> Bool {
  any i in 0..a.size, j in 0..b.size {
    tails_line_up(a, i, b, j)
      and (every k in 0..a.size - i { may_stand_in(a[i + k], b[j + k], families) })
      and not every k in 0..a.size - i { a[i + k].name == b[j + k].name }
  }
}

// These check the rule itself, for what would hurt if it were wrong.

pub proof fn rhymes_both_ways(a: [Sound], b: [Sound]) { claim is_perfect(a, b) == is_perfect(b, a) }

// Leads only add rhymes. Where the one sound before the tail differs, nothing else matters.
pub proof fn one_sound_is_enough(a: [Sound], b: [Sound], tail: [Sound]) {
  require starts_tail(tail, 0), a.last()?.name != b.last()?.name

  claim is_perfect(a + tail, b + tail)

  prove tails_line_up(a + tail, a.size, b + tail, b.size)
}

// A word that's said the same is no rhyme, as "write" is for "right". Nor is one that only adds
// syllables in front, as "delight" does to "light", unless the word is all tail, as "ate" is.
pub proof fn no_rhyme_just_repeats(word: [Sound], front: [Sound]) {
  claim not is_perfect(word, word)
  claim if not starts_tail(word, 0) and not is_all_consonants(front) {
    not is_perfect(word, front + word)
  }
}

// Whether they differ at most in their vowels' stress.
pub spec fn are_alike(a: [Sound], b: [Sound]) -> Bool {
  a.size == b.size and every at in 0..a.size {
    a[at].name == b[at].name and (a[at].kind == :consonant) == (b[at].kind == :consonant)
  }
}

// So bending a vowel before the tail neither makes nor spoils a rhyme.
pub proof fn stress_changes_no_head(other: [Sound], a: [Sound], b: [Sound]) {
  require are_alike(a, b)

  claim heads_differ(other, a) == heads_differ(other, b)
  claim heads_differ(a, other) == heads_differ(b, other)
}
