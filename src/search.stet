// Walks the tree from the last sound back, to find the words that rhyme and fit a rhythm.
part proofs/search

import ./branch { Branch }
import ./families { Families }
import ./index { Index }
import ./packed/source { Source }
import ./rhyme
import ./rhythm { Mask, Pattern }
import ./singing
import ./sound { Kind, Name, Sound }

// How many nodes were visited, and at how many of those a mask ruled out the whole branch.
pub data Effort { visited: Int = 0, skipped: Int = 0 }

// A node on the way down from the root. Its ending fills all of the pattern but its first
// `beats_left` syllables. If its only vowel is a 0 that's bent, it's owed another 0 before that.
data Step { swaps: Size, beats_left: Size, is_owed: Bool = false }

// What may come before an ending that leaves some number of syllables to fill. `left_after` has
// that number after each kind of sound as it's sung, or `misfit`. The rhythms are as a dictionary
// has them, before any bends.
data Gap { rhythms: Mask, left_after: [Int; 4] }

const misfit = -1

// Whether a vowel may be bent, for all that's known when this many syllables are left.
inline fn may_bend_at(left: Size, kind: Kind, pattern: Pattern) -> Bool {
  pattern.style == :sung
    and (kind == :secondary or (kind == :unstressed and left == pattern.slots.size))
}

// `shorter` has the rhythms of the gap that has one syllable fewer.
fn gap(left: Size, shorter: Mask, pattern: Pattern) -> Gap {
  require left <= pattern.slots.size

  claim is_gap(result, left, shorter, pattern)

  var rhythms = if pattern.may_leave(left) { rhythm.mask([]) } else { rhythm.no_rhythms }
  var left_after = [misfit; 4]
  for done, kind in Kind.all {
    invariant if pattern.may_leave(left) { rhythms.has([]) }
    invariant every each in Kind.all[..done] {
      if each != :consonant and may_come_at(left, each, pattern) {
        rhythms.includes(shorter.followed_by(each))
      }
    }

    if kind.beat is some(beat) {
      fits = left > 0 and pattern.slots[left - 1].takes(beat)
      if fits { left_after[Int(kind)] = left - 1 }
      if fits or may_bend_at(left, kind, pattern) {
        rhythms = rhythms.union(shorter.followed_by(kind))
      }
    } else {
      left_after[Int(kind)] = left
    }
  }

  Gap { rhythms, left_after }
}

fn gaps(pattern: Pattern) -> List<Gap> {
  claim result.size == pattern.slots.size + 1 and are_gaps(result, pattern)

  var found: List<Gap> = [gap(0, rhythm.no_rhythms, pattern)]
  for left in 0..pattern.slots.size {
    invariant found.size == left + 1 and are_gaps(found, pattern)

    found.push(gap(left + 1, found[left].rhythms, pattern))
  }

  found
}

// What one search is looking for.
type Goal {
  given: [Sound],  // As it's sung.
  pattern: read Pattern,
  kin: read Families,
  tail_size: Size,
  name_before: Name?,
  opens_with_cluster: Bool,  // Its head is two consonants or more, as in "flight".
  gaps: List<Gap>,           // By how many syllables are left.
}
  claim rhyme.starts_tail(@given, @given.size - @tail_size)
  claim @name_before == @given.get(@given.size - @tail_size - 1)?.name
  claim @opens_with_cluster
    == (@given.size - @tail_size > 1
      and rhyme.is_all_consonants(@given[..@given.size - @tail_size]))
  claim @gaps.size == @pattern.slots.size + 1 and are_gaps(@gaps, @pattern)

// Bends a vowel only if the tail or the pattern calls for that. So a search follows just one way to
// sing each word, and it's the one with the fewest bends.
inline fn Goal.sing(self, from: Step, depth: Size, heard: Sound) -> Sound {
  if not may_bend_at(from.beats_left, heard.kind, @pattern) { return heard }
  is_wrong = if depth <= @tail_size {
    heard.kind.beat != @given[@given.size - depth].kind.beat
  } else {
    @gaps[from.beats_left].left_after[Int(heard.kind)] == misfit
  }

  if is_wrong { singing.bent(heard) } else { heard }
}

// Goes down to a node, whose sound is sung so. Returns none if nothing that's wanted is beneath it.
inline fn Goal.step(self, from: Step, depth: Size, heard: Sound, sung: Sound) -> Step? {
  left = @gaps[from.beats_left].left_after[Int(sung.kind)]
  if left == misfit { return none }
  var step = Step { ..from, beats_left: left }

  if @pattern.style == :sung and heard.kind != :consonant {
    if from.is_owed and heard.kind != :unstressed { return none }
    step.is_owed = heard.kind == :unstressed and sung != heard
  }

  if depth <= @tail_size {
    match rhyme.likeness(@given[@given.size - depth], sung, @kin) {
      :same => {}
      :related => step.swaps += 1
      :unlike => return none
    }
  } else if @name_before == heard.name and depth == @tail_size + 1 and step.swaps == 0 {
    // After the very same tail and the same sound, only the leads can differ. That takes a word
    // that has no earlier vowel, and more consonants than this one.
    if heard.kind != :consonant or not (@pattern.may_leave(left) or @opens_with_cluster) {
      return none
    }
  }

  step
}

// Takes a whole pronunciation, whose tail is as long as the given one's.
inline fn Goal.begins_differently(self, sounds: [Sound]) -> Bool {
  rhyme.begin_differently(@given[..@given.size - @tail_size], sounds[..sounds.size - @tail_size])
}

// The way down to the last node that was entered. Its sounds are the last `depth` of `ending`, and
// `sung` has them as they're sung.
type Trail { goal: Goal, depth: Size = 0, path: List<Step>, ending: List<Sound>, sung: List<Sound> }
  claim @depth < @path.size and @path.size == @ending.size and @path.size == @sung.size
  claim every depth in 0..=@depth {
    @goal.is_step(@path[depth], @ending[@ending.size - depth..], @sung[@sung.size - depth..])
  }

inline fn Trail.sounds(self) -> [Sound] { @ending[@ending.size - @depth..] }

inline fn Trail.way(self) -> [Sound] { @sung[@sung.size - @depth..] }

type Verdict = hopeless | on_the_way | hit

// Takes the root, or a child of a node on the trail.
inline fn Trail.enter(edit self, node: Branch, heard: Sound, edit effort: Effort) -> Verdict {
  require node.depth <= @depth + 1

  spec sounds = if node.depth == 0 {
    []
  } else {
    [heard] + (old self).sounds().last_items(node.depth - 1)
  }

  claim identical(@goal, old @goal)
  claim @sounds() == if result == :hopeless { (old self).sounds() } else { sounds }

  // Skipping a branch hides nothing that's wanted, so long as its mask has the rhythms beneath it.
  claim if result == :hopeless { @goal.is_hopeless(sounds, node.rhythms) }

  // Any other node is a hit just when it has words that rhyme and fit.
  claim if result != :hopeless {
    (result == :hit) == (node.entry_count > 0 and @goal.wants(sounds))
  }

  depth = node.depth
  spec var way: List<Sound> = []
  var step = @path[0], sung = heard
  if depth > 0 {
    prove sounds[1..] == @ending[@ending.size - (depth - 1)..]
    from = @path[depth - 1]
    sung = @goal.sing(from, depth, heard)
    spec way = [sung] + @sung[@sung.size - (depth - 1)..]
    prove way[1..] == @sung[@sung.size - (depth - 1)..]
    step = @goal.step(from, depth, heard, sung) else {
      proof wrong_ending_is_hopeless(@goal, from, depth, sounds, way[1..], node.rhythms)
      return :hopeless
    }

    proof step_follows_ending(@goal, from, step, depth, sounds, way)
  }

  prove @goal.is_step(step, sounds, way)
  effort.visited += 1
  if not node.rhythms.overlaps(@goal.gaps[step.beats_left].rhythms) {
    // Whatever is wanted beneath here would have a rhythm that the mask lacks.
    proof missing_rhythm_is_hopeless(@goal, step, sounds, way, node.rhythms)
    effort.skipped += 1
    return :hopeless
  }

  if depth == @path.size {
    (@path, @ending, @sung) = (@path.repeat(2), @ending.repeat(2), @sung.repeat(2))
  }

  (@depth, @path[depth]) = (depth, step)
  if depth > 0 {
    (@ending[@ending.size - depth], @sung[@sung.size - depth]) = (heard, sung)
  }

  proof when_an_ending_is_wanted(@goal, step, sounds, way)
  if (node.entry_count > 0)
      & @goal.pattern.may_leave(step.beats_left)
      & (depth >= @goal.tail_size) {
    if not step.is_owed and (step.swaps > 0 or @goal.begins_differently(@sounds())) { return :hit }
  }

  :on_the_way
}

fn Trail.new(given: [Sound], pattern: Pattern, kin: Families) -> Trail? {
  claim if result is some(trail) {
    trail.goal.given == given and trail.goal.pattern == pattern and identical(trail.goal.kin, kin)
  } else {
    every at in 0..given.size { not rhyme.starts_tail(given, at) }
  }

  start = try rhyme.tail_start(given)
  goal = Goal {
    given,
    pattern,
    kin,
    tail_size: given.size - start,
    name_before: rhyme.name_before(given, start),
    opens_with_cluster: start > 1 and rhyme.has_no_vowel(given[..start]),
    gaps: gaps(pattern),
  }

  root = Step { swaps: 0, beats_left: pattern.slots.size }
  blank = List.filled(32, given[start])
  Trail { goal, path: List.filled(32, root), ending: blank, sung: blank }
}

// Calls `found` with each node whose entries fit, its sounds, the way to sing them, and how many
// of them are swapped.
pub fn find(
  packed: Index,
  edit file: Source,
  given: [Sound],
  pattern: Pattern,
  kin: Families,
  edit effort: Effort,
  found: fn(Branch, [Sound], [Sound], Size),
) {
  var trail = Trail.new(given, pattern, kin) else return
  packed.walk(edit file, node => {
    verdict = trail.enter(node, packed.alphabet.sounds[node.label], edit effort)
    if verdict == :hit {
      found(node, trail.sounds(), trail.way(), trail.path[node.depth].swaps)
    }

    verdict != :hopeless
  })
}

// A pronunciation is wanted if one and the same way to sing it fits the pattern and rhymes.
spec fn Goal.wants(self, sounds: [Sound]) -> Bool {
  opaque

  any way: List<Sound> {
    singing.is_way(sounds, way, @pattern.style) and @accepts(way)
  }
}

spec fn Goal.accepts(self, way: [Sound]) -> Bool {
  opaque

  @pattern.is_filled_by(rhythm.beats_of(way))
    and (rhyme.is_perfect(@given, way) or rhyme.is_near(@given, way, @kin))
}

// Nothing is wanted that has this ending, after one of these rhythms.
spec fn Goal.is_hopeless(self, ending: [Sound], rhythms: Mask) -> Bool {
  opaque

  every before: List<Sound> {
    if rhythms.has(rhythm.beats_of(before)) { not @wants(before + ending) }
  }
}
