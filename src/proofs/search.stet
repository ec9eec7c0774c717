// Why the search may judge a branch by its ending alone.
part of search

spec fn are_gaps(all: [Gap], pattern: Pattern) -> Bool {
  all.size <= pattern.slots.size + 1 and every left, each in all {
    is_gap(each, left, if left == 0 { rhythm.no_rhythms } else { all[left - 1].rhythms }, pattern)
  }
}

spec fn is_gap(each: Gap, left: Size, shorter: Mask, pattern: Pattern) -> Bool {
  opaque

  (if pattern.may_leave(left) { each.rhythms.has([]) }) and every kind: Kind {
    each.left_after[Int(kind)] == left_after(left, kind, pattern)
      and if kind != :consonant and may_come_at(left, kind, pattern) {
        each.rhythms.includes(shorter.followed_by(kind))
      }
  }
}

spec fn left_after(left: Int, kind: Kind, pattern: Pattern) -> Int {
  beat = kind.beat else return left
  if 0 < left <= pattern.slots.size and pattern.slots[left - 1].takes(beat) {
    left - 1
  } else {
    misfit
  }
}

spec fn may_come_at(left: Size, kind: Kind, pattern: Pattern) -> Bool {
  left_after(left, kind, pattern) != misfit or may_bend_at(left, kind, pattern)
}

// How many slots there are before an ending.
spec fn Goal.left_before(self, ending: [Sound]) -> Int {
  @pattern.slots.size - rhythm.beats_of(ending).size
}

// These two compare an ending with as much of the given tail as it reaches.
spec fn Goal.is_like_tail(self, ending: [Sound]) -> Bool {
  every back in 1..=min(ending.size, @tail_size) {
    rhyme.may_stand_in(@given[@given.size - back], ending[ending.size - back], @kin)
  }
}

spec fn Goal.swaps_nothing(self, ending: [Sound]) -> Bool {
  every back in 1..=min(ending.size, @tail_size) {
    @given[@given.size - back].name == ending[ending.size - back].name
  }
}

spec fn Goal.has_other_head(self, sounds: [Sound]) -> Bool {
  sounds.size >= @tail_size
    and rhyme.heads_differ(@given[..@given.size - @tail_size], sounds[..sounds.size - @tail_size])
}

// This is `singing.is_way` for an ending, where the vowel before a bent 0 may be yet to come.
spec fn ends_a_way(ending: [Sound], way: [Sound], style: singing.Style) -> Bool {
  way.size == ending.size and every at in 0..ending.size {
    way[at] == ending[at]
      or (way[at] == singing.bent(ending[at])
        and (singing.may_bend(ending, at, style) or (style == :sung and is_lone_weak(ending, at))))
  }
}

spec fn is_lone_weak(ending: [Sound], at: Int) -> Bool {
  0 <= at < ending.size
    and ending[at].kind == :unstressed
    and every other in 0..ending.size { other == at or ending[other].kind == :consonant }
}

spec fn is_owed(ending: [Sound], way: [Sound]) -> Bool {
  any at in 0..min(ending.size, way.size) { is_lone_weak(ending, at) and way[at] != ending[at] }
}

// The step is right for this ending, sung in this way.
spec fn Goal.is_step(self, step: Step, ending: [Sound], way: [Sound]) -> Bool {
  opaque

  ends_a_way(ending, way, @pattern.style)
    and step.is_owed == is_owed(ending, way)
    and step.beats_left == @left_before(way)
    and @pattern.may_end_in(rhythm.beats_of(way))
    and @is_like_tail(way)
    and (step.swaps == 0) == @swaps_nothing(way)
}

spec fn Goal.is_wanted_way(self, sounds: [Sound], way: [Sound]) -> Bool {
  singing.is_way(sounds, way, @pattern.style) and @accepts(way)
}

proof fn same_syllables(a: [Sound], b: [Sound]) {
  require rhyme.are_alike(a, b)

  claim rhythm.beats_of(a).size == rhythm.beats_of(b).size

  if a.size > 0 { same_syllables(a[..a.size - 1], b[..b.size - 1]) }
}

// The rule for a rhyme, read from the last sound back.
proof fn rhymes_backward(goal: Goal, sounds: [Sound]) {
  claim (rhyme.is_perfect(goal.given, sounds) or rhyme.is_near(goal.given, sounds, goal.kin))
    == (sounds.size >= goal.tail_size
      and goal.is_like_tail(sounds)
      and (not goal.swaps_nothing(sounds) or goal.has_other_head(sounds)))
}

proof fn gap_at(goal: Goal, left: Size, kind: Kind) {
  require left <= goal.pattern.slots.size

  claim goal.gaps[left].left_after[Int(kind)] == left_after(left, kind, goal.pattern)
  claim if goal.pattern.may_leave(left) { goal.gaps[left].rhythms.has([]) }
  claim if left > 0 and kind != :consonant and may_come_at(left, kind, goal.pattern) {
    goal.gaps[left].rhythms.includes(goal.gaps[left - 1].rhythms.followed_by(kind))
  }
}

// What the search asks of a sound, every wanted way does.
proof fn wanted_sound(goal: Goal, sounds: [Sound], way: [Sound], at: Int) {
  require goal.is_wanted_way(sounds, way), 0 <= at < sounds.size

  spec left = goal.left_before(way[at + 1..])

  claim 0 <= goal.left_before(way[at..]) <= left <= goal.pattern.slots.size
  claim left_after(left, way[at].kind, goal.pattern) == goal.left_before(way[at..])
  claim way[at] == sounds[at]
    or (way[at] == singing.bent(sounds[at]) and may_bend_at(left, sounds[at].kind, goal.pattern))
}

// Wherever a wanted word is cut, the gap that's left has the rhythm of what comes before.
proof fn gap_has_rhythm(goal: Goal, sounds: [Sound], way: [Sound], cut: Int) {
  require goal.is_wanted_way(sounds, way), 0 <= cut <= sounds.size
  decreases cut

  spec left = goal.left_before(way[cut..])

  claim 0 <= left <= goal.pattern.slots.size
    and goal.gaps[left].rhythms.has(rhythm.beats_of(sounds[..cut]))

  if cut > 0 {
    kind = sounds[cut - 1].kind
    gap_has_rhythm(goal, sounds, way, cut - 1)
    wanted_sound(goal, sounds, way, cut - 1)
    if kind.beat is some(beat) {
      rhythm.larger_set_keeps_rhythms(
        goal.gaps[left - 1].rhythms,
        rhythm.beats_of(sounds[..cut - 1]),
        kind,
        beat,
        goal.gaps[left].rhythms,
      )
    }
  }
}

// A step is just as true of any other way that's wanted.
proof fn step_suits_any_way(
  goal: Goal,
  step: Step,
  before: [Sound],
  ending: [Sound],
  way: [Sound],
  other: [Sound],
) {
  require goal.is_step(step, ending, way), goal.is_wanted_way(before + ending, other)

  claim step.beats_left == goal.left_before(other[before.size..])
  claim if ending.size >= goal.tail_size { (step.swaps == 0) == goal.swaps_nothing(other) }
  claim if step.is_owed {
    before.size > 0 and before[before.size - 1].kind is :consonant | :unstressed
  }

  same_syllables(way, other[before.size..])
}

proof fn step_follows_ending(
  goal: Goal,
  from: Step,
  step: Step,
  depth: Size,
  ending: [Sound],
  way: [Sound],
) {
  require ending.size == depth, way.size == depth, depth > 0
  require goal.is_step(from, ending[1..], way[1..])
  require way[0] == goal.sing(from, depth, ending[0])
  require goal.step(from, depth, ending[0], way[0]) == step

  claim goal.is_step(step, ending, way)

  way_grows(ending, way, goal.pattern.style)
}

proof fn way_grows(ending: [Sound], way: [Sound], style: singing.Style) {
  require ending.size > 0, way.size == ending.size, ends_a_way(ending[1..], way[1..], style)
  require way[0] == ending[0]
    or (style == :sung
      and way[0] == singing.bent(ending[0])
      and (ending[0].kind == :secondary or rhyme.is_all_consonants(ending[1..])))
  require style == :spoken
    or not is_owed(ending[1..], way[1..])
    or ending[0].kind is :consonant | :unstressed

  claim ends_a_way(ending, way, style)
  claim is_owed(ending, way)
    == if ending[0].kind == :consonant {
      is_owed(ending[1..], way[1..])
    } else {
      ending[0].kind == :unstressed and way[0] != ending[0]
    }

  claim if style == :spoken {
    not is_owed(ending, way) and not is_owed(ending[1..], way[1..])
  }
}

// If any way to sing a word is wanted, the one way that the search follows doesn't fail.
proof fn wanted_way_is_followed(
  goal: Goal,
  from: Step,
  depth: Size,
  before: [Sound],
  ending: [Sound],
  way: [Sound],
  other: [Sound],
) {
  require ending.size == depth, depth > 0, goal.is_step(from, ending[1..], way)
  require goal.is_wanted_way(before + ending, other)

  claim goal.step(from, depth, ending[0], goal.sing(from, depth, ending[0])) is not none

  at = before.size
  sung = goal.sing(from, depth, ending[0])
  prove before + ending == (before + [ending[0]]) + ending[1..]
  step_suits_any_way(goal, from, before + [ending[0]], ending[1..], way, other)
  wanted_sound(goal, before + ending, other, at)
  rhymes_backward(goal, other)
  gap_at(goal, from.beats_left, ending[0].kind)
  gap_at(goal, from.beats_left, sung.kind)
  if depth <= goal.tail_size {
    prove rhyme.may_stand_in(goal.given[goal.given.size - depth], other[at], goal.kin)
    prove sung == other[at]
  } else {
    prove left_after(from.beats_left, sung.kind, goal.pattern) == goal.left_before(other[at..])
    if depth == goal.tail_size + 1 and from.swaps == 0 and goal.name_before == ending[0].name {
      echo_needs_leads(goal, other)
    }
  }
}

// After the very same tail and the same sound, only the leads can differ.
proof fn echo_needs_leads(goal: Goal, way: [Sound]) {
  spec at = way.size - goal.tail_size - 1

  require at >= 0, goal.name_before == way[at].name, goal.has_other_head(way)
  require goal.pattern.is_filled_by(rhythm.beats_of(way))

  claim way[at].kind == :consonant
  claim goal.opens_with_cluster or rhythm.beats_of(way[at..]) == rhythm.beats_of(way)
}

proof fn wrong_ending_is_hopeless(
  goal: Goal,
  from: Step,
  depth: Size,
  ending: [Sound],
  way: [Sound],
  rhythms: Mask,
) {
  require ending.size == depth, depth > 0, goal.is_step(from, ending[1..], way)
  require goal.step(from, depth, ending[0], goal.sing(from, depth, ending[0])) is none

  claim goal.is_hopeless(ending, rhythms)

  prove every before: List<Sound>, other: List<Sound> {
    not goal.is_wanted_way(before + ending, other)
  } by {
    if goal.is_wanted_way(before + ending, other) {
      wanted_way_is_followed(goal, from, depth, before, ending, way, other)
    }
  }
}

proof fn missing_rhythm_is_hopeless(
  goal: Goal,
  step: Step,
  ending: [Sound],
  way: [Sound],
  rhythms: Mask,
) {
  require goal.is_step(step, ending, way), not rhythms.overlaps(goal.gaps[step.beats_left].rhythms)

  claim goal.is_hopeless(ending, rhythms)

  prove every before: List<Sound>, other: List<Sound> {
    if goal.is_wanted_way(before + ending, other) { not rhythms.has(rhythm.beats_of(before)) }
  } by {
    step_suits_any_way(goal, step, before, ending, way, other)
    gap_has_rhythm(goal, before + ending, other, before.size)
    rhythm.shared_rhythm_overlaps(
      rhythms,
      goal.gaps[step.beats_left].rhythms,
      rhythm.beats_of(before),
    )
  }
}

proof fn when_an_ending_is_wanted(goal: Goal, step: Step, ending: [Sound], way: [Sound]) {
  require goal.is_step(step, ending, way)

  spec is_hit = goal.pattern.may_leave(step.beats_left)
    and ending.size >= goal.tail_size
    and not step.is_owed
    and (step.swaps > 0 or goal.has_other_head(ending))

  claim goal.wants(ending) == is_hit

  if is_hit {
    rhymes_backward(goal, way)
    heads_stay(goal, ending, way)
    prove goal.is_wanted_way(ending, way)
  }

  prove every other: List<Sound> {
    if goal.is_wanted_way(ending, other) { is_hit }
  } by {
    step_suits_any_way(goal, step, [], ending, way, other)
    rhymes_backward(goal, other)
  }
}

proof fn heads_stay(goal: Goal, sounds: [Sound], way: [Sound]) {
  require rhyme.are_alike(sounds, way), sounds.size >= goal.tail_size

  claim goal.has_other_head(sounds) == goal.has_other_head(way)
}
