// Why the search may judge a branch by its ending alone.
part of search

import /src/sound { Beat }

spec fn is_gap(each: Gap, left: Int, pattern: Pattern) -> Bool {
  (every beats: List<Beat> {
    if may_fill(beats, left, pattern) { each.rhythms.has(beats) }
  })
    and every kind: Kind {
      each.left_after[Int(kind)]
        == if kind.beat is some(beat) {
          if left > 0 and pattern.slots[left - 1].takes(beat) { left - 1 } else { misfit }
        } else {
          left
        }
    }
}

// Whether a word may begin with this rhythm, before an ending that leaves so many slots.
spec fn may_fill(beats: [Beat], left: Int, pattern: Pattern) -> Bool {
  beats.size <= left <= pattern.slots.size
    and (beats.size == left or pattern.is_end_enough)
    and every at, beat in beats { pattern.slots[left - beats.size + at].takes(beat) }
}

// These two compare an ending with as much of the given tail as it reaches.
spec fn Goal.is_like_tail(self, ending: [Sound]) -> Bool {
  every back in 1..=min(ending.size, @tail_size) {
    rhyme.may_stand_in(@given[@given.size - back], ending[ending.size - back], @kin)
  }
}

spec fn Goal.swaps_nothing(self, ending: [Sound]) -> Bool {
  every back in 1..=min(ending.size, @tail_size) {
    @given[@given.size - back].name == ending[ending.size - back].name
  }
}

// The ending is the given tail and the sound before it, and no lead can make up for that.
spec fn Goal.is_echo(self, ending: [Sound]) -> Bool {
  ending.size == @tail_size + 1
    and @swaps_nothing(ending)
    and @name_before == ending[0].name
    and (ending[0].kind != :consonant
      or not (@pattern.is_filled_by(rhythm.beats_of(ending)) or @opens_with_cluster))
}

spec fn Goal.has_other_head(self, sounds: [Sound]) -> Bool {
  sounds.size >= @tail_size
    and rhyme.heads_differ(@given[..@given.size - @tail_size], sounds[..sounds.size - @tail_size])
}

spec fn Goal.may_end_with(self, ending: [Sound]) -> Bool {
  @pattern.may_end_in(rhythm.beats_of(ending)) and @is_like_tail(ending) and not @is_echo(ending)
}

spec fn Goal.is_step(self, step: Step, ending: [Sound]) -> Bool {
  step.beats_left == @pattern.slots.size - rhythm.beats_of(ending).size
    and @pattern.may_end_in(rhythm.beats_of(ending))
    and @is_like_tail(ending)
    and (step.swaps == 0) == @swaps_nothing(ending)
}

proof fn beats_of_both(before: [Sound], ending: [Sound]) {
  claim rhythm.beats_of(before + ending) == rhythm.beats_of(before) + rhythm.beats_of(ending)
}

// The rule for a rhyme, read from the last sound back.
proof fn rhymes_backward(goal: Goal, sounds: [Sound]) {
  claim (rhyme.is_perfect(goal.given, sounds) or rhyme.is_near(goal.given, sounds, goal.kin))
    == (sounds.size >= goal.tail_size
      and goal.is_like_tail(sounds)
      and (not goal.swaps_nothing(sounds) or goal.has_other_head(sounds)))
}

proof fn wrong_ending_is_hopeless(goal: Goal, ending: [Sound], rhythms: Mask) {
  require not goal.may_end_with(ending)

  claim goal.is_hopeless(ending, rhythms)
}

proof fn missing_rhythm_is_hopeless(goal: Goal, step: Step, ending: [Sound], rhythms: Mask) {
  require goal.is_step(step, ending), not rhythms.overlaps(goal.gaps[step.beats_left].rhythms)

  claim goal.is_hopeless(ending, rhythms)
}

proof fn when_an_ending_is_wanted(goal: Goal, step: Step, ending: [Sound]) {
  require goal.is_step(step, ending)

  claim goal.wants(ending)
    == (goal.pattern.may_leave(step.beats_left)
      and ending.size >= goal.tail_size
      and (step.swaps > 0 or goal.has_other_head(ending)))

  rhymes_backward(goal, ending)
}
