// Walks the tree from the last sound back, to find the words that rhyme and fit a rhythm.
import ./branch { Branch }
import ./families { Families }
import ./index { Index }
import ./packed/source { Source }
import ./rhyme
import ./rhythm
import ./sound { Beat, Sound }

// How many nodes were visited, and at how many of those a mask ruled out the whole branch.
pub data Effort { visited: Int = 0, skipped: Int = 0 }

// A node on the way down from the root. Its ending begins with `heard`, and fills all of the rhythm
// but its first `beats_left` syllables.
data Step { heard: Sound, swaps: Size, beats_left: Size }

// Calls `found` with each node whose entries fit, its sounds, and how many of those are swapped.
pub fn find(
  packed: Index,
  edit file: Source,
  given: [Sound],
  beats: [Beat],
  kin: Families,
  edit effort: Effort,
  found: fn(Branch, [Sound], Size),
) {
  start = rhyme.tail_start(given) else return
  tail_size = given.size - start
  name_before = rhyme.name_before(given, start)
  wanted = List.filled_by(beats.size + 1, left => rhythm.mask(beats[..left]))

  root = Step { heard: given[start], swaps: 0, beats_left: beats.size }
  var path = List<Step>(), sounds = List<Sound>()
  packed.walk(edit file, node => {
    depth = node.depth
    var step = root
    if depth > 0 {
      heard = packed.alphabet.sounds[node.label]
      step = Step { ..path[depth - 1], heard }

      // After the very same tail, what comes next has to differ, whether it's a sound or nothing.
      if depth == tail_size + 1 and step.swaps == 0 and name_before == heard.name { return false }
      if heard.kind.beat is some(beat) {
        if beats[..step.beats_left].last() != beat { return false }
        step.beats_left -= 1
      }

      if depth <= tail_size {
        match rhyme.likeness(given[given.size - depth], heard, kin) {
          :same => {}
          :related => step.swaps += 1
          :unlike => return false
        }
      }
    }

    effort.visited += 1
    if not node.rhythms.overlaps(wanted[step.beats_left]) {
      effort.skipped += 1
      return false
    }

    if depth == path.size { path.push(step) } else { path[depth] = step }
    if (node.entry_count > 0) & (step.beats_left == 0) & (depth >= tail_size) {
      if depth == tail_size and step.swaps == 0 and name_before is none { return true }
      sounds.clear()
      for above in reverse path[1..depth + 1] { sounds.push(above.heard) }
      found(node, sounds, step.swaps)
    }

    true
  })
}
