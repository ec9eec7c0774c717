// Walks the tree from the last sound back, to find the words that rhyme and fit a rhythm.
import ./branch { Branch }
import ./families { Families }
import ./index { Index }
import ./packed/source { Source }
import ./rhyme
import ./rhythm { Mask }
import ./sound { Beat, Kind, Sound }

// How many nodes were visited, and at how many of those a mask ruled out the whole branch.
pub data Effort { visited: Int = 0, skipped: Int = 0 }

// A node on the way down from the root. Its ending fills all of the rhythm but its first
// `beats_left` syllables.
data Step { swaps: Size, beats_left: Size }

// What may come before an ending that leaves some number of syllables to fill. `left_after` has
// that number after each kind of sound, or `misfit`.
data Gap { rhythm: Mask, left_after: [Int; 4] }

const misfit = -1

fn gap(beats: [Beat]) -> Gap {
  var left_after = [misfit; 4]
  for kind in Kind.all {
    if kind.beat is none {
      left_after[Int(kind)] = beats.size
    } else if kind.beat == beats.last() {
      left_after[Int(kind)] = beats.size - 1
    }
  }

  Gap { rhythm: rhythm.mask(beats), left_after }
}

// Calls `found` with each node whose entries fit, its sounds, and how many of those are swapped.
pub fn find(
  packed: Index,
  edit file: Source,
  given: [Sound],
  beats: [Beat],
  kin: Families,
  edit effort: Effort,
  found: fn(Branch, [Sound], Size),
) {
  start = rhyme.tail_start(given) else return
  tail_size = given.size - start
  name_before = rhyme.name_before(given, start)
  gaps = List.filled_by(beats.size + 1, left => gap(beats[..left]))

  // A node's sounds are the last ones of `ending`. The two lists grow together.
  root = Step { swaps: 0, beats_left: beats.size }
  var path = List.filled(32, root), ending = List.filled(32, given[start])
  packed.walk(edit file, node => {
    depth = node.depth
    heard = packed.alphabet.sounds[node.label]
    var step = root
    if depth > 0 {
      step = path[depth - 1]
      left = gaps[step.beats_left].left_after[Int(heard.kind)]
      if left == misfit { return false }
      step.beats_left = left

      if depth <= tail_size {
        match rhyme.likeness(given[given.size - depth], heard, kin) {
          :same => {}
          :related => step.swaps += 1
          :unlike => return false
        }
      } else if name_before == heard.name and depth == tail_size + 1 and step.swaps == 0 {
        return false  // After the very same tail, what comes next has to differ.
      }
    }

    effort.visited += 1
    if not node.rhythms.overlaps(gaps[step.beats_left].rhythm) {
      effort.skipped += 1
      return false
    }

    if depth == path.size { (path, ending) = (path.repeat(2), ending.repeat(2)) }
    path[depth] = step
    if depth > 0 { ending[ending.size - depth] = heard }
    if (node.entry_count > 0) & (step.beats_left == 0) & (depth >= tail_size) {
      is_same = name_before is none and depth == tail_size and step.swaps == 0
      if not is_same { found(node, ending[ending.size - depth..], step.swaps) }
    }

    true
  })
}
