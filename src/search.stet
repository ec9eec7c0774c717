// Walks the tree from the last sound back, to find the words that rhyme and fit a rhythm.
import ./families { Families }
import ./index { Index }
import ./rhyme
import ./rhythm
import ./sound { Beat, Sound }
import ./tree { Node }

// A word that fits, the node of the pronunciation that does, and how many sounds that swaps.
pub data Hit { word: Size, node: Node, swaps: Size }

// How many nodes were visited, and at how many of those a mask ruled out the whole branch.
pub data Effort { visited: Int = 0, skipped: Int = 0 }

// A node that's still to be visited. Its ending has `depth` sounds, and fills all of the rhythm but
// its first `beats_left` syllables.
data Step { node: Node, depth: Size, swaps: Size, beats_left: Size }

pub fn find(
  packed: Index,
  given: [Sound],
  beats: [Beat],
  kin: Families,
  edit effort: Effort,
) -> List<Hit> {
  start = rhyme.tail_start(given) else return []
  tail_size = given.size - start
  name_before = rhyme.name_before(given, start)

  var hits = List<Hit>()
  var steps: List<Step> = [Step { node: tree.root, depth: 0, swaps: 0, beats_left: beats.size }]
  while steps.pop() is some(step) {
    Step { node, depth, swaps, beats_left } = step
    effort.visited += 1
    if not packed.tree.may_have(node, rhythm.mask(beats[..beats_left])) {
      effort.skipped += 1
      continue
    }

    // After the very same tail, what comes next has to differ, whether it's a sound or nothing.
    must_differ = depth == tail_size and swaps == 0
    if depth >= tail_size and beats_left == 0 and not (must_differ and name_before is none) {
      packed.tree.each_word(node, word => hits.push(Hit { word, node, swaps }))
    }

    (first, end) = packed.tree.children(node)
    for child in first..end {
      heard = packed.alphabet.sounds[packed.tree.label(child)]
      if must_differ and name_before == heard.name { continue }

      var next = Step { node: child, depth: depth + 1, swaps, beats_left }
      if heard.kind.beat is some(beat) {
        if beats[..beats_left].last() != beat { continue }
        next.beats_left -= 1
      }

      if depth < tail_size {
        match rhyme.likeness(given[given.size - 1 - depth], heard, kin) {
          :same => {}
          :related => next.swaps += 1
          :unlike => continue
        }
      }

      steps.push(next)
    }
  }

  hits
}
