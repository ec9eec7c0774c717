// Makes a search for each way to say the word, and records what it finds.
part of suggest

fn search_each_way(
  packed: Index,
  edit file: Source,
  request: Request,
  edit effort: Effort,
) -> Hits {
  claim if succeeds {
    identical(result.request, request) and identical(result.known, packed.alphabet)
  }

  claim if succeeds {
    every own in request.pronunciations, start in 0..own.size {
      if singing.may_start_tail(own, start, request.pattern.style) {
        was_searched(own, start, request)
      }
    }
  }

  var hits = Hits { request, known: packed.alphabet }
  for done, own in request.pronunciations {
    invariant every was in request.pronunciations[..done], start in 0..was.size {
      if singing.may_start_tail(was, start, request.pattern.style) {
        was_searched(was, start, request)
      }
    }

    starts = singing.tail_starts(own, request.pattern.style)
    for tried, start in starts {
      invariant every was in starts[..tried] { was_searched(own, was, request) }

      given = singing.with_tail_at(own, start)
      search.find(
        packed,
        edit file,
        given,
        request.pattern,
        request.families,
        edit effort,
        (node, sounds, way, swaps) => hits.add(given, node, sounds, way, swaps),
      )
    }
  }

  hits
}

// What the searches found. Their words are looked up later, so that the file's window can stay on
// the tree.
type Hits {
  request: read Request,
  known: read Alphabet,
  found: List<Hit> = [],
  text: List<u8> = [],
}
  claim every each in @found {
    answers(each.rhyme.sounds, each.rhyme.way, each.rhyme.standing, @request)
  }
  claim every each in @found { is_said(each.rhyme, @text, @known, @request.pattern.style) }

fn Hits.add(edit self, given: [Sound], node: Branch, sounds: [Sound], way: [Sound], swaps: Size) {
  proved require is_own_way(given, @request)

  claim @found.size == old @found.size + node.entry_count
  claim every at, was in old @found { identical(@found[at], was) }
  claim every at in old @found.size..@found.size {
    each = @found[at]
    each.entry == node.first_entry + at - old @found.size
      and each.rhyme.standing.swaps == swaps
      and each.rhyme.sounds == sounds
      and each.rhyme.way == way
  }

  standing = check(sounds, way, swaps, given, @request)
  sounds_at = add_sounds(edit @text, sounds, way, @known, @request.pattern.style)
  checked = Rhyme { sounds: proof_only(sounds), way: proof_only(way), standing, sounds_at }
  for at in 0..node.entry_count {
    @found.push(Hit { entry: node.first_entry + at, rhyme: checked })
  }
}

// A search was made for a way to say or sing the word that has its tail there.
spec fn was_searched(own: [Sound], start: Int, request: Request) -> Bool {
  any search.find(_, _, given, pattern, kin) returned _ {
    singing.is_way(own, given, request.pattern.style)
      and rhyme.starts_tail(given, start)
      and pattern == request.pattern
      and identical(kin, request.families)
  }
}
