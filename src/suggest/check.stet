// The search only proposes. Each pronunciation that it finds is checked against the rules here,
// before it's recorded.
part of suggest

fn check(sounds: [Sound], way: [Sound], swaps: Size, given: [Sound], request: Request) -> Standing {
  claim result.swaps == swaps and rhymes_and_fits(sounds, way, result, given, request)

  if singing.bends(sounds, way, request.pattern.style) is some(bends)
      and request.pattern.left_before(way) is some(unfilled)
      and request.pattern.may_leave(unfilled)
      and rhyme.swaps(given, way, request.families) == swaps {
    return Standing { swaps, unfilled, bends }
  }

  panic("the search proposed a word that doesn't rhyme or doesn't fit")
}

// One and the same way to sing the sounds fits the pattern, is the kind of rhyme that it's said to
// be, and has the syllables and bends that it's ranked by.
spec fn rhymes_and_fits(
  sounds: [Sound],
  way: [Sound],
  standing: Standing,
  given: [Sound],
  request: Request,
) -> Bool {
  opaque

  singing.is_way(sounds, way, request.pattern.style)
    and request.pattern.is_filled_by(rhythm.beats_of(way))
    and standing.unfilled == request.pattern.slots.size - rhythm.beats_of(way).size
    and standing.bends == singing.bend_count(sounds, way)
    and if standing.swaps == 0 {
      rhyme.is_perfect(given, way)
    } else {
      rhyme.is_near(given, way, request.families)
    }
}

// Whether it's a way to sing the word that's being rhymed.
spec fn is_own_way(given: [Sound], request: Request) -> Bool {
  any own in request.pronunciations { singing.is_way(own, given, request.pattern.style) }
}

spec fn answers(sounds: [Sound], way: [Sound], standing: Standing, request: Request) -> Bool {
  opaque

  any given: List<Sound> {
    is_own_way(given, request) and rhymes_and_fits(sounds, way, standing, given, request)
  }
}
