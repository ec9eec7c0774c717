// Turns the search's hits into the list that the user sees. The search only proposes: each hit is
// read back from the tree and checked against the rules, before it's listed.
import ./alphabet { Alphabet }
import ./families { Families }
import ./index { Index }
import ./rhyme
import ./rhythm
import ./search { Effort }
import ./sound { Beat, Sound }

pub data Request {
  spelling: Str,
  pronunciations: List<List<Sound>>,  // A rhyme for any of these will do.
  beats: [Beat],
  families: Families,
}

// A perfect rhyme swaps no sounds.
pub data Suggestion { word: Str, sounds: List<Sound>, swaps: Size }

pub fn Suggestion.line(self, known: Alphabet) -> Text {
  grade = if @swaps == 0 { "perfect" } else { "near" }
  "{grade}\t{@word}\t{known.show(@sounds)}"
}

pub fn list(packed: Index, request: Request, edit effort: Effort) -> List<Suggestion> {
  from packed

  claim if succeeds {
    every suggestion in result { answers(suggestion, request) }
  }

  claim if succeeds { is_ranked(result) }

  var found = List<Suggestion>()
  for given in request.pronunciations {
    invariant every suggestion in found { answers(suggestion, request) }

    for hit in search.find(packed, given, request.beats, request.families, edit effort) {
      word = packed.words.get(hit.word)
      if word == request.spelling { continue }
      suggestion = Suggestion { word, sounds: packed.sounds(hit.node), swaps: hit.swaps }
      check(suggestion, given, request)
      found.push(suggestion)
    }
  }

  rank(found)
}

fn check(suggestion: Suggestion, given: [Sound], request: Request) {
  claim rhymes_and_fits(suggestion, given, request)

  if rhythm.of(suggestion.sounds) != request.beats
      or rhyme.swaps(given, suggestion.sounds, request.families) != suggestion.swaps {
    panic("the search proposed a word that doesn't rhyme or doesn't fit")
  }
}

// Keeps each word's closest rhyme. The fewest swaps come first, and ties are in order of spelling.
fn rank(take found: List<Suggestion>) -> List<Suggestion> {
  claim is_ranked(result)
  claim every kept in result { (old found).has(kept) }
  claim every each in old found {
    any kept in result { kept.word == each.word and kept.swaps <= each.swaps }
  }

  found.sort_by(suggestion => (suggestion.swaps, suggestion.word))
  var ranked = List<Suggestion>(), listed = Set<Str>()
  spec sorted = found

  for at, suggestion in take found {
    invariant every kept in ranked { listed.has(kept.word) and sorted.has(kept) }
    invariant every word in listed {
      any kept in ranked { kept.word == word }
    }

    invariant every kept in ranked, later in at..sorted.size { kept.swaps <= sorted[later].swaps }
    invariant every each in sorted[..at] {
      any kept in ranked { kept.word == each.word and kept.swaps <= each.swaps }
    }

    if listed.add(suggestion.word) { ranked.push(suggestion) }
  }

  ranked
}

// Explains an empty list. Often the pattern is at fault, since a rhyme has the beats of the tail.
pub fn why_none(request: Request) -> Text {
  word = "\"{request.spelling}\""
  endings =
    request.pronunciations.filter_map(given => rhythm.of(given[try rhyme.tail_start(given)..]))
  if endings.is_empty() {
    return "{word} has no stressed vowel, so nothing rhymes with it"
  }

  if endings.any(ending => request.beats.ends_with(ending)) {
    return "no rhyme for {word} fits {rhythm.show(request.beats)}"
  }

  shown = Set.of(endings.map(ending => rhythm.show(ending))).keys()
  "to rhyme with {word}, the pattern has to end in {shown.join(" or ")}"
}

// One and the same pronunciation fits the rhythm, and is the kind of rhyme that it's said to be.
spec fn rhymes_and_fits(suggestion: Suggestion, given: [Sound], request: Request) -> Bool {
  suggestion.sounds.filter_map(sound => sound.kind.beat) == request.beats
    and if suggestion.swaps == 0 {
      rhyme.is_perfect(given, suggestion.sounds)
    } else {
      rhyme.is_near(given, suggestion.sounds, request.families)
    }
}

spec fn answers(suggestion: Suggestion, request: Request) -> Bool {
  suggestion.word != request.spelling
    and any given in request.pronunciations { rhymes_and_fits(suggestion, given, request) }
}

// Perfect rhymes come before near ones, and no word appears twice.
spec fn is_ranked(suggestions: [Suggestion]) -> Bool {
  every later in 0..suggestions.size, earlier in 0..later {
    suggestions[earlier].swaps <= suggestions[later].swaps
      and suggestions[earlier].word != suggestions[later].word
  }
}
