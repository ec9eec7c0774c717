// Turns the search's hits into the list that the user sees. The search only proposes: each hit's
// pronunciation is checked against the rules, before it's listed.
import ./branch { Branch }
import ./families { Families }
import ./index { Index }
import ./packed/damage { Damaged }
import ./packed/source { Source }
import ./rhyme
import ./rhythm
import ./search { Effort }
import ./sound { Beat, Sound }

pub data Request {
  spelling: Str,
  word: Size?,                        // Its number, if it's in the dictionary.
  pronunciations: List<List<Sound>>,  // A rhyme for any of these will do.
  beats: [Beat],
  families: Families,
}

// Words are numbered in the order of their spelling. A perfect rhyme swaps no sounds. `said` and
// `spelled` are where its fields start in the list's text, which has them as they're printed.
data Suggestion {
  word: Size,
  sounds: ProofOnly<List<Sound>>,
  swaps: Size,
  said: Size,
  spelled: Size = 0,
}

pub type Suggestions { ranked: List<Suggestion>, text: List<u8> }

pub fn list(
  packed: Index,
  edit file: Source,
  request: Request,
  edit effort: Effort,
) -> Suggestions {
  claim if succeeds { all_answer(result.ranked, request) }
  claim if succeeds { is_ranked(result.ranked) }

  var hits = Hits { request }, text = List<u8>()
  for way, given in request.pronunciations {
    search.find(
      packed,
      edit file,
      given,
      request.beats,
      request.families,
      edit effort,
      (node, sounds, swaps) => {
        hits.add(way, node, sounds, swaps, text.size)
        packed.alphabet.write(edit text, sounds)
        text[text.size - 1] = '\n'
      },
    )
  }

  found = look_up_words(take hits.found, packed, edit file, request)
  spec all = found
  var kept = closest(found)
  spec unspelled = kept
  spell(edit kept, packed, edit file, edit text)
  spec spelled = kept
  ranked = rank(kept)

  proof still_answer(unspelled, all, request)
  proof still_answer(spelled, unspelled, request)
  proof still_answer(ranked, spelled, request)
  Suggestions { ranked, text }
}

// What the searches found. Each `word` is an entry's number for now, so that the file's window can
// stay on the tree.
type Hits { request: read Request, found: List<Suggestion> = [] }
  claim every each in @found { answers(each.sounds, each.swaps, @request) }

fn Hits.add(edit self, way: Size, node: Branch, sounds: [Sound], swaps: Size, said: Size) {
  check(sounds, swaps, @request.pronunciations[way], @request)
  for at in 0..node.entry_count {
    @found.push(Suggestion { word: node.first_entry + at, sounds: proof_only(sounds), swaps, said })
  }
}

// Looks up each entry's word, and drops the word that's being rhymed.
fn look_up_words(
  take found: List<Suggestion>,
  packed: Index,
  edit file: Source,
  request: Request,
) -> List<Suggestion> {
  proved require every each in found { answers(each.sounds, each.swaps, request) }

  claim if succeeds { all_answer(result, request) }

  var count = 0
  for at in 0..found.size {
    invariant every each in found { answers(each.sounds, each.swaps, request) }
    invariant 0 <= count <= at and every k in 0..count { found[k].word != request.word }

    word = packed.word_of(edit file, found[at].word)
    if word == request.word { continue }
    found[count] = Suggestion { ..found[at], word }
    count += 1
  }

  found.truncate(count)
  found
}

fn spell(edit found: List<Suggestion>, packed: Index, edit file: Source, edit text: List<u8>) {
  claim found.size == (old found).size and are_among(found, old found)
  claim every at in 0..found.size { is_same_rhyme(found[at], (old found)[at]) }

  if found.is_empty() { return }
  var speller = packed.speller()
  for at in 0..found.size {
    found[at].spelled = text.size
    speller.write(edit file, found[at].word, edit text)
    text.push('\t')
  }

  if text.utf8() is none { fail Damaged {} }
}

// The fewest swaps come first, and ties stay in order of spelling.
fn rank(take found: List<Suggestion>) -> List<Suggestion> {
  claim if has_rising_words(old found) { is_ranked(result) }
  claim is_permutation(result, old found)
  claim are_among(result, old found)

  found.sort_by_int(each => each.swaps)
  found
}

fn check(sounds: [Sound], swaps: Size, given: [Sound], request: Request) {
  claim rhymes_and_fits(sounds, swaps, given, request)

  if not rhythm.fits(sounds, request.beats)
      or rhyme.swaps(given, sounds, request.families) != swaps {
    panic("the search proposed a word that doesn't rhyme or doesn't fit")
  }
}

// Keeps the first of each word's closest rhymes, in order of spelling.
fn closest(take found: List<Suggestion>) -> List<Suggestion> {
  claim has_rising_words(result)
  claim are_among(result, old found)

  claim every each in old found {
    any kept in result { kept.word == each.word and kept.swaps <= each.swaps }
  }

  found.sort_by_int(each => each.word)
  spec sorted = found

  var count = 0
  for at in 0..found.size {
    invariant every k in at..found.size { identical(found[k], sorted[k]) }

    invariant every k in 0..count, later in at..found.size { found[k].word <= sorted[later].word }
    invariant every done in 0..at {
      any k in 0..count {
        found[k].word == sorted[done].word and found[k].swaps <= sorted[done].swaps
      }
    }

    if count == 0 or found[count - 1].word != found[at].word {
      found[count] = found[at]
      count += 1
    } else if found[at].swaps < found[count - 1].swaps {
      found[count - 1] = found[at]
    }
  }

  found.truncate(count)
  found
}

pub fn Suggestions.is_empty(self) -> Bool { @ranked.is_empty() }

inline fn Suggestions.field(self, start: Size, last: u8) -> [u8] {
  @text[start..start + @text[start..].find_or_end(last) + 1]
}

const batch_bytes = 16 * 1024

// Passes the list's lines to `print`, a batch at a time.
pub fn Suggestions.write(self, print: fn([u8])) {
  var batch = List<u8>()
  for each in @ranked {
    if batch.size >= batch_bytes {
      print(batch)
      batch.clear()
    }

    if each.swaps == 0 { batch.extend("perfect\t") } else { batch.extend("near\t") }
    batch.extend(@field(each.spelled, '\t'))
    batch.extend(@field(each.said, '\n'))
  }

  print(batch)
}

// Explains an empty list. Often the pattern is at fault, since a rhyme has the beats of the tail.
pub fn why_none(request: Request) -> Text {
  word = "\"{request.spelling}\""
  endings =
    request.pronunciations.filter_map(given => rhythm.of(given[try rhyme.tail_start(given)..]))
  if endings.is_empty() {
    return "{word} has no stressed vowel, so nothing rhymes with it"
  }

  if endings.any(ending => request.beats.ends_with(ending)) {
    return "no rhyme for {word} fits {rhythm.show(request.beats)}"
  }

  shown = Set.of(endings.map(ending => rhythm.show(ending))).keys()
  "to rhyme with {word}, the pattern has to end in {shown.join(" or ")}"
}

// One and the same pronunciation fits the rhythm, and is the kind of rhyme that it's said to be.
spec fn rhymes_and_fits(sounds: [Sound], swaps: Size, given: [Sound], request: Request) -> Bool {
  opaque

  sounds.filter_map(sound => sound.kind.beat) == request.beats
    and if swaps == 0 {
      rhyme.is_perfect(given, sounds)
    } else {
      rhyme.is_near(given, sounds, request.families)
    }
}

spec fn answers(sounds: [Sound], swaps: Size, request: Request) -> Bool {
  opaque

  any given in request.pronunciations { rhymes_and_fits(sounds, swaps, given, request) }
}

spec fn all_answer(suggestions: [Suggestion], request: Request) -> Bool {
  every each in suggestions {
    each.word != request.word and answers(each.sounds, each.swaps, request)
  }
}

spec fn is_same_rhyme(a: Suggestion, b: Suggestion) -> Bool {
  a.word == b.word and a.swaps == b.swaps and identical(a.sounds, b.sounds)
}

spec fn are_among(kept: [Suggestion], all: [Suggestion]) -> Bool {
  every each in kept {
    any was in all { is_same_rhyme(each, was) }
  }
}

proof fn still_answer(kept: [Suggestion], all: [Suggestion], request: Request) {
  require all_answer(all, request), are_among(kept, all)

  claim all_answer(kept, request)
}

spec fn has_rising_words(suggestions: [Suggestion]) -> Bool {
  every later in 0..suggestions.size, earlier in 0..later {
    suggestions[earlier].word < suggestions[later].word
  }
}

// Perfect rhymes come before near ones, and no word appears twice.
spec fn is_ranked(suggestions: [Suggestion]) -> Bool {
  every later in 0..suggestions.size, earlier in 0..later {
    suggestions[earlier].swaps <= suggestions[later].swaps
      and suggestions[earlier].word != suggestions[later].word
  }
}
