// Turns the search's hits into the list that the user sees. The search only proposes: each hit's
// pronunciation is checked against the rules, before it's listed.
part proofs/suggest

import ./alphabet { Alphabet }
import ./branch { Branch }
import ./families { Families }
import ./index { Index }
import ./packed/damage { Damaged }
import ./packed/source { Source }
import ./rhyme
import ./rhythm { Pattern }
import ./search { Effort }
import ./sound { Sound }

pub data Request {
  spelling: Str,
  word: Size?,                        // Its number, if it's in the dictionary.
  pronunciations: List<List<Sound>>,  // A rhyme for any of these will do.
  pattern: Pattern,
  families: Families,
}

// Words are numbered in the order of their spelling. A perfect rhyme swaps no sounds. `said` and
// `spelled` are where its sounds and its spelling start in the list's text.
data Suggestion {
  entry: ProofOnly<Size>,
  word: Size,
  sounds: ProofOnly<List<Sound>>,
  swaps: Size,
  said: Size,
  spelling: ProofOnly<List<u8>> = proof_only([]),
  spelled: Size = 0,
}

pub type Suggestions { ranked: List<Suggestion>, text: List<u8>, known: read Alphabet }
  // The text has the very sounds and spellings that the proofs speak of.
  claim every each in @ranked { is_said(each, @text, @known) and is_spelled(each, @text) }

pub fn list(
  packed: Index,
  edit file: Source,
  request: Request,
  edit effort: Effort,
) -> Suggestions {
  claim if succeeds { result.is_answer_to(request, packed.alphabet) }

  // Each line's sounds and spelling are those that the index gave for one and the same entry.
  claim if succeeds {
    any search_each_way returned hits { are_hits(result.ranked, hits.found) }
  }

  claim if succeeds {
    every each in result.ranked { is_word_of(each.entry, each.word) and was_spelled(each) }
  }

  // Of all that the search found, only the word itself is left out, and each word has its closest
  // rhyme.
  claim search_each_way.calls.size <= 1
  claim if succeeds {
    any search_each_way returned hits {
      every hit in hits.found { is_dealt_with(hit.entry, hit.swaps, result.ranked, request) }
    }
  }

  Hits { found, text: said, .. } = take search_each_way(packed, edit file, request, edit effort)
  var text = said
  var kept = closest(look_up_words(found, packed, edit file, request))
  spell(edit kept, packed, edit file, request, edit text)
  Suggestions { ranked: rank(kept), text, known: packed.alphabet }
}

fn search_each_way(
  packed: Index,
  edit file: Source,
  request: Request,
  edit effort: Effort,
) -> Hits {
  claim if succeeds {
    identical(result.request, request) and identical(result.known, packed.alphabet)
  }

  claim if succeeds {
    every way in request.pronunciations {
      any search.find(_, _, given, pattern, kin) returned _ {
        given == way and pattern == request.pattern and identical(kin, request.families)
      }
    }
  }

  var hits = Hits { request, known: packed.alphabet }
  for way, given in request.pronunciations {
    search.find(
      packed,
      edit file,
      given,
      request.pattern,
      request.families,
      edit effort,
      (node, sounds, _, swaps) => hits.add(way, node, sounds, swaps),
    )
  }

  hits
}

// What the searches found. Each `word` is an entry's number for now, so that the file's window can
// stay on the tree.
type Hits {
  request: read Request,
  known: read Alphabet,
  found: List<Suggestion> = [],
  text: List<u8> = [],
}
  claim every each in @found { answers(each.sounds, each.swaps, @request) }
  claim every each in @found { is_said(each, @text, @known) and each.word == each.entry }

fn Hits.add(edit self, way: Size, node: Branch, sounds: [Sound], swaps: Size) {
  claim @found.size == old @found.size + node.entry_count
  claim every at, was in old @found { identical(@found[at], was) }
  claim every at in old @found.size..@found.size {
    each = @found[at]
    each.entry == node.first_entry + at - old @found.size
      and each.swaps == swaps
      and each.sounds == sounds
  }

  check(sounds, swaps, @request.pronunciations[way], @request)
  said = add_sounds(edit @text, sounds, @known)
  for at in 0..node.entry_count {
    entry: Size = node.first_entry + at
    @found.push(Suggestion {
      entry: proof_only(entry),
      word: entry,
      sounds: proof_only(sounds),
      swaps,
      said,
    })
  }
}

// Returns where they start.
fn add_sounds(edit text: List<u8>, sounds: [Sound], known: Alphabet) -> Size {
  require not sounds.is_empty()

  claim (old text).is_prefix_of(text)
  claim has_field(text, result, shown(sounds, known), '\n')

  start = text.size
  known.write(edit text, sounds)
  text[text.size - 1] = '\n'
  start
}

// Looks up each entry's word, and drops the word that's being rhymed.
fn look_up_words(
  take found: List<Suggestion>,
  packed: Index,
  edit file: Source,
  request: Request,
) -> List<Suggestion> {
  proved require every each in found { each.word == each.entry }

  claim if succeeds {
    every each in result {
      each.word != request.word and any was in old found { is_same_rhyme(each, was) }
    }
  }

  claim if succeeds {
    every each in result { is_word_of(each.entry, each.word) }
  }

  claim if succeeds {
    every was in old found { is_dealt_with(was.entry, was.swaps, result, request) }
  }

  var count = 0
  for at in 0..found.size {
    invariant every k in at..found.size { identical(found[k], (old found)[k]) }

    // No hit so far has been lost.
    invariant every was in (old found)[..at] {
      is_dealt_with(was.entry, was.swaps, found[..count], request)
    }

    word = packed.word_of(edit file, found[at].word)
    if word == request.word { continue }
    found[count] = Suggestion { ..found[at], word }
    count += 1
  }

  found.truncate(count)
  found
}

// In a sound index, spellings rise with their numbers, and only `request.word` has the request's.
// Testing that here keeps the list's rules from resting on how the index was packed.
fn spell(
  edit found: List<Suggestion>,
  packed: Index,
  edit file: Source,
  request: Request,
  edit text: List<u8>,
) {
  claim found.size == (old found).size and (old text).is_prefix_of(text)
  claim every at, each in found {
    is_same_rhyme(each, (old found)[at]) and each.word == (old found)[at].word
  }

  claim if succeeds {
    has_rising_spellings(found) and every each in found { was_spelled(each) }
  }

  claim if succeeds {
    every each in found {
      is_spelled(each, text) and each.spelling != request.spelling.bytes
    }
  }

  if found.is_empty() { return }
  var speller = packed.speller()
  for at in 0..found.size {
    invariant has_rising_spellings(found[..at])

    invariant at == 0
      or (found[at - 1].spelled <= text.size
        and text[found[at - 1].spelled..] == found[at - 1].spelling + ['\t'])

    start = speller.write(edit file, found[at].word, edit text)
    spelling = text[start..]
    is_rising = at == 0 or text[found[at - 1].spelled..start - 1] < spelling
    if not is_rising or spelling == request.spelling.bytes { fail Damaged {} }
    if spelling.has('\t') or spelling.has('\n') { fail Damaged {} }
    prove at == 0 or text[found[at - 1].spelled..start - 1] == found[at - 1].spelling
    found[at].spelled = start
    found[at].spelling = proof_only(spelling)
    text.push('\t')
  }

  if text.utf8() is none { fail Damaged {} }
}

// The fewest swaps come first, and ties stay in order of spelling.
fn rank(take found: List<Suggestion>) -> List<Suggestion> {
  claim if has_rising_spellings(old found) { is_ranked(result) }
  claim is_permutation(result, old found)
  claim are_among(result, old found) and are_among(old found, result)

  found.sort_by_int(each => each.swaps)
  found
}

fn check(sounds: [Sound], swaps: Size, given: [Sound], request: Request) {
  claim rhymes_and_fits(sounds, swaps, given, request)

  if not rhythm.fits(sounds, request.pattern)
      or rhyme.swaps(given, sounds, request.families) != swaps {
    panic("the search proposed a word that doesn't rhyme or doesn't fit")
  }
}

// Keeps the first of each word's closest rhymes, in order of spelling.
fn closest(take found: List<Suggestion>) -> List<Suggestion> {
  claim has_rising_words(result)
  claim are_among(result, old found)

  claim every each in old found {
    any kept in result { kept.word == each.word and kept.swaps <= each.swaps }
  }

  found.sort_by_int(each => each.word)
  spec sorted = found

  var count = 0
  for at in 0..found.size {
    invariant every k in at..found.size { identical(found[k], sorted[k]) }

    invariant every k in 0..count, later in at..found.size { found[k].word <= sorted[later].word }
    invariant every done in 0..at {
      any k in 0..count {
        found[k].word == sorted[done].word and found[k].swaps <= sorted[done].swaps
      }
    }

    if count == 0 or found[count - 1].word != found[at].word {
      found[count] = found[at]
      count += 1
    } else if found[at].swaps < found[count - 1].swaps {
      found[count - 1] = found[at]
    }
  }

  found.truncate(count)
  found
}

pub fn Suggestions.count(self) -> Size { @ranked.size }

// The list, as the user should see it.
pub spec fn Suggestions.lines(self) -> List<List<u8>> { @ranked.map(each => line(each, @known)) }

spec fn line(each: Suggestion, known: Alphabet) -> List<u8> {
  kind = if each.swaps == 0 { "perfect" } else { "near" }
  kind.bytes + ['\t'] + each.spelling + ['\t'] + shown(each.sounds, known) + ['\n']
}

pub inline fn Suggestions.write_line(self, at: Size, edit out: List<u8>) {
  claim out == old out + @lines()[at]

  each = @ranked[at]

  // Reading up to a field's end gives just that field.
  proof reads_field(@text, each.spelled, each.spelling, '\t')
  proof reads_field(@text, each.said, shown(each.sounds, @known), '\n')
  if each.swaps == 0 { out.extend("perfect\t") } else { out.extend("near\t") }
  out.extend(@field(each.spelled, '\t'))
  out.extend(@field(each.said, '\n'))
}

inline fn Suggestions.field(self, start: Size, last: u8) -> [u8] {
  @text[start..start + @text[start..].find_or_end(last) + 1]
}

// Explains an empty list. Often the pattern is at fault, since a rhyme has the beats of the tail.
pub fn why_none(request: Request) -> Text {
  word = "\"{request.spelling}\""
  tails = request.pronunciations.filter_map(given => given[try rhyme.tail_start(given)..])
  if tails.is_empty() {
    return "{word} has no stressed vowel, so nothing rhymes with it"
  }

  if tails.any(tail => request.pattern.left_before(tail) is not none) {
    return "no rhyme for {word} fits {request.pattern}"
  }

  shown = Set.of(tails.map(tail => rhythm.show(rhythm.of(tail)))).keys()
  "to rhyme with {word}, the pattern has to end in {shown.join(" or ")}"
}

// One and the same pronunciation fits the rhythm, and is the kind of rhyme that it's said to be.
spec fn rhymes_and_fits(sounds: [Sound], swaps: Size, given: [Sound], request: Request) -> Bool {
  opaque

  request.pattern.is_filled_by(rhythm.beats_of(sounds))
    and if swaps == 0 {
      rhyme.is_perfect(given, sounds)
    } else {
      rhyme.is_near(given, sounds, request.families)
    }
}

spec fn answers(sounds: [Sound], swaps: Size, request: Request) -> Bool {
  opaque

  any given in request.pronunciations { rhymes_and_fits(sounds, swaps, given, request) }
}

// Each line is just one line, and rhymes and fits. None is the word that's being rhymed, and
// they're in order.
pub spec fn Suggestions.is_answer_to(self, request: Request, known: Alphabet) -> Bool {
  identical(@known, known) and is_ranked(@ranked) and every each in @ranked {
    each.word != request.word
      and each.spelling != request.spelling.bytes
      and not (each.spelling + shown(each.sounds, known)).has('\n')
      and answers(each.sounds, each.swaps, request)
  }
}

spec fn are_hits(listed: [Suggestion], hits: [Suggestion]) -> Bool {
  every each in listed {
    any hit in hits { is_same_rhyme(each, hit) }
  }
}

spec fn is_word_of(entry: Int, word: Int) -> Bool {
  any Index.word_of(_, _, asked) returned number { asked == entry and number == word }
}

spec fn was_spelled(each: Suggestion) -> Bool {
  any index.Speller.write(_, _, word, text) returned start {
    word == each.word and text.slice(start, text.size) == each.spelling
  }
}

// The entry's word is the one that's being rhymed, or is listed with no more swaps than this.
spec fn is_dealt_with(entry: Int, swaps: Int, listed: [Suggestion], request: Request) -> Bool {
  any Index.word_of(_, _, asked) returned word {
    asked == entry
      and (word == request.word or any each in listed { each.word == word and each.swaps <= swaps })
  }
}

// Whether a field starts there, and runs up to the first `last`.
spec fn has_field(text: [u8], start: Int, field: [u8], last: u8) -> Bool {
  opaque

  appears_at(text, field + [last], start) and not field.has(last)
}

// The sounds, with spaces between them.
spec fn shown(sounds: [Sound], known: Alphabet) -> [u8] {
  spoken = known.spoken(sounds)
  spoken[..max(spoken.size - 1, 0)]
}

spec fn is_said(each: Suggestion, text: [u8], known: Alphabet) -> Bool {
  has_field(text, each.said, shown(each.sounds, known), '\n')
}

spec fn is_spelled(each: Suggestion, text: [u8]) -> Bool {
  has_field(text, each.spelled, each.spelling, '\t') and not each.spelling.has('\n')
}

spec fn is_same_rhyme(a: Suggestion, b: Suggestion) -> Bool {
  a.entry == b.entry and a.swaps == b.swaps and a.said == b.said and identical(a.sounds, b.sounds)
}

// Perfect rhymes come before near ones, and no word appears twice.
spec fn is_ranked(suggestions: [Suggestion]) -> Bool {
  every later in 0..suggestions.size, earlier in 0..later {
    suggestions[earlier].swaps <= suggestions[later].swaps
      and suggestions[earlier].spelling != suggestions[later].spelling
  }
}
