// Turns the search's hits into the list that the user sees. The search only proposes: each hit's
// pronunciation is checked against the rules, before it's listed.
part proofs/suggest

import ./alphabet { Alphabet }
import ./branch { Branch }
import ./families { Families }
import ./favorites { Favorites }
import ./index { Index }
import ./packed/damage { Damaged }
import ./packed/source { Source }
import ./rhyme
import ./rhythm { Pattern }
import ./search { Effort }
import ./singing { Style }
import ./sound { Sound }

pub data Request {
  spelling: Str,
  word: Size?,                        // Its number, if it's in the dictionary.
  pronunciations: List<List<Sound>>,  // A rhyme for any of these will do.
  pattern: Pattern,
  families: Families,
}

// What a list is ordered by, ahead of spelling. A perfect rhyme swaps no sounds, and the word that
// has the most syllables leaves the fewest slots unfilled.
data Standing { swaps: Size, unfilled: Size, bends: Size }

Standing is Ordered

// Words are numbered in the order of their spelling. `said` and `spelled` are where its sounds and
// its spelling start in the list's text. If it's sung, its beats follow its sounds.
data Suggestion {
  entry: ProofOnly<Size>,
  word: Size,
  sounds: ProofOnly<List<Sound>>,
  way: ProofOnly<List<Sound>>,
  standing: Standing,
  said: Size,
  spelling: ProofOnly<List<u8>> = proof_only([]),
  spelled: Size = 0,
}

pub type Suggestions {
  ranked: List<Suggestion>,
  text: List<u8>,
  known: read Alphabet,
  style: Style,
}
  // The text has the very sounds and spellings that the proofs speak of.
  claim every each in @ranked {
    is_said(each, @text, @known, @style) and is_spelled(each, @text)
  }

pub fn list(
  packed: Index,
  edit file: Source,
  request: Request,
  edit effort: Effort,
) -> Suggestions {
  claim if succeeds { result.is_answer_to(request, packed.alphabet) }

  // Each line's sounds and spelling are those that the index gave for one and the same entry.
  claim if succeeds {
    any search_each_way returned hits { are_hits(result.ranked, hits.found) }
  }

  claim if succeeds {
    every each in result.ranked { is_word_of(each.entry, each.word) and was_spelled(each) }
  }

  // Of all that the search found, only the word itself is left out, and each word has its closest
  // rhyme.
  claim search_each_way.calls.size <= 1
  claim if succeeds {
    any search_each_way returned hits {
      every hit in hits.found {
        is_dealt_with(hit.entry, hit.standing, result.ranked, request)
      }
    }
  }

  Hits { found, text: said, .. } = take search_each_way(packed, edit file, request, edit effort)
  style = request.pattern.style
  var text = said
  var kept = closest(look_up_words(found, packed, edit file, request), text, style)
  spell(edit kept, packed, edit file, request, edit text)
  Suggestions { ranked: rank(kept, style), text, known: packed.alphabet, style }
}

fn search_each_way(
  packed: Index,
  edit file: Source,
  request: Request,
  edit effort: Effort,
) -> Hits {
  claim if succeeds {
    identical(result.request, request) and identical(result.known, packed.alphabet)
  }

  claim if succeeds {
    every own in request.pronunciations, start in 0..own.size {
      if singing.may_start_tail(own, start, request.pattern.style) {
        was_searched(own, start, request)
      }
    }
  }

  var hits = Hits { request, known: packed.alphabet }
  for done, own in request.pronunciations {
    invariant every was in request.pronunciations[..done], start in 0..was.size {
      if singing.may_start_tail(was, start, request.pattern.style) {
        was_searched(was, start, request)
      }
    }

    starts = singing.tail_starts(own, request.pattern.style)
    for tried, start in starts {
      invariant every was in starts[..tried] { was_searched(own, was, request) }

      given = singing.with_tail_at(own, start)
      search.find(
        packed,
        edit file,
        given,
        request.pattern,
        request.families,
        edit effort,
        (node, sounds, way, swaps) => hits.add(given, node, sounds, way, swaps),
      )
    }
  }

  hits
}

// What the searches found. Each `word` is an entry's number for now, so that the file's window can
// stay on the tree.
type Hits {
  request: read Request,
  known: read Alphabet,
  found: List<Suggestion> = [],
  text: List<u8> = [],
}
  claim every each in @found { answers(each.sounds, each.way, each.standing, @request) }
  claim every each in @found {
    is_said(each, @text, @known, @request.pattern.style) and each.word == each.entry
  }

fn Hits.add(edit self, given: [Sound], node: Branch, sounds: [Sound], way: [Sound], swaps: Size) {
  proved require is_own_way(given, @request)

  claim @found.size == old @found.size + node.entry_count
  claim every at, was in old @found { identical(@found[at], was) }
  claim every at in old @found.size..@found.size {
    each = @found[at]
    each.entry == node.first_entry + at - old @found.size
      and each.standing.swaps == swaps
      and each.sounds == sounds
      and each.way == way
  }

  standing = check(sounds, way, swaps, given, @request)
  said = add_sounds(edit @text, sounds, way, @known, @request.pattern.style)
  for at in 0..node.entry_count {
    entry: Size = node.first_entry + at
    @found.push(Suggestion {
      entry: proof_only(entry),
      word: entry,
      sounds: proof_only(sounds),
      way: proof_only(way),
      standing,
      said,
    })
  }
}

// Returns where they start.
fn add_sounds(
  edit text: List<u8>,
  sounds: [Sound],
  way: [Sound],
  known: Alphabet,
  style: Style,
) -> Size {
  require not sounds.is_empty()

  claim (old text).is_prefix_of(text)
  claim has_field(text, result, shown(sounds, way, known, style), '\n')

  start = text.size
  known.write(edit text, sounds)
  if style == :sung {
    text[text.size - 1] = '\t'
    rhythm.write(edit text, way)
    text.push('\n')
  } else {
    text[text.size - 1] = '\n'
  }

  start
}

// Looks up each entry's word, and drops the word that's being rhymed.
fn look_up_words(
  take found: List<Suggestion>,
  packed: Index,
  edit file: Source,
  request: Request,
) -> List<Suggestion> {
  proved require every each in found { each.word == each.entry }

  claim if succeeds {
    every each in result {
      each.word != request.word and any was in old found { is_same_rhyme(each, was) }
    }
  }

  claim if succeeds {
    every each in result { is_word_of(each.entry, each.word) }
  }

  claim if succeeds {
    every was in old found { is_dealt_with(was.entry, was.standing, result, request) }
  }

  var count = 0
  for at in 0..found.size {
    invariant every k in at..found.size { identical(found[k], (old found)[k]) }

    // No hit so far has been lost.
    invariant every was in (old found)[..at] {
      is_dealt_with(was.entry, was.standing, found[..count], request)
    }

    word = packed.word_of(edit file, found[at].word)
    if word == request.word { continue }
    found[count] = Suggestion { ..found[at], word }
    count += 1
  }

  found.truncate(count)
  found
}

// In a sound index, spellings rise with their numbers, and only `request.word` has the request's.
// Testing that here keeps the list's rules from resting on how the index was packed.
fn spell(
  edit found: List<Suggestion>,
  packed: Index,
  edit file: Source,
  request: Request,
  edit text: List<u8>,
) {
  claim found.size == (old found).size and (old text).is_prefix_of(text)
  claim every at, each in found {
    is_same_rhyme(each, (old found)[at]) and each.word == (old found)[at].word
  }

  claim if succeeds {
    has_rising_spellings(found) and every each in found { was_spelled(each) }
  }

  claim if succeeds {
    every each in found {
      is_spelled(each, text) and each.spelling != request.spelling.bytes
    }
  }

  if found.is_empty() { return }
  var speller = packed.speller()
  for at in 0..found.size {
    invariant has_rising_spellings(found[..at])

    invariant at == 0
      or (found[at - 1].spelled <= text.size
        and text[found[at - 1].spelled..] == found[at - 1].spelling + ['\t'])

    start = speller.write(edit file, found[at].word, edit text)
    spelling = text[start..]
    is_rising = at == 0 or text[found[at - 1].spelled..start - 1] < spelling
    if not is_rising or spelling == request.spelling.bytes { fail Damaged {} }
    if spelling.has('\t') or spelling.has('\n') { fail Damaged {} }
    prove at == 0 or text[found[at - 1].spelled..start - 1] == found[at - 1].spelling
    found[at].spelled = start
    found[at].spelling = proof_only(spelling)
    text.push('\t')
  }

  if text.utf8() is none { fail Damaged {} }
}

// Sorts by standing, and ties stay in order of spelling. Spoken words differ only in their swaps.
fn rank(take found: List<Suggestion>, style: Style) -> List<Suggestion> {
  claim if has_rising_spellings(old found) { is_ranked(result, style) }
  claim is_permutation(result, old found)
  claim are_among(result, old found) and are_among(old found, result)

  match style {
    :spoken => found.sort_by_int(each => each.standing.swaps)
    :sung => found.sort_by(each => each.standing)
  }

  found
}

fn check(sounds: [Sound], way: [Sound], swaps: Size, given: [Sound], request: Request) -> Standing {
  claim result.swaps == swaps and rhymes_and_fits(sounds, way, result, given, request)

  if singing.bends(sounds, way, request.pattern.style) is some(bends)
      and request.pattern.left_before(way) is some(unfilled)
      and request.pattern.may_leave(unfilled)
      and rhyme.swaps(given, way, request.families) == swaps {
    return Standing { swaps, unfilled, bends }
  }

  panic("the search proposed a word that doesn't rhyme or doesn't fit")
}

// Keeps each word's closest rhyme, in order of spelling.
fn closest(take found: List<Suggestion>, text: [u8], style: Style) -> List<Suggestion> {
  claim has_rising_words(result)
  claim are_among(result, old found)

  claim every each in old found {
    any kept in result { kept.word == each.word and kept.standing <= each.standing }
  }

  found.sort_by_int(each => each.word)
  spec sorted = found

  var count = 0
  for at in 0..found.size {
    invariant every k in at..found.size { identical(found[k], sorted[k]) }

    invariant every k in 0..count, later in at..found.size { found[k].word <= sorted[later].word }
    invariant every done in 0..at {
      any k in 0..count {
        found[k].word == sorted[done].word and found[k].standing <= sorted[done].standing
      }
    }

    if count == 0 or found[count - 1].word != found[at].word {
      found[count] = found[at]
      count += 1
    } else if is_closer(found[at], found[count - 1], text, style) {
      found[count - 1] = found[at]
    }
  }

  found.truncate(count)
  found
}

// Takes two hits for one word. If they tie, `sing` goes by their lines' bytes, which can only
// differ from the sounds on, and `find` keeps the one that it found first.
inline fn is_closer(a: Suggestion, b: Suggestion, text: [u8], style: Style) -> Bool {
  if a.standing != b.standing { return a.standing < b.standing }
  style == :sung and field(text, a.said, '\n') < field(text, b.said, '\n')
}

// Moves the favorites to the top of their kind of rhyme, so a near one never passes a perfect one.
// The list is already made, so they can't change what's in it.
pub fn Suggestions.with_first(take self, liked: Favorites) -> Suggestions {
  claim result.is_reordering_of(old self, liked)

  if liked.is_empty() { return self }
  ranked = move_up(take @ranked, @text, liked)
  Suggestions { ranked, text: take @text, known: @known, style: @style }
}

fn move_up(take found: List<Suggestion>, text: [u8], liked: Favorites) -> List<Suggestion> {
  proved require every each in found { is_spelled(each, text) }

  claim is_permutation(result, old found)
  claim has_favorites_first(result, old found, liked)

  found.sort_by(each => (each.standing.swaps > 0, not liked.has(spelling_of(each, text))))
  found
}

fn spelling_of(each: Suggestion, text: [u8]) -> [u8] {
  claim if is_spelled(each, text) { result == each.spelling }

  text[each.spelled..].cut('\t').0
}

pub fn Suggestions.count(self) -> Size { @ranked.size }

// The list, as the user should see it.
pub spec fn Suggestions.lines(self) -> List<List<u8>> {
  @ranked.map(each => line(each, @known, @style))
}

spec fn line(each: Suggestion, known: Alphabet, style: Style) -> List<u8> {
  kind = if each.standing.swaps == 0 { "perfect" } else { "near" }
  kind.bytes + ['\t'] + each.spelling + ['\t'] + shown(each.sounds, each.way, known, style) + ['\n']
}

pub inline fn Suggestions.write_line(self, at: Size, edit out: List<u8>) {
  claim out == old out + @lines()[at]

  each = @ranked[at]

  // Reading up to a field's end gives just that field.
  proof reads_field(@text, each.spelled, each.spelling, '\t')
  proof reads_field(@text, each.said, shown(each.sounds, each.way, @known, @style), '\n')
  if each.standing.swaps == 0 { out.extend("perfect\t") } else { out.extend("near\t") }
  out.extend(field(@text, each.spelled, '\t'))
  out.extend(field(@text, each.said, '\n'))
}

inline fn field(text: [u8], start: Size, last: u8) -> [u8] {
  text[start..start + text[start..].find_or_end(last) + 1]
}

// Explains an empty list. Often the pattern is at fault, since a rhyme has the beats of the tail.
pub fn why_none(request: Request) -> Text {
  word = "\"{request.spelling}\""
  var endings = Set<Text>()
  for own in request.pronunciations {
    for start in singing.tail_starts(own, request.pattern.style) {
      given = singing.with_tail_at(own, start)
      if request.pattern.left_before(given[start..]) is not none {
        return "no rhyme for {word} fits {request.pattern}"
      }

      endings.add(rhythm.show(given[start..]))
    }
  }

  if endings.is_empty() {
    return "{word} has no stressed vowel, so nothing rhymes with it"
  }

  "to rhyme with {word}, the pattern has to end in {endings.keys().join(" or ")}"
}

// One and the same way to sing the sounds fits the pattern, is the kind of rhyme that it's said to
// be, and has the syllables and bends that it's ranked by.
spec fn rhymes_and_fits(
  sounds: [Sound],
  way: [Sound],
  standing: Standing,
  given: [Sound],
  request: Request,
) -> Bool {
  opaque

  singing.is_way(sounds, way, request.pattern.style)
    and request.pattern.is_filled_by(rhythm.beats_of(way))
    and standing.unfilled == request.pattern.slots.size - rhythm.beats_of(way).size
    and standing.bends == singing.bend_count(sounds, way)
    and if standing.swaps == 0 {
      rhyme.is_perfect(given, way)
    } else {
      rhyme.is_near(given, way, request.families)
    }
}

// Whether it's a way to sing the word that's being rhymed.
spec fn is_own_way(given: [Sound], request: Request) -> Bool {
  any own in request.pronunciations { singing.is_way(own, given, request.pattern.style) }
}

spec fn answers(sounds: [Sound], way: [Sound], standing: Standing, request: Request) -> Bool {
  opaque

  any given: List<Sound> {
    is_own_way(given, request) and rhymes_and_fits(sounds, way, standing, given, request)
  }
}

// Each line is just one line, and rhymes and fits. None is the word that's being rhymed, and
// they're in order.
pub spec fn Suggestions.is_answer_to(self, request: Request, known: Alphabet) -> Bool {
  identical(@known, known)
    and @style == request.pattern.style
    and is_ranked(@ranked, @style)
    and every each in @ranked {
      each.word != request.word
        and each.spelling != request.spelling.bytes
        and not (each.spelling + shown(each.sounds, each.way, known, @style)).has('\n')
        and answers(each.sounds, each.way, each.standing, request)
    }
}

// It has the very same lines, and they only move if there are favorites.
pub spec fn Suggestions.is_reordering_of(self, usual: Suggestions, liked: Favorites) -> Bool {
  is_permutation(@lines(), usual.lines())
    and (if liked.is_empty() { @lines() == usual.lines() })
    and if is_ranked(usual.ranked, usual.style) {
      has_each_word_once(@ranked) and has_favorites_first(@ranked, usual.ranked, liked)
    }
}

spec fn has_each_word_once(listed: [Suggestion]) -> Bool {
  every later in 0..listed.size, earlier in 0..later {
    listed[earlier].spelling != listed[later].spelling
  }
}

// Perfect rhymes come before near ones. Within a kind, favorites come before the other words, and
// both are in their usual order.
spec fn has_favorites_first(listed: [Suggestion], usual: [Suggestion], liked: Favorites) -> Bool {
  every later in 0..listed.size, earlier in 0..later {
    (a, b) = (listed[earlier], listed[later])
    if (a.standing.swaps == 0) != (b.standing.swaps == 0) {
      a.standing.swaps == 0
    } else if liked.has(a.spelling) != liked.has(b.spelling) {
      liked.has(a.spelling)
    } else {
      appears_before(usual, a, b)
    }
  }
}

spec fn are_hits(listed: [Suggestion], hits: [Suggestion]) -> Bool {
  every each in listed {
    any hit in hits { is_same_rhyme(each, hit) }
  }
}

// A search was made for a way to say or sing the word that has its tail there.
spec fn was_searched(own: [Sound], start: Int, request: Request) -> Bool {
  any search.find(_, _, given, pattern, kin) returned _ {
    singing.is_way(own, given, request.pattern.style)
      and rhyme.starts_tail(given, start)
      and pattern == request.pattern
      and identical(kin, request.families)
  }
}

spec fn is_word_of(entry: Int, word: Int) -> Bool {
  any Index.word_of(_, _, asked) returned number { asked == entry and number == word }
}

spec fn was_spelled(each: Suggestion) -> Bool {
  any index.Speller.write(_, _, word, text) returned start {
    word == each.word and text.slice(start, text.size) == each.spelling
  }
}

// The entry's word is the one that's being rhymed, or is listed with a standing that's no worse.
spec fn is_dealt_with(
  entry: Int,
  standing: Standing,
  listed: [Suggestion],
  request: Request,
) -> Bool {
  any Index.word_of(_, _, asked) returned word {
    asked == entry
      and (word == request.word
        or any each in listed { each.word == word and each.standing <= standing })
  }
}

// Whether a field starts there, and runs up to the first `last`.
spec fn has_field(text: [u8], start: Int, field: [u8], last: u8) -> Bool {
  opaque

  appears_at(text, field + [last], start) and not field.has(last)
}

// The sounds, with spaces between them, and then their beats if they're sung.
spec fn shown(sounds: [Sound], way: [Sound], known: Alphabet, style: Style) -> [u8] {
  spoken = known.spoken(sounds)
  said = spoken[..max(spoken.size - 1, 0)]
  if style == :sung { said + ['\t'] + rhythm.marks_of(way) } else { said }
}

spec fn is_said(each: Suggestion, text: [u8], known: Alphabet, style: Style) -> Bool {
  has_field(text, each.said, shown(each.sounds, each.way, known, style), '\n')
}

spec fn is_spelled(each: Suggestion, text: [u8]) -> Bool {
  has_field(text, each.spelled, each.spelling, '\t') and not each.spelling.has('\n')
}

spec fn is_same_rhyme(a: Suggestion, b: Suggestion) -> Bool {
  a.entry == b.entry
    and a.standing == b.standing
    and a.said == b.said
    and identical(a.sounds, b.sounds)
    and identical(a.way, b.way)
}

// Perfect rhymes come before near ones, and no word appears twice. Sung ones are in the whole
// order.
spec fn is_ranked(suggestions: [Suggestion], style: Style) -> Bool {
  every later in 0..suggestions.size, earlier in 0..later {
    (a, b) = (suggestions[earlier], suggestions[later])
    a.standing.swaps <= b.standing.swaps
      and a.spelling != b.spelling
      and if style == :sung {
        a.standing < b.standing or (a.standing == b.standing and a.spelling < b.spelling)
      }
  }
}
