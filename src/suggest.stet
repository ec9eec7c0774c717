// Turns the search's hits into the list that the user sees. The search only proposes: each hit's
// pronunciation is checked against the rules, before it's listed.
import ./families { Families }
import ./index { Index }
import ./packed/damage { Damaged }
import ./packed/source { Source }
import ./rhyme
import ./rhythm
import ./search { Effort }
import ./sound { Beat, Sound }

pub data Request {
  spelling: Str,
  word: Size?,                        // Its number, if it's in the dictionary.
  pronunciations: List<List<Sound>>,  // A rhyme for any of these will do.
  beats: [Beat],
  families: Families,
}

// Words are numbered in the order of their spelling. A perfect rhyme swaps no sounds. `said` and
// `spelled` are where its fields start in the list's text, which has them as they're printed.
data Suggestion { word: Size, swaps: Size, said: Size, spelled: Size = 0 }

pub type Suggestions { ranked: List<Suggestion>, text: List<u8> }

pub fn list(
  packed: Index,
  edit file: Source,
  request: Request,
  edit effort: Effort,
) -> Suggestions {
  tested claim if succeeds { is_ranked(result.ranked) }

  var found = List<Suggestion>(), text = List<u8>()
  for given in request.pronunciations {
    search.find(
      packed,
      edit file,
      given,
      request.beats,
      request.families,
      edit effort,
      (node, sounds, swaps) => {
        check(sounds, swaps, given, request)
        said = text.size
        packed.alphabet.write(edit text, sounds)
        text[text.size - 1] = '\n'
        for at in 0..node.entry_count {
          found.push(Suggestion { word: node.first_entry + at, swaps, said })
        }
      },
    )
  }

  for edit each in found { each.word = packed.word_of(edit file, each.word) }
  found.retain(each => each.word != request.word)
  if found.is_empty() { return Suggestions { ranked: [], text } }

  var ranked = closest(found), speller = packed.speller()
  for edit each in ranked {
    each.spelled = text.size
    speller.write(edit file, each.word, edit text)
    text.push('\t')
  }

  if text.utf8() is none { fail Damaged {} }
  ranked.sort_by_int(each => each.swaps)
  Suggestions { ranked, text }
}

fn check(sounds: [Sound], swaps: Size, given: [Sound], request: Request) {
  tested claim rhymes_and_fits(sounds, swaps, given, request)

  if not rhythm.fits(sounds, request.beats)
      or rhyme.swaps(given, sounds, request.families) != swaps {
    panic("the search proposed a word that doesn't rhyme or doesn't fit")
  }
}

// Keeps the first of each word's closest rhymes, in order of spelling.
fn closest(take found: List<Suggestion>) -> List<Suggestion> {
  tested claim every kept in result { (old found).has(kept) }
  tested claim every each in old found {
    any kept in result { kept.word == each.word and kept.swaps <= each.swaps }
  }

  found.sort_by_int(each => each.word)
  var count = 0
  for at in 0..found.size {
    if count == 0 or found[count - 1].word != found[at].word {
      found[count] = found[at]
      count += 1
    } else if found[at].swaps < found[count - 1].swaps {
      found[count - 1] = found[at]
    }
  }

  found.truncate(count)
  found
}

pub fn Suggestions.is_empty(self) -> Bool { @ranked.is_empty() }

inline fn Suggestions.field(self, start: Size, last: u8) -> [u8] {
  @text[start..start + @text[start..].find_or_end(last) + 1]
}

const batch_bytes = 16 * 1024

// Passes the list's lines to `print`, a batch at a time.
pub fn Suggestions.write(self, print: fn([u8])) {
  var batch = List<u8>()
  for each in @ranked {
    if batch.size >= batch_bytes {
      print(batch)
      batch.clear()
    }

    if each.swaps == 0 { batch.extend("perfect\t") } else { batch.extend("near\t") }
    batch.extend(@field(each.spelled, '\t'))
    batch.extend(@field(each.said, '\n'))
  }

  print(batch)
}

// Explains an empty list. Often the pattern is at fault, since a rhyme has the beats of the tail.
pub fn why_none(request: Request) -> Text {
  word = "\"{request.spelling}\""
  endings =
    request.pronunciations.filter_map(given => rhythm.of(given[try rhyme.tail_start(given)..]))
  if endings.is_empty() {
    return "{word} has no stressed vowel, so nothing rhymes with it"
  }

  if endings.any(ending => request.beats.ends_with(ending)) {
    return "no rhyme for {word} fits {rhythm.show(request.beats)}"
  }

  shown = Set.of(endings.map(ending => rhythm.show(ending))).keys()
  "to rhyme with {word}, the pattern has to end in {shown.join(" or ")}"
}

// One and the same pronunciation fits the rhythm, and is the kind of rhyme that it's said to be.
spec fn rhymes_and_fits(sounds: [Sound], swaps: Size, given: [Sound], request: Request) -> Bool {
  sounds.filter_map(sound => sound.kind.beat) == request.beats
    and if swaps == 0 {
      rhyme.is_perfect(given, sounds)
    } else {
      rhyme.is_near(given, sounds, request.families)
    }
}

// Perfect rhymes come before near ones, and no word appears twice.
spec fn is_ranked(suggestions: [Suggestion]) -> Bool {
  every later in 0..suggestions.size, earlier in 0..later {
    suggestions[earlier].swaps <= suggestions[later].swaps
      and suggestions[earlier].word != suggestions[later].word
  }
}
