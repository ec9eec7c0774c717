// Reads the chosen words' spellings from the index.
part of suggest

// In a sound index, spellings rise with their numbers, and only `request.word` has the request's.
// Testing that here keeps the list's rules from resting on how the index was packed.
fn spell(
  take chosen: List<Candidate>,
  packed: Index,
  edit file: Source,
  request: Request,
  edit text: List<u8>,
) -> List<Suggestion> {
  claim (old text).is_prefix_of(text)
  claim if succeeds {
    result.size == (old chosen).size
      and every at, each in result { is_made_from(each, (old chosen)[at]) }
  }

  claim if succeeds {
    has_rising_spellings(result) and every each in result { was_spelled(each) }
  }

  claim if succeeds {
    every each in result {
      is_spelled(each, text) and each.spelling != request.spelling.bytes
    }
  }

  if chosen.is_empty() { return [] }
  var spelled = List<Suggestion>(), speller = packed.speller()
  spelled.reserve_exact(chosen.size)
  for at, each in chosen {
    invariant spelled.size == at and has_rising_spellings(spelled)

    invariant at == 0
      or (spelled[at - 1].spelling_at <= text.size
        and text[spelled[at - 1].spelling_at..] == spelled[at - 1].spelling + ['\t'])

    start = speller.write(edit file, each.word, edit text)
    spelling = text[start..]

    // The previous spelling comes just before this one, with a tab between them.
    is_rising = at == 0 or text[spelled[at - 1].spelling_at..start - 1] < spelling
    if not is_rising or spelling == request.spelling.bytes { fail Damaged {} }
    if spelling.has('\t') or spelling.has('\n') { fail Damaged {} }
    prove at == 0 or text[spelled[at - 1].spelling_at..start - 1] == spelled[at - 1].spelling
    spelled.push(Suggestion {
      entry: each.entry,
      word: proof_only(each.word),
      rhyme: each.rhyme,
      spelling: proof_only(spelling),
      spelling_at: start,
    })

    text.push('\t')
  }

  if text.utf8() is none { fail Damaged {} }
  spelled
}

spec fn is_made_from(each: Suggestion, chosen: Candidate) -> Bool {
  each.entry == chosen.entry and each.word == chosen.word and identical(each.rhyme, chosen.rhyme)
}

spec fn was_spelled(each: Suggestion) -> Bool {
  any index.Speller.write(_, _, word, text) returned start {
    word == each.word and text.slice(start, text.size) == each.spelling
  }
}
