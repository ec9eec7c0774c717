// Reads the chosen words' spellings from the index.
part of suggest

// In a sound index, spellings rise with their numbers, and only `request.word` has the request's.
// Testing that here keeps the list's rules from resting on how the index was packed.
fn spell(
  edit found: List<Suggestion>,
  packed: Index,
  edit file: Source,
  request: Request,
  edit text: List<u8>,
) {
  claim found.size == (old found).size and (old text).is_prefix_of(text)
  claim every at, each in found {
    is_same_rhyme(each, (old found)[at]) and each.word == (old found)[at].word
  }

  claim if succeeds {
    has_rising_spellings(found) and every each in found { was_spelled(each) }
  }

  claim if succeeds {
    every each in found {
      is_spelled(each, text) and each.spelling != request.spelling.bytes
    }
  }

  if found.is_empty() { return }
  var speller = packed.speller()
  for at in 0..found.size {
    invariant has_rising_spellings(found[..at])

    invariant at == 0
      or (found[at - 1].spelled <= text.size
        and text[found[at - 1].spelled..] == found[at - 1].spelling + ['\t'])

    start = speller.write(edit file, found[at].word, edit text)
    spelling = text[start..]
    is_rising = at == 0 or text[found[at - 1].spelled..start - 1] < spelling
    if not is_rising or spelling == request.spelling.bytes { fail Damaged {} }
    if spelling.has('\t') or spelling.has('\n') { fail Damaged {} }
    prove at == 0 or text[found[at - 1].spelled..start - 1] == found[at - 1].spelling
    found[at].spelled = start
    found[at].spelling = proof_only(spelling)
    text.push('\t')
  }

  if text.utf8() is none { fail Damaged {} }
}

spec fn was_spelled(each: Suggestion) -> Bool {
  any index.Speller.write(_, _, word, text) returned start {
    word == each.word and text.slice(start, text.size) == each.spelling
  }
}
