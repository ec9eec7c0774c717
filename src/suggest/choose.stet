// Finds which word each hit belongs to, and chooses the one to show for each word.
part of suggest

// Looks up each entry's word, and drops the word that's being rhymed.
fn look_up_words(
  take found: List<Suggestion>,
  packed: Index,
  edit file: Source,
  request: Request,
) -> List<Suggestion> {
  proved require every each in found { each.word == each.entry }

  claim if succeeds {
    every each in result {
      each.word != request.word and any was in old found { is_same_rhyme(each, was) }
    }
  }

  claim if succeeds {
    every each in result { is_word_of(each.entry, each.word) }
  }

  claim if succeeds {
    every was in old found { is_dealt_with(was.entry, was.standing, result, request) }
  }

  var count = 0
  for at in 0..found.size {
    invariant every k in at..found.size { identical(found[k], (old found)[k]) }

    // No hit so far has been lost.
    invariant every was in (old found)[..at] {
      is_dealt_with(was.entry, was.standing, found[..count], request)
    }

    word = packed.word_of(edit file, found[at].word)
    if word == request.word { continue }
    found[count] = Suggestion { ..found[at], word }
    count += 1
  }

  found.truncate(count)
  found
}

// Keeps each word's closest rhyme, in order of spelling.
fn closest(take found: List<Suggestion>, text: [u8], style: Style) -> List<Suggestion> {
  claim has_rising_words(result)
  claim are_among(result, old found)

  claim every each in old found {
    any kept in result { kept.word == each.word and kept.standing <= each.standing }
  }

  found.sort_by_int(each => each.word)
  spec sorted = found

  var count = 0
  for at in 0..found.size {
    invariant every k in at..found.size { identical(found[k], sorted[k]) }

    invariant every k in 0..count, later in at..found.size { found[k].word <= sorted[later].word }
    invariant every done in 0..at {
      any k in 0..count {
        found[k].word == sorted[done].word and found[k].standing <= sorted[done].standing
      }
    }

    if count == 0 or found[count - 1].word != found[at].word {
      found[count] = found[at]
      count += 1
    } else if is_closer(found[at], found[count - 1], text, style) {
      found[count - 1] = found[at]
    }
  }

  found.truncate(count)
  found
}

// Takes two hits for one word. If they tie, `sing` goes by their lines' bytes, which can only
// differ from the sounds on, and `find` keeps the one that it found first.
inline fn is_closer(a: Suggestion, b: Suggestion, text: [u8], style: Style) -> Bool {
  if a.standing != b.standing { return a.standing < b.standing }
  style == :sung and field(text, a.said, '\n') < field(text, b.said, '\n')
}

spec fn is_word_of(entry: Int, word: Int) -> Bool {
  any Index.word_of(_, _, asked) returned number { asked == entry and number == word }
}

// The entry's word is the one that's being rhymed, or is listed with a standing that's no worse.
spec fn is_dealt_with(
  entry: Int,
  standing: Standing,
  listed: [Suggestion],
  request: Request,
) -> Bool {
  any Index.word_of(_, _, asked) returned word {
    asked == entry
      and (word == request.word
        or any each in listed { each.word == word and each.standing <= standing })
  }
}
