// Finds which word each hit belongs to, and chooses the one to show for each word.
part of suggest

// Looks up each entry's word, and drops the word that's being rhymed.
fn look_up_words(
  take hits: List<Hit>,
  packed: Index,
  edit file: Source,
  request: Request,
) -> List<Candidate> {
  claim if succeeds {
    every each in result {
      each.word != request.word
        and any hit in old hits { each.entry == hit.entry and identical(each.rhyme, hit.rhyme) }
    }
  }

  claim if succeeds {
    every each in result { is_word_of(each.entry, each.word) }
  }

  claim if succeeds {
    every hit in old hits { is_looked_up(hit, result, request) }
  }

  var found = List<Candidate>()
  found.reserve_exact(hits.size)
  for at, hit in hits {
    // No hit so far has been lost.
    invariant every was in hits[..at] { is_looked_up(was, found, request) }

    word = packed.word_of(edit file, hit.entry)
    if word == request.word { continue }
    found.push(Candidate { entry: proof_only(hit.entry), word, rhyme: hit.rhyme })
  }

  found
}

// Keeps each word's closest rhyme, in order of spelling.
fn closest(take found: List<Candidate>, text: [u8], style: Style) -> List<Candidate> {
  claim has_rising_words(result)
  claim are_among(result, old found)

  claim every each in old found {
    any kept in result {
      kept.word == each.word and kept.rhyme.standing <= each.rhyme.standing
    }
  }

  found.sort_by_int(each => each.word)
  spec sorted = found

  var count = 0
  for at in 0..found.size {
    invariant every k in at..found.size { identical(found[k], sorted[k]) }

    invariant every k in 0..count, later in at..found.size { found[k].word <= sorted[later].word }
    invariant every done in 0..at {
      any k in 0..count {
        found[k].word == sorted[done].word
          and found[k].rhyme.standing <= sorted[done].rhyme.standing
      }
    }

    if count == 0 or found[count - 1].word != found[at].word {
      found[count] = found[at]
      count += 1
    } else if is_closer(found[at].rhyme, found[count - 1].rhyme, text, style) {
      found[count - 1] = found[at]
    }
  }

  found.truncate(count)
  found
}

// Takes two rhymes of one word. If they tie, `sing` goes by their lines' bytes, which can only
// differ from the sounds on, and `find` keeps the one that it found first.
inline fn is_closer(a: Rhyme, b: Rhyme, text: [u8], style: Style) -> Bool {
  if a.standing != b.standing { return a.standing < b.standing }
  style == :sung and field(text, a.sounds_at, '\n') < field(text, b.sounds_at, '\n')
}

spec fn is_word_of(entry: Int, word: Int) -> Bool {
  any Index.word_of(_, _, asked) returned number { asked == entry and number == word }
}

// The hit's word is the one that's being rhymed, or is a candidate with the hit's standing.
spec fn is_looked_up(hit: Hit, found: [Candidate], request: Request) -> Bool {
  any Index.word_of(_, _, asked) returned word {
    asked == hit.entry
      and (word == request.word or any each in found {
        each.word == word and each.rhyme.standing == hit.rhyme.standing
      })
  }
}
