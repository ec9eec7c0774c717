// Makes the list of rhymes that the user sees. `list` has the steps, and each is in its own part.
part suggest/gather, suggest/check, suggest/choose, suggest/spell, suggest/rank
part suggest/prefer, suggest/fields, suggest/lines, suggest/why_none, proofs/suggest

import ./alphabet { Alphabet }
import ./branch { Branch }
import ./families { Families }
import ./favorites { Favorites }
import ./index { Index }
import ./packed/damage { Damaged }
import ./packed/source { Source }
import ./rhyme
import ./rhythm { Pattern }
import ./search { Effort }
import ./singing { Style }
import ./sound { Sound }

pub data Request {
  spelling: Str,
  word: Size?,                        // Its number, if it's in the dictionary.
  pronunciations: List<List<Sound>>,  // A rhyme for any of these will do.
  pattern: Pattern,
  families: Families,
}

// Words are numbered in the order of their spelling. `said` and `spelled` are where its sounds and
// its spelling start in the list's text. If it's sung, its beats follow its sounds.
data Suggestion {
  entry: ProofOnly<Size>,
  word: Size,
  sounds: ProofOnly<List<Sound>>,
  way: ProofOnly<List<Sound>>,
  standing: Standing,
  said: Size,
  spelling: ProofOnly<List<u8>> = proof_only([]),
  spelled: Size = 0,
}

pub type Suggestions {
  ranked: List<Suggestion>,
  text: List<u8>,
  known: read Alphabet,
  style: Style,
}
  // The text has the very sounds and spellings that the proofs speak of.
  claim every each in @ranked {
    is_said(each, @text, @known, @style) and is_spelled(each, @text)
  }

pub fn list(
  packed: Index,
  edit file: Source,
  request: Request,
  edit effort: Effort,
) -> Suggestions {
  claim if succeeds { result.is_answer_to(request, packed.alphabet) }

  // Each line's sounds and spelling are those that the index gave for one and the same entry.
  claim if succeeds {
    any search_each_way returned hits { are_hits(result.ranked, hits.found) }
  }

  claim if succeeds {
    every each in result.ranked { is_word_of(each.entry, each.word) and was_spelled(each) }
  }

  // Of all that the search found, only the word itself is left out, and each word has its closest
  // rhyme.
  claim search_each_way.calls.size <= 1
  claim if succeeds {
    any search_each_way returned hits {
      every hit in hits.found {
        is_dealt_with(hit.entry, hit.standing, result.ranked, request)
      }
    }
  }

  Hits { found, text: said, .. } = take search_each_way(packed, edit file, request, edit effort)
  style = request.pattern.style
  var text = said
  var kept = closest(look_up_words(found, packed, edit file, request), text, style)
  spell(edit kept, packed, edit file, request, edit text)
  Suggestions { ranked: rank(kept, style), text, known: packed.alphabet, style }
}

// Each line is just one line, and rhymes and fits. None is the word that's being rhymed, and
// they're in order.
pub spec fn Suggestions.is_answer_to(self, request: Request, known: Alphabet) -> Bool {
  identical(@known, known)
    and @style == request.pattern.style
    and is_ranked(@ranked, @style)
    and every each in @ranked {
      each.word != request.word
        and each.spelling != request.spelling.bytes
        and not (each.spelling + shown(each.sounds, each.way, known, @style)).has('\n')
        and answers(each.sounds, each.way, each.standing, request)
    }
}

spec fn are_hits(listed: [Suggestion], hits: [Suggestion]) -> Bool {
  every each in listed {
    any hit in hits { is_same_rhyme(each, hit) }
  }
}

spec fn is_same_rhyme(a: Suggestion, b: Suggestion) -> Bool {
  a.entry == b.entry
    and a.standing == b.standing
    and a.said == b.said
    and identical(a.sounds, b.sounds)
    and identical(a.way, b.way)
}
