// Makes the list of rhymes that the user sees. `list` has the steps, and each is in its own part.
part suggest/gather, suggest/check, suggest/choose, suggest/spell, suggest/rank
part suggest/prefer, suggest/fields, suggest/lines, suggest/why_none, proofs/suggest

import ./alphabet { Alphabet }
import ./branch { Branch }
import ./families { Families }
import ./favorites { Favorites }
import ./index { Index }
import ./packed/damage { Damaged }
import ./packed/source { Source }
import ./rhyme
import ./rhythm { Pattern }
import ./search { Effort }
import ./singing { Style }
import ./sound { Sound }

pub data Request {
  spelling: Str,
  word: Size?,                        // Its number, if it's in the dictionary.
  pronunciations: List<List<Sound>>,  // A rhyme for any of these will do.
  pattern: Pattern,
  families: Families,
}

// A pronunciation that rhymes and fits, and the way to sing it that does.
data Rhyme {
  sounds: ProofOnly<List<Sound>>,
  way: ProofOnly<List<Sound>>,
  standing: Standing,
  sounds_at: Size,  // In the list's text. If it's sung, its beats follow its sounds.
}

// What a search finds. An entry is one way to say one word.
data Hit { entry: Size, rhyme: Rhyme }

// A hit whose word has been looked up. Words are numbered in the order of their spelling.
data Candidate { entry: ProofOnly<Size>, word: Size, rhyme: Rhyme }

// A candidate that has been chosen and spelled, which makes one line of the list.
data Suggestion {
  entry: ProofOnly<Size>,
  word: ProofOnly<Size>,
  rhyme: Rhyme,
  spelling: ProofOnly<List<u8>>,
  spelling_at: Size,  // In the list's text.
}

pub type Suggestions {
  ranked: List<Suggestion>,
  text: List<u8>,
  known: read Alphabet,
  style: Style,
}
  // The text has the very sounds and spellings that the proofs speak of.
  claim every each in @ranked {
    is_said(each.rhyme, @text, @known, @style) and is_spelled(each, @text)
  }

pub fn list(
  packed: Index,
  edit file: Source,
  request: Request,
  edit effort: Effort,
) -> Suggestions {
  claim if succeeds { result.is_answer_to(request, packed.alphabet) }

  // Each line's sounds and spelling are those that the index gave for one and the same entry.
  claim if succeeds {
    any search_each_way returned hits { are_hits(result.ranked, hits.found) }
  }

  claim if succeeds {
    every each in result.ranked { is_word_of(each.entry, each.word) and was_spelled(each) }
  }

  // Of all that the search found, only the word itself is left out, and each word has its closest
  // rhyme.
  claim search_each_way.calls.size <= 1
  claim if succeeds {
    any search_each_way returned hits {
      every hit in hits.found { is_dealt_with(hit, result.ranked, request) }
    }
  }

  style = request.pattern.style
  Hits { found, text: said, .. } = take search_each_way(packed, edit file, request, edit effort)
  var text = said

  // Each step takes the list that came before it, so that none outlives its use.
  candidates = look_up_words(found, packed, edit file, request)
  chosen = closest(candidates, text, style)
  spelled = spell(chosen, packed, edit file, request, edit text)
  Suggestions { ranked: rank(spelled, style), text, known: packed.alphabet, style }
}

// Each line is just one line, and rhymes and fits. None is the word that's being rhymed, and
// they're in order.
pub spec fn Suggestions.is_answer_to(self, request: Request, known: Alphabet) -> Bool {
  identical(@known, known)
    and @style == request.pattern.style
    and is_ranked(@ranked, @style)
    and every each in @ranked {
      each.word != request.word
        and each.spelling != request.spelling.bytes
        and not (each.spelling + shown(each.rhyme.sounds, each.rhyme.way, known, @style)).has('\n')
        and answers(each.rhyme.sounds, each.rhyme.way, each.rhyme.standing, request)
    }
}

spec fn are_hits(listed: [Suggestion], hits: [Hit]) -> Bool {
  every each in listed {
    any hit in hits { each.entry == hit.entry and identical(each.rhyme, hit.rhyme) }
  }
}

// The hit's word is the one that's being rhymed, or is listed with a standing that's no worse.
spec fn is_dealt_with(hit: Hit, listed: [Suggestion], request: Request) -> Bool {
  any Index.word_of(_, _, asked) returned word {
    asked == hit.entry
      and (word == request.word or any each in listed {
        each.word == word and each.rhyme.standing <= hit.rhyme.standing
      })
  }
}
