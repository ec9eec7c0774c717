// Moves the user's favorites up a list that's already made.
part of suggest

// Moves the favorites to the top of their kind of rhyme, so a near one never passes a perfect one.
// The list is already made, so they can't change what's in it.
pub fn Suggestions.with_first(take self, liked: Favorites) -> Suggestions {
  claim result.is_reordering_of(old self, liked)

  if liked.is_empty() { return self }
  ranked = move_up(take @ranked, @text, liked)
  Suggestions { ranked, text: take @text, known: @known, style: @style }
}

fn move_up(take found: List<Suggestion>, text: [u8], liked: Favorites) -> List<Suggestion> {
  proved require every each in found { is_spelled(each, text) }

  claim is_permutation(result, old found)
  claim has_favorites_first(result, old found, liked)

  found.sort_by(each => (each.rhyme.standing.swaps > 0, not liked.has(spelling_of(each, text))))
  found
}

// It has the very same lines, and they only move if there are favorites.
pub spec fn Suggestions.is_reordering_of(self, usual: Suggestions, liked: Favorites) -> Bool {
  is_permutation(@lines(), usual.lines())
    and (if liked.is_empty() { @lines() == usual.lines() })
    and if is_ranked(usual.ranked, usual.style) {
      has_each_word_once(@ranked) and has_favorites_first(@ranked, usual.ranked, liked)
    }
}

spec fn has_each_word_once(listed: [Suggestion]) -> Bool {
  every later in 0..listed.size, earlier in 0..later {
    listed[earlier].spelling != listed[later].spelling
  }
}

// Perfect rhymes come before near ones. Within a kind, favorites come before the other words, and
// both are in their usual order.
spec fn has_favorites_first(listed: [Suggestion], usual: [Suggestion], liked: Favorites) -> Bool {
  every later in 0..listed.size, earlier in 0..later {
    (a, b) = (listed[earlier], listed[later])
    if (a.rhyme.standing.swaps == 0) != (b.rhyme.standing.swaps == 0) {
      a.rhyme.standing.swaps == 0
    } else if liked.has(a.spelling) != liked.has(b.spelling) {
      liked.has(a.spelling)
    } else {
      appears_before(usual, a, b)
    }
  }
}
