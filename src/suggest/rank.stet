// The usual order of a list, before any favorites are moved.
part of suggest

// What a list is ordered by, ahead of spelling. A perfect rhyme swaps no sounds, and the word that
// has the most syllables leaves the fewest slots unfilled.
data Standing { swaps: Size, unfilled: Size, bends: Size }

Standing is Ordered

// Sorts by standing, and ties stay in order of spelling. Spoken words differ only in their swaps.
fn rank(take found: List<Suggestion>, style: Style) -> List<Suggestion> {
  claim if has_rising_spellings(old found) { is_ranked(result, style) }
  claim is_permutation(result, old found)
  claim are_among(result, old found) and are_among(old found, result)

  match style {
    :spoken => found.sort_by_int(each => each.rhyme.standing.swaps)
    :sung => found.sort_by(each => each.rhyme.standing)
  }

  found
}

// Perfect rhymes come before near ones, and no word appears twice. Sung ones are in the whole
// order.
spec fn is_ranked(suggestions: [Suggestion], style: Style) -> Bool {
  every later in 0..suggestions.size, earlier in 0..later {
    (a, b) = (suggestions[earlier], suggestions[later])
    a.rhyme.standing.swaps <= b.rhyme.standing.swaps
      and a.spelling != b.spelling
      and if style == :sung {
        a.rhyme.standing < b.rhyme.standing
          or (a.rhyme.standing == b.rhyme.standing and a.spelling < b.spelling)
      }
  }
}
