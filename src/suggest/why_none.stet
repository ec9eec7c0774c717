// Explains an empty list.
part of suggest

// Often the pattern is at fault, since a rhyme has the beats of the tail.
pub fn why_none(request: Request) -> Text {
  word = "\"{request.spelling}\""
  var endings = Set<Text>()
  for own in request.pronunciations {
    for start in singing.tail_starts(own, request.pattern.style) {
      given = singing.with_tail_at(own, start)
      if request.pattern.left_before(given[start..]) is not none {
        return "no rhyme for {word} fits {request.pattern}"
      }

      endings.add(rhythm.show(given[start..]))
    }
  }

  if endings.is_empty() {
    return "{word} has no stressed vowel, so nothing rhymes with it"
  }

  "to rhyme with {word}, the pattern has to end in {endings.keys().join(" or ")}"
}
