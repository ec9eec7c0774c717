// What the steps that make the list tell each other.
part of suggest

proof fn fields_stay(text: [u8], longer: [u8], start: Int, field: [u8], last: u8) {
  about has_field(text, start, field, last), has_field(longer, start, field, last)

  require has_field(text, start, field, last), text.is_prefix_of(longer)

  claim has_field(longer, start, field, last)
}

proof fn reads_field(text: [u8], start: Int, field: [u8], last: u8) {
  require has_field(text, start, field, last)

  claim text[start..start + text[start..].find_or_end(last) + 1] == field + [last]
}

spec fn are_among<T: Exact>(kept: [T], all: [T]) -> Bool {
  every each in kept {
    any was in all { identical(each, was) }
  }
}

spec fn has_rising_spellings(suggestions: [Suggestion]) -> Bool {
  every later in 0..suggestions.size, earlier in 0..later {
    suggestions[earlier].spelling < suggestions[later].spelling
  }
}

spec fn has_rising_words(found: [Candidate]) -> Bool {
  every later in 0..found.size, earlier in 0..later { found[earlier].word < found[later].word }
}
