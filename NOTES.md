# Notes

## Open questions about the spec
- **Does secondary stress count as stress?** Here it does, for both rhyme and rhythm. So "dynamite"
  has the rhythm strong-weak-strong and rhymes with "night", and "moonlight" is strong-strong.
  But where a dictionary ends "tomato" and "potato" in `T OW2`, they don't rhyme, while "tomato" and
  "go" do. The alternative is to rhyme from the last primary stress.
- **Should `pack` question a sound that looks mistyped?** Here it takes any name, with no warning.
  So in `DELITE  D IH L AY1 T`, the `IH` without its digit is a consonant, and the word is listed as
  one syllable. `ICE CREAM  AY1 S K R IY2 M` is the word "ice", with a sound named `CREAM`. Refusing
  a name that's used both with and without a digit would catch the first, but also a deliberate `N`
  and `N0`. Catching the second needs a list of the sounds that are allowed.
- **Is "just before it" one sound, or the whole cluster of consonants?** Here it's one sound. So
  "play" isn't a perfect rhyme for "lay", nor "bright" for "write".
- **What is a near rhyme?** Here it has as many sounds from its last stressed vowel onward as the
  given word, and at least one of them is swapped for another of the same family. The sound before
  that vowel may be the same, so "bad" is a near rhyme for "bat".
- **Must a suggestion fill the whole gap?** Here it must: it's one word, with exactly as many
  syllables as the pattern.

## Rules that must always hold
1. A word that's called a perfect rhyme sounds the same as mine from the last stressed vowel onward,
   and differs just before it.
2. A word that's called a near rhyme differs from that vowel onward only within my sound families.
3. Every suggestion fits my rhythm, said in the same way that makes it rhyme.
4. Perfect rhymes come before near ones, and no word appears twice.
5. No word that rhymes and fits is missed. Skipping a branch never hides one.
6. A damaged index is refused, and packing never overwrites my dictionary.

## Other rules
- A word that has several pronunciations rhymes by any of them, and is never suggested for itself.
- Two pronunciations with the same sounds from just before the last stressed vowel onward, as for
  "knight" and "night", are neither a perfect rhyme nor a near one. Another pair may still rhyme, so
  "red" can be a near rhyme for "read", said as "reed".
- Just before that vowel, a stress mark makes no difference, so `IY0` and `IY2` are the same there.
- Sounds' names are compared byte for byte, so `ay1` isn't `AY1`.
- A word with no stressed vowel rhymes with nothing.
- Rhymes with the same number of swaps are listed in the order of their spelling's bytes.
- Words are looked up and listed in lower case, and can't contain spaces.
- A sound may be in several families, which doesn't relate their other members. A family never
  swaps a vowel for a consonant, or a stressed vowel for an unstressed one.
- If an option is given twice, as in `-f a -f b`, only the last counts.
- In the families, a line ends in LF, CR LF or CR, may begin with a byte-order mark, and is a
  comment from its first `#`.
- A sound that the dictionary doesn't have gets a warning in the families, and is refused in
  `--sounds`.
- In a dictionary, `(2)` after a word marks another pronunciation, and a repeated one is kept once.
  A comment is a line that begins with `;;;` or `# `, or the rest of a line from a `#` after the
  word, even one that touches a sound.
- Any line of a dictionary may begin with a byte-order mark, so files can be joined. Outside a
  comment, a no-break, zero-width or other such space makes a line bad.
- A dictionary's line that isn't UTF-8 is read as Latin-1.
- One bad line, or having no stressed vowel at all, refuses the whole dictionary, and saves nothing.
- `pack` replaces a file only if it's empty or begins as an index does. Any other, including an
  index whose first seven bytes are damaged, has to be removed first.
- `pack` leaves out its summary when the index itself goes to standard output.
- An index is refused for damage anywhere in it, even in a part that the search doesn't need.
- Even with a right checksum, an index is refused as damaged if a sound's name has a line feed, or
  if the words to be listed repeat, are out of order, have a tab or a line feed, or include the word
  that's rhymed.
- An index that's rewritten in place while `find` is reading it is refused. `pack` never does that.
