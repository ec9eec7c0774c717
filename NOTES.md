# Notes

## Rules that must always hold
For `sing`, here and below, "stressed" means sung strong, and "unstressed" sung weak.

1. A word that's called a perfect rhyme sounds the same as mine from the last stressed vowel onward,
   and its syllable begins differently, by the rule below. One that's called a near rhyme differs
   from that vowel onward only within my sound families.
2. Every suggestion fits my rhythm, said in the same way that makes it rhyme. In `sing`, that's the
   way that its line's beats show, which is a way to sing the pronunciation on that line.
3. Perfect rhymes come before near ones, and no word appears twice.
4. No word that rhymes and fits is missed, in any way that it can be said or, for `sing`, sung. So
   skipping a branch never hides one, and `sing` lists every word that `find` would.
5. With `--prefer`, I get exactly the same lines as without it. Only their order changes.
6. The kind of apostrophe in a word, and whether an accent is joined or apart, never change a list.
7. A dictionary's comment never becomes a word or a sound.
8. An index that's damaged anywhere is refused, and packing never overwrites my dictionary.

## When a syllable begins differently
This is what SPEC.md's "differs just before it" means, in both directions and for `--sounds` too.
A pronunciation's *lead* is the consonants between its last stressed vowel and the vowel before
that, or the start of the word. Two that match from that stressed vowel onward are a perfect rhyme
if the one sound before it differs, or if only one has a sound there. If it's the same consonant,
they're a perfect rhyme in two cases:
- That vowel is the first vowel of both, and their leads differ.
- It's the first vowel of just one, and the other's lead doesn't end with the whole of that one's.

Any other such pair is neither perfect nor near. A stress mark on the sound before makes no
difference, so `IY0` and `IY2` are the same there. So are `N` and `N0`, and since `N0` isn't a
consonant, no lead tells those two apart.

## Lists
- A word that has several pronunciations rhymes by any of them, so "red" can be a near rhyme for
  "read", said as "reed". A word with no stressed vowel rhymes with nothing.
- A near rhyme swaps at least one sound, and never adds or drops one. Its syllable may begin the
  same, so "bad" is a near rhyme for "bat".
- A sound may be in several families, which doesn't relate their other members. A family never
  swaps a vowel for a consonant, or a stressed vowel for an unstressed one.
- Without `--end`, a suggestion has exactly as many syllables as the pattern. My own word needn't
  fit the pattern.
- Spellings are ordered by their bytes, as they're listed.
- The bent vowels that order `sing`'s list are those of the suggested word. A word is shown with
  whichever of its pronunciations and ways comes earliest in that order, and of those that tie, the
  one whose line comes first by its bytes.
- When `sing` lists nothing, it says that nothing rhymes if no way to sing my word has a strong beat.
  If no way's beats from its last strong one could end the pattern, it names all those endings.
- `--stats` adds up a search for each pronunciation of my word, and in `sing` for each vowel that can
  be its last strong one. So a node may be counted more than once.

## Options, families and favorites
- If an option is given twice, as in `-f a -f b`, only the last counts.
- A sound that the dictionary doesn't have gets a warning in the families, and is refused in
  `--sounds`.
- In the families and the favorites, a line ends in LF, CR LF or CR, and may begin with a byte-order
  mark. A file that isn't UTF-8 is refused, even if there's no rhyme to list.
- A favorite matches only a whole word, and a repeat is ignored. One can't contain a `#`.
- Marks such as `ʼ` (U+02BC) and `´` don't count as apostrophes. Accents are joined as in NFC.

## Dictionaries
- A repeated pronunciation is kept once.
- A comment's line may be indented, and a comment after the word may touch a sound. Inside the word,
  `#` and `;;` are part of it.
- Any line may begin with a byte-order mark, so files can be joined. The rest of the line is read as
  Windows-1252 even if only its comment isn't UTF-8.
- Outside a comment, a line is bad if it has a no-break, zero-width or other such space, a byte that
  Windows-1252 doesn't define, a character from U+0080 to U+009F, or digits alone in parentheses
  where a sound should be. A lone CR makes any line bad, even where a file is cut before its LF.
- One bad line, or having no stressed vowel at all, refuses the whole dictionary, and saves nothing.
- `pack` warns only once the index is saved, and on standard error. A lost digit gets one warning for
  its name, with the first line that has the name without one, and they come in the order of those
  uses. A warning of a cut comes last, with the last line's number, even if it's a comment or blank.

## Indexes
- `pack` replaces a file only if it's empty or begins as an index does. Any other, including an
  index whose first seven bytes are damaged, has to be removed first.
- `pack` leaves out its summary when the index itself goes to standard output. It still warns, so
  `2>&1` there can spoil the index, which is then refused.
- Even with a right checksum, an index is refused as damaged if a sound's name has a line feed, or
  if the words to be listed repeat, are out of order, have a tab or a line feed, or include the word
  that's rhymed.
- An index that's rewritten in place while it's being searched is refused.
