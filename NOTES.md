# Notes

## Rules that must always hold
1. A word that's called a perfect rhyme sounds the same as mine from the last stressed vowel onward,
   and its syllable begins differently, by the rule below.
2. A word that's called a near rhyme differs from that vowel onward only within my sound families.
3. Every suggestion fits my rhythm, said in the same way that makes it rhyme.
4. Perfect rhymes come before near ones, and no word appears twice.
5. No word that rhymes and fits is missed. Skipping a branch never hides one.
6. A damaged index is refused, and packing never overwrites my dictionary.
7. The beats on a line of `sing` are a way to sing the pronunciation on that line, and sung in that
   very way it both fits my pattern and is the kind of rhyme that the line says.
8. No word that can be sung to rhyme and fit is missed, so `sing` lists every word that `find` would.
9. With `--prefer`, I get exactly the same lines as without it. Only their order changes.
10. The kind of apostrophe in a word, and whether an accent is joined or apart, never change a list.
11. A dictionary's comment never becomes a word or a sound.

For `sing`, here and below, "stressed" means sung strong, and "unstressed" sung weak.

## When a syllable begins differently
This is what SPEC.md's "differs just before it" means, in both directions and for `--sounds` too.
A pronunciation's *lead* is the consonants between its last stressed vowel and the vowel before
that, or the start of the word. Two that match from that stressed vowel onward are a perfect rhyme
if the one sound before it differs, or if only one has a sound there. If it's the same consonant,
they're a perfect rhyme in two cases:
- That vowel is the first vowel of both, and their leads differ. So "sprite", "bright" and "right"
  all rhyme, but not "right" and "write".
- It's the first vowel of just one, and the other's lead doesn't end with the whole of that one's.
  So "flight" rhymes with "delight", and "light" doesn't.

Any other such pair is neither perfect nor near. Another pair of the same words' pronunciations may
still rhyme, so "red" can be a near rhyme for "read", said as "reed".

## Singing
- A way to sing a pronunciation gives each vowel a beat. One marked 1 is strong. One marked 2 is
  strong, or is *bent* to weak, whatever the others do. One marked 0 is weak, but the last vowel may
  be bent to strong if both it and the vowel before it are marked 0.
- My own word may be sung in any of its ways, and needn't fit the pattern.
- `e` in a pattern takes either beat. With `--end`, a word may fill just the pattern's end. `find`
  refuses both.
- `sing` lists by fewest swaps, then most syllables, then fewest bent vowels in the suggested word,
  and then the spelling's bytes. A word is shown with whichever of its pronunciations and ways comes
  earliest in that order, and of those that tie, the one whose line comes first by its bytes.
- When `sing` lists nothing, it says that nothing rhymes if no way to sing my word has a strong beat.
  If no way's beats from its last strong one could end the pattern, it names all those endings.
- `--stats` adds up a search for each pronunciation of my word, and in `sing` for each vowel that can
  be its last strong one. So a node may be counted more than once.

## Favorites
- With `--prefer`, a list has the perfect favorites, the other perfect rhymes, the near favorites,
  and then the other near rhymes. The orders that are given elsewhere hold within each of those four.
  So a near favorite passes near rhymes that have fewer swaps, but never a perfect rhyme.
- The file is read as the families are, so one that isn't UTF-8 is refused, and a word that has a `#`
  can't be a favorite. It's refused even if there's no rhyme to list.
- A favorite is matched as my own word is, whole and whatever its case, apostrophes or way of
  writing accents. One that the dictionary doesn't have is ignored without a warning, and so is a
  repeat.

## Other rules
- For `find`, secondary stress counts as stress, for both rhyme and rhythm. So "dynamite" is
  strong-weak-strong and rhymes with "night". Where "tomato" and "potato" end in `T OW2`, they don't
  rhyme.
- A near rhyme swaps at least one sound from the last stressed vowel onward, and never adds or drops
  one. Its syllable may begin the same, so "bad" is a near rhyme for "bat".
- A suggestion is one word. Without `--end`, it has exactly as many syllables as the pattern.
- A word that has several pronunciations rhymes by any of them, and is never suggested for itself.
- Just before the last stressed vowel, a stress mark makes no difference, so `IY0` and `IY2` are the
  same there. So are `N` and `N0`, and since `N0` isn't a consonant, no lead tells those two apart.
- Sounds' names are compared and shown with their accents joined (NFC), in the dictionary, the
  families and `--sounds`. Otherwise they go byte for byte, so `ay1` isn't `AY1`, nor is `k’` `k'`.
- A word with no stressed vowel rhymes with nothing.
- `find` lists rhymes with the same number of swaps in the order of their spelling's bytes.
- Words are looked up and listed in lower case, and can't contain spaces.
- In a word, `’` and `‘` count as `'`, and it's listed and ordered with that. No other mark does,
  such as `ʼ` (U+02BC) or `´`.
- A sound may be in several families, which doesn't relate their other members. A family never
  swaps a vowel for a consonant, or a stressed vowel for an unstressed one.
- If an option is given twice, as in `-f a -f b`, only the last counts.
- In the families, a line ends in LF, CR LF or CR, may begin with a byte-order mark, and is a
  comment from its first `#`.
- A sound that the dictionary doesn't have gets a warning in the families, and is refused in
  `--sounds`.
- In a dictionary, `(2)` after a word marks another pronunciation, and a repeated one is kept once.
  Digits alone in parentheses, where a sound should be, make a line bad.
- A dictionary's comment is a line that begins with `;;` or `# `, even after an indent, or the rest
  of a line from a `;;` or a `#` after the word, even one that touches a sound. Inside the word,
  they're part of it.
- Any line of a dictionary may begin with a byte-order mark, so files can be joined. Outside a
  comment, a no-break, zero-width or other such space makes a line bad.
- A dictionary's line that isn't UTF-8, even if only in its comment, is read as Windows-1252, apart
  from any byte-order mark. Outside a comment, a byte that Windows-1252 doesn't define, or a
  character from U+0080 to U+009F, makes a line bad. The encoding is chosen line by line.
- One bad line, or having no stressed vowel at all, refuses the whole dictionary, and saves nothing.
- If a dictionary uses a name both with and without a stress digit, `pack` warns once for that name,
  on standard error, with the first line that has it without one. Warnings come in the order of
  those first uses, and comments don't count. They change neither the index, the summary nor the
  exit code.
- If a dictionary doesn't end in a line feed, `pack` then warns once that it may be cut short, with
  the number of its last line, even if that's a comment or blank. That too changes nothing else. One
  that's cut between a CR and its LF is refused, as any lone CR is.
- `pack` warns only once the index is saved, so a refused dictionary or `--out` gets just its refusal.
- `pack` replaces a file only if it's empty or begins as an index does. Any other, including an
  index whose first seven bytes are damaged, has to be removed first.
- `pack` leaves out its summary when the index itself goes to standard output. It still warns, so
  `2>&1` there can spoil the index, which is then refused.
- An index is refused for damage anywhere in it, even in a part that the search doesn't need.
- Even with a right checksum, an index is refused as damaged if a sound's name has a line feed, or
  if the words to be listed repeat, are out of order, have a tab or a line feed, or include the word
  that's rhymed.
- An index that's rewritten in place while it's being searched is refused. `pack` never does that.
