# Notes

## Open questions about the spec
- **Does secondary stress count as stress?** Here it does, for both rhyme and rhythm. So "dynamite"
  has the rhythm strong-weak-strong and rhymes with "night", and "moonlight" is strong-strong.
- **Is "just before it" one sound, or the whole cluster of consonants?** Here it's one sound. So
  "play" isn't a perfect rhyme for "lay", nor "bright" for "write".
- **What is a near rhyme?** Here it has as many sounds from its last stressed vowel onward as the
  given word, and at least one of them is swapped for another of the same family. The sound before
  that vowel may be the same, so "bad" is a near rhyme for "bat".
- **Must a suggestion fill the whole gap?** Here it must: it's one word, with exactly as many
  syllables as the pattern.

## Rules that must always hold
1. A word that's called a perfect rhyme sounds the same as mine from the last stressed vowel onward,
   and differs just before it.
2. A word that's called a near rhyme differs from that vowel onward only within my sound families.
3. Every suggestion fits my rhythm, said in the same way that makes it rhyme.
4. Perfect rhymes come before near ones, and no word appears twice.
5. No word that rhymes and fits is missed. Skipping a branch never hides one.
6. A damaged index is refused, and packing never overwrites my dictionary.
