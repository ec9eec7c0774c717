# Reviews

## 2027-01-08, at e2f9245
**No bug was found.**

### What was tried, on the built program
- **A model written from NOTES.md** agreed with 68,000 runs of `find` and `sing`, on 2,700 random
  dictionaries. They mixed `--end`, `e`, `--sounds`, families and `--prefer`, with homophones, long
  and non-ASCII words, IPA, up to 5,000 sounds, comments, byte-order marks and CR LF.
- **Size.** The model also agreed with about 300 searches of 140,000 lines with 20,000 favorites,
  and the slowest took 13 ms. With 1,350,000 lines, all of them favorites, a list of 429,000 rhymes
  took a second. An index from the first release gave the same answers to 450 searches.
- **Damage.** Every flipped bit and every cut of a small index was refused with no list, and so were
  3,000 changes to a large one.
- **Files.** Links, pipes, `pack` piped into `find`, a dictionary joined to itself, six packs to one
  path at once, a killed `pack`, and an index replaced, rewritten or removed during a search. No
  file was lost, and no list was wrong.

### For the owner to decide
These follow README.md, NOTES.md or the ticket, but could hurt a user. None of the first three gets
a warning.
1. **A slip in a dictionary can give a false rhyme, or lose a word.** Should `pack` warn of a sound
   that's used only once, or of a word that begins with `#`?
   - `ICE CREAM  AY1 S K R IY1 M` makes "ice" a perfect rhyme for "dream", with the pattern `//`.
   - `BRITE  B r AY1 T`, with a small `r`, is a perfect rhyme for "bright".
   - `#NIGHT  N AY1 T`, which was meant to be commented out, is suggested as "#night".
   - If `cat` joins a file that has no last line feed to another, two entries become one, as in
     `NIGHT  N AY1 TZIPPO  Z IH1 P OW0`. Then "night" rhymes with "hippo", and "zippo" is gone.
2. **A favorite that looks right may do nothing.** That happens to `tonight` with a no-break or
   zero-width space after it, to `won’t` with a curly apostrophe, to `polite` in `polite, invite`,
   and to a whole file in UTF-16 without a byte-order mark. The ticket has unknown words ignored,
   but a dictionary refuses such spaces, and the families warn of what they don't know. Should
   there be a warning when none of a file's words is in the dictionary, or one has an odd space?
3. **`--prefer a --prefer b` drops the favorites in `a`,** as with any option that's given twice.
   Should the two files add up?
4. **A near favorite stays below every perfect rhyme,** so it may still be hundreds of lines down.
   This is the open question in NOTES.md. The program keeps SPEC.md's rule.
5. **`find` misses some rhymes that people hear,** such as "retreat" and "discreet", or "tomato" and
   "potato" where they end in `T OW2`. `sing` finds the second pair.
