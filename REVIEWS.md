# Reviews

## 2027-01-08, at e2f9245
**No bug was found.**

### What was tried, on the built program
- **A model written from NOTES.md** agreed with 68,000 runs of `find` and `sing`, on 2,700 random
  dictionaries. They mixed `--end`, `e`, `--sounds`, families and `--prefer`, with homophones, long
  and non-ASCII words, IPA, up to 5,000 sounds, comments, byte-order marks and CR LF.
- **Size.** The model also agreed with about 300 searches of 140,000 lines with 20,000 favorites,
  and the slowest took 13 ms. With 1,350,000 lines, all of them favorites, a list of 429,000 rhymes
  took a second. An index from the first release gave the same answers to 450 searches.
- **Damage.** Every flipped bit and every cut of a small index was refused with no list, and so were
  3,000 changes to a large one.
- **Files.** Links, pipes, `pack` piped into `find`, a dictionary joined to itself, six packs to one
  path at once, a killed `pack`, and an index replaced, rewritten or removed during a search. No
  file was lost, and no list was wrong.

### For the owner to decide
These follow README.md, NOTES.md or the ticket, but could hurt a user. None of the first three gets
a warning.
1. **A slip in a dictionary can give a false rhyme, or lose a word.** Should `pack` warn of a sound
   that's used only once, or of a word that begins with `#`?
   - `ICE CREAM  AY1 S K R IY1 M` makes "ice" a perfect rhyme for "dream", with the pattern `//`.
   - `BRITE  B r AY1 T`, with a small `r`, is a perfect rhyme for "bright".
   - `#NIGHT  N AY1 T`, which was meant to be commented out, is suggested as "#night".
   - If `cat` joins a file that has no last line feed to another, two entries become one, as in
     `NIGHT  N AY1 TZIPPO  Z IH1 P OW0`. Then "night" rhymes with "hippo", and "zippo" is gone.
2. **A favorite that looks right may do nothing.** That happens to `tonight` with a no-break or
   zero-width space after it, to `won’t` with a curly apostrophe, to `polite` in `polite, invite`,
   and to a whole file in UTF-16 without a byte-order mark. The ticket has unknown words ignored,
   but a dictionary refuses such spaces, and the families warn of what they don't know. Should
   there be a warning when none of a file's words is in the dictionary, or one has an odd space?
3. **`--prefer a --prefer b` drops the favorites in `a`,** as with any option that's given twice.
   Should the two files add up?
4. **A near favorite stays below every perfect rhyme,** so it may still be hundreds of lines down.
   This is the open question in NOTES.md. The program keeps SPEC.md's rule.
5. **`find` misses some rhymes that people hear,** such as "retreat" and "discreet", or "tomato" and
   "potato" where they end in `T OW2`. `sing` finds the second pair.

## 2027-01-08, at 6bb724a
**No bug was found.** This review looked where the one above didn't.

### What was tried, on the built program
- **The packer's edges.** A second model agreed on 4,000 random dictionaries and 18,000 searches.
  They were drawn around the sizes at which the code changes its way: lines of 64 bytes, words of
  32, sounds of 8, shared prefixes of 59, pronunciations of 32 sounds, 128 and 254 sounds in all,
  and 8, 1,024 and 65,536 words. They had Latin-1 lines and stray bytes too. 150 of them ran under
  valgrind, which hides AVX-512.
- **What's said besides the list.** That model also checked `pack`'s counts of words, pronunciations
  and nodes, the line number of each refusal, the warnings of lost digits, and the reason that's
  given for an empty list.
- **Case.** 1,400 capital letters outside ASCII all matched as favorites, whether in capitals, in
  lower case or with their accents apart.
- **The command line and output.** Words such as `help` and `-dash`, odd and non-UTF-8 file names,
  paths such as `words/` and `nowhere/../words`, closed and full outputs, a non-blocking pipe, a
  limit on file size, and a dictionary that took 70 seconds to come. No file of the user's was lost.
- **Lopsided sizes.** A million homophones, a word of 3 MB, a pronunciation of a million sounds,
  200,000 different sounds, a pattern of 100,000 marks and a million favorites on one line each took
  0.2 s or less. A word with 1,000 pronunciations and 10,000 rhymes took 1.6 s. `slow/load.py` gave
  times like those in README.md.

### For the owner to decide
None of these breaks a written rule, but `pack` exits with 0 and no warning in each. The five items
above still stand.
1. **A dictionary that's cut short replaces a good index,** as after a failed download. The summary's
   counts are the only sign. If the cut leaves `NIGHT  N AY1`, then "night" is a perfect rhyme for
   "sky". Should `pack` warn when the last line has no line feed? That would catch most cuts.
2. **More slips that pass for entries,** which a warning of a sound that's used only once would
   catch, as in item 1 above.
   - `BRITE (2)  B R AY1 T`, with a space before the number, is a perfect rhyme for "bright".
   - `KITE  K AY1 T ;;; new` has the comment as two more sounds, so "kite" is lost for "bright".
   - `;; NIGHT  N AY1 T`, with one semicolon too few, suggests the word ";;".
3. **IPA that looks the same may not rhyme.** If one entry has `õ1` as one character, and another as
   `o` and a combining tilde, they're different sounds. NOTES.md says that names are compared byte
   for byte, but words are normalized. Should sounds be too?
4. **Some capitals don't match their lower case.** The favorite `STRASSE` does nothing for "straße",
   nor do the Turkish `ışık` and `iyi` for a dictionary's `IŞIK` and `İYİ`, and `find` says that
   "iyi" isn't in that dictionary. Does "whatever its case" have to cover those languages?
5. **A Windows-1252 dictionary is read as Latin-1,** so `Œ`, `Š` and a curly apostrophe become
   control characters. `CŒUR` is then listed with one in it, and "cœur" can't be looked up.
6. **Two uses of the shell go wrong.** `pack words -o /dev/stdout >> old.index` appends, so the index
   is then refused as damaged. `{ read header; rhyme pack /dev/stdin -o index; } < words` reads the
   file from its start, and so packs the header as an entry.
