#!/usr/bin/env python3
"""Runs the built program, $PROGRAM, on a dictionary the size of CMUdict and on lopsided ones.

The words are made up from English syllables, and each list is compared with a scan of them all.
An argument sets another number of words.
"""
import itertools
import os
import random
import subprocess
import sys
import time

ONSETS = ("S,K,T,L,M,B,D,R,N,P,,HH,F,G,W,V,SH,JH,CH,Z,TH,Y,"
          "S T,B R,K R,G R,T R,P R,K L,F L,S P,S K,S T R").split(",")
VOWELS = "AH IH IY EH AA AE ER OW EY AY AO UW AW UH OY".split()
CODAS = ",N,L,Z,S,R,T,K,D,NG,M,N T,P,N D,S T,F,K S,SH,G,B,V,CH,TH,JH".split(",")
STRESSES = "10 100 1 010 12 102 2010 01 0100 120 20100 21 201 1020 020100 0".split()
FAMILIES = [line.split() for line in ("P T K", "B D G", "T D", "M N NG", "S Z", "IH IY", "EH AE")]
ODD_SOUND = "Q"  # No word that has a vowel has this.

rng = random.Random(1)


def common(choices):
    """Picks one, favoring the earlier ones as speech does."""
    return choices[int(len(choices) * rng.random() ** 2.5)]


def make_up(count):
    entries = []
    while len(entries) < count:
        sounds = []
        for stress in common(STRESSES):
            sounds += common(ONSETS).split() + [common(VOWELS) + stress]
        sounds += common(CODAS).split()
        is_variant = entries and rng.random() < 0.06
        word = entries[-1][0] if is_variant else "".join(name(each)[0] for each in sounds).lower()
        entries.append((word if is_variant else word + str(rng.randrange(1000)), sounds))
    return entries


def name(sound):
    return sound.rstrip("012")


def mark(sound):
    return {"0": "x", "1": "/", "2": "/"}.get(sound[-1], "")


def split(sounds):
    """Returns the sounds before the last stressed vowel, and those from that vowel on."""
    for at in reversed(range(len(sounds))):
        if mark(sounds[at]) == "/":
            return sounds[:at], sounds[at:]
    return [], []


def lead(head):
    vowels = [at for at, sound in enumerate(head) if mark(sound)]
    return head[vowels[-1] + 1:] if vowels else head


def begin_differently(a, b):
    if list(map(name, a[-1:])) != list(map(name, b[-1:])):
        return True
    lead_a, lead_b = lead(a), lead(b)
    if not lead_a or not lead_b:
        return False
    if lead_a == a and lead_b == b:
        return lead_a != lead_b
    if lead_a == a:
        return lead_b[-len(lead_a):] != lead_a
    return lead_b == b and lead_a[-len(lead_b):] != lead_b


def swaps(given, other):
    (head, tail), (other_head, other_tail) = given, other
    if not tail or len(tail) != len(other_tail):
        return None
    if any(mark(a) != mark(b) for a, b in zip(tail, other_tail)):
        return None
    pairs = [(name(a), name(b)) for a, b in zip(tail, other_tail) if name(a) != name(b)]
    if not pairs and not begin_differently(head, other_head):
        return None
    if all(any(a in family and b in family for family in FAMILIES) for a, b in pairs):
        return len(pairs)
    return None


def run(*arguments):
    start = time.monotonic()
    done = subprocess.run([os.environ["PROGRAM"], *arguments], capture_output=True, text=True)
    assert done.returncode in (0, 1), done.stderr
    assert (done.returncode == 0) == bool(done.stdout), done.stderr
    return done.stdout, time.monotonic() - start


def pack(entries):
    with open("words", "w") as file:
        file.writelines(f"{word}  {' '.join(sounds)}\n" for word, sounds in entries)
    summary, seconds = run("pack", "words", "-o", "index")
    print(f"packed {os.path.getsize('words')} bytes in {seconds:.3f} s: {summary}", end="")


def pattern_of(sounds):
    return "".join(map(mark, sounds))


def write_families(families):
    with open("families", "w") as file:
        file.writelines(" ".join(family) + "\n" for family in families)


def expect_list(listed, hits, query):
    """Expects each word once, in order, with one of its own pronunciations that rhymes best."""
    best = {}
    for count, word, _ in sorted(hits):
        best.setdefault(word, count)
    lines = [line.split("\t") for line in listed.splitlines()]
    expected = [["near" if count else "perfect", word] for word, count in best.items()]
    assert [line[:2] for line in lines] == expected, query
    for _, word, said in lines:
        assert (best[word], word, said) in hits, (query, word, said)
    return best.keys()


def check(entries, queries):
    write_families(FAMILIES)
    by_pattern = {}
    for word, sounds in entries:
        by_pattern.setdefault(pattern_of(sounds), []).append((word, sounds, split(sounds)))

    total, slowest = 0, 0
    for word, pattern in queries:
        hits = set()
        for given in [split(sounds) for each, sounds in entries if each == word]:
            for other, sounds, parts in by_pattern.get(pattern, []):
                count = swaps(given, parts)
                if count is not None and other != word:
                    hits.add((count, other, " ".join(sounds)))
        listed, seconds = run("find", "index", word, pattern, "-f", "families")
        total += len(expect_list(listed, hits, (word, pattern)))
        slowest = max(slowest, seconds)

    assert total > 0
    print(f"  {len(queries)} searches listed {total} rhymes, and the slowest took {slowest:.3f} s")


def check_every_word(entries):
    """With every sound in one family, a search for each rhythm and shape of tail lists them all.

    So no mask hides a word. Each search has ODD_SOUND before its tail, to differ from every word.
    """
    write_families([{name(sound) for _, sounds in entries for sound in sounds}])
    groups = {}
    for word, sounds in entries:
        if tail := split(sounds)[1]:
            shape = (pattern_of(sounds), tuple(map(mark, tail)))
            groups.setdefault(shape, []).append((tail, word, " ".join(sounds)))

    seen = set()
    for (pattern, _), group in groups.items():
        given = group[0][0]
        hits = {(sum(name(a) != name(b) for a, b in zip(given, tail)), word, said)
                for tail, word, said in group}
        sounds = " ".join([ODD_SOUND] + given)
        listed, _ = run("find", "index", "new", pattern, "-s", sounds, "-f", "families")
        seen.update(expect_list(listed, hits, (sounds, pattern)))

    assert len(seen) > len(entries) // 2
    print(f"  {len(groups)} searches listed all {len(seen)} words that have a stress")


def ways(sounds):
    """Yields each way to sing the sounds, with 1 for strong and 0 for weak, and its bends."""
    vowels = [at for at, sound in enumerate(sounds) if mark(sound)]
    choices = [[(name(sound) + "1", 0), (name(sound) + "0", 1)] if sound[-1] == "2" else [(sound, 0)]
               for sound in sounds]
    if [sounds[at][-1] for at in vowels[-2:]] == ["0", "0"]:
        choices[vowels[-1]].append((name(sounds[vowels[-1]]) + "1", 1))
    for way in itertools.product(*choices):
        yield [sound for sound, _ in way], sum(bend for _, bend in way)


def check_sing(entries, queries):
    write_families(FAMILIES)
    by_shape = {}
    for word, sounds in entries:
        for way, bends in ways(sounds):
            parts = split(way)
            by_beats = by_shape.setdefault(tuple(map(mark, parts[1])), {})
            by_beats.setdefault(pattern_of(way), []).append((word, " ".join(sounds), bends, parts))

    total, slowest = 0, 0
    for word, pattern, end in queries:
        hits = []
        for given in [split(way) for each, sounds in entries if each == word for way, _ in ways(sounds)]:
            for beats, group in by_shape[tuple(map(mark, given[1]))].items():
                slots = pattern[-len(beats):] if end else pattern
                if len(slots) != len(beats) or any(a not in ("e", b) for a, b in zip(slots, beats)):
                    continue
                for other, said, bends, parts in group:
                    count = swaps(given, parts)
                    if count is not None and other != word:
                        line = f"{'near' if count else 'perfect'}\t{other}\t{said}\t{beats}\n"
                        hits.append((count, -len(beats), bends, other, line))
        best = {}
        for *_, other, line in sorted(hits):
            best.setdefault(other, line)
        listed, seconds = run("sing", "index", word, pattern, "-f", "families", *["--end"] * end)
        assert listed == "".join(best.values()), (word, pattern, end)
        total += len(best)
        slowest = max(slowest, seconds)

    assert total > 0
    print(f"  {len(queries)} sung searches listed {total} rhymes, and the slowest took {slowest:.3f} s")


def check_prefer(entries, queries):
    """Expects the lines that come without favorites, with the favorites first in each kind."""
    write_families(FAMILIES)
    words = sorted({word for word, _ in entries})
    liked = random.Random(2).sample(words, min(20_000, (len(words) + 1) // 2))
    with open("liked", "w") as file:
        file.writelines(f"{word.upper()}\n" for word in liked)

    liked, moved, slowest = set(liked), 0, 0
    for command, word, *rest in queries:
        arguments = [command, "index", word, *rest, "-f", "families"]
        usual = run(*arguments)[0].splitlines()
        listed, seconds = run(*arguments, "--prefer", "liked")
        assert listed.splitlines() == [
            line for kind in ("perfect", "near") for is_liked in (True, False) for line in usual
            if line.startswith(kind) and (line.split("\t")[1] in liked) == is_liked
        ], arguments
        moved += listed.splitlines() != usual
        slowest = max(slowest, seconds)

    assert moved > 0
    print(f"  {len(liked)} favorites changed {moved} lists, and the slowest took {slowest:.3f} s")


# Each of these is far beyond any real dictionary in one way.
for entries, pattern in [
    ([("a", ["K", "AE1", "T"]), ("long", ["S"] * 500_000 + ["AE1", "T"])], "/"),
    ([(word, [first] + ["S"] * 500_000 + ["AE1", "T"]) for word, first in ("aK", "bB", "cK")], "/"),
    ([("a", ["K", "AE1", "T"]), ("beats", ["AH0"] * 999 + ["AE1", "D"])], "x" * 999 + "/"),
    ([("a", ["K", "AE1", "T"])] + [(f"same{n}", ["B", "AE1", "T"]) for n in range(70_000)], "/"),
    ([("a", ["K", "AE1", "T"])] + [(f"w{n}", [f"S{n}s", "AE1", "T"]) for n in range(70_000)], "/"),
]:
    pack(entries)
    check(entries, [("a", pattern)])
    check_sing(entries, [("a", "e" * len(pattern), False), ("a", "e" + pattern, True)])

# The last of those has 70,000 rhymes in one list.
check_prefer(entries, [("find", "a", "/"), ("sing", "a", "e")])

# Each of these words has 2^40 ways. Word n differs from mine just before its nth syllable from the
# end, so it's a perfect rhyme only if that's its last strong one.
own = ["T", "AA2"] * 40
others = [(f"w{n}", own[:-2 * n] + ["S"] + own[1 - 2 * n:]) for n in range(1, 41)]
pack([("a", own)] + others)
listed, seconds = run("sing", "index", "a", "e" * 40)
assert listed == "".join(f"perfect\t{word}\t{' '.join(sounds)}\t{'/' * (40 - bends)}{'x' * bends}\n"
                         for bends, (word, sounds) in enumerate(others))
print(f"  words of 40 syllables took {seconds:.3f} s")

# However many names have lost a digit, each gets its warning.
with open("slips", "w") as file:
    file.writelines(f"w S{n}s{digit}\n" for digit in ("1", "", "") for n in range(70_000))
done = subprocess.run([os.environ["PROGRAM"], "pack", "slips", "-o", "index"],
                      capture_output=True, text=True, check=True)
assert done.stderr.splitlines() == [
    f"rhyme: slips: line {70_001 + n}: S{n}s has no stress digit here, but has one elsewhere"
    for n in range(70_000)
]

entries = make_up(int(sys.argv[1]) if len(sys.argv) > 1 else 135_000)
pack(entries + [("odd", [ODD_SOUND])])
assert os.path.getsize("index") < 0.75 * os.path.getsize("words")
check(entries, [
    (word, rng.choice(["", "", "x", "/", "/x", "x/x"]) + ("".join(map(mark, split(sounds)[1])) or "/"))
    for word, sounds in rng.sample(entries, 60)
])
check_every_word(entries)
check_sing(entries, [
    (word, "".join(rng.choices("x/ee", k=rng.randint(1, 5))), rng.random() < 0.5)
    for word, _ in rng.sample(entries, 40)
])
check_prefer(entries, [
    query for word, sounds in entries[:20]
    for query in [("find", word, pattern_of(sounds)), ("sing", word, "eeeee", "--end")]
])

# A search needs very little of the index, but damage to any part of it is refused.
with open("index", "rb") as file:
    sound = file.read()
for word, _ in rng.sample(entries, 200):
    at = 8 + int((len(sound) - 8) * rng.random() ** 3)
    with open("damaged", "wb") as file:
        file.write(sound[:at] + bytes([sound[at] ^ rng.randrange(1, 256)]) + sound[at + 1:])
    done = subprocess.run([os.environ["PROGRAM"], "find", "damaged", word, "/x", "-f", "families"],
                          capture_output=True, text=True)
    assert (done.returncode, done.stdout) == (2, ""), at
    assert done.stderr == "rhyme: the index is damaged, so pack the dictionary again\n", at
