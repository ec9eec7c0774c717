#!/usr/bin/env python3
"""Runs the built program, $PROGRAM, on a dictionary the size of CMUdict and on lopsided ones.

The words are made up from English syllables, and each list is compared with a scan of them all.
An argument sets another number of words.
"""
import os
import random
import subprocess
import sys
import time

ONSETS = ("S,K,T,L,M,B,D,R,N,P,,HH,F,G,W,V,SH,JH,CH,Z,TH,Y,"
          "S T,B R,K R,G R,T R,P R,K L,F L,S P,S K,S T R").split(",")
VOWELS = "AH IH IY EH AA AE ER OW EY AY AO UW AW UH OY".split()
CODAS = ",N,L,Z,S,R,T,K,D,NG,M,N T,P,N D,S T,F,K S,SH,G,B,V,CH,TH,JH".split(",")
STRESSES = "10 100 1 010 12 102 2010 01 0100 120 20100 21 201 1020 020100 0".split()
FAMILIES = [line.split() for line in ("P T K", "B D G", "T D", "M N NG", "S Z", "IH IY", "EH AE")]

rng = random.Random(1)


def common(choices):
    """Picks one, favoring the earlier ones as speech does."""
    return choices[int(len(choices) * rng.random() ** 2.5)]


def make_up(count):
    entries = []
    while len(entries) < count:
        sounds = []
        for stress in common(STRESSES):
            sounds += common(ONSETS).split() + [common(VOWELS) + stress]
        sounds += common(CODAS).split()
        is_variant = entries and rng.random() < 0.06
        word = entries[-1][0] if is_variant else "".join(name(each)[0] for each in sounds).lower()
        entries.append((word if is_variant else word + str(rng.randrange(1000)), sounds))
    return entries


def name(sound):
    return sound.rstrip("012")


def mark(sound):
    return {"0": "x", "1": "/", "2": "/"}.get(sound[-1], "")


def split(sounds):
    """Returns the name before the last stressed vowel, and the sounds from that vowel on."""
    for at in reversed(range(len(sounds))):
        if mark(sounds[at]) == "/":
            return name(sounds[at - 1]) if at else None, sounds[at:]
    return None, []


def swaps(given, other):
    (before, tail), (other_before, other_tail) = given, other
    if not tail or len(tail) != len(other_tail):
        return None
    if any(mark(a) != mark(b) for a, b in zip(tail, other_tail)):
        return None
    pairs = [(name(a), name(b)) for a, b in zip(tail, other_tail) if name(a) != name(b)]
    if not pairs and before == other_before:
        return None
    if all(any(a in family and b in family for family in FAMILIES) for a, b in pairs):
        return len(pairs)
    return None


def run(*arguments):
    start = time.monotonic()
    done = subprocess.run([os.environ["PROGRAM"], *arguments], capture_output=True, text=True)
    assert done.returncode in (0, 1), done.stderr
    assert (done.returncode == 0) == bool(done.stdout), done.stderr
    return done.stdout, time.monotonic() - start


def pack(entries):
    with open("words", "w") as file:
        file.writelines(f"{word}  {' '.join(sounds)}\n" for word, sounds in entries)
    summary, seconds = run("pack", "words", "-o", "index")
    print(f"packed {os.path.getsize('words')} bytes in {seconds:.3f} s: {summary}", end="")


def check(entries, queries):
    by_pattern = {}
    for word, sounds in entries:
        by_pattern.setdefault("".join(map(mark, sounds)), []).append((word, split(sounds)))

    total, slowest = 0, 0
    for word, pattern in queries:
        best = {}
        for given in [split(sounds) for each, sounds in entries if each == word]:
            for other, parts in by_pattern.get(pattern, []):
                count = swaps(given, parts)
                if count is not None and other != word:
                    best[other] = min(count, best.get(other, count))
        expected = [["near" if best[other] else "perfect", other]
                    for other in sorted(best, key=lambda other: (best[other], other))]
        listed, seconds = run("find", "index", word, pattern, "-f", "families")
        assert [line.split("\t")[:2] for line in listed.splitlines()] == expected, (word, pattern)
        total, slowest = total + len(expected), max(slowest, seconds)

    assert total > 0
    print(f"  {len(queries)} searches listed {total} rhymes, and the slowest took {slowest:.3f} s")


with open("families", "w") as file:
    file.writelines(" ".join(family) + "\n" for family in FAMILIES)

# Each of these is far beyond any real dictionary in one way.
for entries, pattern in [
    ([("a", ["K", "AE1", "T"]), ("long", ["S"] * 500_000 + ["AE1", "T"])], "/"),
    ([("a", ["K", "AE1", "T"]), ("beats", ["AH0"] * 999 + ["AE1", "D"])], "x" * 999 + "/"),
    ([("a", ["K", "AE1", "T"])] + [(f"same{n}", ["B", "AE1", "T"]) for n in range(70_000)], "/"),
    ([("a", ["K", "AE1", "T"])] + [(f"w{n}", [f"S{n}s", "AE1", "T"]) for n in range(70_000)], "/"),
]:
    pack(entries)
    check(entries, [("a", pattern)])

entries = make_up(int(sys.argv[1]) if len(sys.argv) > 1 else 135_000)
pack(entries)
assert os.path.getsize("index") < 0.75 * os.path.getsize("words")
check(entries, [
    (word, rng.choice(["", "", "x", "/", "/x", "x/x"]) + ("".join(map(mark, split(sounds)[1])) or "/"))
    for word, sounds in rng.sample(entries, 60)
])

# A search needs very little of the index, but damage to any part of it is refused.
with open("index", "rb") as file:
    sound = file.read()
for word, _ in rng.sample(entries, 200):
    at = 8 + int((len(sound) - 8) * rng.random() ** 3)
    with open("damaged", "wb") as file:
        file.write(sound[:at] + bytes([sound[at] ^ rng.randrange(1, 256)]) + sound[at + 1:])
    done = subprocess.run([os.environ["PROGRAM"], "find", "damaged", word, "/x", "-f", "families"],
                          capture_output=True, text=True)
    assert (done.returncode, done.stdout) == (2, ""), at
    assert done.stderr == "rhyme: the index is damaged, so pack the dictionary again\n", at
