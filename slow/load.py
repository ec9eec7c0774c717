#!/usr/bin/env python3
"""Times builds of the program on a large load, and checks that they all answer alike.

    slow/load.py FOLDER PROGRAM...

The load is packing two made-up dictionaries, one the size of CMUdict and one ten times that, and
making 2,000 searches of each.

The dictionaries and the searches are written to FOLDER, and used again if they're there.
"""
import itertools
import os
import random
import subprocess
import sys
import time

FAMILIES = os.path.abspath(os.path.join(os.path.dirname(__file__), "../examples/english.families"))
LOADS = [("small", 135_000, 20), ("large", 1_350_000, 1)]  # A name, its lines, and its packs.
FINDS = 2000

ONSETS = ("S,K,T,L,M,B,D,R,N,P,,HH,F,G,W,V,SH,JH,CH,Z,TH,Y,"
          "S T,B R,K R,G R,T R,P R,K L,F L,S P,S K,DH,ZH,S T R").split(",")
VOWELS = "EH AE IH AA IY EY OW AY AH ER AO UW AW UH OY".split()
WEAK_VOWELS = "AH IH ER IY OW AA UW EH AE".split()
CODAS = ",N,T,L,Z,S,R,K,D,NG,M,N T,P,N D,S T,F,K S,SH,G,B,V,CH,TH,JH".split(",")
ENDINGS = ("IH0 NG,ER0,IY0,AH0 N,AH0 L,ER0 Z,IH0 D,AH0 S,AH0,OW0,IH0 K,AH0 N T,IH0 Z,"
           "AH0 N Z,IH0 S T,IH0 V").split(",")
STRESSES = "10 100 1 010 12 102 2010 01 0100 120 20100 21 201 1020 020100 02010 200100".split()
LETTERS = dict(each.split(":") for each in """
    AA:o,a AE:a AH:a,u,e,o AO:o,au AW:ou,ow AY:i,y EH:e,ea ER:er,or,ur EY:a,ai IH:i,e IY:y,ee,i
    OW:o,oa OY:oy,oi UH:oo UW:u,oo CH:ch DH:th F:f,ph HH:h JH:j,g K:c,k,ck L:l,ll S:s,c,ss
    T:t,tt Z:s,z ZH:s""".split())

rng = random.Random(1)
WEIGHTS = list(itertools.accumulate(1 / (rank + 1) for rank in range(64)))


def common(choices):
    """Picks one, by Zipf's law."""
    return rng.choices(choices, cum_weights=WEIGHTS[:len(choices)])[0]


def make_sounds():
    stresses, sounds = common(STRESSES), []
    for at, stress in enumerate(stresses):
        is_last = at == len(stresses) - 1
        sounds += (common(ONSETS) if rng.random() < 0.5 else rng.choice(ONSETS)).split()
        if is_last and stress == "0":
            return sounds + common(ENDINGS).split()
        sounds.append(common(WEAK_VOWELS if stress == "0" else VOWELS) + stress)
        if is_last or rng.random() < 0.3:
            sounds += common(CODAS).split()
    return sounds


def make_entries(count):
    entries, words = [], set()
    while len(entries) < count:
        sounds = make_sounds()
        names = [sound.rstrip("012") for sound in sounds]
        word = "".join(common(LETTERS.get(name, name).split(",")) for name in names).upper()
        if word in words:
            continue
        words.add(word)
        entries.append((word, "", sounds))
        if rng.random() < 1 / 14:
            at = rng.choice([at for at, sound in enumerate(sounds) if sound[-1] in "012"])
            changed = rng.choice(VOWELS) + sounds[at][-1]
            entries.append((word, "(2)", sounds[:at] + [changed] + sounds[at + 1:]))
    return sorted(entries[:count])


def make_find(word, sounds):
    own = "".join({"0": "x", "1": "/", "2": "/"}.get(sound[-1], "") for sound in sounds)
    pattern = own[own.rfind("/"):] if rng.random() < 0.9 else rng.choice("x/")
    if rng.random() < 0.5 and own.endswith(pattern):
        pattern = own
    else:
        pattern = "".join(rng.choices("x/", k=common([0, 1, 2, 3]))) + pattern
    arguments = [word.lower(), pattern[-5:]]
    if rng.random() < 0.1:
        arguments += ["--sounds", " ".join(sounds)]
    return arguments + (["-f", FAMILIES] if rng.random() < 0.8 else [])


def make_load(name, count):
    entries = make_entries(count)
    with open(f"{name}.dict", "w") as file:
        file.writelines(f"{word}{number}  {' '.join(sounds)}\n" for word, number, sounds in entries)
    with open(f"{name}.finds", "w") as file:
        for word, _, sounds in rng.sample(entries, FINDS):
            file.write("\t".join(make_find(word, sounds)) + "\n")


def compare(title, programs, commands, answer):
    """Runs each command with each program in turn, and prints their total times."""
    seconds = [0] * len(programs)
    for command in commands:
        answers = set()
        for at, program in enumerate(programs):
            start = time.perf_counter()
            done = subprocess.run([program, *command(f"{at}.index")], capture_output=True)
            seconds[at] += time.perf_counter() - start
            assert done.returncode in (0, 1), done.stderr
            answers.add((done.returncode, answer(done.stdout), done.stderr))
        assert len(answers) == 1, command("INDEX")
    print(f"{title:20}" + "".join(f"{each:10.3f} s" for each in seconds))


def main(folder, *programs):
    programs = [os.path.abspath(program) for program in programs]
    os.makedirs(folder, exist_ok=True)
    os.chdir(folder)
    for name, count, packs in LOADS:
        if not os.path.exists(f"{name}.finds"):
            make_load(name, count)
        with open(f"{name}.finds") as file:
            finds = [line.rstrip("\n").split("\t") for line in file]

        # The last thing that pack prints is the index's size, which may differ.
        compare(f"{packs} x pack {name}", programs,
                [lambda index: ["pack", f"{name}.dict", "-o", index]] * packs,
                lambda printed: printed.rsplit(b", ", 1)[0])
        for title, more, chosen in [("find", [], finds), ("stats", ["--stats"], finds[:200])]:
            compare(f"{len(chosen)} x {title} {name}", programs,
                    [lambda index, find=find: ["find", index, *find, *more] for find in chosen],
                    lambda printed: printed)


main(*sys.argv[1:])
