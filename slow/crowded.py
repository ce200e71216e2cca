#!/usr/bin/env python3
"""Runs the tightest requests whose moments don't clash, and holds each one to its limits for losses and time."""
import itertools
import os
import random
import resource
import subprocess

SEEDS = 100
MAX_LOSSES = 2
MAX_SECONDS = 1

WINS = ["photo-finish", "win-by:1", "win-by:2", "win-by:2.5", "win-by:3"]

# A wide margin squeezes the rest of the field, and a low place leaves a charger the least room.
SHAPES = [*itertools.product(WINS, (0, 1, 3, 5)), *itertools.product(WINS + ["win-by:3"] * 10, (6,))]

# Some of the hardest that are known, on which a start of the search nearly always gets stuck.
HARDEST = [
    "4,1,2,7,3,6,8,5 late-charge:8 stumble:4 win-by:3 duel:5,8 stumble:1 breakaway:6 stumble:5 fast-start:2 stumble:8 stumble:7",
    "3,5,1,2,4,8,7,6 late-charge:7 breakaway:8 fast-start:5 duel:6,7 win-by:3 stumble:2 stumble:5 stumble:6 stumble:8",
    "2,3,5,4,8,7,1,6 late-charge:1 breakaway:8 fast-start:7 duel:1,6 win-by:3 stumble:1 stumble:3 stumble:6 stumble:8",
    "4,1,7,6,2,3,5,8 late-charge:5 breakaway:8 fast-start:7 leads-from:furlong duel:4,5 win-by:2.5 stumble:2 stumble:3",
]


def tight_request(win, place, rng):
    """A full field, in which a horse duels with the last one just after a breakaway, and then charges to this place."""
    order = rng.sample(range(1, 9), 8)
    charger, rival = order[place], order[-1]
    breakaway, fast_starter = rng.sample([horse for horse in order if horse not in (charger, rival)], 2)
    moments = [win, f"late-charge:{charger}", f"duel:{charger},{rival}", f"breakaway:{breakaway}", f"fast-start:{fast_starter}"]
    moments += [f"stumble:{horse}" for horse in rng.sample(order, rng.randrange(9))]
    if place > 0 and rng.randrange(3) == 0:
        moments.append("leads-from:furlong")
    rng.shuffle(moments)
    return " ".join([",".join(map(str, order)), *moments])


def seconds_used():
    usage = resource.getrusage(resource.RUSAGE_CHILDREN)
    return usage.ru_utime + usage.ru_stime


rng = random.Random(1)
drawn = [tight_request(win, place, rng) for win, place in SHAPES]
failures, slowest = [], 0
for request in drawn + HARDEST:
    losses = 0
    for seed in range(SEEDS):
        command = [os.environ["PROGRAM"], "--seed", str(seed), "--view", "summary", "--order", *request.split()]
        before = seconds_used()
        losses += subprocess.run(command, capture_output=True, check=True).stderr != b""
        slowest = max(slowest, seconds_used() - before)
    if losses > MAX_LOSSES:
        failures.append(f"{losses} of {SEEDS} seeds lose a moment: --order {request}")

print(f"{slowest * 1000:.0f} ms for the slowest race")
assert not failures, "\n".join(failures)
assert slowest < MAX_SECONDS, "planning should take only a moment"
