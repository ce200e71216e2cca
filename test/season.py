#!/usr/bin/env python3
"""Runs a season's card through the built program, times it, and checks that no race has changed."""
import hashlib
import itertools
import os
import random
import subprocess
import time

RACES = 1000
VIEWS = ["live", "highlights", "commentary", "motors"]
KINDS = ["fast-start", "stumble", "breakaway", "late-charge", "duel", "photo-finish"]

# Of all that the program prints for this card.
DIGEST = "9bff98470131add95ee71a084abfbced84c15f01199c606b5c833ccb51e2c4a2"

rng = random.Random(1)


# Python only promises that random() repeats from one version to the next.
def between(low, high):
    return low + int(rng.random() * (high - low + 1))


def shuffled(items):
    return sorted(items, key=lambda _: rng.random())


def moments_of(kind, horses):
    if kind == "photo-finish":
        return [kind]
    if kind == "duel":
        return [f"duel:{a},{b}" for a, b in itertools.combinations(horses, 2)]
    return [f"{kind}:{horse}" for horse in horses]


def request(race):
    if between(1, 20) == 1:
        horses = range(1, 9)
        moments = shuffled(moment for kind in KINDS for moment in moments_of(kind, horses))
    else:
        horses = range(1, between(6, 8) + 1)
        moments = [shuffled(moments_of(shuffled(KINDS)[0], horses))[0] for _ in range(between(3, 10))]

    order = ",".join(map(str, shuffled(horses)))
    return ["--seed", str(race), "--order", order, "--view", VIEWS[race % 4], "--tick", "0s", *moments]


digest, seconds = hashlib.sha256(), 0
for race in range(RACES):
    command = [os.environ["PROGRAM"], *request(race)]
    started = time.perf_counter()
    ran = subprocess.run(command, capture_output=True, check=True)
    seconds += time.perf_counter() - started
    digest.update(ran.stderr + ran.stdout)

print(f"{seconds:.2f} s for {RACES} races")
assert digest.hexdigest() == DIGEST, f"a race has changed, and the digest is now {digest.hexdigest()}"
