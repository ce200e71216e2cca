#!/usr/bin/env python3
"""Gives the built program its largest requests, and judges each race from the printed schedule."""
import csv
import itertools
import os
import random
import resource
import subprocess

POST = 949
HORSES = range(1, 9)
RACES = 25

EVERY_MOMENT = (
    [f"{kind}:{horse}" for kind in ("fast-start", "stumble", "breakaway", "late-charge") for horse in HORSES]
    + [f"duel:{a},{b}" for a, b in itertools.combinations(HORSES, 2)]
    + ["photo-finish"]
)


def judge(schedule, order):
    reserved, home, last = set(), {}, {}
    for row in csv.reader(schedule.splitlines()[1:]):
        tick, horse, lane, position, speed = map(int, row)
        space = {(tick, lane + across, position - back) for across in range(4) for back in range(11)}
        assert reserved.isdisjoint(space), f"horse {horse} collides at tick {tick}"
        reserved |= space
        if tick > 0:
            last_lane, last_position, last_speed = last[horse]
            assert position - last_position == speed > 0
            assert abs(speed - last_speed) <= 1 and abs(lane - last_lane) <= 1
        last[horse] = lane, position, speed
        if position >= POST:
            home.setdefault(horse, tick)

    assert all(home[a] < home[b] for a, b in zip(order, order[1:])), f"{home} isn't {order}"


for seed in range(RACES):
    rng = random.Random(seed)
    order = rng.sample(HORSES, 8)
    moments = rng.sample(EVERY_MOMENT, len(EVERY_MOMENT))
    options = ["--seed", str(seed), "--order", ",".join(map(str, order)), "--view", "motors"]
    ran = subprocess.run([os.environ["PROGRAM"], *options, *moments], capture_output=True, text=True, check=True)
    judge(ran.stdout, order)

    # Eight stumbles and one of each other kind are all that can happen together.
    assert len(moments) - len(ran.stderr.splitlines()) == 13, ran.stderr

seconds = resource.getrusage(resource.RUSAGE_CHILDREN).ru_utime / RACES
print(f"{seconds * 1000:.0f} ms a race")
assert seconds < 1, "planning should take only a moment"
