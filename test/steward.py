#!/usr/bin/env python3
"""Gives the built program its largest requests and some everyday ones, and judges what it prints."""
import csv
import itertools
import os
import random
import re
import resource
import subprocess

POST = 949
LENGTH = 8
PACE = 3
RACE_TICKS = 320
BRAKING = [3, 2, 1, 0]
LARGEST_RACES = 25
EVERYDAY_RACES = 140
CHOSEN_WINS = 140

MARGINS = {
    "a nose": [1],
    "a neck": [2, 3],
    "half a length": [4, 5],
    "three-quarters of a length": [6, 7],
    "a length": [8],
    "a length and a half": [12],
    "two lengths": [16],
    "two and a half lengths": [20],
    "three lengths": [24],
}

# The tick that the winner is in front from, and one at which it isn't.
LEADS = {"leads-from:start": (40, None), "leads-from:halfway": (153, 115), "leads-from:furlong": (247, 210)}
WINS = [f"win-by:{lengths}" for lengths in ("0.5", "1", "1.5", "2", "2.5", "3")]


def every_moment(horses):
    return (
        [f"{kind}:{horse}" for kind in ("fast-start", "stumble", "breakaway", "late-charge") for horse in horses]
        + [f"duel:{a},{b}" for a, b in itertools.combinations(sorted(horses), 2)]
        + ["photo-finish"]
    )


def judge_schedule(schedule, order):
    """Returns each horse's position at each tick of the race."""
    reserved, home, last, noses = set(), {}, {}, [{} for _ in range(RACE_TICKS + len(BRAKING))]
    for row in csv.reader(schedule.splitlines()[1:]):
        tick, horse, lane, position, speed = map(int, row)
        space = {(tick, lane + across, position - back) for across in range(4) for back in range(11)}
        assert reserved.isdisjoint(space), f"horse {horse} collides at tick {tick}"
        reserved |= space
        if tick > 0:
            last_lane, last_position, last_speed = last[horse]
            assert position - last_position == speed
            assert speed > 0 if tick < RACE_TICKS else (lane, speed) == (last_lane, BRAKING[tick - RACE_TICKS])
            assert abs(speed - last_speed) <= 1 and abs(lane - last_lane) <= 1
        last[horse] = lane, position, speed
        noses[tick][horse] = position
        if position >= POST:
            home.setdefault(horse, tick)

    assert all(speed == 0 for _, _, speed in last.values()), f"the schedule ends on the move: {last}"
    assert all(home[a] < home[b] for a, b in zip(order, order[1:])), f"{home} isn't {order}"
    for tick, now in enumerate(noses[300:], 300):
        assert all(now[horse] <= now[order[1]] for horse in order[1:]), f"the runner-up is behind at tick {tick}: {now}"
    return noses[:RACE_TICKS]


def lead(noses, horses):
    """How far the last of these horses is ahead of all the others."""
    others = [nose for horse, nose in noses.items() if horse not in horses]
    return min(noses[horse] for horse in horses) - max(others, default=-POST)


def winning_margin(noses, order):
    at_post = next(now for now in noses if now[order[0]] >= POST)
    return at_post[order[0]] - at_post[order[1]]


def happens(moment, noses, order):
    kind, _, numbers = moment.partition(":")
    if kind == "win-by":
        at_post = next(now for now in noses if now[order[0]] >= POST)
        is_exact = winning_margin(noses, order) == lead(at_post, order[:1]) == float(numbers) * LENGTH
        return is_exact and all(lead(now, order[:1]) > 0 for now in noses[290:])
    if kind == "leads-from":
        start, headed = LEADS[moment]
        has_waited = headed is None or lead(noses[headed], order[:1]) <= 0
        return has_waited and all(lead(now, order[:1]) > 0 for now in noses[start:])

    horses = [int(number) for number in re.findall(r"\d", numbers)]
    rivals = [horse for horse in order if horse not in horses]
    if kind == "fast-start":
        return all(lead(now, horses) >= LENGTH / 2 for now in noses[40:51])
    if kind == "stumble":
        start = 47 + 7 * horses[0]
        run = {horse: noses[start + 8][horse] - noses[start][horse] for horse in order}
        return lead(run, rivals) >= LENGTH
    if kind == "breakaway":
        return all(lead(now, horses) >= 2 * LENGTH for now in noses[153:164])
    if kind == "duel":
        a, b = horses
        return all(abs(now[a] - now[b]) <= 1 and lead(now, horses) >= LENGTH / 2 for now in noses[195:211])
    if kind == "late-charge":
        strides = [noses[tick][horses[0]] - noses[tick - 1][horses[0]] for tick in range(251, 301)]
        charges = min(strides) >= PACE and sum(stride - PACE for stride in strides) >= LENGTH
        starts_in_time = sum(stride - PACE for stride in strides[:13]) >= 2
        return lead(noses[250], rivals) > 0 and charges and starts_in_time and horses != order[-1:]
    return winning_margin(noses, order) == 1


def rules_out(moment, other, winner):
    kind, _, numbers = other.partition(":")
    has_winner = str(winner) in numbers.split(",")
    if moment.partition(":")[0] == kind:
        return kind != "stumble"
    if kind == "photo-finish":
        return moment in WINS
    if kind == "late-charge":
        return moment in LEADS and has_winner
    if kind in ("breakaway", "duel"):
        return moment in ("leads-from:start", "leads-from:halfway") and not has_winner
    return kind == "fast-start" and moment == "leads-from:start" and not has_winner


def judge_moments(moments, complaints, noses, order):
    """Returns the moments that were kept."""
    kept, expected = [], []
    for moment in dict.fromkeys(moments):
        clashes = [other for other in kept if rules_out(moment, other, order[0]) or rules_out(other, moment, order[0])]
        if moment == f"late-charge:{order[-1]}":
            expected.append(f"derby: dropped {moment}, because that horse has to finish last")
        elif clashes:
            expected.append(f"derby: dropped {moment}, because it clashes with {clashes[0]}")
        else:
            assert happens(moment, noses, order), f"{moment} doesn't happen"
            kept.append(moment)

    assert complaints.splitlines() == expected, complaints
    return kept


def frames(screen):
    """Each frame's lines, ending with its caption."""
    return [frame.split("\x1b[K\n")[:20] for frame in screen.split("MINIATURE DERBY")[1:]]


def judge_commentary(screen, kept, noses, order):
    """Returns the win's call."""
    captions = [frame[-1] for frame in frames(screen)]
    assert len(captions) == len(noses)
    for words, spell in itertools.groupby(captions[1:]):
        assert not words or len(list(spell)) >= 7, f"'{words}' flashes past"

    for tick, (words, now) in enumerate(zip(captions, noses)):
        named = [int(number) for number in re.findall(r"#(\d)", words)]
        first_gap = max(lead(now, [horse]) for horse in order)
        wrong = f"'{words}' at tick {tick}, with the horses at {now}"
        if "stumbles" in words:
            assert f"stumble:{named[0]}" in kept, wrong
        elif "late charge" in words:
            assert f"late-charge:{named[0]}" in kept, wrong
        elif named:
            assert lead(now, named) > 0, wrong
        if re.search("neck and neck|nothing between|duel", words):
            assert first_gap < LENGTH / 2, wrong
        if "broken away" in words:
            assert first_gap >= LENGTH, wrong

        win = re.search("(wins|holds on) by (.*)!", words)
        assert bool(win) == (now[order[0]] >= POST), wrong
        if win:
            margin = winning_margin(noses, order)
            assert margin in MARGINS[win[2]], wrong
            assert (win[1] == "holds on") == (margin < LENGTH / 2 and any(moment in LEADS for moment in kept)), wrong

    if any(moment.startswith("late-charge") for moment in kept):
        assert all("late charge" in words for words in captions[250:264]), "the charge's call should last to tick 263"

    return captions[-1]


def judge_second_place(screen, plain_screen, noses, order):
    """Compares a race that has --places with the same race without."""
    won, home = (next(tick for tick, now in enumerate(noses) if now[horse] >= POST) for horse in order[:2])
    due = max(home, won + 7)
    assert RACE_TICKS - due >= 7, "second place flashes past"

    name = re.search(r"  2\. (.*)", plain_screen)[1]
    assert name.endswith(f"(#{order[1]})")
    expected = frames(plain_screen)
    for frame in expected[due:]:
        frame[-1] = f"{name} takes second place."
    assert frames(screen) == expected, f"second place should be called from tick {due}, and nothing else change"
    assert screen.partition("Result:")[2] == plain_screen.partition("Result:")[2]


def judge(seed, order, moments):
    command = [os.environ["PROGRAM"], "--seed", str(seed), "--order", ",".join(map(str, order)), *moments]
    motors, live, summary, placed_motors, placed_live, placed_summary = (
        subprocess.run([*command, *places, "--view", view, "--tick", "0s"], capture_output=True, text=True, check=True)
        for places in ([], ["--places"])
        for view in ("motors", "live", "summary")
    )
    try:
        noses = judge_schedule(motors.stdout, order)
        kept = judge_moments(moments, motors.stderr, noses, order)
        win = judge_commentary(live.stdout, kept, noses, order)
        result = live.stdout[live.stdout.index("Result:") :]
        assert summary.stdout == f"{win}\n{result}Moments: {' '.join(kept) or 'none'}\n", summary.stdout

        judge_second_place(placed_live.stdout, live.stdout, noses, order)
        assert (placed_motors.stdout, placed_summary.stdout) == (motors.stdout, summary.stdout)
        assert placed_motors.stderr == placed_live.stderr == placed_summary.stderr == motors.stderr
    except AssertionError:
        print(*command[1:])
        raise
    return kept


for seed in range(LARGEST_RACES):
    rng = random.Random(seed)
    order = rng.sample(range(1, 9), 8)
    moments = every_moment(order)
    rng.shuffle(moments)

    # Eight stumbles and one of each other kind are all that can happen together.
    assert len(judge(seed, order, moments)) == 13

for seed, way in enumerate(itertools.product(LEADS, WINS)):
    rng = random.Random(seed)
    order = rng.sample(range(1, 9), 8)
    moments = every_moment(order) + [*LEADS, *WINS]
    rng.shuffle(moments)

    # These two take the photo finish's place.
    assert len(judge(seed, order, [*way, *moments])) == 14

seconds = resource.getrusage(resource.RUSAGE_CHILDREN).ru_utime / (6 * (LARGEST_RACES + len(LEADS) * len(WINS)))
print(f"{seconds * 1000:.0f} ms a race")
assert seconds < 1, "planning should take only a moment"

for seed in range(EVERYDAY_RACES):
    rng = random.Random(seed)
    size = 2 + seed % 7
    order = rng.sample(range(1, size + 1), size)
    judge(seed, order, rng.choices(every_moment(order), k=rng.randrange(12)))

for seed in range(CHOSEN_WINS):
    rng = random.Random(seed)
    size = 2 + seed % 7
    order = rng.sample(range(1, size + 1), size)
    moments = rng.choices(every_moment(order), k=rng.randrange(8)) + rng.choices([*LEADS, *LEADS, *WINS], k=2)
    rng.shuffle(moments)
    judge(seed, order, moments)
