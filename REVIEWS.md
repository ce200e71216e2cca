# Reviews

## 2027-01-09, of 54c9260

### Bugs
**1. A crowded `win-by:3` race loses a moment for a third of all seeds.**

    tmp/main --order 4,8,5,3,1,6,2,7 --view summary win-by:3 late-charge:2 duel:2,6 breakaway:7 \
      fast-start:4 stumble:1 stumble:2 stumble:3 stumble:4 stumble:5 stumble:6 stumble:7 stumble:8

- *The right answer:* all 13 moments are kept, for nearly every seed. None of them clash. README.md
  says that just this case, "with every other moment too, loses one for 1 or 2 seeds in 100", and
  NOTES.md allows one request in a hundred. A route exists even for the default seed, since that
  keeps all 13 if the stumbles are asked for first.
- *What it did:* "derby: dropped breakaway:7, because no way was found to steer the carriages
  through it". At least one moment is lost for 37 of seeds 0 to 99, and 341 of seeds 0 to 999.
- With only the first four moments, the breakaway is lost for 21 of seeds 0 to 399, including the
  default. Of 600 requests of about this shape, the next seven worst lost a moment for 12 to 24
  seeds in 100.
- The harm is small: the drop is reported, and the race still runs. Over all kinds of request the
  limit is met easily, with one loss in 250,000.

### For the owner to decide
These follow NOTES.md or the ticket, but a player or an operator could object to them.
- **The horse that's paid for second can be shown third as it's called.** Here the call at tick 307,
  and its still in the highlights, have #3 over half a length ahead of #5, which "takes second
  place". #5 did reach the post first, but no still shows that. Another horse was ahead at the call
  in 26 of 20,000 races, and level in about one in ten. This bears on the open question in NOTES.md.

      tmp/main -p -s 13382 -o 7,5,3,1,2,6,4 breakaway:4 duel:1,4 stumble:7 stumble:2 stumble:5 \
        stumble:3 late-charge:7 win-by:0.5 stumble:6

- **The picture that's frozen at the post often doesn't show who's second.** Another horse is level
  with the runner-up in about one race in eight. With `-s 4347 -o 3,2,4,5,6,7,8,1`, #4 is a cell
  ahead of it, so the margin that's called isn't to the nearest horse. That was 1 race in 20,000.
- **"Takes the lead" can be said of a horse that has led from the start.** Here it's said at tick
  120, of a horse that has been in front since tick 38:

      tmp/main -s 12518 -o 1,3,2,4 late-charge:2 win-by:1.5 duel:1,4 breakaway:1 leads-from:start

- **A late charge by the last horse is refused, though the cabinet can run one.** With
  `-s 458 -o 1,2,3`, #3 is last at the furlong, gains 13 cells without easing, and finishes last.
  Add `late-charge:3`, and it's dropped "because that horse has to finish last".

### What was tried, and found right
- 20,000 races of 2 to 8 horses, some with clashing or repeated moments. The steward judged their
  schedules, moments and messages. Every caption with `--places` matched a separate model of the
  rules in NOTES.md. The live view, highlights and commentary agreed, and each horse or carriage
  was drawn at the schedule's position in every frame.
- 250,000 requests whose moments don't clash. All got a plan, with no panic, in at most 22 ms. The
  tightest requests, under bug 1, took up to 85 ms.
- Odd command lines: extreme seeds and ticks, repeated and joined options, and bad moments.
- Terminals at and just under 77 by 21, TERM=dumb, NO_COLOR, signals during a live race, and a full
  or closed output for each view.
