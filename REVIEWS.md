# Reviews

## 2027-01-09, of 54c9260

### Bugs
**1. A crowded `win-by:3` race loses a moment for a third of all seeds.**

    tmp/main --order 4,8,5,3,1,6,2,7 --view summary win-by:3 late-charge:2 duel:2,6 breakaway:7 \
      fast-start:4 stumble:1 stumble:2 stumble:3 stumble:4 stumble:5 stumble:6 stumble:7 stumble:8

- *The right answer:* all 13 moments are kept, for nearly every seed. None of them clash. README.md
  says that just this case, "with every other moment too, loses one for 1 or 2 seeds in 100", and
  NOTES.md allows one request in a hundred. A route exists even for the default seed, since that
  keeps all 13 if the stumbles are asked for first.
- *What it did:* "derby: dropped breakaway:7, because no way was found to steer the carriages
  through it". At least one moment is lost for 37 of seeds 0 to 99, and 341 of seeds 0 to 999.
- With only the first four moments, the breakaway is lost for 21 of seeds 0 to 399, including the
  default. Of 600 requests of about this shape, the next seven worst lost a moment for 12 to 24
  seeds in 100.
- The harm is small: the drop is reported, and the race still runs. Over all kinds of request the
  limit is met easily, with one loss in 250,000.

### For the owner to decide
These follow NOTES.md or the ticket, but a player or an operator could object to them.
- **The horse that's paid for second can be shown third as it's called.** Here the call at tick 307,
  and its still in the highlights, have #3 over half a length ahead of #5, which "takes second
  place". #5 did reach the post first, but no still shows that. Another horse was ahead at the call
  in 26 of 20,000 races, and level in about one in ten. This bears on the open question in NOTES.md.

      tmp/main -p -s 13382 -o 7,5,3,1,2,6,4 breakaway:4 duel:1,4 stumble:7 stumble:2 stumble:5 \
        stumble:3 late-charge:7 win-by:0.5 stumble:6

- **The picture that's frozen at the post often doesn't show who's second.** Another horse is level
  with the runner-up in about one race in eight. With `-s 4347 -o 3,2,4,5,6,7,8,1`, #4 is a cell
  ahead of it, so the margin that's called isn't to the nearest horse. That was 1 race in 20,000.
- **"Takes the lead" can be said of a horse that has led from the start.** Here it's said at tick
  120, of a horse that has been in front since tick 38:

      tmp/main -s 12518 -o 1,3,2,4 late-charge:2 win-by:1.5 duel:1,4 breakaway:1 leads-from:start

- **A late charge by the last horse is refused, though the cabinet can run one.** With
  `-s 458 -o 1,2,3`, #3 is last at the furlong, gains 13 cells without easing, and finishes last.
  Add `late-charge:3`, and it's dropped "because that horse has to finish last".

### What was tried, and found right
- 20,000 races of 2 to 8 horses, some with clashing or repeated moments. The steward judged their
  schedules, moments and messages. Every caption with `--places` matched a separate model of the
  rules in NOTES.md. The live view, highlights and commentary agreed, and each horse or carriage
  was drawn at the schedule's position in every frame.
- 250,000 requests whose moments don't clash. All got a plan, with no panic, in at most 22 ms. The
  tightest requests, under bug 1, took up to 85 ms.
- Odd command lines: extreme seeds and ticks, repeated and joined options, and bad moments.
- Terminals at and just under 77 by 21, TERM=dumb, NO_COLOR, signals during a live race, and a full
  or closed output for each view.

## 2027-01-09, of 91c0794

### Bugs
No new bug was found. Bug 1 above is still there, and can be worse than it says. This loses a moment
for 533 of seeds 0 to 999, though not for the default:

    tmp/main --order 4,1,2,7,3,6,8,5 --view summary late-charge:8 stumble:4 win-by:3 duel:5,8 \
      stumble:1 breakaway:6 stumble:5 fast-start:2 stumble:8 stumble:7

A search for the hardest requests found losses only in fields of eight, with `win-by:2.5` or
`win-by:3`. Outside the case that README.md names, the two worst lost a moment for 24 seeds in 1,000
(`win-by:2.5`) and 11 in 1,000 (`win-by:3` with no late charge).

### For the owner to decide
These follow NOTES.md, but a player or an operator could object to them.
- **A late charge can be called, and the call be over, before the horse speeds up.** Here "here comes
  Velvet Turf (#7) with a late charge!" is on screen from tick 250 to 285. All that time, #7 runs at
  just the pace, over four lengths behind the leader. It first speeds up at tick 289. NOTES.md
  treats the call as one of "something that has happened". The charger gained nothing on the pace
  during its call in 73 of 20,000 races with just that moment, and in about 1 in 85 with eight horses.

      tmp/main -s 227 -o 8,2,5,1,7,3,4,6 late-charge:7

- **A charger can pass nobody before the race is won.** With `-s 704 -o 4,7,3,6,2,1,5 late-charge:1`,
  #1 is last from its call to the win, when it's still 7 cells behind the next horse. It only gets
  by afterwards. The charger was last at the win in 67 of the same 20,000 races.
- **The live picture can push a dropped moment's message off the screen at once.** In a terminal of
  80 by 21, `-o 1,2,3 late-charge:3` leaves "dropped late-charge:3" only in the scrollback, and the
  result doesn't repeat it. At 80 by 24, three messages stay in view until the result is printed. On
  a console with no scrollback, the operator wouldn't be told, as rule 3 promises.

### What was tried, and found right
- Every order of 2 or 3 horses, with every set of moments that don't clash: 198,000 races, and none
  lost a moment. Nor did any of 300,000 crowded races of eight with no `win-by`.
- 10,000 requests gave the same schedule and messages from the plain, `--no-avx512` and `--dev`
  builds, and from both readers of the command line. Asking again for just the summary's moments
  gave the same race. So did shuffling them, unless that lost one.
- Seeds -5,000 to 4,999 all gave different races, for each of three small requests.
- 1,000 races in color, on a terminal, above and below the turf. Each number had its horse's color,
  no color leaked past its line, and the text was the same as without color.
- Each view with a slow non-blocking pipe, an output file cut short, a closed input, and a closed or
  full standard error. A live race with its reader stalled for 70 seconds, and on terminals with no
  size or no TERM. Ctrl-Z and `fg` leave a few stale rows above the picture, and the race goes on.
- Arguments that aren't UTF-8 or that hold escape codes, and ticks of up to centuries.
