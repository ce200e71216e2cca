# Miniature Derby Cabinet

Plans a horse race for an arcade cabinet, and plays it in your terminal. Each horse rides on a hidden
carriage four lanes wide, and only four of those fit abreast, so they have to weave around each other
to produce the finish that you ask for.

    stet build
    tmp/main --seed 7 --order 3,1,4,2,6,5 late-charge:3 breakaway:6 photo-finish

```text
===============+===============+===============+====O==========+============
                _o /^>                         o_/^>#
              -(_7_)                        -(_1_)  :
           "   /|  >>                        /|  |\ #                   "
```

`--order` lists horses 1 to N, winner first, for a field of 2 to 8. Add any of these moments:

| Moment | What happens |
|-|-|
| `fast-start:N` | Horse N takes an early lead, of at least half a length |
| `stumble:N` | It trips, and loses a length on every rival |
| `breakaway:N` | It's two lengths clear at halfway |
| `duel:N,M` | The two run neck and neck, ahead of the rest |
| `late-charge:N` | It's last as the final furlong begins, and charges to its place |
| `photo-finish` | The winner wins by a nose |

A moment that doesn't fit is dropped, with the reason on standard error, and the race still runs.

    tmp/main --order 8,7,6,5,4,3,2,1 --underside     # watch the carriages under the turf
    tmp/main --order 2,1,3 --tick 40ms duel:1,2      # at double speed
    tmp/main --order 2,1,3 --view highlights         # a still for each call, the default in a pipe
    tmp/main --order 2,1,3 --view commentary         # just the calls
    tmp/main --order 2,1,3 --view motors             # each lane, position and speed, as CSV

It exits with 1 if no plan is found, 2 for a bad command line, and 3 if a live race's output is lost.

## How it plans
The field runs inside a moving window of 64 cells, so the reservation table holds one `u64` for each
lane at each tick (src/reservations.stet). For each leg of the race, the seed makes up a story
(src/script.stet). Each carriage is routed through the space that's left, by shifts and masks that
try every lane and position at once (src/router.stet). If one is boxed in, that leg gets another
story (src/search.stet). Moments are added one at a time (src/planner.stet), and each search resumes
from the first leg that the new moment changes (src/cues.stet).

A typical run takes about 1 ms from start to exit and 0.6 MB, and eight horses with every possible
moment about 3.5 ms. That's with AVX-512, and a run takes about a third longer with only AVX2. To
time a season's card of 1,000 races, run `PROGRAM=tmp/main test/season.py`.

## What's proved
- At every tick, a horse that the current call puts in the lead is strictly ahead of every horse
  that it doesn't. Turning calls into words is only tested.
- Every moment that's asked for is either in the race or in the list of those dropped. Printing that
  list, and its reasons, is only tested.
- Two carriages that keep to the motors' limits, and are apart at one tick and the next, don't
  overlap at any hundredth of the way between them.

**Checked on every run,** with a proof that no race skips the check: no two carriages reserve the
same space at the same tick; the horses finish in the order asked for, each on a tick of its own;
each moment that's kept really happens; and no carriage jumps, reverses or lurches. The check is made
as each moment is added, and one that fails it is dropped.

**Only tested:** that a plan is found, and quickly; that moments which don't contradict each other or
the order are all kept; that the finish is close; that a seed repeats its race; that the table's
bits show exactly the space that's free; and the picture and the CSV. The table and the router are
compared with plain versions that use no bits. The planner and the picture are compared with their
untuned versions (src/plain_*.tests), and the quick reading of a command line with std/cli's.
test/season.py checks that its 1,000 races print just what they did before, so a change
that's meant to alter the races needs a new digest there.
