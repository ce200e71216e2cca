# Miniature Derby Cabinet

Plans a horse race for an arcade cabinet, and plays it in your terminal. Each horse rides on a hidden
carriage four lanes wide, and only four of those fit abreast, so they have to weave around each other
to produce the finish that you ask for.

    stet build
    tmp/main --seed 7 --order 3,1,4,2,6,5 late-charge:3 breakaway:6 photo-finish

```text
===============+===============+===============+====O==========+============
                _o /^>                         o_/^>#
              -(_7_)                        -(_1_)  :
           "   /|  >>                        /|  |\ #                   "
```

`--order` lists horses 1 to N, winner first, for a field of 2 to 8. Add any of these moments:

| Moment | What happens |
|-|-|
| `fast-start:N` | Horse N takes an early lead, of at least half a length |
| `stumble:N` | It trips, and loses a length on every rival |
| `breakaway:N` | It's two lengths clear at halfway |
| `duel:N,M` | The two run neck and neck, ahead of the rest |
| `late-charge:N` | It's last as the final furlong begins, and then gains on the pace without easing: at least 2 cells by tick 263, and a length by the win. It mustn't finish last |
| `photo-finish` | The winner wins by a nose |
| `win-by:L` | The winner is in front from tick 290, and wins by exactly L lengths, with no horse nearer. L is `0.5`, `1`, `1.5`, `2`, `2.5` or `3` |
| `leads-from:S` | The winner is never caught from the `start` (tick 40), `halfway` (153) or the last `furlong` (247). A rival is level or ahead at tick 115 for `halfway`, and at 210 for `furlong` |

A moment that doesn't fit is dropped, with the reason on standard error, and the race still runs.
If standard output and standard error are both terminals, those messages come last, in every view, and
the live view shows them before the race too. Otherwise they only come first.

    tmp/main --order 8,7,6,5,4,3,2,1 --underside     # watch the carriages under the turf
    tmp/main --order 2,1,3 --tick 40ms duel:1,2      # at double speed
    tmp/main --order 2,1,3 --view highlights         # a still for each call, the default in a pipe
    tmp/main --order 2,1,3 --view commentary         # just the calls
    tmp/main --order 2,1,3 --view motors             # each lane, position and speed, as CSV
    tmp/main --order 2,1,3 --view summary            # the win, the result and the moments kept
    tmp/main --order 2,1,3 --places                  # call second place too

With `--places`, or `-p`, "Tin Lizzie (#1) takes second place." takes over from the win's call, and
stays to the end. It comes as soon as the runner-up is home and the win's call has had its 7 ticks,
so never before tick 307. The race, the other calls, the schedule and the summary stay the same.

With `--places` or without, no horse but the winner is ahead of the runner-up from tick 300 to the
end of the race. A horse may still be level with it, even in the picture that's frozen at the post.

The race lasts 320 ticks, and the motors' schedule has four more, which bring the carriages to rest.
While a live race runs, don't press Enter or narrow the window, since either spoils the picture.

It exits with 1 if no plan is found, 2 for a bad command line, and 3 if a live race's output is lost.
The other views exit with 141 if their pipe closes, and 101 if they can't write for another reason.

## How it plans
The field runs inside a moving window of 64 cells, so the reservation table holds one `u64` for each
lane at each tick (src/reservations.stet). For each leg of the race, the seed makes up a story
(src/script.stet). Each carriage is routed through the space that's left, by shifts and masks that
try every lane and position at once (src/router.stet). If one is boxed in, that leg gets another
story (src/search.stet). So does the run-in, if a charger is slow to start or the runner-up is passed.
Moments are added one at a time (src/planner.stet), and each search resumes from the first leg that
the new moment changes (src/cues.stet).

A typical run takes about 1 ms from start to exit and 0.6 MB, and eight horses with every possible
moment about 4 ms. That's with AVX-512, and a run takes about a third longer with only AVX2. To
time a season's card of 1,000 races, run `PROGRAM=tmp/main test/season.py`.

The tightest fit is `win-by:3` in a field of eight, with a horse that duels and then charges to
seventh. With other moments too, the search may start over dozens of times, and take 0.1 s.

## What's proved
**Moments** (src/planner.stet, src/moment.stet)
- Each one that's asked for is kept or dropped, just once and never both, and no other is either.
- The only moment that's dropped because of the order is a late charge by the horse that has to
  finish last. That's a rule of the table above, and not a limit of the motors.
- One that's dropped for a clash couldn't have happened beside the moment that the message names.
  That moment was asked for earlier, and is in the race.
- Any other is dropped only after its search found nothing, or found routes that failed the check
  below.
- Planning always ends, and uses no clock or outside randomness. It only gives up on the race if
  the search fails for the order alone.

It isn't proved that the search finds a route whenever there is one.

**The reservation table** (src/reservations.stet)
- It accepts a carriage's path exactly when that keeps clear of the paths that it already has.
- It shows the router exactly the space that's free. That the router keeps to it is only tested.

**The motors' schedule** (src/motors.stet), for any race that passes the check below
- Every carriage ends it at rest. On the way, braking included, none jumps, reverses or lurches, and
  no two reserve the same space.
- No two touch at any fraction of a tick, if they glide evenly. One behind another always leaves a
  gap, and side by side, each one's four lanes include its clearance.

That the schedule follows the race that was checked, and so has its order and moments, is only tested.

**The commentary** (src/commentary.stet), at every tick
- A horse that's called the leader is strictly ahead of all the rest. So are both horses of a pair
  that's called neck and neck, or in a duel.
- A horse only "still leads" if it has been ahead ever since it was called the leader.
- Horses that are neck and neck or in a duel are less than half a length apart, as are the first two
  when there's nothing between them. One that has broken away is at least a length clear.
- Every call after the one at the gate stays on screen for at least 7 ticks.
- The caption line is only empty if the last call has stopped being true, and "nothing between them"
  couldn't stay on screen for 7 ticks.
- The win is called as the winner reaches the post, by its real margin over the runner-up.
- No moment is called that the race doesn't have.
- A call of a late charge is on screen from tick 250 to at least 263, and in that time the horse gains
  at least 2 cells on the pace.
- If a `win-by` is kept, that's the margin that's called. A winner "holds on" just when a
  `leads-from` is kept and the margin is under half a length.
- Second place is only called if it's asked for. Then it's called once, of the horse that was
  ordered second, at the first tick when that horse is home and the win's call has had its 7 ticks.
  The call stays to the end.

Those proofs stop at the list of dropped moments, the schedule's numbers and the calls. Putting them
into words, such as "by a neck" for a margin, and printing them are only tested. So is calling each
moment that's kept, at the time that it happens, and choosing which call to make between them.

## What's checked on every run
It's proved that no race skips this check, and that it passes just the races that keep these rules
(src/race.stet):
- No two carriages reserve the same space at the same tick, and none jumps, reverses or lurches.
- The horses finish in the order asked for, each on a tick of its own, and the runner-up is beaten
  by less than a length unless a `win-by` is kept. Nobody catches the winner after the post.
- From tick 300, or the win if that's sooner, no other horse is ahead of the runner-up.
- The winner is home by tick 306 and the runner-up by 313, which leaves time to call both.
- Each moment that's kept really happens, as the table above describes it.

The check is made as each moment is added. If it fails, that moment is dropped and the last race
that passed is run. If it fails for the order alone, no plan is found.

## What's only tested
- That a plan is found, and quickly, and that moments which don't contradict each other or the order
  are all kept. With a `win-by` or a `leads-from`, at most one request in a hundred may lose one.
- That no such request loses a moment for more than 2 seeds in 100, or takes a second to plan.
  The gate only tries the hardest that's known, and doesn't time it, so after a change to the search,
  run `PROGRAM=tmp/main slow/crowded.py` for more.
- That every pair of moments which should clash does, and that the message names the earliest kept
  moment that's in the way.
- That nothing panics. A bug inside the search, such as a router that strayed into reserved space,
  could still stop the program before anything was shown.
- That a resumed search finds what a fresh one would, and that a seed's race stays the same.
- That `--places` reaches each view that has calls, and changes neither the race nor any earlier call.
  The planner isn't told of it.
- That the messages about dropped moments come last on a terminal (test/terminals.py).
- The command line, including the cells that each `win-by` stands for, the words, the picture, the
  summary and the CSV. Every wording of every call is read for the horses that it names, and every
  winning margin is tried.

The table, the router, the planner and the picture are compared with plain versions
(src/plain_*.tests), and the quick reading of a command line with std/cli's. test/steward.py judges
the built program's races, moments and live commentary from its output alone, with `--places` and
without. test/season.py checks that its 1,000 races print just what they did before, so a change
that's meant to alter the races needs a new digest there.
