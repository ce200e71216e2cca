# Miniature Derby Cabinet

This program plans a horse race for an arcade cabinet, and plays it in your terminal. You choose the
finishing order, and any dramatic moments that you'd like to see on the way. Each horse rides on a
hidden carriage that's much wider than it is, and only four of those fit abreast, so the program has
to weave them around each other without letting any two touch. It also writes the commentary, and the
schedule that the cabinet's motors follow.

## Time and distance
- A **tick** is one step of the motors, and one frame of the picture. A race lasts 320 ticks, counted
  from 0, and the winner reaches the post at tick 300.
- A **cell** is one step along the track, and one column of the picture. A **lane** is one step across
  it, and one row. The track has 16 lanes, and a carriage takes four, including the clearance at its
  sides.
- A **length** is the length of a horse, which is 8 cells.
- The **pace** is the speed of the field as a whole, which is 3 cells a tick. A horse *gains* on the
  pace when it runs faster than that, and *eases* when it runs slower.

## Running a race
Build the program with `stet build`, which writes it to tmp/main. This command then runs a race of four
horses, which takes about half a minute:

    tmp/main --seed 7 --order 3,1,4,2 late-charge:3 breakaway:2 photo-finish

`--order` lists horses 1 to N, winner first, for a field of 2 to 8. Here horse 2 breaks away, and
horse 3 charges from last place to win in a photo finish. The same seed, order and moments always give
the same race, so try another `--seed` for a different one. The seed is 0 unless you give one.

The highlights of that race are a picture for each of the commentator's calls. This prints the last:

```console
$ tmp/main --seed 7 --order 3,1,4,2 late-charge:3 breakaway:2 photo-finish --view highlights | tail -n 26
MINIATURE DERBY   [>>>>>>>>>>>>>>>>>>>>>>>>>>>>>>>>>>>>>>>>]   tick 300
===============+===============+===============+====O==========+============
                                   _o /^>      o_/^>#
                                 -(_2_)     -(_1_)  :
           "                      /|  >>     /|  |\ #                   "
    "                                               :             "
                            "                   o_/^>
                      "                      -(_3_)
                                              /|  |\
                                                    :
                         "              o_/^>       #
                                     ~(_4_)         :
                         "           _/   \_        #
                                                    :   "
                                                    #          "
                                              "     :
     "                                              #
              "                                     :
===============+===============+===============+====O==========+============
A photo finish! Clockwork (#3) wins by a nose!

Result:
  1. Clockwork (#3)
  2. Tin Lizzie (#1)
  3. Penny Drop (#4)
  4. Lodestone (#2)
```

Its summary is shorter:

```console
$ tmp/main --seed 7 --order 3,1,4,2 late-charge:3 breakaway:2 photo-finish --view summary
A photo finish! Clockwork (#3) wins by a nose!
Result:
  1. Clockwork (#3)
  2. Tin Lizzie (#1)
  3. Penny Drop (#4)
  4. Lodestone (#2)
Moments: late-charge:3 breakaway:2 photo-finish
```

## Moments
You can add any of these moments to the command line. N and M are horses' numbers.

| Moment | What happens |
|-|-|
| `fast-start:N` | The horse takes an early lead, of at least half a length. |
| `stumble:N` | The horse trips, and loses a length on every rival. |
| `breakaway:N` | The horse is two lengths clear at halfway. |
| `duel:N,M` | The two horses run neck and neck, ahead of the rest. |
| `late-charge:N` | The horse is last as the final furlong begins, at ticks 247 to 250. Then it gains on the pace without easing, by at least 2 cells by tick 263, and a length by the win. It mustn't finish last. |
| `photo-finish` | The winner wins by a nose, which is one cell. |
| `win-by:L` | The winner is strictly ahead from tick 290 on, and reaches the post exactly L lengths ahead of the runner-up, with no horse nearer. L is `0.5`, `1`, `1.5`, `2`, `2.5` or `3`. |
| `leads-from:S` | No horse draws level with the winner from the `start` (tick 40), `halfway` (tick 153) or the last `furlong` (tick 247) to the end of the race. A rival is level or ahead at tick 115 for `halfway`, and at tick 210 for `furlong`. |

A moment that doesn't fit is dropped, with the reason on standard error, and the race still runs. That
happens if it contradicts the order, if it clashes with an earlier moment, or if no way is found to
steer the carriages through it. NOTES.md lists the moments that clash.

If standard output and standard error are both terminals, the messages about dropped moments come last,
in every view, and the live view shows them before the race too. Otherwise they only come first.

## Options
| Option | What it does |
|-|-|
| `--view live` | It plays the race as an animation. This is the default on a terminal. |
| `--view highlights` | It prints a picture for each call. This is the default in a pipe. |
| `--view commentary` | It prints each call after its tick, and then the result. |
| `--view motors` | It prints the motors' schedule as CSV, with each carriage's lane, position and speed at each tick. Four more ticks after the race bring the carriages to rest. |
| `--view summary` | It prints the call of the win, the result and the moments that were kept. |
| `--underside` | It shows the carriages under the turf, in place of the horses. |
| `--tick 40ms` | It sets how long a live tick lasts. The default is 80ms, so this is double speed. |
| `--places` or `-p` | It calls second place too. |

While a live race runs, don't press Enter or narrow the window, since either spoils the picture.

With `--places`, a call such as "Tin Lizzie (#1) takes second place." takes over from the win's, and
stays to the end. It comes as soon as the runner-up is home and the win's call has been on screen for 7
ticks, so it never comes before tick 307. The race, the other calls, the schedule and the summary stay
the same, and no later place is called.

With `--places` or without, no horse but the winner is ahead of the runner-up from tick 300 to the end
of the race. A horse may still be level with it, even in the picture that's frozen at the post.

The program exits with 1 if no plan is found, 2 for a bad command line, and 3 if a live race's output is
lost. The other views exit with 141 if their pipe closes, and 101 if they can't write for another reason.

## How it plans
The field runs inside a window of 64 cells that moves at the pace, so the reservation table holds one
`u64` for each lane at each tick (src/reservations.stet). The race is planned in six stretches, called
legs, and the last of them is the run-in. For each leg, the seed makes up a script of where the horses
would like to be (src/script.stet and src/run_in.stet). Each carriage is routed through the space that's
left, by shifts and masks that try every lane and position at once (src/router.stet).

If a carriage is boxed in, that leg gets another script (src/search.stet). So does the run-in, if a
charger is slow to start or the runner-up is passed. Moments are added one at a time (src/planner.stet),
and each search resumes from the first leg that the new moment changes (src/cues.stet).

A typical run takes about 1 ms from start to exit and uses 0.6 MB, and eight horses with every possible
moment take about 4 ms. That's with AVX-512, and a run takes about a third longer with only AVX2. To
time a season's card of 1,000 races, run `PROGRAM=tmp/main test/season.py`.

The tightest fit is `win-by:3` in a field of eight, with a horse that duels and then charges to seventh.
With other moments too, the search may start over dozens of times, and take 0.1 s.

## How far you can trust it
A rule is made sure of in one of three ways. One that's **proved** has been shown by `stet prove` to
hold for every request. One that's **checked on every run** is tested by the program itself, which won't
show a race that breaks it. One that's **only tested** has held for the cases that
`stet test --scripts` tries.

### What's checked on every run
The search isn't proved to be right, so each race that it finds is checked against these rules
(src/race.stet). It's proved that no race skips the check, and that it passes just the races that keep
them.
- No two carriages reserve the same space at the same tick, and none jumps, reverses or lurches.
- The horses finish in the order asked for, each on a tick of its own, and the runner-up is beaten by
  less than a length unless a `win-by` is kept. Nobody catches the winner after the post.
- From tick 300, or the win if that's sooner, no horse but the winner is ahead of the runner-up.
- The winner is home by tick 306 and the runner-up by tick 313, which leaves time to call both.
- Each moment that's kept really happens, as the table of moments describes it.

The check is made as each moment is added. If it fails, that moment is dropped and the last race that
passed is run. If it fails for the order alone, no plan is found.

### What's proved
These are proved of **the choice of moments** (src/planner.stet and src/moment.stet).
- Each moment that's asked for is kept or dropped, just once and never both, and no other is either.
- The only moment that's dropped because of the order is a late charge by the horse that has to finish
  last. That's a rule of the table of moments, and not a limit of the motors.
- A moment that's dropped for a clash couldn't have happened beside the one that the message names.
  That one was asked for earlier, and is in the race.
- Any other moment is dropped only after its search found nothing, or found routes that failed the check.
- Planning always ends, and uses no clock or outside randomness. It only gives up on the race if the
  search fails for the order alone.

It isn't proved that the search finds a route whenever there is one.

These are proved of **the reservation table** (src/reservations.stet).
- It accepts a carriage's path exactly when that keeps clear of the paths that it already has.
- It shows the router exactly the space that's free. That the router keeps to it is only tested.

These are proved of **the motors' schedule** (src/motors.stet), for any race that passes the check.
- Every carriage ends the schedule at rest. On the way, braking included, none jumps, reverses or
  lurches, and no two reserve the same space.
- No two carriages touch at any fraction of a tick, if they glide evenly. One behind another always
  leaves a gap, and side by side, each one's four lanes include its clearance.

That the schedule follows the race that was checked, and so has its order and moments, is only tested.

These are proved of **the commentary** (src/commentary/rules.stet), at every tick of such a race.
- A horse that's called the leader is strictly ahead of all the rest. So are both horses of a pair
  that's called neck and neck, or in a duel.
- A horse only "still leads" if it has been ahead ever since it was called the leader.
- Horses that are neck and neck or in a duel are less than half a length apart, as are the first two
  when there's nothing between them. A horse that has broken away is at least a length clear.
- Every call after the one at the gate stays on screen for at least 7 ticks.
- The line for the calls is only empty if the last call has stopped being true, and "nothing between
  them" couldn't stay on screen for 7 ticks.
- The win is called as the winner reaches the post, by its real margin over the runner-up.
- No moment is called that the race doesn't have.
- A call of a late charge is on screen from tick 250 to at least tick 263, and in that time the horse
  gains at least 2 cells on the pace.
- If a `win-by` is kept, that's the margin that's called. A winner "holds on" just when a `leads-from`
  is kept and the margin is under half a length.
- Second place is only called if it's asked for. Then it's called once, of the horse that was ordered
  second, at the first tick when that horse is home and the win's call has had its 7 ticks. The call
  stays to the end.

Those proofs stop at the list of dropped moments, the schedule's numbers and the calls. Putting them
into words, such as "by a neck" for a margin, and printing them are only tested. So is calling each
moment that's kept, at the time that it happens, and choosing which call to make between them.

### What's only tested
- A plan is found, and quickly, and moments that don't contradict each other or the order are all kept.
  With a `win-by` or a `leads-from`, at most one request in a hundred may lose one.
- No such request loses a moment for more than 2 seeds in 100, or takes a second to plan. `stet test`
  only tries the hardest that's known, and doesn't time it, so after a change to the search, run
  `PROGRAM=tmp/main slow/crowded.py` for more.
- Every pair of moments that should clash does, and the message names the earliest kept moment that's
  in the way.
- Nothing panics. A bug inside the search, such as a router that strayed into reserved space, could
  still stop the program before anything was shown.
- A resumed search finds what a fresh one would, and a seed's race stays the same.
- `--places` reaches each view that has calls, and changes neither the race nor any earlier call. The
  planner isn't told of it.
- The messages about dropped moments come last on a terminal (test/terminals.py).
- The command line is read correctly, including the cells that each `win-by` stands for, and the words,
  the picture, the summary and the CSV are right. Every wording of every call is read for the horses
  that it names, and every winning margin is tried.

The tests in src/end_to_end/ run the whole command, and test/readme.py runs this page's examples. The
table, the router, the planner and the picture are compared with plain versions (src/plain_*.tests), and
the quick reading of a command line is compared with std/cli's. test/steward.py judges the built
program's races, moments and live commentary from its output alone, with `--places` and without.
test/season.py checks that its 1,000 races print just what they did before, so a change that's meant to
alter the races needs a new digest there.
