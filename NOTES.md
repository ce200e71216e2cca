# Notes

## Open questions
None.

## Rules that must always hold
1. No two carriages ever reserve the same space at the same tick, or touch between ticks.
2. An accepted plan finishes in the order that I asked for, with no dead heat.
3. A dramatic moment either really happens, or I'm told that it was dropped and why. The order is
   never given up for one.
4. The commentary names only leaders who are really ahead, for as long as its words are on screen. A
   horse only "still leads" if it hasn't been caught since it was called the leader.
5. Every carriage ends the schedule at rest, and none touches another, jumps, reverses or lurches on
   the way.
6. The same seed, order and moments always give the same race, and planning takes only a moment.
7. Every call after "They're under starter's orders..." stays on screen for at least 7 ticks, and is
   true for as long as it's there.
8. If a `win-by` is kept, the winner wins by exactly that much, no horse is nearer, and that's the
   margin that's called.
9. If a `leads-from` is kept, no horse draws level with the winner from its tick to the end of the
   race.
10. With `--places`, every race calls second place once, of the horse that I ordered second, and never
    before that horse has reached the post.
11. `--places` never changes the race that's run.
12. If my terminal shows a race to its end, its dropped moments are the last thing on the screen.
13. A late charge that's kept has gained at least 2 cells on the pace by tick 263, while its call is
    still showing.
14. Once the race is won, no horse but the winner is ever ahead of the runner-up.

## Other rules
- A field is 2 to 8 horses, on a straight track where four carriages fit abreast.
- A carriage's four lanes include its clearance, so two side by side don't touch.
- Of two moments that clash, the one that was asked for first is kept. The message names the earliest
  kept moment that's in the way. Just these pairs clash:
  - Two different moments of the same kind, though any number of horses may stumble.
  - A `win-by` and `photo-finish`.
  - A `leads-from` and a late charge by the winner.
  - `leads-from:start` or `leads-from:halfway`, and another horse's breakaway, or a duel without the
    winner.
  - `leads-from:start` and another horse's fast start.
- A late charge by the horse that has to finish last is dropped. A repeated moment counts once.
- The search is bounded, so a moment that it can't route is dropped too, though a route might exist.
  That may happen to at most one in a hundred requests whose moments don't clash, and to none of them
  for more than 2 seeds in 100. The hardest may take up to a second to plan. A moment is also dropped
  if its routes fail the checks, which would take a bug in the search.
- A moment that names a horse outside the field is a bad command line, and isn't just dropped.
- Each kind of moment has a fixed time in the race, which lasts 320 ticks.
- A stumble costs a length on every rival, so none of them eases while it lasts. The stumbles of
  horses with neighboring numbers share a tick, and each makes up that cell during the other's.
- The pace is 3 cells a tick. A late charge gains a length on it by the time that the race is won,
  even for a horse that finishes next to last. The horses that beat a charger finish closer together
  if it needs them to. It needn't have passed anyone by the time that the race is won.
- `win-by:L` takes 0.5, 1, 1.5, 2, 2.5 or 3 lengths, written just so. The margin is measured as the
  winner reaches the post, when another horse may be level with the runner-up. The winner is strictly
  ahead from tick 290 on.
- `leads-from:S` has the winner strictly ahead from tick 40 for `start`, 153 for `halfway` and 247 for
  `furlong`. Some rival is level or ahead at tick 115 for `halfway`, and at 210 for `furlong`.
- Any other L or S, even `win-by:1.0`, is a bad command line.
- Unless a `win-by` is kept, the runner-up is beaten by less than a length, and a race may end in a
  photo finish unasked.
- A length is 8 cells. A win by 1 is called a nose, by 2 or 3 a neck, by 4 or 5 half a length, and
  by 6 or 7 three-quarters of a length. The wider margins are "a length", "a length and a half", "two
  lengths", "two and a half lengths" and "three lengths".
- A `leads-from` has no call, but if it's kept, a winner by under half a length "holds on by" it.
- The summary has the win's call with no tick, the result, and the moments that were kept, or "none".
  They're in the order asked for, each once, and spelled as in the messages about dropped moments.
- Horses 5 to 8 start in a second row.
- A motor changes speed by at most one cell a tick, and moves over by at most a lane in two ticks.
- The motors' schedule goes on for ticks 320 to 323. Every carriage keeps the lane that it had at
  tick 319, and its speeds are 3, 2, 1 and 0, so it comes to rest 6 cells further on. The live
  picture ends at tick 319.
- "Neck and neck", "nothing between them" and a duel are true of any gap under half a length, and
  "broken away" of a length or more. The words go as soon as that stops being so.
- The start, the moments and the win are called as they happen. Otherwise a caption is due to change
  when it stops being true, after 36 ticks, or after 14 if there's something new to say, which "still
  leads" isn't. The win stays until second place is called, or else to the end, and an empty line is
  always due to change.
- With `--places` or `-p`, second place is called at the first tick when the runner-up is home and the
  win's call has had its 7 ticks, which is tick 307 at the soonest. The live view's freeze at the post
  counts as one tick. The call stays to the end, even if another horse draws level, and no later place
  is called. The summary leaves it out.
- A call *will last* if it's true at its own tick and the next 6, and no moment or win is called
  during those 6. At each tick where the caption is due to change, the first of these applies:
  1. The state of the race is called, if that will last.
  2. The caption stays, if it's still true. It isn't called again.
  3. "There's nothing between them up front!" is called, if it will last.
  4. The caption line is empty.
- "And they're off!", a stumble and a late charge are calls of something that has happened, so they
  stay true, and can outstay their 36 ticks while no other call would last.
- An empty line shows nothing of the words before it. It has no line in the commentary, and no still
  in the highlights.
- When horses are level, none of them is called the leader alone.
- A new leader, or one that was caught and has come back, "takes the lead" once it's 2 cells up, the
  caption is due to change and the call will last. That can be well after it first got its nose in
  front. A call that wasn't made doesn't count as having called a horse the leader.
- The seed is 0 unless one is given. I keep seeds that I like, so mending a fault mustn't change a
  race that didn't have it.
- Each dropped moment has a line of its own, so if there are more than the terminal has rows, the
  first of them scroll off.
- A terminal under 77 columns or 21 rows, or with TERM=dumb, gets the commentary alone, unless
  `--view` says otherwise.
- The live view leaves the terminal's mode alone.
- With `--tick 0s`, a live race is written many frames at a time.
