# Notes

## Open questions
None.

## Rules that must always hold
1. No two carriages ever reserve the same space at the same tick, or touch between ticks. None jumps,
   reverses or lurches, and every one ends the schedule at rest.
2. An accepted plan finishes in the order that I asked for, with no dead heat, and once the race is
   won, no horse but the winner is ever ahead of the runner-up. The order is never given up for a moment.
3. A moment that's kept really happens, in every detail that README.md's table gives it. The margin
   that's called is a kept `win-by`'s, and a charger makes its first gain while its call is showing.
4. If a moment is dropped, I'm told so, and why. If my terminal shows the race to its end, that's the
   last thing on the screen.
5. Every call after "They're under starter's orders..." stays on screen for at least 7 ticks, and is
   true for as long as it's there. So it names only leaders who are really ahead, and a horse only
   "still leads" if it hasn't been caught since it was called the leader.
6. With `--places`, every race calls second place once, of the horse that I ordered second, and never
   before that horse has reached the post. The option never changes the race that's run.
7. The same seed, order and moments always give the same race. I keep seeds that I like, so mending a
   fault mustn't change a race that didn't have it.
8. Planning takes only a moment.

## Other rules
### Moments
- Of two moments that clash, the one that was asked for first is kept. Just these pairs clash:
  - Two different moments of the same kind, though any number of horses may stumble.
  - A `win-by` and `photo-finish`.
  - A `leads-from` and a late charge by the winner.
  - `leads-from:start` or `leads-from:halfway`, and another horse's breakaway, or a duel without the
    winner.
  - `leads-from:start` and another horse's fast start.
- A repeated moment counts once.
- A moment that names a horse outside the field is a bad command line, and isn't just dropped. So is an
  L or an S that isn't spelled as in README.md, even `win-by:1.0`.
- Each kind of moment has a fixed time in the race.
- No rival eases while a stumble lasts, except that the stumbles of horses with neighboring numbers
  share a tick. Each of those makes up that cell during the other's.
- The horses that beat a charger finish closer together if it needs them to. It needn't have passed
  anyone by the time that the race is won.
- A race may end in a photo finish unasked.

### The motors
- The track is straight, and horses 5 to 8 start in a second row.
- A motor changes speed by at most one cell a tick, and moves over by at most a lane in two ticks.
- In ticks 320 to 323, every carriage keeps the lane that it had at tick 319, and its speeds are 3, 2, 1
  and 0, so it comes to rest 6 cells further on. The live picture doesn't show those ticks.

### The commentary
- A win by 1 cell is called a nose, by 2 or 3 a neck, by 4 or 5 half a length, and by 6 or 7
  three-quarters of a length. The wider margins are "a length", "a length and a half", "two lengths",
  "two and a half lengths" and "three lengths".
- A `leads-from` has no call of its own.
- The start, the moments and the win are called as they happen. Otherwise a caption is due to change
  when it stops being true, after 36 ticks, or after 14 if there's something new to say, which "still
  leads" isn't. The win stays until second place is called, or else to the end, and an empty line is
  always due to change.
- A call *will last* if it's true at its own tick and the next 6, and no moment or win is called
  during those 6. At each tick where the caption is due to change, the first of these applies:
  1. The state of the race is called, if that will last.
  2. The caption stays, if it's still true. It isn't called again.
  3. "There's nothing between them up front!" is called, if it will last.
  4. The caption line is empty.
- A call of a duel or a breakaway stays true for any gap that README.md allows its words, even once the
  moment is over. "And they're off!", a stumble and a late charge are calls of something that has
  happened, so they're always true, and can outstay their 36 ticks while no other call would last.
- A new leader, or one that was caught and has come back, "takes the lead" once it's 2 cells up, the
  caption is due to change and the call will last. That can be well after it first got its nose in
  front. A call that wasn't made doesn't count as having called a horse the leader.
- An empty line shows nothing of the words before it. It has no line in the commentary, and no still
  in the highlights.

### The output
- The summary gives the win's call with no tick. Its moments are in the order asked for, and spelled as
  in the messages about dropped moments. If no moment was kept, it says "none".
- Each dropped moment has a line of its own, so if there are more than the terminal has rows, the
  first of them scroll off.
- A terminal under 77 columns or 21 rows, or with TERM=dumb, gets the commentary alone, unless
  `--view` says otherwise.
- The live view's freeze at the post counts as one tick of the win's call.
- The live view changes no mode of the terminal, so Ctrl-C leaves nothing to restore.
- With `--tick 0s`, a live race is written many frames at a time.
