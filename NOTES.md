# Notes

## Open questions
- SPEC.md gives no size for the cabinet. This one runs 2 to 8 horses on a straight track where only
  four carriages fit abreast, so that a race fits an 80 by 24 terminal. Is a larger field wanted?
- SPEC.md doesn't say which dramatic moment gives way when two can't both happen. Here the one that
  was asked for first is kept.

## Rules that must always hold
1. No two carriages ever reserve the same space at the same tick, or touch between ticks.
2. An accepted plan finishes in the order that I asked for, with no dead heat.
3. A dramatic moment either really happens, or I'm told that it was dropped and why. The order is
   never given up for one.
4. The commentary names only leaders who are really ahead, for as long as its words are on screen.
5. No carriage jumps, reverses or lurches.
6. The same seed, order and moments always give the same race, and planning takes only a moment.
