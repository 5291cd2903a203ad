# Notes

## Open questions
- **What should a path do when it hits a corner exactly?** SPEC.md only asks that both directions
  agree. Here it does what the paths just to its left and right both do, and it's dropped if they
  differ. So an inside corner sends it straight back, as one echo off two walls, and an outside
  corner or the free end of a wall stops it, even if it only grazes the tip.
- **When are two tables identical?** Here, when they have the same rows as printed: source, delay,
  direction and energy. Tables that a player could hardly tell apart, such as two that differ by
  one sample, aren't flagged.
- **How many is "a few walls"?** Here it's 3 unless the user asks for another number, up to 8.

## Rules that must always hold
1. Every echo bounces on real stretches of wall, and passes through none.
2. A path that hits a corner exactly is handled the same way in both directions.
3. Swapping source and listener preserves every delay, in whole audio samples.
4. No echo is missing, and none is listed twice.
5. A delay is the path's true travel time, rounded to the nearest sample.
6. Listening points are flagged exactly when their tables are identical.
