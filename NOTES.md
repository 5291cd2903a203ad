# Notes

## Open questions
- **What should a path do when it hits a corner exactly?** SPEC.md only asks that both directions
  agree. Here it does what the paths just to its left and right both do, and it's dropped if they
  differ. So an inside corner sends it straight back, as one echo off two walls, and an outside
  corner or the free end of a wall stops it, even if it only grazes the tip.
- **Should a sound that only grazes a wall be heard?** Here it isn't, even the direct sound, and on
  a grid that leaves lines of silence. With just `wall 4 0 6 0 0` and a source at (0, 0), a listener
  at (10, 0) hears nothing, though those at (10, 1) and (10, -1) hear it in full. The alternative is
  to let a path go by if it touches a wall's tip, or runs along it, without crossing it.
- **When are two tables identical?** Here, when they have the same rows as printed: source, delay,
  direction and energy. Tables that a player could hardly tell apart, such as two that differ by
  one sample, aren't flagged.
- **How many is "a few walls"?** Here it's 3 unless the user asks for another number, up to 8.

## Rules that must always hold
1. Every echo bounces on real stretches of wall, and passes through none.
2. A path that hits a corner exactly is handled the same way in both directions.
3. Swapping source and listener preserves every delay, in whole audio samples.
4. No echo is missing, none is listed twice, and none has more bounces than were asked for.
5. A delay is the path's true travel time, rounded to the nearest sample.
6. Listening points are flagged exactly when their tables are identical.

## Other rules
- Walls have no thickness, and reflect on both sides. Sound doesn't go through or bend around them.
- Walls may cross, overlap and meet end to end. Where a bounce is on several that lie along one
  line, the most absorbent counts. In an inside corner, only the walls of that corner count.
- A path that would run along a wall's own line, and into it, is dropped.
- A wall with an absorption of 1 still blocks sound, and an echo off it isn't listed. Any other
  energy is rounded up to a millionth, so it's never 0.
- Half a sample rounds up. Echoes that arrive in the same sample stay separate rows.
- A bounce's place is rounded to the nearest thousandth of a step, and a half away from zero.
- A table's rows are in order of source, as the scene lists them, then delay, direction and energy.
- Listening points that hear nothing have identical tables, and are flagged. `--paths` doesn't
  change which are flagged.
- A source or a listener on a wall is refused, as is a scene with no source or no listener.
- A scene's lines end with LF or CR LF. A CR alone is a space, so it doesn't end a comment.
- A name is one word. No two sources share one, nor two listeners, but a source and a listener may.
- The limits on coordinates, the step, the rate (768,000) and the speed (1 to 10,000) are there to
  keep the arithmetic exact. A number with too many decimal places is refused, and not rounded.
