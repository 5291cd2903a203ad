# Notes

## Open questions
None.

## Rules that must always hold
1. Every echo bounces on real stretches of wall, and passes through none.
2. A path that hits a corner exactly is handled the same way in both directions. It may still lose
   a tie for `--strongest` in just one of them, as README.md says.
3. Swapping source and listener preserves every delay, in whole audio samples, even with
   `--strongest`.
4. No echo is listed twice, and none has more bounces than were asked for. None is missing, unless
   `--strongest N` is given and its table lists N rows of the same source, none of them weaker.
5. A delay is the path's true travel time, rounded to the nearest sample.
6. Listening points are flagged as identical exactly when their tables have the same rows as
   printed: source, delay, direction and energy.
7. A clap's rows at a point are exactly those of a source placed there.
8. An area's point hears exactly what a listener written there would.
9. With `--alike`, two points that take part are listed exactly when their tables are alike,
   whichever comes first.
10. A scene and options that an earlier version accepted print what they did, unless rule 12 refuses
    the scene.
11. With `--strongest N`, a table lists at most N rows of each source. Each is one of the full
    table's, unchanged, with its own bounces and in the same order.
12. A scene is never accepted with a wall, or any other line, hidden in a comment behind a break.

## Other rules
- Walls have no thickness, and reflect on both sides. Sound doesn't go through or bend around them.
- Walls may cross, overlap and meet end to end. Where a bounce is on several that lie along one
  line, the most absorbent counts. In an inside corner, only the walls of that corner count.
- At a corner, a path does what the paths just to its left and right both do, and it's dropped if
  they differ.
- A path that only grazes a wall is dropped, even the direct sound. That's one that touches a wall's
  tip, or would run along a wall's own line and into it.
- A wall with an absorption of 1 still blocks sound, and an echo off it isn't listed. Any other
  energy is rounded up to a millionth, so it's never 0.
- Half a sample rounds up. Echoes that arrive in the same sample stay separate rows.
- A bounce's place is rounded to the nearest thousandth of a step, and a half away from zero.
- A table's rows are in order of source, as the scene lists them, then delay, direction and energy.
- Where equal energies compete for `--strongest`'s last places, the earlier rows of the full table
  win. Delay has to decide before direction does, or rule 3 would break.
- A clap's time may grow with the number of walls.
- Listening points that hear nothing have identical tables, and are flagged. `--paths` doesn't
  change which are flagged.
- A source or a listener on a wall is refused, as is a scene with no source or no listener.
- A scene's lines end with LF or CR LF. Outside a comment, a CR alone is a space.
- A comment needn't be UTF-8, and is searched for breaks all the same. A break is its UTF-8 bytes, so
  a lone byte 0x85 isn't one. Hidden text is reported ahead of any other mistake on its line.
- A name is one word. No two sources share one, nor two listeners, but a source and a listener may.
- An area's point that's skipped for being on a wall takes no name, so it clashes with none.
- Only one mistake is reported. Those that depend on the walls (an area with no point left, a clash
  with the name of an area's point, a place on a wall) are looked for after every line is read.
- The limits on coordinates, the step, the rate (768,000) and the speed (1 to 10,000) are there to
  keep the arithmetic exact. A number with too many decimal places is refused, and not rounded.
