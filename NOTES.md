# Notes

## Rules that must always hold
1. Every echo bounces on real stretches of wall, and passes through none.
2. A path that hits a corner exactly is handled the same way in both directions.
3. Swapping source and listener preserves every delay, in whole audio samples, even with
   `--strongest`. That's why a tie in energy goes by delay before direction. Of paths that tie in
   both energy and delay, one may be listed in just one direction, even if it hits a corner.
4. No echo is listed twice, none has more bounces than were asked for, and none is missing. The one
   exception is `--strongest N`, which keeps N rows of each source that has more, and leaves out none
   that's stronger than one it keeps. They're unchanged, with their own bounces and in the same order.
5. A delay is the path's true travel time, rounded to the nearest sample.
6. Listening points are flagged as identical exactly when their tables have the same rows as
   printed: source, delay, direction and energy. Empty tables count, and `--paths` changes nothing.
7. A clap's rows at a point are exactly those of a source placed there.
8. An area's point hears exactly what a listener written there would.
9. With `--alike`, two points that take part are listed exactly when their tables are alike,
   whichever comes first.
10. A scene is never accepted with a wall, or any other line, hidden in a comment behind a break.

## Other rules
- Walls have no thickness, and reflect on both sides. Sound doesn't bend around them, and one with an
  absorption of 1 still blocks it.
- Walls may cross, and meet end to end. At a seam, as at an overlap, the most absorbent counts. In an
  inside corner, only the walls of that corner count.
- At a corner, a path does what the paths just to its left and right both do, and it's dropped if
  they differ.
- Half a sample rounds up. In a bounce's place, half a thousandth rounds away from zero.
- A table has its sources in the scene's order. Echoes that arrive in the same sample stay separate
  rows.
- A scene with no source or no listener is refused.
- A scene's lines end with LF or CR LF. Outside a comment, a CR alone is a space.
- A comment needn't be UTF-8, and is searched for breaks all the same. A break is its UTF-8 bytes, so
  a lone byte 0x85 isn't one.
- A name is one word. No two sources share one, nor two listeners, but a source and a listener may.
  An area's point that's skipped for being on a wall takes no name.
- Only one mistake is reported. Hidden text comes ahead of any other mistake on its line. Those that
  depend on the walls (an area with no point left, a clash with the name of an area's point, a place
  on a wall) are looked for after every line is read.
- The limits on coordinates, the step, the rate (768,000) and the speed (1 to 10,000) are there to
  keep the arithmetic exact. A number with too many decimal places is refused, and not rounded.
