# echoes

Finds the paths by which sound bounces from each source to each listening point of a floor plan,
and lists their delays and directions for an audio game. It also flags listening points that a
player couldn't tell apart, because their echo tables are identical.

Build it with `stet release -o out/echoes`.

    $ out/echoes examples/hall.txt --bounces 2 --paths
    listener door at (2, 2): 1 path
    source    delay  direction    energy  via
    fountain   1093        130  0.902500  (12, 6.333) (4.4, 0)

    listener corner at (10, 2): 11 paths
    source    delay  direction    energy  via
    fountain    420          0  1.000000  direct
    fountain    505         34  0.950000  (12, 5)
    ...

    identical tables (all silent): garden street

## The scene
It's read from the named file, or from standard input. `#` begins a comment.

| Line | Meaning |
|-|-|
| `step METERS` | The length of a grid step, from 0.001 to 100. It's 1 if left out. |
| `wall X1 Y1 X2 Y2 ABSORPTION` | A horizontal or vertical wall. It takes that share of the energy, from 0 to 1 in hundredths. |
| `source NAME X Y` | A sound. Put one on a listening point to get the echoes of the player's own steps. |
| `listener NAME X Y` | A listening point. |

Coordinates are whole numbers from -1000000 to 1000000. x grows to the east, and y to the north.

## Options and output
| Option | Meaning |
|-|-|
| `-b`, `--bounces N` | The most walls that an echo bounces off, from 0 to 8 (3) |
| `-r`, `--rate N` | Audio samples per second (48000) |
| `--speed N` | The speed of sound, in meters per second (343) |
| `--paths` | Also list where each echo bounces, from the source on |
| `--json` | Print one JSON object, with `settings`, `listeners` and `identical` |

- **delay** is the time from the source, in whole samples.
- **direction** is where the sound comes from, in degrees clockwise from north. For a source at the
  listener's own point it's `here`, or `null` in JSON.
- **energy** is the share that the walls leave. Fading with distance is left to the game.

A path that hits an inside corner exactly comes straight back, as one echo off two walls. One that
hits an outside corner or the free end of a wall exactly is dropped.

The exit code is 0 even if tables are flagged, 1 for a mistake in the scene, 2 for a bad option or
an unreadable file, and 3 if the output couldn't be written. It's 141 if a pipe's reader goes away.

The time grows with the number of walls times the number of echoes. With about 1,000 walls, 20
sources and 10,000 listeners, a level of small rooms takes about 2 seconds, or 15 with 8 bounces. An
open hall of pillars has far more echoes, and takes about 30 seconds, or several minutes. The tables
are held in memory, at 70 to 100 bytes a row without `--paths`.

## What's proved, and what's tested
Paths and delays are worked out in whole numbers, with no tolerances. Call a path *audible* if it
bounces on real stretches of wall, passes through none, has no more bounces than were asked for, and
has none off a wall that absorbs everything. src/hearing.stet states this rule.

These are proved of the tables that main hands to either report:
- A listener's table has one row for each audible path from each source, and no other row.
- A row's delay is that path's travel time, rounded to the nearest sample. Its energy is what that
  path's walls leave, rounded up to a millionth. Its direction is worked out from the same path.
- Swapping source and listener gives the same list of delays.
- A corner does the same to a path in both directions. The flat face of a wall always reflects it,
  and an inside corner always sends it back.
- Rows are in order of source, delay, direction and energy. With `--paths`, each row has its own
  path's bounces, in order from the source, and placed to the nearest thousandth of a step.

It's also proved that listening points are grouped exactly when their tables have the same rows, with
none named twice, and that no scene is accepted with a source or a listener on a wall.

The proofs start at the scene that was read, and stop before anything is printed. They cover runs
that finish, and don't rule out a panic. These are checked at run time:
- Overflow. Tests at the limits of the grid don't reach it.
- The number of an echo's bounces. The mirroring is proved to miss no path, but not to propose only
  good ones, so each is traced and its bounces are counted.

These are only tested:
- Turning a path's direction into degrees, which uses floating point. The tests compare with a plain
  model on random floor plans.
- That a swap keeps the energies.
- Reading the scene and the options, and that a good scene is accepted.
- Printing the tables and the groups, as text or JSON. Both are read back on random scenes.
