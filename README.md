# echoes

`echoes` is a command for makers of audio games, in which blind players learn a room from its
echoes. You give it a floor plan with walls, sounds and listening points. It finds the paths by which
each sound reaches each point, and lists their delays and directions for your game to play. It also
flags the points that a player couldn't tell apart.

## A first scene
This scene is examples/yard.txt. Its numbers are coordinates on a grid, in meters.

    # A wall runs from west to east, and takes a quarter of a sound's energy.
    wall -9 0 9 0 0.25

    source bell 0 4

    listener gate 6 4
    listener shed 0 -4   # these two are behind the wall
    listener well 3 -4

Build the command with `stet release -o out/echoes`, and then run it on the scene:

    $ out/echoes examples/yard.txt
    listener gate at (6, 4): 2 paths
    source  delay  direction    energy
    bell      840        270  1.000000
    bell     1399        217  0.750000

    listener shed at (0, -4): 0 paths

    listener well at (3, -4): 0 paths

    identical tables (all silent): shed well

At the gate, the bell arrives from the west after 840 audio samples. Its echo off the wall follows
from the southwest, with three quarters of the energy. The shed and the well hear nothing, so their
tables are flagged as identical. Add `--json` to get the same tables in a form that a game can load.

## The scene
A scene is read from the named file, or from standard input. It has these kinds of line, and `#`
begins a comment.

| Line | Meaning |
|-|-|
| `step METERS` | The length of a grid step, from 0.001 to 100. It's 1 if left out. |
| `wall X1 Y1 X2 Y2 ABSORPTION` | A horizontal or vertical wall. It takes that share of the energy, from 0 to 1 in hundredths. |
| `source NAME X Y` | A sound. |
| `clap NAME` | A source that moves with the player. Each listening point hears it from its own place only. |
| `listener NAME X Y` | A listening point. |
| `area NAME X1 Y1 X2 Y2 EVERY` | Listening points that fill the rectangle between two opposite corners, edges included, EVERY steps apart (1 to 1000000). |

A comment runs to the next LF. Some editors also begin a new line at a *break*: CR, U+000B, U+000C,
U+0085, U+2028 or U+2029. So a scene is refused if a break in a comment is followed, before that LF,
by anything but spaces, tabs and breaks. A message's line number counts LFs.

Coordinates are whole numbers from -1000000 to 1000000. x grows to the east, and y to the north.

A wall absorbs equally on both sides, and where walls overlap, the most absorbent counts. So a curtain
that's drawn on a wall deadens the next room too. To avoid that, draw it a step in front of the wall.

An area's points start at its south-west corner, and go west to east, southernmost row first. Each
is a listener named `NAME:X,Y`, such as `hall:-3,4`. Those on a wall are skipped, and an area with
none left is refused. Areas may overlap or share a name, so long as no two points get the same name.
A scene's areas may have 250,000 points in all, counting those on walls.

## Options and output
An option's default is in parentheses.

| Option | Meaning |
|-|-|
| `-b`, `--bounces N` | The most walls that an echo bounces off, from 0 to 8 (3) |
| `-r`, `--rate N` | Audio samples per second (48000) |
| `--speed N` | The speed of sound, in meters per second (343) |
| `--strongest N` | List only the N rows of each source that have the most energy, from 1 to 1000000 |
| `--alike SAMPLES,DEGREES,PERCENT` | Also flag pairs of tables that nearly match. These are whole numbers from 0, up to 1000000, 180 and 100 |
| `--paths` | Also list where each echo bounces, from the source on |
| `--json` | Print one JSON object, with `settings`, `listeners`, `identical` and, with `--alike`, `alike` |

Each listening point has a table, with a row for each path that reaches it.
- **delay** is the time from the source, in whole samples.
- **direction** is where the sound comes from, in degrees clockwise from north. It's rounded to the
  nearest degree, but one within a trillionth of a degree of a half may go either way. For a source
  at the listener's own point it's `here`, or `null` in JSON.
- **energy** is the share that the walls leave. Fading with distance is left to the game.

With `--paths`, a row also says where its echo bounces. In examples/hall.txt, the fountain is around
a corner from the door, so the door hears it only off two walls:

    $ out/echoes examples/hall.txt --bounces 2 --paths | head -n 3
    listener door at (2, 2): 1 path
    source    delay  direction    energy  via
    fountain   1093        130  0.902500  (12, 6.333) (4.4, 0)

The exit code is 0 even if tables are flagged, 1 for a mistake in the scene, 2 for a bad option or
an unreadable file, and 3 if the output couldn't be written. It's 141 if a pipe's reader goes away.

## Which paths are heard
A table lists the paths that are *audible*. A path is audible if:
- it bounces on real stretches of wall, and passes through none;
- it doesn't graze a wall, by touching a free end or an outside corner, or by running along the wall;
- it has no more bounces than were asked for;
- it has no bounce off a wall that absorbs everything.

So even the direct sound is dropped if it grazes a wall. A path that hits an inside corner exactly
comes straight back, as one echo off two walls, and that counts as two bounces.

## Surveying a level
To find the places that sound the same to a player who claps, add a clap and cover the rooms with
areas. examples/offices.txt has the walls of two offices, one 10 cm wider than the other, and then:

    clap me
    area west 10 10 20 10 10
    area east 40 10 50 10 10

This command allows 2 milliseconds, 5 degrees and a fifth of the energy. It shows just the end of the
report, which comes after the tables:

    $ out/echoes examples/offices.txt --bounces 1 --alike 96,5,20 | tail -n 3
    no identical tables
    alike tables: west:10,10 east:40,10
    alike tables: west:20,10 east:50,10

Two rows are *close* if they have the same source and, as printed:
- their delays differ by SAMPLES at most;
- their directions differ by DEGREES at most, the short way round (`here` is close only to `here`);
- their energies differ by PERCENT percent of the larger at most.

Two tables are *alike* if all their rows can be paired off one to one, in any order, with each pair
close. Likeness doesn't chain, so it's listed in pairs, in the scene's order. Of a group of identical
tables, only the first point takes part. If there's no pair, the last line is `no alike tables`. In
JSON, the pairs are `"alike":[["A","B"]]`.

## Keeping the strongest echoes
If a game's mixer can play only so many echoes of a sound, `--strongest N` lists just the N rows of
each source that have the most energy, as printed. The direct sound counts as a row, and a clap as a
source. The rows keep their order and their bounces, and the heading counts those that are listed.

    $ out/echoes examples/offices.txt --bounces 1 --strongest 4 | head -n 6
    listener west:10,10 at (10, 10): 4 paths
    source  delay  direction    energy
    me          0       here  1.000000
    me        280        180  0.900000
    me        280        270  0.800000
    me        840          0  0.900000

Where equal energies compete for the last places, the rows that come first in the full table win:
the shorter delay, and then the smaller direction. Above, the 0.8 at 280 samples beat another, which
the full table has at 560.

Tables are identical or alike by the rows that are listed, since those are all that a player hears.
So the option can flag points that the full tables tell apart, and it can lose alike pairs too. Two
points a centimeter apart, on either side of a corridor's middle, have alike tables in full. But with
`--strongest 2`, one keeps only the west wall's echo and the other only the east's, so they aren't
alike.

Where paths tie in both energy and delay, `--strongest` may list another of them after source and
listener are swapped, even if one of them hits a corner. The delays stay the same.

In JSON, `settings` also has `"strongest":N`.

## What's proved, and what's tested
Paths and delays are worked out exactly, in whole numbers. A proof covers every scene, while a test
tries only some.

These are proved of the tables:
- A listener's full table has one row for each audible path from each source, and no other row. For
  a clap, those are the paths from a source at the listener's own point. src/hearing.stet states this
  rule.
- Without `--strongest`, the table is the full one. With it, the table keeps N of each source's rows,
  or all if there are fewer. They're unchanged, and in the same order. No row is left out in favor of
  a weaker one of the same source, and a tie goes to the earlier row.
- A row's delay is its path's travel time, rounded to the nearest sample. Its energy is what the
  path's walls leave, rounded up to a millionth. Where walls overlap, the most absorbent counts.
- Swapping source and listener gives the same list of delays, with or without `--strongest`. In the
  full tables, each delay also has the same energies. src/swapping.stet proves both.
- A corner does the same to a path in both directions. The flat face of a wall always reflects it,
  and an inside corner always sends it back.
- Rows are in order of source, delay, direction and energy. With `--paths`, each row has its own
  path's bounces, in order from the source, and placed to the nearest thousandth of a step.

These are proved of the points that are flagged. With `--strongest`, only the rows that are kept count.
- Points are grouped as identical exactly when their tables have the same rows. None is named twice.
- `--alike` pairs a point with exactly the later points whose tables are alike with its own, once
  each and in order. Of a group of identical tables, only the first point takes part.
- Whether two tables are alike doesn't depend on which comes first. src/tolerances.stet and
  src/pairings.stet state what close and alike mean.

These are proved of the scene:
- No scene is accepted with a source or a listener on a wall.
- An area's rectangle is filled with just the points at its spacing, in order.

These are only tested:
- A row's direction. It's proved to come from the row's own path, but not to be the right number of
  degrees. That uses floating point, and is compared with a plain model on random floor plans.
- Reading the scene and the options, and that a good scene is accepted. That includes an area's corners,
  its points' names and place among the listeners, and that only those on walls are skipped.
- Which mistake is reported, if a scene has several.
- That a comment hides no line behind a break. That's tried on comments of every kind.
- Going through the points for `--alike`, and printing every table, group and pair under the right
  names, as text or JSON. Both are read back on random scenes.
- That `--alike` looks at few tables if their sources or delays are far apart, and is quick on the
  field and the hall in the next section.

The proofs cover runs that finish. They don't rule out a crash, or say how long a run takes. Two
things are checked as the program runs:
- A number that overflows would stop the program. None does in tests at the limits of the grid.
- Each echo's bounces are counted, and one with too many would be dropped.

## Time and memory
The time grows with the number of walls times the number of echoes, and the listeners are shared
among the cores. On one core, with about 1,000 walls, 20 sources and 10,000 listeners, a level of
small rooms takes about 2 seconds, or 15 with 8 bounces. An open hall of pillars has far more
echoes, and takes about 30 seconds, or several minutes.

A clap has echoes at every point, so its time grows with the points times the walls. On four cores,
10,000 points take about 3 seconds among 400 walls, and 13 among 1,000. 250,000 points in one room
take 6.

`--alike` compares a table with those that have the same sources and nearby delays, row for row. So
its time grows with the points, times the others whose delays are within SAMPLES, times the rows.
These were measured on four cores with `--alike 96,5,20`, and a busy machine can take twice as long.

| Survey | Options | Seconds without it | Seconds that it adds |
|-|-|-|-|
| 250,000 points 1 m apart in a field with one building, a source and a clap | | 0.4 | 2 |
| 250,000 points 10 cm apart in a hall, with a clap | | 3 | 2 |
| The same | `-b 8 --strongest 16` | 16 | 2 |
| The same | `-b 8` | 25 | 15 |
| 10,000 points 3 cm apart in one room, with a source | | 0.1 | 1 |
| The same | `-b 8` | 1 | 9 |
| The same, with five sources | `-b 8` | 5 | 12 |
| 10,000 points 10 cm apart in 100 small rooms of one shape, with a clap | `-b 8` | 10 | 3 |

`--alike` is slow, even if it finds few pairs, where each point has thousands of others with nearly
its delays. Directions and energies don't narrow the search. These kinds of survey can take minutes:
- Points that are very close together, above all with many rows. 96 samples are 69 cm of travel. For
  40,000 points 1.5 cm apart in one room, with 8 bounces, it adds 2 minutes.
- Many rooms of one shape, surveyed closely with a clap, that differ only in absorption. For 75,000
  points 2 cm apart in 25 such rooms, it adds a minute and a half.
- A very wide SAMPLES, which compares every two tables. For 250,000 points around one source,
  `--alike 1000000,0,0` adds 8 minutes, and lists 350 million pairs.

The tables are held in memory, at about 70 bytes a row without `--paths`. The alike pairs are
printed as they're found, 128 points' worth at a time.

`--strongest` saves memory and output, but every echo is still traced. With 8 bounces and
`--strongest 16`, a clap at 10,000 points in one room is 11 MB of JSON in place of 93. At 250,000
points it takes about 16 seconds and 220 MB of memory.
