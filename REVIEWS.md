# Reviews

## 2027-01-08, of da9ae43
I found one bug, which is about time. I saw no wrong answer and no panic.

### Bug: with 8 bounces, `--alike` takes minutes on a large survey
The input is a 50 m hall with a point every 10 cm. That's the 250,000 points that README.md times:

    step 0.1
    clap me
    wall 0 0 501 0 0.1
    wall 0 501 501 501 0.1
    wall 0 0 0 501 0.2
    wall 501 0 501 501 0.2
    area a 1 1 500 500 1

| Options | Pairs | Time, on four cores |
|-|-|-|
| `-b 3 --strongest 16` | | 6 s |
| `-b 3 --strongest 16 --alike 96,5,20` | 4,736,732 | 12 s |
| `-b 8 --strongest 16` | | 29 and 58 s |
| `-b 8 --strongest 16 --alike 96,5,20` | 4,722,226 | **211, 262 and 269 s** |
| `-b 8 --strongest 16 --alike 0,0,0` | 0 | **172 s** |

**The right answer** is the same output, with `--alike` adding seconds. At 3 bounces it adds 7, for as
many tables, of as many rows, and with as many pairs.

**What it did:** it added three to four minutes. With a quarter of the points (251 and 250 in place
of 501 and 500) it added 15 s, so the time grows with about the square of the points, though the
pairs only grow fourfold. Without `--strongest` it added 200 s at 8 bounces, 80 at 4, and 13 at 3.
README.md warns of points with nearly the same delays, as with a very wide tolerance. But each point
here is alike with only about 38 others, and it's slow with no tolerance and no pair too.

README.md's "up to about 5 seconds for 10,000 points in small rooms, or 15 with 8 bounces" is also
low where the rooms differ only in absorption. 25 rooms of 2.1 m added 7 s, or 21 to 33 with 8
bounces. 100 rooms of 1.1 m added 15 s, or 52. Times on this machine varied by up to a factor of two.

### For the owner to decide
NOTES.md gives each of these rules, and the program follows them, but they could hurt a user.
1. **`--strongest` flags points that the full tables tell apart.** examples/offices.txt has no
   identical tables, but with `--strongest 5` all four points are identical. The text report doesn't
   say that rows were left out. This is the open question in NOTES.md.
2. **A CR alone after a comment loses the next line, with no warning.** Take
   `# divider<CR>wall 3 0 3 9 0.1`, and then `source s 0 4` and `listener l 6 4` on lines of their
   own. The listener hears the source in full through the wall, and the exit code is 0.
3. **Grazing leaves a line of silent points.** With `wall 4 0 6 0 0` and `source s 0 0`, (10, 0) hears
   nothing, while (10, 1) and (10, -1) hear it in full. An earlier ticket settled this as built.
4. **A curtain that's drawn on a wall deadens both of its sides.** With `wall 0 0 10 0 0.05` and
   `wall 0 0 10 0 1`, a clap has no echo at (5, 3), nor in the next room at (5, -3).

### What I tried
- An exact model of my own, which settles a corner by tracing a ray to either side of it. It agreed
  with the text and the JSON on 3,755 random scenes and 114,790 rows. They had crossing and
  overlapping walls, claps, areas, up to 8 bounces, the limits of the grid, step, rate and speed,
  `--paths`, `--strongest` with its ties, and identical and alike tables.
- 360 direct sounds whose directions are as near to a half degree as the grid allows. All were right.
- Odd numbers, names and options, names that clash, a scene given twice, UTF-16, a link, a named
  pipe, a slow pipe, the tool's own output as its input, and a full or closed output.
- 250,000 points with up to 8 bounces (4.2 GB without `--strongest`), and a clap among 256 pillars.

## 2027-01-08, of bd2892a
The code is the same as in the review above, so its bug is still open. I found one more, which is also
about the time of `--alike`. I saw no panic, and no wrong answer that a player could hear.

### Bug: `--alike` takes minutes outdoors if the clap's line comes after the source's
The input is a 500 m field with one building and a point every meter, at the default 3 bounces:

    source bell 200 230
    clap me
    wall 240 240 260 240 0.1
    wall 240 260 260 260 0.1
    wall 240 240 240 260 0.1
    wall 260 240 260 260 0.1
    area a 1 1 500 500 1

| Options | Pairs | Time as written | With the first two lines swapped |
|-|-|-|-|
| none | | 0.5 s | 0.5 s |
| `--alike 96,5,20` | 4,341,976 | **175, 189 and 192 s** | 8 and 10 s |
| `--alike 0,0,0` | 0 | **176 s** | 1 s |

**The right answer** is the same output in seconds. The order of those two lines only orders a table's
rows, and both orders list the very same pairs.

**What it did:** it took three minutes. With a quarter of the points (`area a 126 126 375 375 1`) it
took 9 s, or 0.5 with the lines swapped, so the time grows with at least the square of the points.
Unlike the earlier bug, it needs neither a large table nor 8 bounces: nine tables in ten have one or
two rows. A fix should be timed on both inputs.

README.md's "15 with 8 bounces" for 10,000 points is low for a single room too. Take four walls of
0.1 around (0, 0) to (101, 101), with `step 0.03` and `area a 1 1 100 100 1`. With a source at (3, 2),
`-b 8 --alike 96,5,20` added 43 s to 1. With four more at (40, 13), (77, 24), (19, 35) and (56, 46),
it added 55 and 71 s to 6, for an eighth as many pairs.

### For the owner to decide
The program follows NOTES.md in each of these.
1. **`--strongest` can also take a flag away.** README.md says only that more points may be flagged.
   Take `step 0.01`, `clap me`, `wall 0 0 0 900 0.1` and `wall 201 0 201 900 0.1`, with listeners at
   (100, 450) and (101, 450). They're a centimeter apart, and `--alike 96,5,20` pairs them. With
   `--strongest 2` it doesn't, since one keeps only the west wall's echo and the other only the
   east's. So a player who moves that centimeter hears the echo jump from side to side. This bears on
   the open question in NOTES.md.
2. **With `--strongest`, a path into a corner can be listed in one direction and not the other.**
   Take four walls of 0.1 around (0, 0) to (6, 6), and `--strongest 15 --paths`. From (1, 2) to (2, 2),
   the path by the corner (0, 6) and then (1.5, 0) is listed. From (2, 2) to (1, 2), it loses a tie to
   another path with the same delay and energy. NOTES.md allows that, but SPEC.md says that such a
   path "is handled the same way in both directions".

### What I tried
- 40 random maps, of 15 to 40 tiles a side, at 8 bounces (43,046 rows). The tables held when a
  map was turned, mirrored, or scaled out to the grid's edge, when its walls were cut up, doubled and
  shuffled, and when source and listener were swapped. Ten also matched between `stet build` and
  `stet release`.
- 237,339 listeners and area points mixed together. Their names, order and identical groups were right.
- Other large scenes: 34,304 walls drawn a step at a time, round rooms drawn as stairs, fences, 1,024
  pillars, 200,000 sources, a million listeners and 250,000 areas. None took over 13 s. A clap at
  10,000 points among 1,024 walls took 11 s, or 94 with 8 bounces, which the owner has accepted.
- Directions of far echoes that are next to a half degree. One is rounded the wrong way, but it needs
  a room as wide as the grid, and is less than 1e-14 of a degree from the half, so I don't count it.
  With four walls at ±1000000, `source s -40939 -600000`, `listener l 0 626982` and `-b 7`, the echo
  at 1584136213 samples is at 118, where 117 is nearer.
- Names in other scripts and with joiners. `clap C#4` is named `C`, since `#` begins a comment.
- Non-blocking pipes and sockets, a terminal as input, signals, a limit on the output's size, output
  added to the scene's own file, odd file names, a scene cut short at every byte, and one to four cores.
