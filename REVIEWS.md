# Reviews

## 2027-01-08, of da9ae43
I found one bug, which is about time. I saw no wrong answer and no panic.

### Bug: with 8 bounces, `--alike` takes minutes on a large survey
The input is a 50 m hall with a point every 10 cm. That's the 250,000 points that README.md times:

    step 0.1
    clap me
    wall 0 0 501 0 0.1
    wall 0 501 501 501 0.1
    wall 0 0 0 501 0.2
    wall 501 0 501 501 0.2
    area a 1 1 500 500 1

| Options | Pairs | Time, on four cores |
|-|-|-|
| `-b 3 --strongest 16` | | 6 s |
| `-b 3 --strongest 16 --alike 96,5,20` | 4,736,732 | 12 s |
| `-b 8 --strongest 16` | | 29 and 58 s |
| `-b 8 --strongest 16 --alike 96,5,20` | 4,722,226 | **211, 262 and 269 s** |
| `-b 8 --strongest 16 --alike 0,0,0` | 0 | **172 s** |

**The right answer** is the same output, with `--alike` adding seconds. At 3 bounces it adds 7, for as
many tables, of as many rows, and with as many pairs.

**What it did:** it added three to four minutes. With a quarter of the points (251 and 250 in place
of 501 and 500) it added 15 s, so the time grows with about the square of the points, though the
pairs only grow fourfold. Without `--strongest` it added 200 s at 8 bounces, 80 at 4, and 13 at 3.
README.md warns of points with nearly the same delays, as with a very wide tolerance. But each point
here is alike with only about 38 others, and it's slow with no tolerance and no pair too.

README.md's "up to about 5 seconds for 10,000 points in small rooms, or 15 with 8 bounces" is also
low where the rooms differ only in absorption. 25 rooms of 2.1 m added 7 s, or 21 to 33 with 8
bounces. 100 rooms of 1.1 m added 15 s, or 52. Times on this machine varied by up to a factor of two.

### For the owner to decide
NOTES.md gives each of these rules, and the program follows them, but they could hurt a user.
1. **`--strongest` flags points that the full tables tell apart.** examples/offices.txt has no
   identical tables, but with `--strongest 5` all four points are identical. The text report doesn't
   say that rows were left out. This is the open question in NOTES.md.
2. **A CR alone after a comment loses the next line, with no warning.** Take
   `# divider<CR>wall 3 0 3 9 0.1`, and then `source s 0 4` and `listener l 6 4` on lines of their
   own. The listener hears the source in full through the wall, and the exit code is 0.
3. **Grazing leaves a line of silent points.** With `wall 4 0 6 0 0` and `source s 0 0`, (10, 0) hears
   nothing, while (10, 1) and (10, -1) hear it in full. An earlier ticket settled this as built.
4. **A curtain that's drawn on a wall deadens both of its sides.** With `wall 0 0 10 0 0.05` and
   `wall 0 0 10 0 1`, a clap has no echo at (5, 3), nor in the next room at (5, -3).

### What I tried
- An exact model of my own, which settles a corner by tracing a ray to either side of it. It agreed
  with the text and the JSON on 3,755 random scenes and 114,790 rows. They had crossing and
  overlapping walls, claps, areas, up to 8 bounces, the limits of the grid, step, rate and speed,
  `--paths`, `--strongest` with its ties, and identical and alike tables.
- 360 direct sounds whose directions are as near to a half degree as the grid allows. All were right.
- Odd numbers, names and options, names that clash, a scene given twice, UTF-16, a link, a named
  pipe, a slow pipe, the tool's own output as its input, and a full or closed output.
- 250,000 points with up to 8 bounces (4.2 GB without `--strongest`), and a clap among 256 pillars.
