#!/bin/sh
# Runs the built program on the largest surveys. Work that grew with the square of the points
# wouldn't finish.
set -eu

# Prints a square room of a NAME, from WEST and of a SIZE, with a listening point at every step.
room() {
  east=$(($2 + $3))
  echo "wall $2 0 $east 0 0.1"
  echo "wall $2 $3 $east $3 0.1"
  echo "wall $2 0 $2 $3 0.1"
  echo "wall $east 0 $east $3 0.1"
  echo "area $1 $(($2 + 1)) 1 $((east - 1)) $(($3 - 1)) 1"
}

# This has all 250,000 points. A step moves an echo by 2 samples, so each point is alike with just
# its eight neighbors.
{ echo 'clap me'; room hall 0 501; } > hall
"$PROGRAM" hall --bounces 1 --rate 343 --alike 2,0,0 > out
test "$(grep -c '^listener .*: 5 paths$' out)" = 250000
test "$(grep -c '^alike' out)" = $((2 * 500 * 499 + 2 * 499 * 499))

# These have over 10,000 points. One office is 5 cm larger than the other.
{ echo 'step 0.05'; echo 'clap me'; room a 0 72; room b 100 73; } > offices
"$PROGRAM" offices --alike 96,5,20 > out
grep -qx 'no identical tables' out
grep -qx 'alike tables: a:20,30 b:120,30' out
test "$(grep -cx 'alike tables: a:20,30 b:130,20' out)" = 0

# With 8 bounces, each of these 10,000 points has 145 rows. All four walls absorb alike, so the
# strongest 13 are those with up to 2 bounces. Only the first line, with the settings, differs.
{ echo 'clap me'; room plain 0 101; } > plain
"$PROGRAM" plain --json --paths --bounces 8 --strongest 13 > strongest
"$PROGRAM" plain --json --paths --bounces 2 > nearest
test "$(grep -c '^{"name"' strongest)" = 10000
sed '1s/"bounces":8,"strongest":13/"bounces":2/' strongest | cmp - nearest
