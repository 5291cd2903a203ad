#!/bin/sh
# Runs the built program on a level of 256 rooms with doorways, which has 1,024 walls.
set -eu

awk 'BEGIN {
  for (line = 0; line <= 320; line += 20) for (at = 0; at < 320; at += 20) {
    if (line == 0 || line == 320) { wall(line, at, at + 20) }
    else { wall(line, at, at + 8); wall(line, at + 12, at + 20) }
  }
}
function wall(line, from, to) {
  print "wall", line, from, line, to, 0.1
  print "wall", from, line, to, line, 0.2
}' > walls

# Prints COUNT places of a KIND, spread over a square of SIZE. Odd coordinates are never on a wall.
places() {
  awk -v kind="$1" -v count="$2" -v size="$3" 'BEGIN {
    half = size / 2
    for (i = 0; i < count; i++) {
      print kind, "p" i, 2 * (i * 37 % half) + 1, 2 * ((i * 11 + int(i / half)) % half) + 1
    }
  }'
}

{ cat walls; places source 20 320; places listener 10000 320; } > level
"$PROGRAM" level --json > level.json
test "$(grep -c '^{"name"' level.json)" = 10000

# Every place is both a source and a listener, so swapping the names must give the same delays.
{ cat walls; places source 30 80; places listener 30 80; } > both
"$PROGRAM" both --bounces 8 > tables
awk '$1 == "listener" { listener = $2 } $1 ~ /^p[0-9]/ { print $1, listener, $2, $4 }' tables \
  | sort > there
awk '{ print $2, $1, $3, $4 }' there | sort > back
test "$(wc -l < there)" -gt 10000
cmp there back
