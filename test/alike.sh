#!/bin/sh
# Runs the built program on surveys of 250,000 points, where --alike has to add seconds and not
# minutes.
set -eu

# Checks that --alike finds COUNT pairs at a TOLERANCE, with the rest of the arguments. The time
# that it may take goes by a run without it, to allow for a slow or busy machine.
expect_pairs() {
  count=$1
  tolerance=$2
  shift 2
  start=$(date +%s)
  "$PROGRAM" "$@" > /dev/null
  limit=$((45 + 2 * ($(date +%s) - start)))
  timeout "$limit" "$PROGRAM" "$@" --alike "$tolerance" > out \
    || { echo "$* --alike $tolerance failed, or took over $limit seconds"; exit 1; }
  test "$(grep -c '^alike' out)" = "$count"
}

# Most points of this field hear no echo of their clap, so only the bell's rows tell them apart.
cat > field <<'END'
source bell 200 230
clap me
wall 240 240 260 240 0.1
wall 240 260 260 260 0.1
wall 240 240 240 260 0.1
wall 260 240 260 260 0.1
area a 1 1 500 500 1
END
expect_pairs 4341976 96,5,20 field
expect_pairs 0 0,0,0 field

# An echo that crosses this hall and comes back takes as long from any point, so the search has to
# go by the other rows.
cat > hall <<'END'
step 0.1
clap me
wall 0 0 501 0 0.1
wall 0 501 501 501 0.1
wall 0 0 0 501 0.2
wall 501 0 501 501 0.2
area a 1 1 500 500 1
END
expect_pairs 4722226 96,5,20 hall --bounces 8 --strongest 16
