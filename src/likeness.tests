import random
import ./likeness_model
import ./tables { identical_groups }

fn pairs(tables: [Table], tolerance: Tolerance) -> List<(Int, Int)> {
  var found = List<(Int, Int)>()
  Likeness(tables, identical_groups(tables), tolerance)
    .each_pair((first, second) => found.push((first, second)))
  found
}

// Makes a table of each list of rows, and compares the pairs at a small, random tolerance.
fn expect_same_as_model(edit rng: random.Rng, drawn: [List<Row>]) {
  tables =
    drawn.map(rows => Table { rows: rows.sorted_by(row => (row.source, row.delay)), paths: none })

  tolerance = Tolerance { samples: rng.below(4), degrees: rng.below(3), percent: 0 }
  expect pairs(tables, tolerance) == likeness_model.pairs(tables, tolerance)
}

// There are so few kinds of row that tables are often empty, identical, or just within a tolerance.
test "the pairs are those that comparing every two tables finds" (seed: u64) {
  var rng = random.new(seed)
  drawn = List.filled_by(rng.below(60), _ => List.filled_by(rng.below(5), _ => Row {
    source: rng.below(2),
    delay: rng.below(5),
    direction: if rng.below(6) == 0 { none } else { (359 + rng.below(3)) % 360 },
    energy: 1,
  }))

  expect_same_as_model(edit rng, drawn)
}

// These are the same size and have one source, so that they fill a tree with many forks.
test "crowded tables have the pairs that comparing every two of them finds" (seed: u64) {
  var rng = random.new(seed)
  size = rng.below(4)
  drawn = List.filled_by(150, _ => List.filled_by(size, _ => Row {
    source: 0,
    delay: rng.below(12),
    direction: rng.below(3),
    energy: 1,
  }))

  expect_same_as_model(edit rng, drawn)
}

test "no pair is lost, repeated or out of order at the end of a batch" {
  count = each(1, 2, 3) * batch_size + each(-1..=2)
  tables = List.filled_by(count, delay => Table {
    rows: [Row { source: 0, delay, direction: 0, energy: 1 }],
    paths: none,
  })

  expect pairs(tables, Tolerance { samples: 1, degrees: 0, percent: 0 })
    == List.filled_by(count - 1, first => (first, first + 1))
}

// Each table is near at most two others, so the search has no need to look at many.
fn check_few_candidates(tables: [Table]) {
  likeness =
    Likeness(tables, identical_groups(tables), Tolerance { samples: 1, degrees: 0, percent: 0 })
  for table in tables { expect likeness.candidates(table.rows).size <= 30 }
}

type RowCount = Int where 1 <= it <= 20

// The points of a square have the same rows, but for one that tells how far east a point is, and
// one how far north. Those may be the same row.
test "few tables are looked at, whichever rows' delays tell them apart" (
  count: RowCount,
  east: u8,
  north: u8,
) {
  check_few_candidates(List.filled_by(40 * 40, point => {
    var rows = List.filled_by(count, source => Row { source, delay: 0, direction: 0, energy: 1 })
    rows[Int(east) % count].delay += point % 40
    rows[Int(north) % count].delay += point / 40 * 100
    Table { rows, paths: none }
  }))
}

test "few tables are looked at, whichever row's source tells them apart" (count: RowCount, at: u8) {
  check_few_candidates(List.filled_by(100, room => {
    var rows =
      List.filled_by(count, i => Row { source: 100 * i, delay: 0, direction: 0, energy: 1 })
    rows[Int(at) % count].source += room
    Table { rows, paths: none }
  }))
}
