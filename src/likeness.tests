import random
import ./likeness_model

// There are so few kinds of row that tables are often empty, identical, or just within a tolerance.
fn random_table(edit rng: random.Rng) -> Table {
  rows = List.filled_by(rng.below(5), _ => Row {
    source: rng.below(2),
    delay: rng.below(5),
    direction: if rng.below(6) == 0 { none } else { (359 + rng.below(3)) % 360 },
    energy: 1,
  })

  Table { rows: rows.sorted_by(row => (row.source, row.delay)), paths: none }
}

test "the pairs are those that comparing every two tables finds" (seed: u64) {
  var rng = random.new(seed), found = List<(Int, Int)>()
  tables = List.filled_by(rng.below(60), _ => random_table(edit rng))
  tolerance = Tolerance { samples: rng.below(4), degrees: rng.below(3), percent: 0 }
  likeness = Likeness(tables, tolerance)
  for first in 0..tables.size {
    for second in likeness.paired_with(first) { found.push((first, second)) }
  }

  expect found == likeness_model.pairs(tables, tolerance)
}
