import random
import ./acoustics { Energy }
import ./likeness_model

const tolerance = Tolerance { samples: 2, degrees: 2, percent: 20 }

fn in_order(rows: [Row]) -> List<Row> { rows.sorted_by(row => (row.source, row.delay)) }

fn is_alike(a: [Row], b: [Row]) -> Bool {
  answer = can_pair_off(in_order(a), in_order(b), tolerance)
  expect can_pair_off(in_order(b), in_order(a), tolerance) == answer
  answer
}

// Rows that differ only in direction.
fn from(directions: [Int]) -> List<Row> {
  directions.map(degrees => Row { source: 0, delay: 9, direction: degrees, energy: 1 })
}

test "every row needs a partner of its own" {
  expect is_alike([], [])
  expect not is_alike(from([10]), from([10, 10]))
  expect not is_alike(from([10, 10, 50]), from([10, 50, 50]))
}

test "a long chain of rows gives way to the last" {
  chain = List.filled_by(80, i => 4 * i + 4)
  partners = from(List.filled_by(81, i => 4 * i + 2))
  expect is_alike(from(chain + [0]), partners)
  expect not is_alike(from(chain + [359]), partners)
}

// The rows are crowded, so that each is close to about half of the others.
fn random_rows(edit rng: random.Rng, count: Size) -> List<Row> {
  energies: List<Energy> = [0.4, 0.5, 0.5, 0.6]
  List.filled_by(count, i => Row {
    source: i / 6,
    delay: rng.below(5),
    direction: (358 + rng.below(5)) % 360,
    energy: energies[rng.below(4)],
  })
}

test "tables are alike just if trying every pairing finds one" {
  var rng = random.new(1), alike_count = 0
  for round in 0..4000 {
    a = random_rows(edit rng, round % 9)
    b = random_rows(edit rng, round % 9)
    expected = likeness_model.are_alike(a, b, tolerance)
    expect is_alike(a, b) == expected
    alike_count += Int(expected)
  }

  expect 1000 < alike_count < 3000
}
