import ./acoustics { Energy }
import ./routes { Offset }

// Each echo's delay is its position.
fn echoes_with(energies: [Energy]) -> List<Echo> {
  List.filled_by(energies.size, at => Echo {
    offset: Offset { x: at, y: 0 },
    delay: at,
    direction: 90,
    energy: energies[at],
    bounces: [],
  })
}

fn positions_kept(energies: [Energy], limit: Limit?) -> List<Int> {
  keep(echoes_with(energies), limit).map(echo => echo.delay)
}

test "the strongest echoes are kept, in their old order" {
  expect positions_kept([0.5, 0.1, 0.9, 0.2, 1], 3) == [0, 2, 4]
  expect positions_kept([0.000001, 0.000002], 1) == [1]
}

test "a tie goes to the earlier echo" {
  expect positions_kept([0.5, 0.5, 0.5, 0.9], 3) == [0, 1, 3]
}

test "all are kept if there's room" {
  limit: Limit? = each(none, 3, 4, 1_000_000)
  expect positions_kept([0.1, 1, 0.5], limit) == [0, 1, 2]
  expect positions_kept([], limit).is_empty()
}

// There are so few levels that ties are common.
const levels: List<Energy> = [0.000001, 0.5, 0.500001, 1]
type Level = Int where 0 <= it < 4
type SmallLimit = Int where 1 <= it <= 12

test "an echo is kept just if fewer than the limit outrank it" (
  drawn: List<Level>,
  limit: SmallLimit,
) {
  energies = drawn.map(level => levels[level])
  var expected = List<Int>()
  for at, energy in energies {
    ahead = energies.count(other => other > energy) + energies[..at].count(other => other == energy)
    if ahead < limit { expected.push(at) }
  }

  expect positions_kept(energies, limit) == expected
}
