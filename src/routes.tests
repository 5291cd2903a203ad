import ./floor_plans { at, room, wall }

fn leg_count(walls: [Wall], from: Point, to: Point, x: Span, y: Span) -> Int? {
  trace(walls, from, to, Offset { x, y }).map(legs => legs.size)
}

test "a bounce between grid points is found exactly" {
  // The image of (2, 2) in the floor is (2, -2), so the path from (1, 1) bounces at x = 4/3.
  legs = trace(room(6, 4), at(1, 1), at(2, 2), Offset { x: 1, y: -3 }) else panic("it's real")
  expect legs.map(leg => leg.end()) == [at(4, 0), at(6, 2)]
}

test "a path is rejected if it misses its wall, or another is in the way" {
  expect leg_count([wall(1, 0, 2, 0)], at(1, 1), at(2, 2), 1, -3) == 2
  expect leg_count([wall(2, 0, 3, 0)], at(1, 1), at(2, 2), 1, -3) is none
  expect leg_count([wall(2, 0, 2, 3)], at(1, 1), at(3, 2), 2, 1) is none
}

test "a listener hears a source at the same point, directly and off a wall" {
  expect leg_count(room(6, 4), at(1, 1), at(1, 1), 0, 0) == 0
  expect leg_count(room(6, 4), at(1, 1), at(1, 1), 10, 0) == 2
  expect leg_count(room(6, 4), at(1, 1), at(2, 1), 0, 0) is none
}
