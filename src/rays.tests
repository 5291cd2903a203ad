import ./floor_plans { at, room, wall }

const northeast = Heading { x: 1, y: 1 }
const east = Heading { x: 1, y: 0 }

// Where each leg ends, for a ray from (1, 1).
fn stops(walls: [Wall], heading: Heading, steps: Int) -> List<Point>? {
  legs = try follow(walls, at(1, 1), heading, steps)
  legs.map(leg => leg.end())
}

test "a ray goes around a room" {
  expect stops([], northeast, 3) == [at(4, 4)]
  expect stops(room(6, 4), northeast, 8) == [at(4, 4), at(6, 2), at(4, 0), at(3, 1)]
  expect stops(room(6, 4), east, 12) == [at(6, 1), at(0, 1), at(1, 1)]
}

test "a ray comes straight back out of a corner" {
  expect stops(room(4, 4), northeast, 5) == [at(4, 4), at(2, 2)]
}

test "a ray that grazes the end of a wall, or runs along one, stops" {
  expect stops([wall(3, 3, 3, 9)], northeast, 5) is none
  expect stops([wall(3, 1, 4, 1)], east, 5) is none
  expect stops([wall(3, 4, 3, 9)], northeast, 5) == [at(6, 6)]
}
