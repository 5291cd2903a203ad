import ./floor_plans { at, room, wall }

fn seen(walls: [Wall], source: Point, listener: Point, max_bounces: Size) -> Set<Point> {
  Images.of(walls, source, max_bounces).seen_from(listener)
}

test "a room has an image behind each wall" {
  expect seen(room(6, 4), at(1, 1), at(2, 3), 0) == Set.of([at(1, 1)])
  expect seen(room(6, 4), at(1, 1), at(2, 3), 1)
    == Set.of([at(1, 1), at(-1, 1), at(11, 1), at(1, -1), at(1, 7)])
}

test "nothing is proposed through a wall, or past its end" {
  expect seen(room(6, 4), at(1, 1), at(7, 1), 8).is_empty()
  expect seen([wall(0, 0, 2, 0)], at(1, 1), at(9, 1), 8) == Set.of([at(1, 1)])
}

test "a wall that's drawn in pieces makes no more beams than a whole one" {
  pieces = [wall(-4, 0, -1, 0), wall(2, 0, 5, 0), wall(-1, 0, 3, 0)]
  expect Images.of(pieces, at(1, 1), 2).beams.size
    == Images.of([wall(-4, 0, 5, 0)], at(1, 1), 2).beams.size
}
