import ./floor_plans { at, wall }

const north = Heading { x: 0, y: 1 }
const northeast = Heading { x: 1, y: 1 }
const east = Heading { x: 1, y: 0 }
const southeast = Heading { x: 1, y: -1 }
const south = Heading { x: 0, y: -1 }
const southwest = Heading { x: -1, y: -1 }

fn at_origin(walls: [Wall]) -> Arms { Arms.at(walls, at(0, 0)) }

test "the middle of a wall is a mirror, and so is a seam" {
  for arms in [at_origin([wall(-2, 0, 2, 0)]), at_origin([wall(-2, 0, 0, 0), wall(0, 0, 2, 0)])] {
    expect arms.rebound(southeast) == northeast
    expect arms.rebound(northeast) == southeast
    expect arms.rebound(south) == north
    expect arms.rebound(east) is none
  }
}

test "a corner sends a path back from inside, and stops it from outside" {
  arms = at_origin([wall(0, 0, 2, 0), wall(0, 0, 0, 2)])
  expect arms.rebound(southwest) == northeast
  expect arms.rebound(each(northeast, southeast, north, east)) is none
}

test "a T is two inside corners and a flat back" {
  arms = at_origin([wall(-2, 0, 2, 0), wall(0, 0, 0, 2)])
  expect arms.rebound(southwest) == northeast
  expect arms.rebound(southeast) == southeast.opposite()
  expect arms.rebound(northeast) == southeast
  expect arms.rebound(north) == south
}

test "the free end of a wall stops every path" (arriving: Heading) {
  expect at_origin([wall(0, 0, 2, 0)]).rebound(arriving) is none
}
