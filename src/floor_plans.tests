// Short ways to build floor plans in tests.
import ./grid { Absorption, Point, Wall }

pub fn at(x: Int, y: Int) -> Point { Point { x, y } }

pub fn wall(x1: Int, y1: Int, x2: Int, y2: Int, absorption: Absorption = 0) -> Wall {
  Wall.between(at(x1, y1), at(x2, y2), absorption) else panic("a test's wall is straight")
}

// A closed room with a corner at the origin.
pub fn room(width: Int, height: Int) -> List<Wall> {
  [
    wall(0, 0, width, 0),
    wall(width, 0, width, height),
    wall(width, height, 0, height),
    wall(0, height, 0, 0),
  ]
}
