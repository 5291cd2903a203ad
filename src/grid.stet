// Points, headings and walls on the grid. x grows to the east, and y to the north.

pub data Point { x: Int, y: Int }

pub type Sign = Int where -1 <= it <= 1

// One of the eight compass headings, as a step to a neighboring point.
pub data Heading { x: Sign, y: Sign } where x != 0 or y != 0

pub fn Heading.opposite(self) -> Heading { Heading { x: -@x, y: -@y } }

// The share of a sound's energy that a wall takes from it at a bounce.
pub type Hundredths = Decimal(2)
pub type Absorption = Hundredths where 0 <= it <= 1

// A wall has no thickness, includes both of its ends, and reflects on both of its sides.
pub data Wall { west: Int, south: Int, east: Int, north: Int, absorption: Absorption }
  where (west == east and south < north) or (south == north and west < east)

// Returns none unless the ends differ, and share a row or a column.
pub fn Wall.between(a: Point, b: Point, absorption: Absorption) -> Wall? {
  claim (result is not none) == ((a.x == b.x) != (a.y == b.y))

  if (a.x == b.x) == (a.y == b.y) { return none }
  Wall {
    west: min(a.x, b.x),
    south: min(a.y, b.y),
    east: max(a.x, b.x),
    north: max(a.y, b.y),
    absorption,
  }
}

pub fn Wall.is_vertical(self) -> Bool { @west == @east }

pub fn Wall.touches(self, point: Point) -> Bool {
  @west <= point.x <= @east and @south <= point.y <= @north
}
