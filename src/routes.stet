// Traces a path back from a listener toward a mirror image of the source, to see if it's real.
//
// If the image is 3 steps east and 2 north, then on a grid that's stretched 2 times in x and 3
// times in y it's 6 east and 6 north. The path is a diagonal there, which rays.stet follows
// exactly.
import ./grid { Heading, Point, Wall }
import ./rays { Leg, ends_at, is_path, is_path_along, is_way_back }

// The straight line from a listener to an image, which is a path with its bounces unfolded.
pub data Offset { x: Span, y: Span }

// This is wide enough for the farthest image of a point within the grid's limits.
pub type Span = Int where -20_000_000 <= it <= 20_000_000

// How many times the grid is stretched in each direction.
pub data Stretch { x: Int, y: Int } where x > 0 and y > 0

pub fn Stretch.of(offset: Offset) -> Stretch {
  // `is_route` calls this too, and would rule out a real path if it didn't become a diagonal.
  claim offset.x == 0 or offset.y == 0 or offset.x.abs() * result.x == offset.y.abs() * result.y

  Stretch { x: max(offset.y.abs(), 1), y: max(offset.x.abs(), 1) }
}

pub fn Stretch.point(self, point: Point) -> Point {
  // `is_route` calls this too, so it has to stretch a point just as `walls` stretches a wall.
  claim result.x == point.x * @x and result.y == point.y * @y

  Point { x: point.x * @x, y: point.y * @y }
}

pub fn Stretch.walls(self, walls: [Wall]) -> List<Wall> {
  claim result.size == walls.size
  claim every i, wall in walls {
    result[i].west == wall.west * @x
      and result[i].east == wall.east * @x
      and result[i].south == wall.south * @y
      and result[i].north == wall.north * @y
      and result[i].absorption == wall.absorption
  }

  walls.map(wall => Wall {
    west: wall.west * @x,
    south: wall.south * @y,
    east: wall.east * @x,
    north: wall.north * @y,
    absorption: wall.absorption,
  })
}

// Returns the path from `from` that unfolds to `offset`, if it's real and ends at `to`. Its legs
// are on the stretched grid, and it has none if the offset is zero.
pub fn trace(walls: [Wall], from: Point, to: Point, offset: Offset) -> List<Leg>? {
  claim if offset == Offset { x: 0, y: 0 } {
    (result is not none) == (from == to) and (result else []).is_empty()
  }

  claim if offset != Offset { x: 0, y: 0 } and result is some(legs) {
    is_route(walls, legs, from, to, offset)
  }

  claim every path: [Leg] {
    if is_route(walls, path, from, to, offset) { result is some(legs) and legs == path }
  }

  if offset.x == 0 and offset.y == 0 {
    return if from == to { [] } else { none }
  }

  stretch = Stretch.of(offset)
  heading = Heading { x: offset.x.sign(), y: offset.y.sign() }

  // Any route sets out on this heading, and has this many steps.
  prove every path: [Leg] {
    if is_route(walls, path, from, to, offset) {
      path[0].heading == heading and rays.length(path) == stretch.x * stretch.y
    }
  } by {
    prove rays.length(path) > 0
  }

  legs = try rays.follow(stretch.walls(walls), stretch.point(from), heading, stretch.x * stretch.y)
  if legs[legs.size - 1].end() == stretch.point(to) { legs } else { none }
}

// Whether the legs are a real path between the two points, which unfolds to `offset`. It's only
// about plans that can be stretched without overflow, as all within the grid's limits can.
pub spec fn is_route(walls: [Wall], legs: [Leg], from: Point, to: Point, offset: Offset) -> Bool {
  stretch = Stretch.of(offset)
  stretch.walls(walls) returns _
    and stretch.point(from) returns _
    and stretch.point(to) returns _
    and is_path(stretch.walls(walls), legs)
    and legs[0].start == stretch.point(from)
    and ends_at(legs[legs.size - 1], stretch.point(to))
    and legs[0].heading.x * rays.length(legs) == offset.x * stretch.x
    and legs[0].heading.y * rays.length(legs) == offset.y * stretch.y
}

// What a path unfolds to from its far end: a line that's as long, and points back along the last
// leg.
pub spec fn offset_back(offset: Offset, legs: [Leg]) -> Offset {
  claim result.x.abs() == offset.x.abs() and result.y.abs() == offset.y.abs()

  last = legs.last() else return offset
  Offset {
    x: if last.heading.x > 0 { -offset.x.abs() } else { offset.x.abs() },
    y: if last.heading.y > 0 { -offset.y.abs() } else { offset.y.abs() },
  }
}

// The legs of a route that ends at `end`, run from there to its start.
pub spec fn route_back(legs: [Leg], end: Point, offset: Offset) -> [Leg] {
  rays.way_back(legs, Stretch.of(offset).point(end))
}

// A real path is real from its other end too.
pub proof fn routes_are_reversible(walls: [Wall], legs: [Leg], a: Point, b: Point, offset: Offset) {
  require is_route(walls, legs, a, b, offset)
  claim is_way_back(legs, route_back(legs, b, offset))
  claim Stretch.of(offset_back(offset, legs)) == Stretch.of(offset)
  claim is_route(walls, route_back(legs, b, offset), b, a, offset_back(offset, legs))
  claim offset_back(offset_back(offset, legs), route_back(legs, b, offset)) == offset

  stretch = Stretch.of(offset)
  rays.paths_are_reversible(stretch.walls(walls), legs, route_back(legs, b, offset))
  rays.keeps_its_slant(stretch.walls(walls), legs, legs.size - 1)
  prove rays.length(legs) > 0
  offsets_are_reversible(offset, legs, rays.length(legs))
}

// This has the multiplying, which is quicker to prove away from the walls.
proof fn offsets_are_reversible(offset: Offset, legs: [Leg], length: Int) {
  require legs.size > 0, length > 0
  require legs[0].heading.x * length == offset.x * Stretch.of(offset).x
  require legs[0].heading.y * length == offset.y * Stretch.of(offset).y
  require (legs[legs.size - 1].heading.x == 0) == (legs[0].heading.x == 0)
  require (legs[legs.size - 1].heading.y == 0) == (legs[0].heading.y == 0)
  claim legs[0].heading.x == offset.x.sign() and legs[0].heading.y == offset.y.sign()
  claim Stretch.of(offset_back(offset, legs)) == Stretch.of(offset)
  claim -legs[legs.size - 1].heading.x * length
    == offset_back(offset, legs).x * Stretch.of(offset).x
  claim -legs[legs.size - 1].heading.y * length
    == offset_back(offset, legs).y * Stretch.of(offset).y
}
