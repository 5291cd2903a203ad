// What happens to a path at a point where it touches a wall. The middle of a wall, a seam, a free
// end and every kind of corner differ only in which ways wall leads from the point.
import ./grid { Heading, Point, Sign, Wall }

// The ways in which wall leads away from a point.
pub data Arms { north: Bool, east: Bool, south: Bool, west: Bool }

// Whether some wall covers the whole of that stretch.
spec fn has_wall(walls: [Wall], west: Int, south: Int, east: Int, north: Int) -> Bool {
  any wall in walls {
    wall.west <= west and wall.south <= south and east <= wall.east and north <= wall.north
  }
}

pub fn Arms.at(walls: [Wall], point: Point) -> Arms {
  claim result.north == has_wall(walls, point.x, point.y, point.x, point.y + 1)
  claim result.east == has_wall(walls, point.x, point.y, point.x + 1, point.y)
  claim result.south == has_wall(walls, point.x, point.y - 1, point.x, point.y)
  claim result.west == has_wall(walls, point.x - 1, point.y, point.x, point.y)

  Arms {
    north: walls.any(wall => wall.touches(point) and wall.north > point.y),
    east: walls.any(wall => wall.touches(point) and wall.east > point.x),
    south: walls.any(wall => wall.touches(point) and wall.south < point.y),
    west: walls.any(wall => wall.touches(point) and wall.west < point.x),
  }
}

fn Arms.leads_along_x(self, sign: Sign) -> Bool { (sign > 0 and @east) or (sign < 0 and @west) }
fn Arms.leads_along_y(self, sign: Sign) -> Bool { (sign > 0 and @north) or (sign < 0 and @south) }

// Returns the heading on which a path leaves the point, or none if it stops there. It goes on only
// if the paths just to either side of it would both leave on that heading.
pub fn Arms.rebound(self, arriving: Heading) -> Heading? {
  // A path that goes on has bounced.
  claim result != arriving

  // It never crosses a wall that runs through the point.
  claim if result is some(leaving) and @north and @south { leaving.x == -arriving.x }
  claim if result is some(leaving) and @east and @west { leaving.y == -arriving.y }

  // It never slips through the joint of two walls that meet in front of it or behind it.
  claim if result is some(leaving) and @north != @south and @east != @west {
    leaving == arriving.opposite()
      and arriving == Heading { x: if @east { -1 } else { 1 }, y: if @north { -1 } else { 1 } }
  }

  // It only turns back from a wall that's there on the side that it comes from, and on the side
  // that it leaves by.
  claim if result is some(leaving) and leaving.x != arriving.x {
    (@south or (arriving.y < 0 and leaving.y > 0))
      and (@north or (arriving.y > 0 and leaving.y < 0))
  }

  claim if result is some(leaving) and leaving.y != arriving.y {
    (@west or (arriving.x < 0 and leaving.x > 0)) and (@east or (arriving.x > 0 and leaving.x < 0))
  }

  // It does go on from the flat face of a wall, and from inside a corner. Without these, a rule
  // that stopped every path would meet the claims, and leave no echo to be missed.
  claim if @north
      and @south
      and ((arriving.x > 0 and not @west) or (arriving.x < 0 and not @east)) {
    result is some(leaving) and leaving.x == -arriving.x and leaving.y == arriving.y
  }

  claim if @east
      and @west
      and ((arriving.y > 0 and not @south) or (arriving.y < 0 and not @north)) {
    result is some(leaving) and leaving.x == arriving.x and leaving.y == -arriving.y
  }

  claim if ((arriving.x > 0 and @west) or (arriving.x < 0 and @east))
      and ((arriving.y > 0 and @south) or (arriving.y < 0 and @north)) {
    result is some(leaving) and leaving.x == -arriving.x and leaving.y == -arriving.y
  }

  is_behind_x = @leads_along_x(-arriving.x)
  is_behind_y = @leads_along_y(-arriving.y)
  if is_behind_x and is_behind_y { return arriving.opposite() }
  if @north and @south and arriving.x != 0 and not is_behind_x {
    return Heading { x: -arriving.x, y: arriving.y }
  }

  if @east and @west and arriving.y != 0 and not is_behind_y {
    return Heading { x: arriving.x, y: -arriving.y }
  }

  none
}

// A path that comes back the way another left leaves the way that one came. So if a corner stops a
// path in one direction, it stops it in the other.
pub proof fn rebound_is_reversible(arms: Arms, arriving: Heading, leaving: Heading) {
  claim (arms.rebound(arriving) == leaving)
    == (arms.rebound(leaving.opposite()) == arriving.opposite())
}
