// Reads the bounces off a traced path: where each is, and how much it absorbs.
import ./grid { Absorption, Point, Wall }
import ./rays { Leg }
import ./routes { Offset, Stretch }

// A bounce is usually between grid points, so its place is rounded. Nothing is worked out from it.
pub type Position = Decimal(3)
pub data Bounce { x: Position, y: Position, absorption: Absorption }

// Lists the bounces in the order that the sound makes them. An inside corner is two at one place.
pub fn along(walls: [Wall], legs: [Leg], offset: Offset) -> List<Bounce> {
  stretch = Stretch.of(offset)
  stretched = stretch.walls(walls)
  var bounces = List<Bounce>()
  for i in reverse 1..legs.size {
    before = legs[i - 1].heading
    after = legs[i].heading
    point = legs[i].start
    x = unstretched(point.x, stretch.x)
    y = unstretched(point.y, stretch.y)

    // In an inside corner, the walls that go on behind it are in another room.
    is_corner = before.x != after.x and before.y != after.y
    inside = Point { x: point.x + after.x, y: point.y + after.y }
    if before.x != after.x {
      face = if is_corner { Point { x: point.x, y: inside.y } } else { point }
      absorption = most_absorbent(stretched, point, face, is_vertical: true)
      bounces.push(Bounce { x, y, absorption })
    }

    if before.y != after.y {
      face = if is_corner { Point { x: inside.x, y: point.y } } else { point }
      absorption = most_absorbent(stretched, point, face, is_vertical: false)
      bounces.push(Bounce { x, y, absorption })
    }
  }

  bounces
}

fn unstretched(coordinate: Int, times: Int) -> Position {
  Position.from_ratio(coordinate, times, :half_up) else panic("a bounce is on the grid")
}

// Walls may overlap, or meet at a seam. This picks among those that touch both points.
fn most_absorbent(walls: [Wall], a: Point, b: Point, is_vertical: Bool) -> Absorption {
  walls
      .filter(wall => wall.is_vertical() == is_vertical and wall.touches(a) and wall.touches(b))
      .map(wall => wall.absorption)
      .max()
    else panic("a path only bounces on a wall")
}
