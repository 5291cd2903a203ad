// Fills a rectangle with evenly spaced points.
import ./grid { Point }

pub type Spacing = Int where 1 <= it <= 1_000_000

// A rectangle includes its edges, and may be a line or a single point.
pub data Area { west: Int, south: Int, east: Int, north: Int, spacing: Spacing }
  where west <= east and south <= north

// Takes any two opposite corners.
pub fn Area.between(a: Point, b: Point, spacing: Spacing) -> Area {
  Area {
    west: min(a.x, b.x),
    south: min(a.y, b.y),
    east: max(a.x, b.x),
    north: max(a.y, b.y),
    spacing,
  }
}

fn Area.columns(self) -> Int { (@east - @west) / @spacing + 1 }
fn Area.rows(self) -> Int { (@north - @south) / @spacing + 1 }

// Counts the points without listing them, since there may be trillions.
pub fn Area.point_count(self) -> Int { @rows() * @columns() }

spec fn Area.has(self, point: Point) -> Bool {
  @west <= point.x <= @east
    and @south <= point.y <= @north
    and (point.x - @west) % @spacing == 0
    and (point.y - @south) % @spacing == 0
}

spec fn is_before(point: Point, x: Int, y: Int) -> Bool {
  point.y < y or (point.y == y and point.x < x)
}

spec fn is_in_order(points: [Point]) -> Bool {
  every j in 0..points.size {
    every i in 0..j { is_before(points[i], points[j].x, points[j].y) }
  }
}

// Whether these are the area's points before that row and column, in order.
spec fn Area.is_filled_to(self, points: [Point], row: Int, column: Int) -> Bool {
  x = @west + column * @spacing
  y = @south + row * @spacing
  points.size == row * @columns() + column
    and is_in_order(points)
    and (every point in points { @has(point) and is_before(point, x, y) })
    and (every point: Point {
      if @has(point) and is_before(point, x, y) { points.has(point) }
    })
}

// Lists the points from the south-west corner, west to east, and the southernmost row first.
pub fn Area.points(self) -> List<Point> {
  claim result.size == @point_count()
  claim every point in result { @has(point) }
  claim every point: Point {
    if @has(point) { result.has(point) }
  }

  claim is_in_order(result)

  var points = List<Point>()
  for row in 0..@rows() {
    invariant @is_filled_to(points, row, 0)

    for column in 0..@columns() {
      invariant @is_filled_to(points, row, column)

      points.push(Point { x: @west + column * @spacing, y: @south + row * @spacing })
    }
  }

  points
}
