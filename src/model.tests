// A slow, plain way to find echoes on a small plan, which shares no code with the real one.
//
// It mirrors the source through every sequence of walls, and shoots two floating-point rays at each
// image, a hair to the left and to the right of the path. So it has no rules about corners.
import ./grid { Point, Wall }

pub data Heard {
  dx: Int,
  dy: Int,
  distance: F64,
  direction: Int,
  bounces: List<(F64, F64)>,
  energy: F64,
}

data Spot { x: F64, y: F64, is_vertical: Bool }
data Hit { line: Int, kept: F64 }
data Shot { x: F64, y: F64, vertical: List<Hit>, horizontal: List<Hit>, spots: List<Spot> }

const hair = 0.000001

fn all_images(walls: [Wall], source: Point, max_bounces: Int) -> Set<Point> {
  var images = Set.of([source])
  for _ in 0..max_bounces {
    for image in images.keys() {
      for wall in walls {
        if wall.west == wall.east {
          images.add(Point { x: 2 * wall.west - image.x, y: image.y })
        } else {
          images.add(Point { x: image.x, y: 2 * wall.south - image.y })
        }
      }
    }
  }

  images
}

// The time at which the ray hits the wall, if it does.
fn time_to(wall: Wall, x: F64, y: F64, dx: F64, dy: F64) -> F64? {
  is_vertical = wall.west == wall.east
  if (is_vertical and dx == 0) or (not is_vertical and dy == 0) { return none }
  time = if is_vertical { (F64(wall.west) - x) / dx } else { (F64(wall.south) - y) / dy }
  is_within = if is_vertical {
    F64(wall.south) <= y + dy * time <= F64(wall.north)
  } else {
    F64(wall.west) <= x + dx * time <= F64(wall.east)
  }

  if is_within and time > hair * hair { time } else { none }
}

// Moves by (dx, dy) in one unit of time, bouncing on the way.
fn shoot(walls: [Wall], from: Point, toward_x: Int, toward_y: Int, side: F64) -> Shot {
  var dx = F64(toward_x), dy = F64(toward_y), left = 1.0
  var shot = Shot {
    x: F64(from.x) - side * dy,
    y: F64(from.y) + side * dx,
    vertical: [],
    horizontal: [],
    spots: [],
  }

  loop {
    time = walls.filter_map(wall => time_to(wall, shot.x, shot.y, dx, dy)).min_by(t => t) else left
    hit = walls.filter(wall => time_to(wall, shot.x, shot.y, dx, dy) == time)
    shot.x += dx * min(time, left)
    shot.y += dy * min(time, left)
    if time >= left { return shot }

    left -= time
    wall = hit.max_by(each_wall => each_wall.absorption) else panic("something was hit")
    shot.spots.push(Spot { x: shot.x, y: shot.y, is_vertical: wall.west == wall.east })
    kept = 1 - F64(wall.absorption.units) / 100
    if wall.west == wall.east {
      shot.vertical.push(Hit { line: wall.west, kept })
      dx = -dx
    } else {
      shot.horizontal.push(Hit { line: wall.south, kept })
      dy = -dy
    }
  }
}

// Two rays can pass on either side of a wall that the path between them would run along.
fn runs_along_a_wall(walls: [Wall], from: Point, to: Point, dx: Int, dy: Int, shot: Shot) -> Bool {
  xs = [from.x, to.x].map(x => x) + shot.vertical.map(hit => hit.line)
  ys = [from.y, to.y].map(y => y) + shot.horizontal.map(hit => hit.line)
  walls.any(wall => {
    (dy == 0
        and wall.south == from.y
        and wall.north == from.y
        and xs.any(x => x > wall.west)
        and xs.any(x => x < wall.east))
      or (dx == 0
        and wall.west == from.x
        and wall.east == from.x
        and ys.any(y => y > wall.south)
        and ys.any(y => y < wall.north))
  })
}

// Turns clockwise from north a degree at a time, to see which way faces the sound best.
fn best_facing(dx: Int, dy: Int) -> Int {
  angles = List.filled_by(360, degrees => F64(degrees).to_radians())
  angles.find_max_by(angle => F64(dx) * angle.sin() + F64(dy) * angle.cos())
    else panic("there are angles")
}

// Where the path bounces, given where the rays beside it do. If they hit walls at right angles,
// it's where those meet.
fn between(a: Spot, b: Spot) -> (F64, F64) {
  if a.is_vertical == b.is_vertical { return ((a.x + b.x) / 2, (a.y + b.y) / 2) }
  if a.is_vertical { (a.x, b.y) } else { (b.x, a.y) }
}

pub fn heard(walls: [Wall], source: Point, listener: Point, max_bounces: Int) -> List<Heard> {
  var found = List<Heard>()
  for image in all_images(walls, source, max_bounces) {
    dx = image.x - listener.x
    dy = image.y - listener.y
    left = shoot(walls, listener, dx, dy, hair)
    right = shoot(walls, listener, dx, dy, -hair)
    if (left.x - F64(source.x)).abs() + (left.y - F64(source.y)).abs() > 0.01 { continue }
    if left.vertical.map(hit => hit.line) != right.vertical.map(hit => hit.line) { continue }
    if left.horizontal.map(hit => hit.line) != right.horizontal.map(hit => hit.line) { continue }
    if runs_along_a_wall(walls, listener, source, dx, dy, left) { continue }

    left_hits = left.vertical + left.horizontal
    right_hits = right.vertical + right.horizontal
    var energy = 1.0
    for i, hit in left_hits { energy *= min(hit.kept, right_hits[i].kept) }
    if left_hits.size <= max_bounces and energy > 0 {
      distance = F64(dx * dx + dy * dy).sqrt()
      direction = best_facing(dx, dy)
      spots = List.filled_by(left.spots.size, i => between(left.spots[i], right.spots[i]))
      found.push(Heard { dx, dy, distance, direction, bounces: spots.reversed(), energy })
    }
  }

  found
}
