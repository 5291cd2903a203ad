// What it means for a beam to be split by the wall that each of its rays hits first.
//
// A ray on the edge between two wedges belongs to both, and a wedge with no width is dropped. So
// these follow a ray that's turned a hair toward the y axis, or off that axis if it's on it. The
// turned ray is in exactly one wedge, and never hits a corner.
part of images

spec fn is_ray(ray: Ray) -> Bool { ray.x >= 0 and ray.y >= 0 and ray.x + ray.y > 0 }

// Whether that point of a frame is on the y axis's side of the turned ray.
spec fn is_past(x: Int, y: Int, ray: Ray) -> Bool {
  opaque
  if ray.x == 0 { x == 0 } else { ray.y * x < y * ray.x }
}

spec fn Wedge.begins_past(self, ray: Ray) -> Bool { is_past(@first.x, @first.y, ray) }
spec fn Wedge.ends_past(self, ray: Ray) -> Bool { is_past(@last.x, @last.y, ray) }

spec fn Wedge.holds(self, ray: Ray) -> Bool {
  is_ray(ray) and not @begins_past(ray) and @ends_past(ray)
}

// A Mirror, in numbers that can't overflow.
spec data Line { is_vertical: Bool, distance: Int }

spec fn line_of(mirror: Mirror?) -> Line? {
  if mirror is some(line) {
    Line { is_vertical: line.is_vertical, distance: line.distance }
  } else {
    none
  }
}

// A beam's frame and where in it the beam starts, in numbers that can't overflow.
spec data View { x: Int, y: Int, is_east: Bool, is_north: Bool, start_x: Int, start_y: Int }

spec fn Beam.view(self) -> View {
  View {
    x: @frame.image.x,
    y: @frame.image.y,
    is_east: @frame.heading.x > 0,
    is_north: @frame.heading.y > 0,
    start_x: if @start is some(start) and start.is_vertical { start.distance } else { 0 },
    start_y: if @start is some(start) and not start.is_vertical { start.distance } else { 0 },
  }
}

spec fn View.near_x(self, wall: Wall) -> Int {
  if @is_east { wall.west - @x } else { @x - wall.east }
}

spec fn View.far_x(self, wall: Wall) -> Int {
  if @is_east { wall.east - @x } else { @x - wall.west }
}

spec fn View.near_y(self, wall: Wall) -> Int {
  if @is_north { wall.south - @y } else { @y - wall.north }
}

spec fn View.far_y(self, wall: Wall) -> Int {
  if @is_north { wall.north - @y } else { @y - wall.south }
}

spec fn View.line(self, wall: Wall) -> Line {
  is_vertical = wall.west == wall.east
  Line { is_vertical, distance: if is_vertical { @far_x(wall) } else { @far_y(wall) } }
}

// Whether the part of the wall that's beyond the start has an end on each side of the ray.
spec fn View.hits(self, wall: Wall, ray: Ray) -> Bool {
  @far_x(wall) > @start_x
    and @far_y(wall) > @start_y
    and not is_past(@far_x(wall), max(@near_y(wall), @start_y), ray)
    and is_past(max(@near_x(wall), @start_x), @far_y(wall), ray)
}

// Whether the ray reaches the line before its end, if it has one.
spec fn is_sooner(line: Line, end: Line?, ray: Ray) -> Bool {
  other = end else return true
  if line.is_vertical == other.is_vertical { return line.distance < other.distance }
  if line.is_vertical {
    is_past(line.distance, other.distance, ray)
  } else {
    not is_past(other.distance, line.distance, ray)
  }
}

spec fn View.first_hit(self, walls: [Wall], ray: Ray) -> Line? {
  wall = walls.last() else return none
  end = @first_hit(walls[..walls.size - 1], ray)
  if @hits(wall, ray) and is_sooner(@line(wall), end, ray) { @line(wall) } else { end }
}

// Whether this shadow stops the ray before `end`.
spec fn Wedge.stops(self, ray: Ray, end: Line?) -> Bool {
  @holds(ray) and line_of(@end) is some(line) and is_sooner(line, end, ray)
}

// What the wedges of a fan have done with a ray so far. A gap or an overlap at the ray breaks it.
spec type Sweep = not_reached | ends_at(Line?) | broken

spec fn Sweep.then(self, wedge: Wedge, ray: Ray) -> Sweep {
  match self {
    :not_reached if not wedge.begins_past(ray) => {
      if wedge.ends_past(ray) { :ends_at(line_of(wedge.end)) } else { :not_reached }
    }
    :ends_at(_) if wedge.begins_past(ray) and wedge.ends_past(ray) => self
    else => :broken
  }
}

spec fn Sweep.cut_short_by(self, shadow: Wedge, ray: Ray) -> Sweep {
  if self is :ends_at(end) and shadow.stops(ray, end) {
    :ends_at(line_of(shadow.end))
  } else {
    self
  }
}

spec fn sweep(fan: [Wedge], ray: Ray) -> Sweep {
  claim if is_ray(ray) and result is :ends_at(end) {
    any wedge in fan { wedge.holds(ray) and line_of(wedge.end) == end }
  }

  last = fan.last() else return :not_reached
  sweep(fan[..fan.size - 1], ray).then(last, ray)
}
