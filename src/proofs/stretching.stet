// Stretching the grid doesn't change which walls a ray hits. So what paths.stet shows of rows,
// columns and diagonals is true of every ray.
part of images

// Whether the stretch turns `ray` into `unit`.
spec fn straightens(stretch: Stretch, ray: Ray, unit: Ray) -> Bool {
  is_ray(ray)
    and stretch.x == max(ray.y, 1)
    and stretch.y == max(ray.x, 1)
    and unit.x == min(ray.x, 1)
    and unit.y == min(ray.y, 1)
}

spec fn is_stretched(stretch: Stretch, wall: Wall, long: Wall) -> Bool {
  long.west == wall.west * stretch.x
    and long.east == wall.east * stretch.x
    and long.south == wall.south * stretch.y
    and long.north == wall.north * stretch.y
}

spec fn are_stretched(stretch: Stretch, walls: [Wall], long: [Wall]) -> Bool {
  long.size == walls.size and every i, wall in walls { is_stretched(stretch, wall, long[i]) }
}

spec fn Line.stretched(self, stretch: Stretch) -> Line {
  Line {
    ..self,
    distance: if @is_vertical { @distance * stretch.x } else { @distance * stretch.y },
  }
}

spec fn View.stretched(self, stretch: Stretch) -> View {
  View {
    ..self,
    x: @x * stretch.x,
    y: @y * stretch.y,
    start_x: @start_x * stretch.x,
    start_y: @start_y * stretch.y,
  }
}

proof fn stretching_keeps_sides(stretch: Stretch, ray: Ray, unit: Ray, x: Int, y: Int) {
  require straightens(stretch, ray, unit)
  claim is_past(x * stretch.x, y * stretch.y, unit) == is_past(x, y, ray)
}

proof fn stretching_keeps_a_hit(
  stretch: Stretch,
  ray: Ray,
  unit: Ray,
  view: View,
  wall: Wall,
  long: Wall,
) {
  require straightens(stretch, ray, unit), is_stretched(stretch, wall, long)
  claim view.stretched(stretch).hits(long, unit) == view.hits(wall, ray)
  claim view.stretched(stretch).line(long) == view.line(wall).stretched(stretch)

  wide = view.stretched(stretch)
  near_x = max(view.near_x(wall), view.start_x)
  near_y = max(view.near_y(wall), view.start_y)
  prove wide.far_x(long) == view.far_x(wall) * stretch.x
  prove wide.far_y(long) == view.far_y(wall) * stretch.y
  prove max(wide.near_x(long), wide.start_x) == near_x * stretch.x
  prove max(wide.near_y(long), wide.start_y) == near_y * stretch.y
  prove (wide.far_x(long) > wide.start_x) == (view.far_x(wall) > view.start_x)
}

proof fn stretching_keeps_the_first_hit(
  stretch: Stretch,
  ray: Ray,
  unit: Ray,
  view: View,
  walls: [Wall],
  long: [Wall],
) {
  require straightens(stretch, ray, unit), are_stretched(stretch, walls, long)
  claim view.stretched(stretch).first_hit(long, unit)
    == if view.first_hit(walls, ray) is some(line) { line.stretched(stretch) } else { none }

  if walls.last() is some(wall) {
    last = walls.size - 1
    stretching_keeps_the_first_hit(stretch, ray, unit, view, walls[..last], long[..last])
    stretching_keeps_a_hit(stretch, ray, unit, view, wall, long[last])
    if view.first_hit(walls[..last], ray) is some(end) {
      line = view.line(wall)
      prove is_sooner(line.stretched(stretch), end.stretched(stretch), unit)
          == is_sooner(line, end, ray) by {
        stretching_keeps_sides(stretch, ray, unit, line.distance, end.distance)
      }
    }
  }
}

proof fn stretching_keeps_bounces(
  stretch: Stretch,
  ray: Ray,
  unit: Ray,
  view: View,
  walls: [Wall],
  long: [Wall],
  count: Int,
) {
  require straightens(stretch, ray, unit), are_stretched(stretch, walls, long)
  claim view.stretched(stretch).bounced(long, unit, count)
    == if view.bounced(walls, ray, count) is some(after) { after.stretched(stretch) } else { none }

  stretching_keeps_the_first_hit(stretch, ray, unit, view, walls, long)
  if count > 0 and view.first_hit(walls, ray) is some(line) {
    prove view.stretched(stretch).mirrored(line.stretched(stretch))
      == view.mirrored(line).stretched(stretch)
    stretching_keeps_bounces(stretch, ray, unit, view.mirrored(line), walls, long, count - 1)
  }
}

// Whether the point is at (x, y) in the view, after its start and no farther than that end.
spec fn View.shows(self, point: Point, x: Int, y: Int, end: Line?) -> Bool {
  point.x == (if @is_east { @x + x } else { @x - x })
    and point.y == (if @is_north { @y + y } else { @y - y })
    and (@start_x == 0 or x > @start_x)
    and (@start_y == 0 or y > @start_y)
    and not (end is some(line) and (if line.is_vertical { x } else { y }) > line.distance)
}

proof fn stretching_keeps_what_shows(
  stretch: Stretch,
  ray: Ray,
  view: View,
  point: Point,
  far: Point,
  end: Line?,
) {
  require far.x == point.x * stretch.x, far.y == point.y * stretch.y
  require view.stretched(stretch).shows(
    far,
    ray.x * stretch.x,
    ray.y * stretch.y,
    if end is some(line) { line.stretched(stretch) } else { none },
  )
  claim view.shows(point, ray.x, ray.y, end)
}

// The ray that sets out along a route reaches its end, after as many bounces.
proof fn ray_takes_the_route(
  walls: [Wall],
  legs: [Leg],
  from: Point,
  to: Point,
  offset: Offset,
  ray: Ray,
) {
  require routes.is_route(walls, legs, from, to, offset)
  require ray.x == offset.x.abs(), ray.y == offset.y.abs()
  claim is_ray(ray)
  claim View.around(from, legs[0].heading).bounced(walls, ray, rays.bounce_count(legs))
      is some(view)
    and view.shows(to, ray.x, ray.y, view.first_hit(walls, ray))
    and view.x == to.x + routes.offset_back(offset, legs).x
    and view.y == to.y + routes.offset_back(offset, legs).y

  stretch = Stretch.of(offset)
  long = stretch.walls(walls)
  unit = Ray { x: legs[0].heading.x.abs(), y: legs[0].heading.y.abs() }
  first = View.around(from, legs[0].heading)
  last = legs[legs.size - 1]
  steps = rays.length(legs[..legs.size - 1])
  prove rays.length(legs) > 0
  prove straightens(stretch, ray, unit)
  prove ray.x * stretch.x == if ray.x > 0 { steps + last.steps } else { 0 }
  prove first.stretched(stretch) == View.around(legs[0].start, legs[0].heading)
  ray_takes_the_path(long, legs, unit)
  stretching_keeps_bounces(stretch, ray, unit, first, walls, long, rays.bounce_count(legs))
  if first.bounced(walls, ray, rays.bounce_count(legs)) is some(view) {
    wide = view.stretched(stretch)
    prove wide.shows(
      stretch.point(to),
      ray.x * stretch.x,
      ray.y * stretch.y,
      wide.first_hit(long, unit),
    ) by {
      ray_runs_the_leg(long, wide, last, unit, steps)
      first_hit_is_nearest(long, wide, unit)
    }

    stretching_keeps_the_first_hit(stretch, ray, unit, view, walls, long)
    stretching_keeps_what_shows(
      stretch,
      ray,
      view,
      to,
      stretch.point(to),
      view.first_hit(walls, ray),
    )
  }
}
