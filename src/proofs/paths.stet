// A path of rays.stet bounces just where the turned ray beside it does. Here a ray runs along a
// row, a column or a diagonal, so a line's distance is also the number of steps to it.
part of images

spec fn is_unit(ray: Ray) -> Bool { is_ray(ray) and ray.x <= 1 and ray.y <= 1 }

// What `View.hits` comes to for such a ray.
spec fn View.crosses(self, wall: Wall, ray: Ray) -> Bool {
  near_x = max(@near_x(wall), @start_x)
  near_y = max(@near_y(wall), @start_y)
  @far_x(wall) > @start_x
    and @far_y(wall) > @start_y
    and if ray.x == 0 {
      near_x == 0
    } else if ray.y == 0 {
      near_y <= 0
    } else {
      near_y <= @far_x(wall) and near_x < @far_y(wall)
    }
}

// In a corner, the turned ray meets the horizontal wall first.
spec fn Line.rank(self) -> Int { 2 * @distance + Int(@is_vertical) }

proof fn first_hit_is_nearest(walls: [Wall], view: View, ray: Ray) {
  require is_unit(ray), view.start_x >= 0, view.start_y >= 0
  claim if view.first_hit(walls, ray) is some(line) {
    any wall in walls { view.crosses(wall, ray) and view.line(wall) == line }
  }

  claim every wall in walls {
    if view.crosses(wall, ray) {
      view.first_hit(walls, ray) is some(line) and line.rank() <= view.line(wall).rank()
    }
  }

  if walls.last() is some(wall) { first_hit_is_nearest(walls[..walls.size - 1], view, ray) }
}

// Whether the ray is at that point after that many steps, and on that heading.
spec fn View.passes(self, point: Point, heading: Heading, ray: Ray, steps: Int) -> Bool {
  heading.x == (if @is_east { ray.x } else { -ray.x })
    and heading.y == (if @is_north { ray.y } else { -ray.y })
    and point.x == moved(@x, heading.x, steps)
    and point.y == moved(@y, heading.y, steps)
}

// Whether the ray sets out on this leg after that many steps, with no bounce left to make there.
spec fn View.begins(self, walls: [Wall], leg: Leg, ray: Ray, steps: Int) -> Bool {
  steps >= 0
    and @passes(leg.start, leg.heading, ray, steps)
    and ((ray.x > 0 and @start_x == steps and @start_y == 0)
      or (ray.y > 0 and @start_y == steps and @start_x == 0))
    and @is_clear(walls, ray, steps + 1)
}

// Whether the ray hits no wall in fewer than that many steps.
spec fn View.is_clear(self, walls: [Wall], ray: Ray, steps: Int) -> Bool {
  every wall in walls {
    if @crosses(wall, ray) { @line(wall).distance >= steps }
  }
}

proof fn ray_runs_the_leg(walls: [Wall], view: View, leg: Leg, ray: Ray, steps: Int) {
  require is_unit(ray), view.begins(walls, leg, ray, steps), rays.is_clear(walls, leg)
  claim view.is_clear(walls, ray, steps + leg.steps)

  prove every wall in walls {
    if view.crosses(wall, ray) { view.line(wall).distance >= steps + leg.steps }
  } by {
    prove rays.is_on(wall, leg.start, leg.heading, view.line(wall).distance - steps)
  }
}

// The ray has reached the start of `next`, on that heading, and is about to bounce there.
spec fn View.arrives(
  self,
  walls: [Wall],
  heading: Heading,
  next: Leg,
  ray: Ray,
  steps: Int,
) -> Bool {
  is_unit(ray)
    and 0 <= @start_x < steps
    and 0 <= @start_y < steps
    and (ray.x > 0 or @start_x == 0)
    and (ray.y > 0 or @start_y == 0)
    and @passes(next.start, heading, ray, steps)
    and @is_clear(walls, ray, steps)
    and Arms.at(walls, next.start).rebound(heading) == next.heading
}

proof fn bounces_off_one_wall(
  walls: [Wall],
  view: View,
  heading: Heading,
  next: Leg,
  ray: Ray,
  line: Line,
) {
  require view.arrives(walls, heading, next, ray, line.distance)
  require line.is_vertical == (heading.x != next.heading.x),
    line.is_vertical == (heading.y == next.heading.y)
  claim view.first_hit(walls, ray) == line
  claim view.mirrored(line).begins(walls, next, ray, line.distance)

  // A wall that turns the path is in the ray's way too.
  prove any wall in walls { view.crosses(wall, ray) and view.line(wall) == line }

  first_hit_is_nearest(walls, view, ray)
}

proof fn bounces_in_a_corner(
  walls: [Wall],
  view: View,
  heading: Heading,
  next: Leg,
  ray: Ray,
  steps: Int,
) {
  require view.arrives(walls, heading, next, ray, steps)
  require heading.x != next.heading.x, heading.y != next.heading.y
  claim view.bounced(walls, ray, 2) is some(after) and after.begins(walls, next, ray, steps)

  floor = Line { is_vertical: false, distance: steps }
  side = Line { is_vertical: true, distance: steps }
  between = view.mirrored(floor)
  prove ray.x == 1 and ray.y == 1
  prove view.first_hit(walls, ray) == floor by { first_hit_is_nearest(walls, view, ray) }

  prove between.first_hit(walls, ray) == side by { first_hit_is_nearest(walls, between, ray) }

  // After both walls, the ray is back on the path.
  prove between.mirrored(side).begins(walls, next, ray, steps)
}

proof fn ray_makes_the_bounce(
  walls: [Wall],
  view: View,
  leg: Leg,
  next: Leg,
  ray: Ray,
  steps: Int,
) {
  require is_unit(ray), view.begins(walls, leg, ray, steps)
  require rays.is_clear(walls, leg), rays.bounces_into(walls, leg, next)
  claim view.bounced(walls, ray, rays.walls_between(leg, next)) is some(after)
    and after.begins(walls, next, ray, steps + leg.steps)

  ray_runs_the_leg(walls, view, leg, ray, steps)
  if rays.walls_between(leg, next) == 2 {
    bounces_in_a_corner(walls, view, leg.heading, next, ray, steps + leg.steps)
  } else {
    line = Line { is_vertical: leg.heading.x != next.heading.x, distance: steps + leg.steps }
    bounces_off_one_wall(walls, view, leg.heading, next, ray, line)
  }
}

proof fn bounces_add_up(walls: [Wall], view: View, ray: Ray, first: Int, more: Int) {
  require first >= 0, more >= 0
  claim if view.bounced(walls, ray, first) is some(after) {
    view.bounced(walls, ray, first + more) == after.bounced(walls, ray, more)
  }

  if first > 0 and view.first_hit(walls, ray) is some(line) {
    bounces_add_up(walls, view.mirrored(line), ray, first - 1, more)
  }
}

proof fn ray_takes_the_path(walls: [Wall], legs: [Leg], ray: Ray) {
  require rays.is_path(walls, legs)
  require ray.x == legs[0].heading.x.abs(), ray.y == legs[0].heading.y.abs()
  claim View.around(legs[0].start, legs[0].heading).bounced(walls, ray, rays.bounce_count(legs))
      is some(view)
    and view.begins(walls, legs[legs.size - 1], ray, rays.length(legs[..legs.size - 1]))

  first = View.around(legs[0].start, legs[0].heading)
  done = legs[..legs.size - 1]
  if done.last() is some(leg) {
    ray_takes_the_path(walls, done, ray)
    next = legs[legs.size - 1]
    bounces_add_up(walls, first, ray, rays.bounce_count(done), rays.walls_between(leg, next))
    if first.bounced(walls, ray, rays.bounce_count(done)) is some(view) {
      ray_makes_the_bounce(walls, view, leg, next, ray, rays.length(done[..done.size - 1]))
    }
  }
}
