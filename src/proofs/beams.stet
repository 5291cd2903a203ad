// What it means for the beams to follow every ray from the source, through each of its bounces.
part of images

spec fn View.mirrored(self, line: Line) -> View {
  if line.is_vertical {
    x = if @is_east { @x + 2 * line.distance } else { @x - 2 * line.distance }
    View { ..self, x, is_east: not @is_east, start_x: line.distance, start_y: 0 }
  } else {
    y = if @is_north { @y + 2 * line.distance } else { @y - 2 * line.distance }
    View { ..self, y, is_north: not @is_north, start_x: 0, start_y: line.distance }
  }
}

// The ray's view after that many bounces, or none if it runs out of walls to hit.
spec fn View.bounced(self, walls: [Wall], ray: Ray, count: Int) -> View? {
  if count <= 0 { return self }
  line = try @first_hit(walls, ray)
  @mirrored(line).bounced(walls, ray, count - 1)
}

// Whether the beam has the ray, in this view, from its start to the first wall that it hits.
spec fn Beam.carries(self, walls: [Wall], view: View, ray: Ray) -> Bool {
  @view() == view and @wedge.holds(ray) and line_of(@wedge.end) == view.first_hit(walls, ray)
}

// Whether some beam carries the ray at first, and after each of that many bounces.
spec fn Images.follow(self, walls: [Wall], first: View, ray: Ray, max_bounces: Int) -> Bool {
  every count in 0..=max_bounces {
    if first.bounced(walls, ray, count) is some(view) {
      any beam in @beams { beam.carries(walls, view, ray) }
    }
  }
}

// The quadrant around the source in which a path sets out on that heading.
spec fn View.around(source: Point, heading: Heading) -> View {
  View {
    x: source.x,
    y: source.y,
    is_east: heading.x >= 0,
    is_north: heading.y >= 0,
    start_x: 0,
    start_y: 0,
  }
}
