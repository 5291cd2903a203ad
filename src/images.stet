// Mirrors a source through the walls, to propose the images that a listener might hear.
//
// Mirroring through every sequence of walls would make walls^bounces images, nearly all of them
// unheard. So each image keeps the beam of rays that really leave it, and is only mirrored in the
// walls which that beam reaches. routes.stet has the last word on each image, so proposing too
// many only costs time, but one that's left out is an echo lost.
//
// `every_route_is_offered` says that none is. The parts below are its proof, in the order to read.
part proofs/fans, proofs/beams, proofs/paths, proofs/stretching

import ./corners { Arms }
import ./grid { Heading, Point, Wall }
import ./rays { Leg, moved }
import ./routes { Offset, Stretch }

// A beam is measured from its image, with the axes turned so that its rays have x and y >= 0.
type Frame { image: Point, heading: Heading }
  claim @heading.x != 0 and @heading.y != 0

fn Frame.locate(self, x: Int, y: Int) -> Point {
  Point { x: (x - @image.x) * @heading.x, y: (y - @image.y) * @heading.y }
}

// The ray from the image through a point of the frame. Rays are ordered from the x axis to the y
// axis.
type Ray = Point

fn is_before(a: Ray, b: Ray) -> Bool {
  claim every ray: Ray {
    if is_ray(a)
        and is_ray(b)
        and is_ray(ray)
        and is_past(a.x, a.y, ray) != is_past(b.x, b.y, ray) {
      result == is_past(b.x, b.y, ray)
    }
  }

  a.y * b.x < b.y * a.x
}

fn earlier(a: Ray, b: Ray) -> Ray {
  proved require is_ray(a), is_ray(b)
  claim is_ray(result)
  claim every ray: Ray {
    if is_ray(ray) {
      is_past(result.x, result.y, ray) == (is_past(a.x, a.y, ray) and is_past(b.x, b.y, ray))
    }
  }

  if is_before(a, b) { a } else { b }
}

fn later(a: Ray, b: Ray) -> Ray {
  proved require is_ray(a), is_ray(b)
  claim is_ray(result)
  claim every ray: Ray {
    if is_ray(ray) {
      is_past(result.x, result.y, ray) == (is_past(a.x, a.y, ray) or is_past(b.x, b.y, ray))
    }
  }

  if is_before(a, b) { b } else { a }
}

// The line of a wall, in a frame.
type Mirror { is_vertical: Bool, distance: Int }
  claim @distance > 0

fn Mirror.hides(self, point: Point) -> Bool {
  (if @is_vertical { point.x } else { point.y }) > @distance
}

fn Frame.mirrored(self, mirror: Mirror) -> Frame {
  var frame = copy self
  if mirror.is_vertical {
    frame.image.x += 2 * mirror.distance * @heading.x
    frame.heading.x = -@heading.x
  } else {
    frame.image.y += 2 * mirror.distance * @heading.y
    frame.heading.y = -@heading.y
  }

  frame
}

// The rays from `first` to `last`, and the mirror at which they end, if they do.
type Wedge { first: Ray, last: Ray, end: Mirror? }
  claim is_ray(@first) and is_ray(@last)

// The part of a wedge that's past the mirror at which it last bounced.
data Beam { frame: Frame, start: Mirror?, wedge: Wedge }

// Whether the listener is at the source itself, or on one of the beam's rays.
spec fn Beam.reaches(self, listener: Point) -> Bool {
  @view().shows(listener, 0, 0, none) or any ray: Ray {
    @wedge.holds(ray) and @view().shows(listener, ray.x, ray.y, line_of(@wedge.end))
  }
}

// A beam includes its edges, so that a path into a corner is proposed too.
fn Beam.covers(self, listener: Point) -> Bool {
  claim if @reaches(listener) { result }

  point = @frame.locate(listener.x, listener.y)
  point.x >= 0
    and point.y >= 0
    and not is_before(point, @wedge.first)
    and not is_before(@wedge.last, point)
    and not (@start is some(start) and not start.hides(point))
    and not (@wedge.end is some(end) and end.hides(point))
}

// The beam's rays that would hit the wall if it were the only one.
fn Beam.shadow_of(self, wall: Wall) -> Wedge? {
  claim if result is some(shadow) { line_of(shadow.end) == @view().line(wall) }
  claim every ray: Ray {
    if @wedge.holds(ray) {
      (result is some(shadow) and shadow.holds(ray)) == @view().hits(wall, ray)
    }
  }

  var nearest = Point { x: 0, y: 0 }
  if @start is some(start) {
    if start.is_vertical { nearest.x = start.distance } else { nearest.y = start.distance }
  }

  a = @frame.locate(wall.west, wall.south)
  b = @frame.locate(wall.east, wall.north)
  far = Point { x: max(a.x, b.x), y: max(a.y, b.y) }
  if far.x <= nearest.x or far.y <= nearest.y { return none }

  near = Point { x: max(min(a.x, b.x), nearest.x), y: max(min(a.y, b.y), nearest.y) }
  first = later(Ray { x: far.x, y: near.y }, @wedge.first)
  last = earlier(Ray { x: near.x, y: far.y }, @wedge.last)
  if not is_before(first, last) { return none }

  distance = if wall.is_vertical() { far.x } else { far.y }
  Wedge { first, last, end: Mirror { is_vertical: wall.is_vertical(), distance } }
}

// The rays of this wedge that reach the shadow's wall before their own end.
fn Wedge.cut_short_by(self, shadow: Wedge) -> Wedge? {
  proved require shadow.end is not none
  claim if result is some(cut) { cut.end == shadow.end }
  claim every ray: Ray {
    (result is some(cut) and cut.holds(ray)) == (@holds(ray) and shadow.stops(ray, line_of(@end)))
  }

  // The cut's edges are in order, between this wedge's.
  claim every ray: Ray {
    if is_ray(ray) and result is some(cut) {
      (cut.begins_past(ray) or not @begins_past(ray))
        and (cut.ends_past(ray) or not cut.begins_past(ray))
        and (@ends_past(ray) or not cut.ends_past(ray))
    }
  }

  var first = later(@first, shadow.first), last = earlier(@last, shadow.last)
  if @end is some(end) and shadow.end is some(wall) {
    if wall.is_vertical == end.is_vertical {
      if wall.distance >= end.distance { return none }
    } else if wall.is_vertical {
      last = earlier(last, Ray { x: wall.distance, y: end.distance })
    } else {
      first = later(first, Ray { x: end.distance, y: wall.distance })
    }
  }

  if is_before(first, last) { Wedge { first, last, end: shadow.end } } else { none }
}

// Adds the next wedge of a fan. Joining neighbors makes a wall that's drawn in pieces one mirror.
fn add_to_fan(edit fan: List<Wedge>, wedge: Wedge) {
  claim every ray: Ray {
    swept = sweep(old fan, ray).then(wedge, ray)
    if is_ray(ray) and swept != :broken { sweep(fan, ray) == swept }
  }

  if not is_before(wedge.first, wedge.last) { return }
  if edit fan.last() is some(previous) and previous.end == wedge.end {
    previous.last = wedge.last
  } else {
    fan.push(wedge)
  }
}

// Adds a wedge to a fan, in up to three pieces, with its rays in the shadow cut short.
fn add_shadowed(edit fan: List<Wedge>, wedge: Wedge, shadow: Wedge) {
  proved require shadow.end is not none
  claim every ray: Ray {
    swept = sweep(old fan, ray).then(wedge, ray)
    if is_ray(ray) and swept != :broken {
      sweep(fan, ray) == if wedge.holds(ray) { swept.cut_short_by(shadow, ray) } else { swept }
    }
  }

  if wedge.cut_short_by(shadow) is some(cut) {
    add_to_fan(edit fan, Wedge { ..wedge, last: cut.first })
    add_to_fan(edit fan, cut)
    add_to_fan(edit fan, Wedge { ..wedge, first: cut.last })
  } else {
    add_to_fan(edit fan, wedge)
  }
}

// Splits a beam that has no end yet by the wall that each of its rays hits first.
fn Beam.split(self, walls: [Wall]) -> List<Wedge> {
  proved require @wedge.end is none
  claim every ray: Ray {
    if @wedge.holds(ray) {
      sweep(result, ray) == :ends_at(@view().first_hit(walls, ray))
    }
  }

  var fan: List<Wedge> = [@wedge], next = List<Wedge>()
  for done, wall in walls {
    // Each ray ends at the nearest of the walls so far.
    invariant every ray: Ray {
      if @wedge.holds(ray) {
        sweep(fan, ray) == :ends_at(@view().first_hit(walls[..done], ray))
      }
    }

    shadow = @shadow_of(wall) else continue
    for at, wedge in fan {
      invariant every ray: Ray {
        swept = sweep(fan[..at], ray)
        if is_ray(ray) and swept != :broken { sweep(next, ray) == swept.cut_short_by(shadow, ray) }
      }

      add_shadowed(edit next, wedge, shadow)
    }

    swap(edit fan, edit next)
    next.clear()
  }

  fan
}

// The images of one source, which serve for every listener.
pub type Images { beams: List<Beam> }

// Whether the beams follow every ray from the source, through that many bounces.
pub spec fn Images.are_complete(self, walls: [Wall], source: Point, max_bounces: Int) -> Bool {
  every heading: Heading {
    every ray: Ray {
      if is_ray(ray) {
        @follow(walls, View.around(source, heading), ray, max_bounces)
      }
    }
  }
}

pub fn Images.of(walls: [Wall], source: Point, max_bounces: Size) -> Images {
  claim result.are_complete(walls, source, max_bounces)

  var images = Images { beams: [] }
  quadrant = Wedge { first: Ray { x: 1, y: 0 }, last: Ray { x: 0, y: 1 }, end: none }
  northeast = Heading { x: 1, y: 1 }
  northwest = Heading { x: -1, y: 1 }
  for heading in [northeast, northwest, northeast.opposite(), northwest.opposite()] {
    frame = Frame { image: source, heading }
    images.spread(walls, Beam { frame, start: none, wedge: quadrant }, max_bounces)
  }

  images
}

fn Images.spread(edit self, walls: [Wall], beam: Beam, bounces_left: Size) {
  proved require beam.wedge.end is none
  claim every kept in old @beams { @beams.has(kept) }
  claim every ray: Ray {
    if beam.wedge.holds(ray) { @follow(walls, beam.view(), ray, bounces_left) }
  }

  fan = beam.split(walls)
  for at, wedge in fan {
    invariant every done in fan[..at] {
      every ray: Ray {
        if done.holds(ray) and line_of(done.end) == beam.view().first_hit(walls, ray) {
          @follow(walls, beam.view(), ray, bounces_left)
        }
      }
    }

    @beams.push(Beam { ..beam, wedge })
    if bounces_left > 0 and wedge.end is some(mirror) {
      frame = beam.frame.mirrored(mirror)
      reflected = Beam { frame, start: mirror, wedge: Wedge { ..wedge, end: none } }
      prove reflected.view()
        == beam.view().mirrored(Line { is_vertical: mirror.is_vertical, distance: mirror.distance })
      @spread(walls, reflected, bounces_left - 1)
    }
  }
}

// Whether a beam reaches the listener from an image at that offset.
pub spec fn Images.offer(self, listener: Point, offset: Offset) -> Bool {
  any beam in @beams {
    beam.reaches(listener)
      and beam.frame.image.x == listener.x + offset.x
      and beam.frame.image.y == listener.y + offset.y
  }
}

// Each image appears once, though two orders of the walls in a corner lead to the same one.
pub fn Images.seen_from(self, listener: Point) -> Set<Point> {
  claim every offset: Offset {
    if @offer(listener, offset) {
      any image in result {
        image.x == listener.x + offset.x and image.y == listener.y + offset.y
      }
    }
  }

  var seen = Set<Point>()
  for beam in @beams {
    if beam.covers(listener) { seen.add(beam.frame.image) }
  }

  seen
}

// No echo is lost: every real path from the source, with few enough bounces, has its image offered.
pub proof fn every_route_is_offered(
  images: Images,
  walls: [Wall],
  source: Point,
  max_bounces: Int,
  legs: [Leg],
  listener: Point,
  offset: Offset,
) {
  require images.are_complete(walls, source, max_bounces)
  require routes.is_route(walls, legs, source, listener, offset),
    rays.bounce_count(legs) <= max_bounces
  claim images.offer(listener, routes.offset_back(offset, legs))

  ray = Ray { x: offset.x.abs(), y: offset.y.abs() }
  ray_takes_the_route(walls, legs, source, listener, offset, ray)
}

// A listener at the source's own point is offered the source, though no ray leads there.
pub proof fn source_is_offered(images: Images, walls: [Wall], source: Point, max_bounces: Int) {
  require images.are_complete(walls, source, max_bounces), max_bounces >= 0
  claim images.offer(source, Offset { x: 0, y: 0 })

  view = View.around(source, Heading { x: 1, y: 1 })
  prove images.follow(walls, view, Ray { x: 1, y: 1 }, max_bounces)
  prove view.bounced(walls, Ray { x: 1, y: 1 }, 0) == view
}
