// Reads the bounces off a traced path: where each is, and how much it absorbs.
part proofs/turns

import ./grid { Absorption, Heading, Point, Wall }
import ./rays { Leg }
import ./routes { Offset, Stretch }

// A bounce is usually between grid points, so its place is rounded. Nothing is worked out from it.
pub type Position = Decimal(3)
pub data Bounce { x: Position, y: Position, absorption: Absorption }

// Whether this wall is one of those that turn a path from that heading onto the leg.
spec fn turns(wall: Wall, arriving: Heading, leg: Leg) -> Bool {
  turns_x = arriving.x != leg.heading.x
  turns_y = arriving.y != leg.heading.y
  wall.touches(leg.start)
    and if wall.is_vertical() {
      turns_x and (not turns_y or wall.south <= leg.start.y + leg.heading.y <= wall.north)
    } else {
      turns_y and (not turns_x or wall.west <= leg.start.x + leg.heading.x <= wall.east)
    }
}

spec fn is_absorbed_at(walls: [Wall], arriving: Heading, leg: Leg) -> Bool {
  any wall in walls { wall.absorption == 1 and turns(wall, arriving, leg) }
}

// Whether the path bounces off a wall that absorbs everything.
pub spec fn is_absorbed(walls: [Wall], legs: [Leg], offset: Offset) -> Bool {
  any i in 1..legs.size {
    is_absorbed_at(Stretch.of(offset).walls(walls), legs[i - 1].heading, legs[i])
  }
}

// Whether the position is within half a thousandth of `coordinate / times`.
spec fn is_near(position: Position, coordinate: Int, times: Int) -> Bool {
  opaque
  -times <= 2 * (position.units * times - 1000 * coordinate) <= times
}

// Whether that's the most that any of the vertical, or horizontal, walls of this turn absorbs.
spec fn is_most_at(
  absorption: Absorption,
  walls: [Wall],
  arriving: Heading,
  leg: Leg,
  is_vertical: Bool,
) -> Bool {
  (any wall in walls {
    wall.is_vertical() == is_vertical
      and turns(wall, arriving, leg)
      and wall.absorption == absorption
  })
    and every wall in walls {
      if wall.is_vertical() == is_vertical and turns(wall, arriving, leg) {
        wall.absorption <= absorption
      }
    }
}

// Whether the bounce has this turn's place, and the absorption of its vertical or horizontal wall.
spec fn Bounce.is_at(
  self,
  walls: [Wall],
  stretch: Stretch,
  arriving: Heading,
  leg: Leg,
  is_vertical: Bool,
) -> Bool {
  opaque
  is_near(@x, leg.start.x, stretch.x)
    and is_near(@y, leg.start.y, stretch.y)
    and is_most_at(@absorption, walls, arriving, leg, is_vertical)
}

// Whether the list has the turn onto leg `i`, right after the turns that are nearer the source.
spec fn lists_turn(
  bounces: [Bounce],
  walls: [Wall],
  stretch: Stretch,
  legs: [Leg],
  i: Int,
) -> Bool {
  require 1 <= i < legs.size

  arriving = legs[i - 1].heading
  turns_x = arriving.x != legs[i].heading.x
  turns_y = arriving.y != legs[i].heading.y
  at = rays.bounce_count(legs) - rays.bounce_count(legs[..=i])
  (not turns_x
      or (bounces.get(at) is some(first)
        and first.is_at(walls, stretch, arriving, legs[i], is_vertical: true)))
    and (not turns_y
      or (bounces.get(at + Int(turns_x)) is some(last)
        and last.is_at(walls, stretch, arriving, legs[i], is_vertical: false)))
}

// Whether the list has each of the path's bounces, in the order that the sound makes them.
pub spec fn are_along(bounces: [Bounce], walls: [Wall], legs: [Leg], offset: Offset) -> Bool {
  opaque
  stretch = Stretch.of(offset)
  every i in 1..legs.size { lists_turn(bounces, stretch.walls(walls), stretch, legs, i) }
}

// Lists the bounces in the order that the sound makes them. An inside corner is two at one place.
pub fn along(walls: [Wall], legs: [Leg], offset: Offset) -> List<Bounce> {
  claim result.size == rays.bounce_count(legs)
  claim are_along(result, walls, legs, offset)
  claim is_absorbed(walls, legs, offset) == any bounce in result { bounce.absorption == 1 }

  stretch = Stretch.of(offset)
  stretched = stretch.walls(walls)
  var bounces = List<Bounce>()
  for i in reverse 1..legs.size {
    invariant bounces.size + rays.bounce_count(legs.first_items(i)) == rays.bounce_count(legs)
    invariant (any bounce in bounces { bounce.absorption == 1 })
      == any j in max(i, 1)..legs.size { is_absorbed_at(stretched, legs[j - 1].heading, legs[j]) }
    invariant every j in max(i, 1)..legs.size { lists_turn(bounces, stretched, stretch, legs, j) }

    before = legs[i - 1].heading
    after = legs[i].heading
    point = legs[i].start
    x = unstretched(point.x, stretch.x)
    y = unstretched(point.y, stretch.y)

    // In an inside corner, the walls that go on behind it are in another room.
    is_corner = before.x != after.x and before.y != after.y
    inside = Point { x: point.x + after.x, y: point.y + after.y }
    if before.x != after.x {
      face = if is_corner { Point { x: point.x, y: inside.y } } else { point }
      absorption = most_absorbent(stretched, point, face, is_vertical: true)
      bounces.push(Bounce { x, y, absorption })
    }

    if before.y != after.y {
      face = if is_corner { Point { x: inside.x, y: point.y } } else { point }
      absorption = most_absorbent(stretched, point, face, is_vertical: false)
      bounces.push(Bounce { x, y, absorption })
    }
  }

  bounces
}

fn unstretched(coordinate: Int, times: Int) -> Position {
  claim if times > 0 { is_near(result, coordinate, times) }

  Position.from_ratio(coordinate, times, :half_up) else panic("a bounce is on the grid")
}

// Walls may overlap, or meet at a seam. This picks among those that touch both points.
fn most_absorbent(walls: [Wall], a: Point, b: Point, is_vertical: Bool) -> Absorption {
  claim (result == 1) == any wall in walls {
    wall.absorption == 1
      and wall.is_vertical() == is_vertical
      and wall.touches(a)
      and wall.touches(b)
  }

  walls
      .filter(wall => wall.is_vertical() == is_vertical and wall.touches(a) and wall.touches(b))
      .map(wall => wall.absorption)
      .max()
    else panic("a path only bounces on a wall")
}

// A path bounces off the same walls in both directions.
pub proof fn absorbing_is_reversible(
  walls: [Wall],
  legs: [Leg],
  a: Point,
  b: Point,
  offset: Offset,
) {
  require routes.is_route(walls, legs, a, b, offset), not is_absorbed(walls, legs, offset)
  claim not is_absorbed(walls, routes.route_back(legs, b, offset), routes.offset_back(offset, legs))

  stretched = Stretch.of(offset).walls(walls)
  back = routes.route_back(legs, b, offset)
  prove every i in 1..back.size { not is_absorbed_at(stretched, back[i - 1].heading, back[i]) } by {
    prove rays.bounces_into(stretched, legs[legs.size - 1 - i], legs[legs.size - i])
    prove not is_absorbed_at(stretched, legs[legs.size - 1 - i].heading, legs[legs.size - i])
  }
}
