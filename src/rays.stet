// Follows a ray that runs along a row, a column or a diagonal of the grid. Such a ray only meets
// walls at grid points, so nothing here is rounded. routes.stet stretches the grid to make any
// other ray one of these.
import ./corners { Arms }
import ./grid { Heading, Point, Sign, Wall }

// A straight part of a path.
pub data Leg { start: Point, heading: Heading, steps: Int }

pub fn Leg.end(self) -> Point {
  Point { x: @start.x + @heading.x * @steps, y: @start.y + @heading.y * @steps }
}

// Whether the ray is on the wall after that many steps.
pub spec fn is_on(wall: Wall, start: Point, heading: Heading, steps: Int) -> Bool {
  wall.west <= moved(start.x, heading.x, steps) <= wall.east
    and wall.south <= moved(start.y, heading.y, steps) <= wall.north
}

pub spec fn moved(from: Int, sign: Int, steps: Int) -> Int {
  if sign > 0 { from + steps } else if sign < 0 { from - steps } else { from }
}

// Whether the leg touches no wall between its ends.
pub spec fn is_clear(walls: [Wall], leg: Leg) -> Bool {
  leg.steps > 0 and every wall in walls {
    every steps in 1..leg.steps { not is_on(wall, leg.start, leg.heading, steps) }
  }
}

pub spec fn ends_at(leg: Leg, point: Point) -> Bool {
  point.x == moved(leg.start.x, leg.heading.x, leg.steps)
    and point.y == moved(leg.start.y, leg.heading.y, leg.steps)
}

// Whether the walls at the end of one leg turn it into the next.
pub spec fn bounces_into(walls: [Wall], leg: Leg, next: Leg) -> Bool {
  ends_at(leg, next.start) and Arms.at(walls, next.start).rebound(leg.heading) == next.heading
}

// Whether sound can take this path: it bounces on real wall, and passes through none.
pub spec fn is_path(walls: [Wall], legs: [Leg]) -> Bool {
  legs.size > 0
    and (every i in 0..legs.size { is_clear(walls, legs[i]) })
    and (every i in 1..legs.size { bounces_into(walls, legs[i - 1], legs[i]) })
}

pub spec fn length(legs: [Leg]) -> Int { legs.sum(leg => leg.steps) }

// The number of walls that turn one leg into the next, which is two in an inside corner.
pub spec fn walls_between(leg: Leg, next: Leg) -> Int {
  Int(leg.heading.x != next.heading.x) + Int(leg.heading.y != next.heading.y)
}

pub spec fn bounce_count(legs: [Leg]) -> Int {
  claim result >= 0

  if legs.size < 2 { return 0 }
  bounce_count(legs[..legs.size - 1]) + walls_between(legs[legs.size - 2], legs[legs.size - 1])
}

// The first and last of the steps from 1 to `limit` at which one coordinate is within low..=high.
// If there are none, the first is greater than the last.
fn steps_within(from: Int, sign: Sign, low: Int, high: Int, limit: Int) -> (Int, Int) {
  if sign > 0 { return (max(low - from, 1), min(high - from, limit)) }
  if sign < 0 { return (max(from - high, 1), min(from - low, limit)) }
  if low <= from <= high { (1, limit) } else { (1, 0) }
}

// The steps that the ray takes to reach the wall, or `limit` if that's fewer.
fn steps_to(wall: Wall, start: Point, heading: Heading, limit: Int) -> Int {
  require limit > 0
  claim 1 <= result <= limit
  claim result == limit or is_on(wall, start, heading, result)
  claim every steps in 1..result { not is_on(wall, start, heading, steps) }

  (first_x, last_x) = steps_within(start.x, heading.x, wall.west, wall.east, limit)
  (first_y, last_y) = steps_within(start.y, heading.y, wall.south, wall.north, limit)
  first = max(first_x, first_y)
  if first <= min(last_x, last_y) { first } else { limit }
}

// Runs until the ray reaches a wall, or for `limit` steps.
fn next_leg(walls: [Wall], start: Point, heading: Heading, limit: Int) -> Leg {
  require limit > 0
  claim result.start == start and result.heading == heading and result.steps <= limit
  claim is_clear(walls, result)
  claim result.steps == limit or any wall in walls { is_on(wall, start, heading, result.steps) }

  var steps = limit
  for wall in walls { steps = steps_to(wall, start, heading, steps) }
  Leg { start, heading, steps }
}

// Whether this is a path that sets out on that ray, and has that many steps.
pub spec fn is_path_along(
  walls: [Wall],
  legs: [Leg],
  start: Point,
  heading: Heading,
  steps: Int,
) -> Bool {
  is_path(walls, legs)
    and legs[0].start == start
    and legs[0].heading == heading
    and length(legs) == steps
}

// Returns the path that the ray takes in that many steps, or none if a corner stops it sooner.
pub fn follow(walls: [Wall], start: Point, heading: Heading, steps: Int) -> List<Leg>? {
  require steps > 0
  claim if result is some(legs) { is_path_along(walls, legs, start, heading, steps) }

  // If there's such a path, it's found.
  claim every path: [Leg] {
    if is_path_along(walls, path, start, heading, steps) { result is some(legs) and legs == path }
  }

  var legs = List<Leg>(), left = steps, from = start, toward = heading
  loop {
    invariant left > 0 and length(legs) + left == steps
    invariant if legs.is_empty() {
      from == start and toward == heading
    } else {
      is_path_along(walls, legs, start, heading, steps - left)
        and bounces_into(walls, legs[legs.size - 1], Leg { start: from, heading: toward, steps: 1 })
    }

    invariant every path: [Leg] {
      if is_path_along(walls, path, start, heading, steps) { goes_on(path, legs, from, toward) }
    }

    leg = next_leg(walls, from, toward, left)
    prove every path: [Leg] {
      if is_path_along(walls, path, start, heading, steps) {
        path[legs.size] == leg and (leg.steps == left) == (path.size == legs.size + 1)
      }
    } by {
      next_leg_is_forced(walls, path, legs, leg, left)
    }

    legs.push(leg)
    left -= leg.steps
    if left == 0 { return legs }
    from = leg.end()
    toward = try Arms.at(walls, from).rebound(toward)
  }
}

// Whether the path begins with the legs in `done`, and then sets out on that ray.
spec fn goes_on(path: [Leg], done: [Leg], start: Point, heading: Heading) -> Bool {
  path.size > done.size
    and path[..done.size] == done
    and path[done.size].start == start
    and path[done.size].heading == heading
}

// A path has no choice but to run to the first wall in its way, or as far as it has left to go.
proof fn next_leg_is_forced(walls: [Wall], path: [Leg], done: [Leg], leg: Leg, left: Int) {
  require is_path(walls, path), goes_on(path, done, leg.start, leg.heading)
  require length(done) + left == length(path), is_clear(walls, leg), leg.steps <= left
  require leg.steps == left or any wall in walls { is_on(wall, leg.start, leg.heading, leg.steps) }
  claim path[done.size] == leg
  claim (leg.steps == left) == (path.size == done.size + 1)
}

// Whether `back` is the same leg, run from its end to its start.
pub spec fn is_leg_back(leg: Leg, back: Leg) -> Bool {
  ends_at(leg, back.start) and back.heading == leg.heading.opposite() and back.steps == leg.steps
}

// Whether `back` is the same path, run from its end to its start.
pub spec fn is_way_back(legs: [Leg], back: [Leg]) -> Bool {
  back.size == legs.size
    and every i in 0..legs.size { is_leg_back(legs[legs.size - 1 - i], back[i]) }
}

// Sound that can take a path one way can take it the other way too.
pub proof fn paths_are_reversible(walls: [Wall], legs: [Leg], back: [Leg]) {
  require is_path(walls, legs), is_way_back(legs, back)
  claim is_path(walls, back)
  claim length(back) == length(legs)

  last = legs.size - 1
  prove every i in 0..back.size { is_clear(walls, back[i]) } by {
    leg_back_is_clear(walls, legs[last - i], back[i])
  }

  prove every i in 1..back.size { bounces_into(walls, back[i - 1], back[i]) } by {
    prove bounces_into(walls, legs[last - i], legs[last - i + 1])
  }

  way_back_is_as_long(legs, back)
}

proof fn leg_back_is_clear(walls: [Wall], leg: Leg, back: Leg) {
  require is_clear(walls, leg), is_leg_back(leg, back)
  claim is_clear(walls, back)

  prove every wall in walls {
    every steps in 1..back.steps { not is_on(wall, back.start, back.heading, steps) }
  } by {
    prove not is_on(wall, leg.start, leg.heading, leg.steps - steps)
  }
}

proof fn way_back_is_as_long(legs: [Leg], back: [Leg]) {
  require is_way_back(legs, back)
  claim length(back) == length(legs)

  if legs.size > 0 { way_back_is_as_long(legs[1..], back[..back.size - 1]) }
}

pub proof fn way_back_bounces_as_often(legs: [Leg], back: [Leg]) {
  require is_way_back(legs, back)
  claim bounce_count(back) == bounce_count(legs)

  if legs.size > 1 {
    way_back_bounces_as_often(legs[1..], back[..back.size - 1])
    bounces_count_from_the_front(legs)
  }
}

proof fn bounces_count_from_the_front(legs: [Leg]) {
  require legs.size > 1
  claim bounce_count(legs) == walls_between(legs[0], legs[1]) + bounce_count(legs[1..])

  if legs.size > 2 { bounces_count_from_the_front(legs[..legs.size - 1]) }
}

// The way back along a path that ends at `end`.
pub spec fn way_back(legs: [Leg], end: Point) -> [Leg] {
  claim result.size == legs.size
  claim every i in 0..legs.size {
    result[i].start == (if i == 0 { end } else { legs[legs.size - i].start })
      and result[i].heading == legs[legs.size - 1 - i].heading.opposite()
      and result[i].steps == legs[legs.size - 1 - i].steps
  }

  last = legs.last() else return []
  [Leg { start: end, heading: last.heading.opposite(), steps: last.steps }]
    + way_back(legs[..legs.size - 1], last.start)
}

// A bounce never turns a diagonal into a row or a column, or one of those into another.
pub proof fn keeps_its_slant(walls: [Wall], legs: [Leg], i: Int) {
  require is_path(walls, legs), 0 <= i < legs.size
  claim (legs[i].heading.x == 0) == (legs[0].heading.x == 0)
  claim (legs[i].heading.y == 0) == (legs[0].heading.y == 0)

  if i > 0 { keeps_its_slant(walls, legs, i - 1) }
}
