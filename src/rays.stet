// Follows a ray that runs along a row, a column or a diagonal of the grid. Such a ray only meets
// walls at grid points, so nothing here is rounded. routes.stet stretches the grid to make any
// other ray one of these.
import ./corners { Arms }
import ./grid { Heading, Point, Sign, Wall }

// A straight part of a path.
pub data Leg { start: Point, heading: Heading, steps: Int }

pub fn Leg.end(self) -> Point {
  Point { x: @start.x + @heading.x * @steps, y: @start.y + @heading.y * @steps }
}

// Whether the ray is on the wall after that many steps.
pub spec fn is_on(wall: Wall, start: Point, heading: Heading, steps: Int) -> Bool {
  wall.west <= moved(start.x, heading.x, steps) <= wall.east
    and wall.south <= moved(start.y, heading.y, steps) <= wall.north
}

pub spec fn moved(from: Int, sign: Int, steps: Int) -> Int {
  if sign > 0 { from + steps } else if sign < 0 { from - steps } else { from }
}

// Whether the leg touches no wall between its ends.
pub spec fn is_clear(walls: [Wall], leg: Leg) -> Bool {
  leg.steps > 0 and every wall in walls {
    every steps in 1..leg.steps { not is_on(wall, leg.start, leg.heading, steps) }
  }
}

pub spec fn ends_at(leg: Leg, point: Point) -> Bool {
  point.x == moved(leg.start.x, leg.heading.x, leg.steps)
    and point.y == moved(leg.start.y, leg.heading.y, leg.steps)
}

// Whether the walls at the end of one leg turn it into the next.
pub spec fn bounces_into(walls: [Wall], leg: Leg, next: Leg) -> Bool {
  ends_at(leg, next.start) and Arms.at(walls, next.start).rebound(leg.heading) == next.heading
}

// Whether sound can take this path: it bounces on real wall, and passes through none.
pub spec fn is_path(walls: [Wall], legs: [Leg]) -> Bool {
  legs.size > 0
    and (every i in 0..legs.size { is_clear(walls, legs[i]) })
    and (every i in 1..legs.size { bounces_into(walls, legs[i - 1], legs[i]) })
}

pub spec fn length(legs: [Leg]) -> Int { legs.sum(leg => leg.steps) }

// The first and last of the steps from 1 to `limit` at which one coordinate is within low..=high.
// If there are none, the first is greater than the last.
fn steps_within(from: Int, sign: Sign, low: Int, high: Int, limit: Int) -> (Int, Int) {
  if sign > 0 { return (max(low - from, 1), min(high - from, limit)) }
  if sign < 0 { return (max(from - high, 1), min(from - low, limit)) }
  if low <= from <= high { (1, limit) } else { (1, 0) }
}

// The steps that the ray takes to reach the wall, or `limit` if that's fewer.
fn steps_to(wall: Wall, start: Point, heading: Heading, limit: Int) -> Int {
  require limit > 0
  claim 1 <= result <= limit
  claim result == limit or is_on(wall, start, heading, result)
  claim every steps in 1..result { not is_on(wall, start, heading, steps) }

  (first_x, last_x) = steps_within(start.x, heading.x, wall.west, wall.east, limit)
  (first_y, last_y) = steps_within(start.y, heading.y, wall.south, wall.north, limit)
  first = max(first_x, first_y)
  if first <= min(last_x, last_y) { first } else { limit }
}

// Runs until the ray reaches a wall, or for `limit` steps.
fn next_leg(walls: [Wall], start: Point, heading: Heading, limit: Int) -> Leg {
  require limit > 0
  claim result.start == start and result.heading == heading and result.steps <= limit
  claim is_clear(walls, result)
  claim result.steps == limit or any wall in walls { is_on(wall, start, heading, result.steps) }

  var steps = limit
  for wall in walls { steps = steps_to(wall, start, heading, steps) }
  Leg { start, heading, steps }
}

// Returns the path that the ray takes in that many steps, or none if a corner stops it sooner.
pub fn follow(walls: [Wall], start: Point, heading: Heading, steps: Int) -> List<Leg>? {
  require steps > 0
  claim if result is some(legs) {
    is_path(walls, legs)
      and legs[0].start == start
      and legs[0].heading == heading
      and length(legs) == steps
  }

  var legs = List<Leg>(), left = steps
  var leg = next_leg(walls, start, heading, left)
  while leg.steps < left {
    invariant is_path(walls, legs + [leg]) and length(legs) + left == steps and leg.steps <= left
    invariant (legs + [leg])[0].start == start and (legs + [leg])[0].heading == heading

    legs.push(leg)
    left -= leg.steps
    leaving = try Arms.at(walls, leg.end()).rebound(leg.heading)
    leg = next_leg(walls, leg.end(), leaving, left)
  }

  legs.push(leg)
  legs
}
