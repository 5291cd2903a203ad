import random
import ./floor_plans { at, room, wall }
import ./grid { Absorption }
import ./model
import ./strongest

// A sample is a thousandth of a step, so a delay reads as a distance.
const timing = Timing { step: 1, speed: 1, rate: 1000 }

fn heard(walls: [Wall], source: Point, listener: Point, max_bounces: BounceCount) -> List<Echo> {
  Sound(walls, source, timing, max_bounces).heard_at(listener)
}

fn describe(echoes: [Echo]) -> List<Text> {
  echoes.map(echo => {
    places = echo.bounces.map(bounce => " ({bounce.x}, {bounce.y})").join("")
    "{echo.delay} from {echo.direction else -1} x{echo.energy}{places}"
  })
}

test "one wall makes one echo" {
  expect describe(heard([wall(-9, 0, 9, 0, 0.25)], at(0, 4), at(6, 4), 3))
    == ["6000 from 270 x1.000000", "10000 from 217 x0.750000 (3.000, 0.000)"]
}

test "a place that's halfway between thousandths is rounded away from zero" {
  side = each(1, -1)
  echo = heard([wall(-9, 0, 9, 0)], at(0, 1), at(side, 15), 1)[1]
  expect echo.bounces[0].x.units == side * 63  // 1/16
}

test "sound gets around a screen by the wall beyond it" {
  walls = [wall(-9, 0, 9, 0), wall(3, 1, 3, 9)]
  expect describe(heard(walls, at(0, 4), at(6, 4), 3))
    == ["10000 from 217 x1.000000 (3.000, 0.000)"]
}

test "a path into a corner is one echo off two walls, and only those in its own room" {
  walls = [
    wall(0, 0, 9, 0, 0.1),
    wall(0, 0, 0, 9, 0.5),
    wall(-9, 0, 0, 0, 0.9),
    wall(0, -9, 0, 0, 1),
  ]
  expect heard(walls, at(3, 4), at(6, 8), 1).size == 3
  expect describe(heard(walls, at(3, 4), at(6, 8), 2)[3..])
    == ["15000 from 217 x0.450000 (0.000, 0.000) (0.000, 0.000)"]
}

test "at a seam or an overlap, the most absorbent wall counts" {
  soft = each(wall(3, 0, 9, 0, 0.6), wall(-9, 0, 3, 0, 0.6), wall(2, 0, 4, 0, 0.6))
  walls = [wall(-9, 0, 3, 0, 0.1), soft, wall(3, 0, 9, 0, 0.2)]
  expect heard(walls, at(0, 4), at(6, 4), 1).map(echo => echo.energy) == [1, 0.4]
}

test "a wall that absorbs everything blocks sound, and makes no echo" {
  expect heard([wall(-9, 0, 9, 0, 1)], at(0, 4), at(6, 4), 3).size == 1
  expect heard([wall(-9, 0, 9, 0, 1)], at(0, 4), at(6, -4), 3).is_empty()
}

test "echoes that arrive in the same sample are in order of direction" {
  expect heard(room(6, 6), at(3, 3), at(3, 3), 1).map(echo => (echo.delay, echo.direction else -1))
    == [(0, -1), (6000, 0), (6000, 90), (6000, 180), (6000, 270)]
}

// At the far end of a corridor, the echoes off its sides are a sliver longer than the direct sound.
test "echoes with the same delay and direction are in order of energy" {
  corridor = [wall(-1, 0, -1, 9000, 0.1), wall(1, 0, 1, 9000, 0.5)]
  (source, listener) = each((at(0, 0), at(0, 9000)), (at(0, 9000), at(0, 0)))
  echoes = heard(corridor, source, listener, 1)
  expect echoes.all(echo => echo.delay == 9_000_000 and echo.direction == echoes[0].direction)
  expect echoes.map(echo => echo.energy) == [0.5, 0.9, 1]
}

type Inside = Int where 1 <= it <= 5

// An empty room's images fill the plane, one to each copy of the room, and all are heard. In a
// room this small, many of the paths go through corners.
test "an empty room has every echo once" (
  x1: Inside,
  y1: Inside,
  x2: Inside,
  y2: Inside,
  n: BounceCount,
) {
  expect heard(room(6, 6), at(x1, y1), at(x2, y2), n).size == 2 * n * n + 2 * n + 1
}

data Plan { walls: List<Wall>, points: List<Point> }

// The grid is small, so that walls often meet, cross and overlap, and paths often hit corners.
fn random_plan(seed: u64) -> Plan {
  var rng = random.new(seed)
  size = 4 + rng.below(9)
  var walls = if rng.below(3) > 0 { room(size, size) } else { [] }
  for _ in 0..rng.below(10) {
    x = rng.below(size)
    y = rng.below(size)
    length = 1 + rng.below(size / 2)
    absorptions: List<Absorption> = [0, 0.1, 0.25, 0.5, 0.9, 1]
    absorption = absorptions[rng.below(absorptions.size)]
    if rng.below(2) == 0 {
      walls.push(wall(x, y, x + length, y, absorption))
    } else {
      walls.push(wall(x, y, x, y + length, absorption))
    }
  }

  points = List.filled_by(6, _ => at(rng.below(size), rng.below(size)))
  Plan { walls, points: points.filter(point => not walls.any(wall => wall.touches(point))) }
}

fn Plan.moved(self, x: Int, y: Int) -> Plan {
  Plan {
    walls: @walls.map(
      was => wall(was.west + x, was.south + y, was.east + x, was.north + y, was.absorption)
    ),
    points: @points.map(point => at(point.x + x, point.y + y)),
  }
}

fn expect_same_as_model(walls: [Wall], source: Point, listener: Point, max_bounces: BounceCount) {
  found =
    heard(walls, source, listener, max_bounces).sorted_by(echo => (echo.offset.x, echo.offset.y))
  expected = model.heard(walls, source, listener, max_bounces).sorted_by(echo => (echo.dx, echo.dy))
  expect found.map(echo => (Int(echo.offset.x), Int(echo.offset.y), echo.bounces.size))
    == expected.map(echo => (echo.dx, echo.dy, echo.bounces.size))
  for i, echo in found {
    expect (F64(echo.delay) - expected[i].distance * 1000).abs() <= 0.5
    expect (echo.direction else -1)
      == if expected[i].distance == 0 { -1 } else { expected[i].direction }

    // An energy is rounded up to a millionth, and the model's has a float's error.
    expect -0.001 < F64(echo.energy.units) - expected[i].energy * 1_000_000 < 1

    // A place is rounded to a thousandth, and the model's has a float's error.
    for j, bounce in echo.bounces {
      (x, y) = expected[i].bounces[j]
      expect (F64(bounce.x.units) - x * 1000).abs() < 0.501
      expect (F64(bounce.y.units) - y * 1000).abs() < 0.501
    }
  }
}

test "the echoes are those that a plain model finds" {
  for seed in 0..400 {
    plan = random_plan(u64(seed)).moved(-(seed % 7), -(seed % 11))  // Most straddle an axis.
    for source in plan.points.first_items(2) {
      for listener in plan.points { expect_same_as_model(plan.walls, source, listener, seed % 6) }
    }
  }
}

// For every two points of a random plan, passes on what each hears of a source at the other.
fn each_swap(seed: u64, max_bounces: BounceCount, check: fn([Echo], [Echo])) {
  plan = random_plan(seed)
  sounds = plan.points.map(point => Sound(plan.walls, point, timing, max_bounces))
  for i, a in plan.points {
    for j, b in plan.points[..i] { check(sounds[i].heard_at(b), sounds[j].heard_at(a)) }
  }
}

test "swapping source and listener keeps every delay and energy" (
  seed: u64,
  max_bounces: BounceCount,
) {
  each_swap(seed, max_bounces, (there, back) => {
    expect there.map(echo => (echo.delay, echo.energy)).sorted()
      == back.map(echo => (echo.delay, echo.energy)).sorted()
  })
}

test "a swap keeps the delays of the strongest echoes" (seed: u64, max_bounces: BounceCount) {
  each_swap(seed, max_bounces, (there, back) => {
    for limit in [1, 2, 3, 4, 7, 20] {
      expect strongest.keep(there, limit).map(echo => echo.delay)
        == strongest.keep(back, limit).map(echo => echo.delay)
    }
  })
}

test "a room as large as the grid has every echo" {
  edge = 1_000_000
  walls = [
    wall(-edge, -edge, edge, -edge),
    wall(edge, -edge, edge, edge),
    wall(edge, edge, -edge, edge),
    wall(-edge, edge, -edge, -edge),
  ]
  slowest = Timing { step: 100, speed: 1, rate: 768_000 }
  listener = each(at(edge - 1, edge - 1), at(1 - edge, 1 - edge), at(edge - 2, 1 - edge), at(7, 0))
  expect Sound(walls, at(1 - edge, 1 - edge), slowest, 8).heard_at(listener).size == 145
}

test "a path that clears the end of a wall by a millionth of a step is heard" {
  screen = [wall(0, 0, 0, -9)]
  expect heard(screen, at(-999_999, -1), at(999_998, 1), 0).size == 1
  expect heard(screen, at(-999_999, -1), at(999_999, 1), 0).is_empty()
}
