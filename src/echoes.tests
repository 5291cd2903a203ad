import ./samples { at, room, wall }

// A sample is a thousandth of a step, so a delay reads as a distance.
const timing = Timing { step: 1, speed: 1, rate: 1000 }

fn heard(walls: [Wall], source: Point, listener: Point, max_bounces: Bounces) -> List<Echo> {
  Sound(walls, source, timing, max_bounces).heard_at(listener)
}

fn describe(echoes: [Echo]) -> List<Text> {
  echoes.map(echo => {
    places = echo.bounces.map(bounce => " ({bounce.x}, {bounce.y})").join("")
    "{echo.delay} from {echo.direction else -1} x{echo.energy}{places}"
  })
}

test "one wall makes one echo" {
  expect describe(heard([wall(-9, 0, 9, 0, 0.25)], at(0, 4), at(6, 4), 3))
    == ["6000 from 270 x1.000000", "10000 from 217 x0.750000 (3.000, 0.000)"]
}

test "sound gets around a screen by the wall beyond it" {
  walls = [wall(-9, 0, 9, 0), wall(3, 1, 3, 9)]
  expect describe(heard(walls, at(0, 4), at(6, 4), 3))
    == ["10000 from 217 x1.000000 (3.000, 0.000)"]
}

test "a path into a corner is one echo off two walls, and only those in its own room" {
  walls = [
    wall(0, 0, 9, 0, 0.1),
    wall(0, 0, 0, 9, 0.5),
    wall(-9, 0, 0, 0, 0.9),
    wall(0, -9, 0, 0, 1),
  ]
  expect heard(walls, at(3, 4), at(6, 8), 1).size == 3
  expect describe(heard(walls, at(3, 4), at(6, 8), 2)[3..])
    == ["15000 from 217 x0.450000 (0.000, 0.000) (0.000, 0.000)"]
}

test "at a seam or an overlap, the most absorbent wall counts" {
  soft = each(wall(3, 0, 9, 0, 0.6), wall(-9, 0, 3, 0, 0.6), wall(2, 0, 4, 0, 0.6))
  walls = [wall(-9, 0, 3, 0, 0.1), soft, wall(3, 0, 9, 0, 0.2)]
  expect heard(walls, at(0, 4), at(6, 4), 1).map(echo => echo.energy) == [1, 0.4]
}

test "a wall that absorbs everything blocks sound, and makes no echo" {
  expect heard([wall(-9, 0, 9, 0, 1)], at(0, 4), at(6, 4), 3).size == 1
  expect heard([wall(-9, 0, 9, 0, 1)], at(0, 4), at(6, -4), 3).is_empty()
}

type Inside = Int where 1 <= it <= 5

// An empty room's images fill the plane, one to each copy of the room, and all are heard. In a
// room this small, many of the paths go through corners.
test "an empty room has every echo once" (
  x1: Inside,
  y1: Inside,
  x2: Inside,
  y2: Inside,
  n: Bounces,
) {
  expect heard(room(6, 6), at(x1, y1), at(x2, y2), n).size == 2 * n * n + 2 * n + 1
}
