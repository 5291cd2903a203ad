const timing = Timing { step: 1, speed: 343, rate: 48_000 }

fn rows_in(text: Str) -> List<Row> { build(scene.parse(text), timing, 3)[0].rows }
fn groups_in(text: Str) -> List<List<Int>> { identical_groups(build(scene.parse(text), timing, 3)) }

// Screens hide the bell from both listeners. Each hears it off one panel, from the southwest.
fn panels(second_absorption: Str) -> Text {
  """
    source bell 0 0
    wall 4 -1 4 1 1
    wall 3 -4 5 -4 0.5
    listener east 8 0
    wall -1 4 1 4 1
    wall -4 3 -4 5 {second_absorption}
    listener north 0 8
    """
}

test "two different points can have the same echoes" {
  expect rows_in(panels("0.5")) == [Row { source: 0, delay: 1583, direction: 225, energy: 0.5 }]
  expect groups_in(panels("0.5")) == [[0, 1]]
  expect groups_in(panels("0.51")).is_empty()
}

test "points that mirror each other are told apart by direction" {
  expect groups_in("wall -9 0 9 0 0\nsource bell 0 4\nlistener west -3 4\nlistener east 3 4")
    .is_empty()
}

test "the same echo from another source is a different sound" {
  text = "wall 5 -9 5 9 1\nsource a 0 0\nlistener b 1 0\nsource c 8 0\nlistener d 9 0"
  expect groups_in(text).is_empty()
}

// With a sample every 10 km, all three paths along this corridor have one delay and one direction.
// The first listener hears the soft wall on the west, and the second hears the one on the east.
test "tables are identical whatever order their echoes were found in" {
  text = """
    source bell 0 0
    wall -1 0 -1 750 0.5
    wall 1 0 1 750 0.1
    listener near 0 1000
    wall -1 750 -1 2000 0.1
    wall 1 750 1 2000 0.5
    listener far 0 2000
    """
  found = build(scene.parse(text), Timing { step: 1, speed: 10_000, rate: 1 }, 1, each(false, true))
  expect found[0].rows.size == 3
  expect identical_groups(found) == [[0, 1]]
}

// An L-shaped hall with a screen in it. Its walls are at even coordinates.
const hall = """
  wall 0 0 12 0 0.05
  wall 12 0 12 10 0.1
  wall 12 10 8 10 1
  wall 8 10 8 4 0.2
  wall 8 4 0 4 0.25
  wall 0 4 0 0 0.3
  wall 4 0 4 2 0.5
  """

type Half = Int where -1 <= it <= 6

test "a clap's rows at each point are those of a source placed there" (
  halves: [(Half, Half); 3],
  max_bounces: BounceCount,
) {
  points = halves.map(((x, y)) => "{2 * x + 1} {2 * y + 1}")
  var text = "{hall}\nclap me\nsource bell 9 3\nclap cane"
  for i, point in points { text.add("\nlistener p{i} {point}") }

  found = build(scene.parse(text), timing, max_bounces, true)
  for i, point in points {
    placed = "{hall}\nsource me {point}\nsource bell 9 3\nsource cane {point}\nlistener p {point}"
    expect found[i] == build(scene.parse(placed), timing, max_bounces, true)[0]
  }
}
