import ./floor_plans { at, wall }

const hall = """
  # A comment
  step 0.5
  wall 6 0 -2 0 0.25  # Another

  source bell 1 1
  listener bell 1 1
  listener tür -1000000 1000000
  """

test "a scene is read, however its lines end" {
  scene = parse(each(hall, "\u{feff}" + hall.replace("\n", "\r\n") + "\r\n"))
  expect scene.step == 0.5
  expect scene.walls == [wall(-2, 0, 6, 0, 0.25)]
  expect scene.sources == [Source { name: "bell", point: at(1, 1), line_number: 5 }]
  expect scene.listeners.map(place => place.point) == [at(1, 1), at(-1_000_000, 1_000_000)]
}

test "a step is a meter unless the scene says otherwise" {
  expect parse("source a 0 0\nlistener b 1 1").step == 1
}

fn problem_with(line: [u8]) -> Problem? {
  _ = parse(concat(["source a 1 1\n", line, "\nlistener b 2 2\nwall 0 0 9 0 0"])) catch e {
    expect e.line_number == 2
    return e.problem
  }

  none
}

test "a mistake is refused with its line" {
  expect problem_with([0xff]) == :not_utf8
  expect problem_with("door 1 2") == :unknown_word
  expect problem_with(each("step", "step 0", "step 101", "step 0.0015", "step 1 m")) == :bad_step
  expect problem_with("wall 0 0 1 0") == :bad_wall
  expect problem_with("wall 0 0 1 0 " + each("1.01", "-0.1", "0.125", "soft")) == :bad_absorption
  expect problem_with(each("wall 0 0 1 1 0", "wall 3 3 3 3 0")) == :crooked_wall
  expect problem_with("source big bell 1 1") == :bad_place
  expect problem_with("source c 1 " + each("1.5", "1000001", "-1000001", "x")) == :bad_coordinate
  expect problem_with("source c\u{1b}[2J 1 1") == :bad_name
  expect problem_with("source a 3 3") == :name_taken
  expect problem_with(each("source c 4 0", "listener c 9 0")) == :on_wall
}

test "claps count as sources, and stand among them where their lines do" {
  expect parse("clap me\nlistener me 0 0") succeeds
  expect parse("clap me\nsource bell 1 1\nclap cane\nlistener door 0 0").sources == [
    Source { name: "me", point: none, line_number: 1 },
    Source { name: "bell", point: at(1, 1), line_number: 2 },
    Source { name: "cane", point: none, line_number: 3 },
  ]
}

test "a mistake in a clap is refused with its line" {
  expect problem_with(each("clap", "clap my hands", "clap me 1 1")) == :bad_clap
  expect problem_with("clap c\u{1b}[2J") == :bad_name
  expect problem_with("clap a") == :name_taken
  expect parse("clap me\n" + each("clap me", "source me 1 1")) fails Invalid {
    problem: :name_taken,
    line_number: 2,
  }
}

test "a point is refused on any of the walls, and accepted beside them" {
  start = "wall 0 0 4 0 0\nwall 4 0 4 4 0\nsource a 1 1\nlistener b 1 1"
  x = each(-1..=5)
  y = each(-1..=5)
  text = "{start}\n{each("source", "listener")} c {x} {y}\nwall 4 4 0 4 0"
  if (0 <= x <= 4 and (y == 0 or y == 4)) or (x == 4 and 0 <= y <= 4) {
    expect parse(text) fails Invalid { problem: :on_wall, line_number: 5 }
  } else {
    expect parse(text) succeeds
  }
}

type Coordinate = Int where -1_000_000 <= it <= 1_000_000
type Name = bell | door | drum | gate | well  // With so few, a name is often used twice.
data Entry { is_source: Bool, name: Name, x: Coordinate, y: Coordinate }

test "places are read in order, and a name is refused just if its kind has it already" (
  entries: List<Entry>,
) {
  var text = "source first 0 0\nlistener first 0 0"
  var sources = List<Place>(), listeners = List<Place>()
  for entry in entries {
    kind = if entry.is_source { "source" } else { "listener" }
    longer = "{text}\n{kind} {entry.name.name} {entry.x} {entry.y}"
    line_number = longer.lines().size
    edit places = if entry.is_source { sources } else { listeners }
    if places.any(place => place.name == entry.name.name) {
      expect parse(longer) fails Invalid { problem: :name_taken, .. }
    } else {
      places.push(Place { name: entry.name.name, point: at(entry.x, entry.y), line_number })
      text = longer
    }
  }

  expect parse(text).sources[1..] == sources.map(place => Source {
    name: place.name,
    point: place.point,
    line_number: place.line_number,
  })

  expect parse(text).listeners[1..] == listeners
}

fn listener_names(text: Str) -> List<Text> {
  parse("clap me\n{text}").listeners.map(place => copy place.name)
}

test "an area's points start at its south-west corner, whichever corners are given" {
  expect listener_names("area a {each("-3 1 2 4", "2 4 -3 1", "-3 4 2 1", "2 1 -3 4")} 3")
    == ["a:-3,1", "a:0,1", "a:-3,4", "a:0,4"]
}

expect listener_names("area a -0 +07 0 7 5") == ["a:0,7"]

expect listener_names("area a 1000000 0 -1000000 0 1000000")
  == ["a:-1000000,0", "a:0,0", "a:1000000,0"]

test "a mistake in an area is refused with its line" {
  expect problem_with(each("area", "area c 1 1 2 2", "area c d 1 1 2 2 1")) == :bad_area
  expect problem_with("area c\u{1b}[2J 1 1 2 2 1") == :bad_name
  expect problem_with("area c 1 1 2 {each("1.5", "1000001", "-1000001")} 1") == :bad_coordinate
  expect problem_with("area c 1 1 2 2 " + each("0", "-1", "1.5", "1000001", "x")) == :bad_spacing
  expect problem_with(each("area c 0 0 9 0 1", "area c 1 0 3 4 5")) == :empty_area
}

test "of two lines that give a point the same name, the later is refused" {
  (first, second) = each(
    ("listener a:2,0 9 9", "area a 0 0 4 0 2"),
    ("area a 0 0 4 0 2", "listener a:2,0 9 9"),
    ("area a 0 0 2 0 1", "area a 2 0 4 0 1"),
  )
  text = "clap me\n{first}\n{second}"
  expect parse(text) fails Invalid { problem: :point_name_taken, line_number: 3 }
  expect parse("{text}\nwall 2 -1 2 1 0") succeeds
}

test "the line that passes 250,000 points is refused at once, and points on walls count" {
  full = "clap me\nwall 1 0 249998 0 0\nlistener door 5 5\narea a 0 0 249998 0 1\narea b 1 1 1 1 1"
  expect parse(full).listeners.size == 3
  expect parse("{full}\narea c 2 2 2 2 1\ndoor") fails Invalid {
    problem: :too_many_points,
    line_number: 6,
  }

  expect problem_with("area c -1000000 -1000000 1000000 1000000 1") == :too_many_points
}

type Near = Int where -4 <= it <= 4
type Gap = Int where 1 <= it <= 4
type Filler = listener(Near, Near) | area(Near, Near, Near, Near, Gap)

// The line's text and its points, found by trying each point of the grid. A wall is along x = 1.
fn Filler.spelled_out(self, name: Name, line_number: Int) -> (Text, List<Place>) {
  match self {
    :listener(x, y) => {
      place = Place { name: "{name.name}:{x},{y}", point: at(9, y), line_number }
      ("listener {place.name} 9 {y}", [place])
    }
    :area(x1, y1, x2, y2, gap) => {
      var places = List<Place>()
      for y in min(y1, y2)..=max(y1, y2) {
        for x in min(x1, x2)..=max(x1, x2) {
          if (x - min(x1, x2)) % gap == 0 and (y - min(y1, y2)) % gap == 0 and x != 1 {
            places.push(Place { name: "{name.name}:{x},{y}", point: at(x, y), line_number })
          }
        }
      }

      ("area {name.name} {x1} {y1} {x2} {y2} {gap}", places)
    }
  }
}

test "any areas and listeners are read in order, around a wall that's given later" (
  fillers: List<(Name, Filler)>,
) {
  var text = "clap me", expected = List<Place>()
  for (name, filler) in fillers {
    line_number = text.lines().size + 1
    (line, places) = filler.spelled_out(name, line_number)
    is_taken = places.any(place => expected.any(earlier => earlier.name == place.name))
    scene = parse("{text}\n{line}\nwall 1 -4 1 4 0") catch e {
      expect is_taken or places.is_empty()
      problem: Problem = if places.is_empty() {
        :empty_area
      } else if text.contains(line) and filler is :listener(_, _) {
        :name_taken
      } else {
        :point_name_taken
      }

      expect e == Invalid { problem, line_number }
      continue
    }

    expect not is_taken and not places.is_empty()
    text.add("\n{line}")
    expected.append(places)
    expect scene.listeners == expected
  }
}

// What a comment may be made of. An editor begins a new line at a break.
const line_breaks: List<Text> = ["\r", "\u{b}", "\u{c}", "\u{85}", "\u{2028}", "\u{2029}"]
const blanks: List<Text> = [" ", "\t"]

const other_texts: List<Text> = [
  "wall 3 0 3 9 0.1",
  "#",
  "\u{0}",
  "\u{1c}",
  "\u{a0}",
  "\u{feff}",
  "\u{2027}",
  "Å",
  "…",
]

// These aren't UTF-8, and no two of them make a break.
const scraps: List<List<u8>> = [[0xff], [0xc2], [0xe2, 0x80], ['a', 0x85], ['a', 0xa8]]

type Piece = line_break(u8) | blank(u8) | text(u8) | scrap(u8)

fn Piece.bytes(self) -> List<u8> {
  match self {
    :line_break(n) => copy line_breaks[Int(n) % line_breaks.size].bytes
    :blank(n) => copy blanks[Int(n) % blanks.size].bytes
    :text(n) => copy other_texts[Int(n) % other_texts.size].bytes
    :scrap(n) => copy scraps[Int(n) % scraps.size]
  }
}

// Puts a comment at the end of each line. The first that an editor would show with anything on a
// later line has to be refused, and if there's none, the comments have to change nothing.
fn check_comments(lines: [(Str, List<Piece>)]) {
  var input = List<u8>(), hiding = List<Int>()
  for at, (line, comment) in lines {
    if at > 0 { input.push('\n') }
    input.extend(concat([line, "#", comment.flat_map(piece => piece.bytes())]))
    first_break = comment.find_where(piece => piece is :line_break(_)) else comment.size
    if comment[first_break..].any(piece => piece is :text(_) | :scrap(_)) { hiding.push(at + 1) }
  }

  if hiding.first() is some(line_number) {
    expect parse(input) fails Invalid { problem: :hidden_text, line_number }
  } else {
    expect parse(input) == parse(lines.map(((line, _)) => line).join("\n"))
  }
}

test "any comments are refused just if one hides something behind a break" (
  first: List<Piece>,
  middle: List<Piece>,
  last: List<Piece>,
) {
  check_comments([("", first), ("clap\rme ", middle), ("listener l 6 4\u{c}", last)])
}

test "every comment of three pieces is refused just if it hides something behind a break" {
  var pieces = List<Piece>()
  for n in 0..line_breaks.size { pieces.push(:line_break(u8(n))) }
  for n in 0..blanks.size { pieces.push(:blank(u8(n))) }
  for n in 0..other_texts.size { pieces.push(:text(u8(n))) }
  for n in 0..scraps.size { pieces.push(:scrap(u8(n))) }
  for a in pieces {
    for b in pieces {
      for c in pieces {
        check_comments([("clap me", []), ("listener l 6 4", [a, b, c])])
      }
    }
  }
}

expect parse("step 1\nstep 1") fails Invalid { problem: :second_step, line_number: 2 }
expect parse("") fails Invalid { problem: :no_source, line_number: none }
expect parse("source a 0 0") fails Invalid { problem: :no_listener, line_number: none }

// Each line has a mistake that outranks all those above it.
test "of mistakes on several lines, the kind decides which is reported" {
  mistakes: List<(Text, Problem)> = [
    ("listener a 1 0", :on_wall),
    ("source b 2 0", :on_wall),
    ("area c 5 5 5 5 1", :point_name_taken),
    ("area d 3 0 4 0 1", :empty_area),
    ("listener c:5,5 7 7", :name_taken),
  ]
  var text = "clap me\nwall 0 0 9 0 0\nlistener c:5,5 6 6"
  for at, (line, problem) in mistakes {
    text.add("\n{line}")
    line_number = 4 + at
    expect parse(text) fails Invalid { problem, line_number }
  }

  expect parse("wall 0 0 9 0 0\narea d 3 0 4 0 1") fails Invalid { problem: :no_source, .. }
  expect parse("wall 0 0 9 0 0\nsource b 2 0") fails Invalid { problem: :no_listener, .. }
}

test "of mistakes on one line, hidden text is reported first, and then the leftmost" {
  expect problem_with(concat([[0xff], "#\rdoor"])) == :hidden_text
  expect problem_with(each("source a x 1", "source a 1 x")) == :name_taken
  expect problem_with("area c\u{1b} x 1 2 2 0") == :bad_name
  expect problem_with(each("area c x 1 2 2 0", "wall x 0 1 1 2")) == :bad_coordinate
  expect parse("step 1\nstep x") fails Invalid { problem: :second_step, line_number: 2 }
  expect parse("listener a 1 1\nlistener a x 1") fails Invalid { problem: :name_taken, .. }
}

test "of several lines that repeat a point's name, the earliest is refused" {
  (listener, area, other_area) = ("listener a:1,1 9 9", "area a 1 1 1 1 1", "area b 1 1 1 1 1")
  lines = each((area, area, listener), (area, listener, area), (listener, area, area))
  expect parse("clap me\n{lines.0}\n{lines.1}\n{lines.2}") fails Invalid {
    problem: :point_name_taken,
    line_number: 3,
  }

  expect parse("clap me\n{area}\n{other_area}\n{other_area}\n{listener}") fails Invalid {
    problem: :point_name_taken,
    line_number: 4,
  }
}

test "a damaged scene is read or refused, and never crashes" (position: u16, new_byte: u8?) {
  var input = concat([hall, "\nclap me\narea yard -2 0 6 3 2"])
  index = Int(position) % input.size
  if new_byte is some(byte) { input[index] = byte } else { input.truncate(index) }
  _ = parse(input) catch _ { return }
}
