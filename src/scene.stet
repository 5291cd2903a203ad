// Reads a scene file: its walls, sources and listening points, one to a line.
import ./acoustics { Meters, Thousandths }
import ./areas { Area, Spacing }
import ./grid { Absorption, Hundredths, Point, Wall }

// Within this limit, the farthest image fits in a `routes.Span`.
const max_coordinate = 1_000_000

// This is for all of a scene's areas together, and counts the points on walls.
const max_area_points = 250_000

pub data Place { name: Text, point: Point, line_number: Int }

// A clap has no point of its own: each listener hears it from where that listener is.
pub data Source { name: Text, point: Point?, line_number: Int }

pub type Scene {
  pub readonly step: Meters,
  pub readonly walls: List<Wall>,
  pub readonly sources: List<Source>,
  pub readonly listeners: List<Place>,
}
  // No source or listener is on any wall.
  claim every source in @sources {
    if source.point is some(point) { is_off_walls(@walls, point) }
  }
  claim every place in @listeners { is_off_walls(@walls, place.point) }

spec fn is_off_walls(walls: [Wall], point: Point) -> Bool {
  every wall in walls {
    point.x < wall.west or point.x > wall.east or point.y < wall.south or point.y > wall.north
  }
}

pub table Problem  | message: Str {
  not_utf8         | "this isn't UTF-8 text"
  hidden_text      | "this comment hides text after a line break that isn't LF"
  unknown_word     | "expected step, wall, source, clap, listener or area"
  bad_step         | "expected step METERS, from 0.001 to 100, with at most 3 decimal places"
  second_step      | "the step was already given"
  bad_wall         | "expected wall X1 Y1 X2 Y2 ABSORPTION"
  bad_absorption   | "an absorption is from 0 to 1, with at most 2 decimal places"
  crooked_wall     | "a wall must be horizontal or vertical, with two different ends"
  bad_place        | "expected a one-word name, and then X Y"
  bad_clap         | "expected clap NAME, with a one-word name"
  bad_area         | "expected area NAME X1 Y1 X2 Y2 EVERY"
  bad_spacing      | "an area's EVERY is a whole number from 1 to 1000000"
  too_many_points  | "a scene's areas may have 250,000 points in all"
  empty_area       | "every point of this area is on a wall"
  bad_coordinate   | "a coordinate is a whole number from -1000000 to 1000000"
  bad_name         | "a name can't have control characters"
  name_taken       | "that name is already in use"
  point_name_taken | "a listening point here has the same name as one on an earlier line"
  on_wall          | "this point is on a wall, so it's on neither side of it"
  no_source        | "the scene has no source"
  no_listener      | "the scene has no listener"
}

pub data Invalid { problem: Problem, line_number: Int? }

pub fn Invalid.message(self) -> Text {
  if @line_number is some(number) { "line {number}: {@problem.message}" } else { @problem.message }
}

// Only one mistake is reported, and the order of the steps here decides which. So moving one of
// them changes what a user is told.
pub fn parse(input: [u8]) -> Scene {
  var draft = Draft {}, line_number = 0
  for line in (input.strip_prefix("\u{feff}") else input).split('\n') {
    line_number += 1
    draft.add_line(line, line_number) catch problem { fail Invalid { problem, line_number } }
  }

  Draft { step, walls, sources, listeners, areas, listener_names, .. } = take draft
  if sources.is_empty() { fail Invalid { problem: :no_source, line_number: none } }
  if listeners.is_empty() and areas.is_empty() {
    fail Invalid { problem: :no_listener, line_number: none }
  }

  // The rest had to wait until all the walls were known.
  area_places = fill_areas(areas, walls)
  check_area_names(listener_names, area_places)
  for source in sources {
    if source.point is some(point) { check_off_walls(walls, point, source.line_number) }
  }

  for place in listeners { check_off_walls(walls, place.point, place.line_number) }

  var places = listeners + area_places
  places.sort_by_int(place => place.line_number)
  Scene { step: step else 1, walls, sources, listeners: places }
}

// The lines that have been read so far.
data Draft {
  step: Meters? = none,
  walls: List<Wall> = [],
  sources: List<Source> = [],
  listeners: List<Place> = [],
  areas: List<AreaLine> = [],
  area_points: Int = 0,
  source_names: Names = Names {},
  listener_names: Names = Names {},
}

data AreaLine { name: Text, area: Area, line_number: Int }

fn Draft.add_line(edit self, line: [u8], line_number: Int) {
  words = words_of(line)
  keyword = words.first() else return
  rest = words[1..]
  match keyword {
    "step" => @add_step(rest)
    "wall" => @add_wall(rest)
    "source" => @add_source(rest, line_number)
    "clap" => @add_clap(rest, line_number)
    "listener" => @add_listener(rest, line_number)
    "area" => @add_area(rest, line_number)
    else => fail Problem.unknown_word
  }
}

// The words of a line, up to its comment.
fn words_of(line: [u8]) -> List<Str> {
  (before_comment, comment) = line.cut('#')
  if comment is some(bytes) and hides_text(bytes) { fail Problem.hidden_text }
  text = before_comment.utf8() else fail Problem.not_utf8
  text.words().list()
}

// Only LF ends a comment, but an editor may begin a new line at any of these breaks. What follows
// one then looks like a line of the scene.
fn hides_text(comment: [u8]) -> Bool {
  var is_past_break = false
  for letter in comment.utf8_lossy().chars {
    match letter {
      '\r' | '\u{b}' | '\u{c}' | '\u{85}' | '\u{2028}' | '\u{2029}' => is_past_break = true
      ' ' | '\t' => {}
      else => if is_past_break { return true }
    }
  }

  false
}

fn Draft.add_step(edit self, words: [Str]) {
  if @step is not none { fail Problem.second_step }
  [word] = words else fail Problem.bad_step
  meters = Thousandths.read(word) else fail Problem.bad_step
  @step = Meters.of(meters) else fail Problem.bad_step
}

fn Draft.add_wall(edit self, words: [Str]) {
  [x1, y1, x2, y2, word] = words else fail Problem.bad_wall
  a = parse_point(x1, y1)
  b = parse_point(x2, y2)
  share = Hundredths.read(word) else fail Problem.bad_absorption
  absorption = Absorption.of(share) else fail Problem.bad_absorption
  wall = Wall.between(a, b, absorption) else fail Problem.crooked_wall
  @walls.push(wall)
}

fn Draft.add_source(edit self, words: [Str], line_number: Int) {
  [name, x, y] = words else fail Problem.bad_place
  @source_names.add_new(name, line_number)
  @sources.push(Source { name, point: parse_point(x, y), line_number })
}

fn Draft.add_clap(edit self, words: [Str], line_number: Int) {
  [name] = words else fail Problem.bad_clap
  @source_names.add_new(name, line_number)
  @sources.push(Source { name, point: none, line_number })
}

fn Draft.add_listener(edit self, words: [Str], line_number: Int) {
  [name, x, y] = words else fail Problem.bad_place
  @listener_names.add_new(name, line_number)
  @listeners.push(Place { name, point: parse_point(x, y), line_number })
}

fn Draft.add_area(edit self, words: [Str], line_number: Int) {
  [name, x1, y1, x2, y2, word] = words else fail Problem.bad_area
  check_name(name)
  a = parse_point(x1, y1)
  b = parse_point(x2, y2)
  steps = word.to_int() else fail Problem.bad_spacing
  spacing = Spacing.of(steps) else fail Problem.bad_spacing
  area = Area.between(a, b, spacing)
  @area_points += area.point_count()
  if @area_points > max_area_points { fail Problem.too_many_points }
  @areas.push(AreaLine { name, area, line_number })
}

fn parse_point(x: Str, y: Str) -> Point { Point { x: parse_coordinate(x), y: parse_coordinate(y) } }

fn parse_coordinate(word: Str) -> Int {
  number = word.to_int() else fail Problem.bad_coordinate
  if number < -max_coordinate or number > max_coordinate { fail Problem.bad_coordinate }
  number
}

fn check_name(name: Str) {
  if name.chars.any(letter => letter.is_unsafe_to_print()) { fail Problem.bad_name }
}

// The names that are in use, each with the earliest line that has it.
data Names { first_lines: Map<Text, Int> = Map() }

// If another line has this name too, returns the later of the two, which is the one at fault.
fn Names.add(edit self, name: Str, line_number: Int) -> Int? {
  edit first = @first_lines.get_or_insert(name, line_number)
  if first == line_number { return none }
  later = max(first, line_number)
  first = min(first, line_number)
  later
}

fn Names.add_new(edit self, name: Str, line_number: Int) {
  check_name(name)
  if @add(name, line_number) is not none { fail Problem.name_taken }
}

// Returns the areas' listening points, which are those that are on no wall.
fn fill_areas(areas: [AreaLine], walls: [Wall]) -> List<Place> {
  claim if succeeds {
    every place in result { is_off_walls(walls, place.point) }
  }

  var places = List<Place>()
  for AreaLine { name, area, line_number } in areas {
    points = area.points().filter(point => not is_on_a_wall(walls, point))
    if points.is_empty() { fail Invalid { problem: :empty_area, line_number } }
    for point in points {
      places.push(Place { name: "{name}:{point.x},{point.y}", point, line_number })
    }
  }

  places
}

// `names` has those of the `listener` lines, which may be above or below an area. So this looks at
// every clash, to find the first line that repeats a name.
fn check_area_names(take names: Names, places: [Place]) {
  clashes = places.filter_map(place => names.add(place.name, place.line_number))
  if clashes.min() is some(line_number) { fail Invalid { problem: :point_name_taken, line_number } }
}

fn is_on_a_wall(walls: [Wall], point: Point) -> Bool { walls.any(wall => wall.touches(point)) }

fn check_off_walls(walls: [Wall], point: Point, line_number: Int) {
  if is_on_a_wall(walls, point) { fail Invalid { problem: :on_wall, line_number } }
}
