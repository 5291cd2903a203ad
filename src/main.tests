// These tests run the real main on a simulated machine. So do those in end_to_end/, which has a
// file for each feature, and uses the helpers here.
import json { Json }
import random
import server/scenarios { CommandResult, run_command, start_command }
import ./acoustics { Energy }
import ./bounces { Position }

// The echo is a 3-4-5 triangle twice over: 10 steps of 3.43 m, which take a tenth of a second.
pub const cliff = """
  step 3.43
  wall -9 0 9 0 0.25
  source bell 0 4
  listener path 6 4
  listener tower 0 4
  listener cave 0 -4
  """

pub fn with_tool(steps: fn()) {
  scenarios.run(main, autostart: false, files: [("cliff", cliff)], steps)
}

pub fn prints(lines: Str) -> CommandResult { CommandResult { stdout: "{lines}\n" } }

test "prints a table for each listener, from a file or standard input" with scenarios {
  expected = """
    listener path at (6, 4): 2 paths
    source  delay  direction    energy
    bell     2880        270  1.000000
    bell     4800        217  0.750000

    listener tower at (0, 4): 2 paths
    source  delay  direction    energy
    bell        0       here  1.000000
    bell     3840        180  0.750000

    listener cave at (0, -4): 0 paths

    no identical tables
    """
  with_tool(() => {
    expect run_command("cliff") == prints(expected)
    expect run_command(each("", "-"), input: cliff) == prints(expected)
  })
}

test "the options set the bounces, the sample rate and the speed of sound" with scenarios {
  with_tool(() => {
    expect run_command("cliff --bounces 0").stdout.starts_with("listener path at (6, 4): 1 path\n")
    expect run_command("cliff --rate 44100").stdout.contains("bell     4410        217")
    expect run_command("cliff --speed 171.5").stdout.contains("bell     9600        217")
  })
}

test "listeners with identical tables are flagged" with scenarios {
  input = cliff + "\nlistener mine 1 -4\nlistener bench 6 4"
  with_tool(() => {
    expect run_command("", input: input).stdout
      .ends_with("\n\nidentical tables: path bench\nidentical tables (all silent): cave mine\n")
  })
}

test "every group is flagged whole, in both reports" with scenarios {
  input = cliff + "\nlistener mine 1 -4\nlistener bench 6 4\nlistener well 2 -4"
  with_tool(() => {
    expect run_command("", input: input).stdout.ends_with(
      "\n\nidentical tables: path bench\nidentical tables (all silent): cave mine well\n"
    )
    expect run_command("--json", input: input).stdout.lines().last()
      == `"identical":[["path","bench"],["cave","mine","well"]]}`
  })
}

test "the JSON has the settings that were asked for" with scenarios {
  with_tool(() => {
    expect run_command("cliff --json --rate 44100 --speed 171.5 -b 8").stdout
      .starts_with(`{"settings":{"step":3.430,"speed":171.500,"rate":44100,"bounces":8},`)
  })
}

test "prints the same as JSON" with scenarios {
  expected = [
    `{"settings":{"step":3.430,"speed":343.000,"rate":48000,"bounces":3},`,
    `"listeners":[`,
    `{"name":"path","x":6,"y":4,"echoes":[`
      + `{"source":"bell","delay":2880,"direction":270,"energy":1.000000},`
      + `{"source":"bell","delay":4800,"direction":217,"energy":0.750000}]},`,
    `{"name":"tower","x":0,"y":4,"echoes":[`
      + `{"source":"bell","delay":0,"direction":null,"energy":1.000000},`
      + `{"source":"bell","delay":3840,"direction":180,"energy":0.750000}]},`,
    `{"name":"cave","x":0,"y":-4,"echoes":[]},`,
    `{"name":"a\"b","x":1,"y":-4,"echoes":[]}`,
    `],`,
    `"identical":[["cave","a\"b"]]}`,
  ].join("\n")
  with_tool(() => {
    expect run_command("--json", input: cliff + "\nlistener a\"b 1 -4") == prints(expected)
  })
}

test "--paths lists the bounces in the order that the sound makes them" with scenarios {
  input = "wall 0 0 9 0 0.5\nwall 0 0 0 9 0.2\nsource bell 1 3\nlistener door 5 1"
  expected = """
    listener door at (5, 1): 4 paths
    source  delay  direction    energy  via
    bell      626        297  1.000000  direct
    bell      792        225  0.500000  (4, 0)
    bell      885        288  0.800000  (0, 2.667)
    bell     1009        236  0.400000  (0, 2.333) (3.5, 0)

    no identical tables
    """
  with_tool(() => {
    expect run_command("--paths", input: input) == prints(expected)
    expect run_command("--paths --json", input: input).stdout
      .contains(`"energy":0.400000,"via":[[0.000,2.333],[3.500,0.000]]}`)
  })
}

// The drum is listed first, though it's neither first by name nor the nearer to the east listener.
const two_sources = """
  wall -9 -2 9 -2 0.25
  source drum -6 -1
  source bell 1 2
  listener west -4 0
  listener east 4 0
  """

test "with several sources, each row has its own source and its own bounces" with scenarios {
  expected = """
    listener west at (-4, 0): 4 paths
    source  delay  direction    energy  via
    drum      313        243  1.000000  direct
    drum      505        214  0.750000  (-5.333, -2)
    bell      754         68  1.000000  direct
    bell     1093        140  0.750000  (-2.333, -2)

    listener east at (4, 0): 4 paths
    source  delay  direction    energy  via
    drum     1406        264  1.000000  direct
    drum     1461        253  0.750000  (-2.667, -2)
    bell      505        304  1.000000  direct
    bell      939        207  0.750000  (3, -2)

    no identical tables
    """
  with_tool(() => {
    expect run_command("--paths", input: two_sources) == prints(expected)
  })
}

test "with several sources, so does each row of the JSON" with scenarios {
  expected = [
    `{"settings":{"step":1.000,"speed":343.000,"rate":48000,"bounces":1},`,
    `"listeners":[`,
    `{"name":"west","x":-4,"y":0,"echoes":[`
      + `{"source":"drum","delay":313,"direction":243,"energy":1.000000,"via":[]},`
      + `{"source":"drum","delay":505,"direction":214,"energy":0.750000,"via":[[-5.333,-2.000]]},`
      + `{"source":"bell","delay":754,"direction":68,"energy":1.000000,"via":[]},`
      + `{"source":"bell","delay":1093,"direction":140,"energy":0.750000,"via":[[-2.333,-2.000]]}`
      + `]},`,
    `{"name":"east","x":4,"y":0,"echoes":[`
      + `{"source":"drum","delay":1406,"direction":264,"energy":1.000000,"via":[]},`
      + `{"source":"drum","delay":1461,"direction":253,"energy":0.750000,"via":[[-2.667,-2.000]]},`
      + `{"source":"bell","delay":505,"direction":304,"energy":1.000000,"via":[]},`
      + `{"source":"bell","delay":939,"direction":207,"energy":0.750000,"via":[[3.000,-2.000]]}`
      + `]}`,
    `],`,
    `"identical":[]}`,
  ].join("\n")
  with_tool(() => {
    expect run_command("--paths --json -b 1", input: two_sources) == prints(expected)
  })
}

// All that a report says, in the shape of the JSON.
data Report is Json { listeners: List<Listener>, identical: List<List<Text>> }
data Listener { name: Text, x: Int, y: Int, echoes: List<Echo> }

data Echo {
  source: Text,
  delay: Int,
  direction: Int?,
  energy: Energy,
  via: List<(Position, Position)>?,
}

// A room of any size with a screen in it. There are few spots to stand on, so places often share
// one, or a row or a column. Some are outside the room.
fn random_scene(seed: u64) -> Text {
  var rng = random.new(seed), text = ""
  scale = Int(10).pow(rng.below(6))
  for ends in [[-4, -4, 4, -4], [4, -4, 4, 4], [4, 4, -4, 4], [-4, 4, -4, -4], [0, 0, 0, 4]] {
    text.add("wall {ends.map(end => "{end * scale}").join(" ")} 0.{rng.below(100)}\n")
  }

  for (kind, count) in [("source", 1 + rng.below(3)), ("listener", 1 + rng.below(12))] {
    for i in 0..count {
      x = 2 * rng.below(6) - 5
      y = 2 * rng.below(4) - 3
      text.add("{kind} {kind}{i} {x * scale} {y * scale}\n")
    }
  }

  text
}

fn expected_report(input: Str, max_bounces: Bounces, has_paths: Bool) -> Report {
  plan = scene.parse(input)
  found = tables.build(plan, Timing { step: 1, speed: 343, rate: 48_000 }, max_bounces, has_paths)
  var listeners = List<Listener>(), names_by_rows = Map<List<tables.Row>, List<Text>>()
  for i, place in plan.listeners {
    var listener = Listener { name: place.name, x: place.point.x, y: place.point.y, echoes: [] }
    for at, row in found[i].rows {
      listener.echoes.push(Echo {
        source: "source{row.source}",
        delay: row.delay,
        direction: row.direction,
        energy: row.energy,
        via: found[i].paths.map(paths => paths[at].map(bounce => (bounce.x, bounce.y))),
      })
    }

    listeners.push(listener)
    names_by_rows.get_or_insert(found[i].rows, []).push(place.name)
  }

  Report { listeners, identical: names_by_rows.values().filter(names => names.size > 1) }
}

// Returns none if a line is of no known kind.
fn read_text_report(text: Str) -> Report? {
  var report = Report { listeners: [], identical: [] }, counts = List<Int>()
  for line in text.lines() {
    words = line.words().map(word => word.trim_chars(ascii_set("(,):")))
    match words {
      [] | ["source", "delay", "direction", "energy", ..] | ["no", "identical", "tables"] => {}
      ["identical", ..] =>
        report.identical.push((try line.cut(':').1).words().map(name => "{name}"))
      ["listener", name, "at", x, y, count, _] => {
        report.listeners.push(Listener { name, x: try x.to_int(), y: try y.to_int(), echoes: [] })
        counts.push(try count.to_int())
      }
      else => report.listeners[report.listeners.size - 1].echoes.push(try read_text_row(words))
    }
  }

  expect counts == report.listeners.map(listener => listener.echoes.size)
  report
}

fn read_text_row(words: [Str]) -> Echo? {
  [source, delay, direction, energy, ..] = words else return none
  var via = List<(Position, Position)>()
  if words[4..] is not ["direct"] {
    for pair in words[4..].chunks(2) {
      via.push((try Position.read(pair[0]), try Position.read(pair[1])))
    }
  }

  Echo {
    source,
    delay: try delay.to_int(),
    direction: if direction == "here" { none } else { try direction.to_int() },
    energy: try Energy.read(energy),
    via: if words.size > 4 { via } else { none },
  }
}

test "both reports read back as the whole of the tables, on random scenes" with scenarios {
  with_tool(() => {
    for seed in 0..36 {
      input = random_scene(u64(seed))
      max_bounces = seed % 9
      has_paths = seed % 2 == 0
      options = "-b {max_bounces}" + if has_paths { " --paths" } else { "" }
      expected = expected_report(input, max_bounces, has_paths)
      expect read_text_report(run_command(options, input: input).stdout) == expected
      expect json.decode<Report>(run_command("{options} --json", input: input).stdout) == expected
    }
  })
}

test "a break that hides nothing is read as it always was" with scenarios {
  input = "# a yard\r\r\nwall 0 8 6 8 0.1 # north\r \t\nsource s\r0 4\r\nlistener l 6 4 # last\r"
  expected = """
    listener l at (6, 4): 2 paths
    source  delay  direction    energy
    s          60        270  1.000000
    s         100        323  0.900000

    no identical tables
    """
  with_tool(() => {
    expect run_command("-b 1 -r 3430", input: input) == prints(expected)
  })
}

test "a reader that goes away ends the tool with 141" with scenarios {
  with_tool(() => {
    process = start_command("cliff")
    process.close_output()
    expect process.wait_for_exit(1m) == 141
  })
}

test "a survey by clap flags the same spots in two like rooms" with scenarios {
  input = """
    clap me
    area room 8 1 0 1 1
    wall 0 0 8 0 0.1
    wall 0 3 8 3 0.1
    wall 0 0 0 3 0.2
    wall 4 0 4 3 0.2
    wall 8 0 8 3 0.2
    """
  expected = """
    listener room:1,1 at (1, 1): 5 paths
    source  delay  direction    energy
    me          0       here  1.000000
    me         20        180  0.900000
    me         20        270  0.800000
    me         40          0  0.900000
    me         60         90  0.800000

    listener room:2,1 at (2, 1): 5 paths
    source  delay  direction    energy
    me          0       here  1.000000
    me         20        180  0.900000
    me         40          0  0.900000
    me         40         90  0.800000
    me         40        270  0.800000

    listener room:3,1 at (3, 1): 5 paths
    source  delay  direction    energy
    me          0       here  1.000000
    me         20         90  0.800000
    me         20        180  0.900000
    me         40          0  0.900000
    me         60        270  0.800000

    listener room:5,1 at (5, 1): 5 paths
    source  delay  direction    energy
    me          0       here  1.000000
    me         20        180  0.900000
    me         20        270  0.800000
    me         40          0  0.900000
    me         60         90  0.800000

    listener room:6,1 at (6, 1): 5 paths
    source  delay  direction    energy
    me          0       here  1.000000
    me         20        180  0.900000
    me         40          0  0.900000
    me         40         90  0.800000
    me         40        270  0.800000

    listener room:7,1 at (7, 1): 5 paths
    source  delay  direction    energy
    me          0       here  1.000000
    me         20         90  0.800000
    me         20        180  0.900000
    me         40          0  0.900000
    me         60        270  0.800000

    identical tables: room:1,1 room:5,1
    identical tables: room:2,1 room:6,1
    identical tables: room:3,1 room:7,1
    """
  with_tool(() => {
    expect run_command("-b 1 -r 3430", input: input) == prints(expected)
  })
}

test "an area's points stand among the listeners, and hear what those would" with scenarios {
  input = """
    source bell 0 0
    listener gate 0 5
    area yard 2 4 -3 1 3
    area yard 7 0 7 0 5
    listener shed -3 0
    wall 0 4 1 4 0.5
    """
  expected = """
    listener gate at (0, 5): 0 paths

    listener yard:-3,1 at (-3, 1): 1 path
    source  delay  direction    energy
    bell       32        108  1.000000

    listener yard:0,1 at (0, 1): 1 path
    source  delay  direction    energy
    bell       10        180  1.000000

    listener yard:-3,4 at (-3, 4): 1 path
    source  delay  direction    energy
    bell       50        143  1.000000

    listener yard:7,0 at (7, 0): 1 path
    source  delay  direction    energy
    bell       70        270  1.000000

    listener shed at (-3, 0): 1 path
    source  delay  direction    energy
    bell       30         90  1.000000

    no identical tables
    """
  with_tool(() => {
    expect run_command("-b 0 -r 3430", input: input) == prints(expected)
  })
}

test "a clap's rows stand among those of other sources" with scenarios {
  input = """
    wall 0 -10 0 10 0.25
    source tap 3 4
    clap me
    source fan 6 0
    listener a 3 0
    area b 3 4 3 4 1
    """
  expected = [
    `{"settings":{"step":1.000,"speed":343.000,"rate":3430,"bounces":1},`,
    `"listeners":[`,
    `{"name":"a","x":3,"y":0,"echoes":[`
      + `{"source":"tap","delay":40,"direction":0,"energy":1.000000,"via":[]},`
      + `{"source":"tap","delay":72,"direction":304,"energy":0.750000,"via":[[0.000,2.000]]},`
      + `{"source":"me","delay":0,"direction":null,"energy":1.000000,"via":[]},`
      + `{"source":"me","delay":60,"direction":270,"energy":0.750000,"via":[[0.000,0.000]]},`
      + `{"source":"fan","delay":30,"direction":90,"energy":1.000000,"via":[]},`
      + `{"source":"fan","delay":90,"direction":270,"energy":0.750000,"via":[[0.000,0.000]]}]},`,
    `{"name":"b:3,4","x":3,"y":4,"echoes":[`
      + `{"source":"tap","delay":0,"direction":null,"energy":1.000000,"via":[]},`
      + `{"source":"tap","delay":60,"direction":270,"energy":0.750000,"via":[[0.000,4.000]]},`
      + `{"source":"me","delay":0,"direction":null,"energy":1.000000,"via":[]},`
      + `{"source":"me","delay":60,"direction":270,"energy":0.750000,"via":[[0.000,4.000]]},`
      + `{"source":"fan","delay":50,"direction":143,"energy":1.000000,"via":[]},`
      + `{"source":"fan","delay":98,"direction":246,"energy":0.750000,"via":[[0.000,2.667]]}]}`,
    `],`,
    `"identical":[]}`,
  ].join("\n")
  with_tool(() => {
    expect run_command("-b 1 -r 3430 --json --paths", input: input) == prints(expected)
  })
}

// Each wall absorbs a different share.
const uneven_room = """
  wall 0 0 10 0 0.6
  wall 0 6 10 6 0.3
  wall 0 0 0 6 0.2
  wall 10 0 10 6 0.05
  """

test "--strongest lists the rows with the most energy, in their old order" with scenarios {
  input = uneven_room + "\nsource bell 5 2\nlistener a 2 2"
  expected = """
    listener a at (2, 2): 3 paths
    source  delay  direction    energy
    bell       30         90  1.000000
    bell       70        270  0.800000
    bell      130         90  0.950000

    no identical tables
    """
  with_tool(() => {
    expect run_command("-b 1 -r 3430 --strongest 3", input: input) == prints(expected)
  })
}

test "a clap's strongest rows keep their own bounces" with scenarios {
  input = uneven_room + "\nclap me\nlistener a 2 1"
  expected = """
    listener a at (2, 1): 5 paths
    source  delay  direction    energy  via
    me          0       here  1.000000  direct
    me         40        270  0.800000  (0, 1)
    me        160         90  0.950000  (10, 1)
    me        200         90  0.760000  (0, 1) (10, 1)
    me        200        270  0.760000  (10, 1) (0, 1)

    no identical tables
    """
  with_tool(() => {
    expect run_command("-b 2 -r 3430 --strongest 5 --paths", input: input) == prints(expected)
  })
}

test "each source has its own strongest rows, and the JSON has the setting" with scenarios {
  input = """
    wall 0 -10 0 10 0.5
    wall 9 -10 9 10 0.25
    source tap 3 4
    clap me
    source far 3 40
    listener a 3 0
    """
  expected = [
    `{"settings":{"step":1.000,"speed":343.000,"rate":3430,"bounces":1,"strongest":2},`,
    `"listeners":[`,
    `{"name":"a","x":3,"y":0,"echoes":[`
      + `{"source":"tap","delay":40,"direction":0,"energy":1.000000,"via":[]},`
      + `{"source":"tap","delay":126,"direction":72,"energy":0.750000,"via":[[9.000,2.000]]},`
      + `{"source":"me","delay":0,"direction":null,"energy":1.000000,"via":[]},`
      + `{"source":"me","delay":120,"direction":90,"energy":0.750000,"via":[[9.000,0.000]]},`
      + `{"source":"far","delay":400,"direction":0,"energy":1.000000,"via":[]}]}`,
    `],`,
    `"identical":[]}`,
  ].join("\n")
  with_tool(() => {
    expect run_command("-b 1 -r 3430 --strongest 2 --json --paths", input: input)
      == prints(expected)
  })
}

test "an echo is the strongest row where the direct sound is blocked" with scenarios {
  input = """
    wall -10 -3 10 -3 0.4
    wall -10 6 10 6 0.1
    wall 0 -1 0 1 0.2
    source s -4 0
    listener behind 4 0
    listener near -2 0
    listener outside -4 -9
    """
  expected = """
    listener behind at (4, 0): 1 path
    source  delay  direction    energy
    s         144        326  0.900000

    listener near at (-2, 0): 1 path
    source  delay  direction    energy
    s          20        270  1.000000

    listener outside at (-4, -9): 0 paths

    no identical tables
    """
  with_tool(() => {
    expect run_command("-b 1 -r 3430 --strongest 1", input: input) == prints(expected)
  })
}

test "an area's points drop a faint echo, though it comes first" with scenarios {
  input = """
    wall 0 -5 0 5 0.1
    wall 9 -5 9 5 0.1
    wall 0 1 9 1 0.7
    clap me
    area p 3 0 5 0 1
    """
  expected = """
    listener p:3,0 at (3, 0): 3 paths
    source  delay  direction    energy
    me          0       here  1.000000
    me          6        270  0.900000
    me         12         90  0.900000

    listener p:4,0 at (4, 0): 3 paths
    source  delay  direction    energy
    me          0       here  1.000000
    me          8        270  0.900000
    me         10         90  0.900000

    listener p:5,0 at (5, 0): 3 paths
    source  delay  direction    energy
    me          0       here  1.000000
    me          8         90  0.900000
    me         10        270  0.900000

    no identical tables
    """
  with_tool(() => {
    expect run_command("-b 1 -r 343 --strongest 3", input: input) == prints(expected)
  })
}

test "a source with fewer rows than the limit keeps them all" with scenarios {
  input = uneven_room + "\nsource bell 5 2\nlistener a 2 2"
  expected = [
    `{"settings":{"step":1.000,"speed":343.000,"rate":3430,"bounces":1,"strongest":1000000},`,
    `"listeners":[`,
    `{"name":"a","x":2,"y":2,"echoes":[`
      + `{"source":"bell","delay":30,"direction":90,"energy":1.000000},`
      + `{"source":"bell","delay":50,"direction":143,"energy":0.400000},`
      + `{"source":"bell","delay":70,"direction":270,"energy":0.800000},`
      + `{"source":"bell","delay":85,"direction":21,"energy":0.700000},`
      + `{"source":"bell","delay":130,"direction":90,"energy":0.950000}]}`,
    `],`,
    `"identical":[]}`,
  ].join("\n")
  with_tool(() => {
    expect run_command("-b 1 -r 3430 --strongest 1000000 --json", input: input) == prints(expected)
  })
}

// Counts the rows that outrank each one, which is slow but needs no sorting.
fn trimmed(full: Report, limit: Int) -> Report {
  var listeners = List<Listener>(), names_by_rows = Map<List<Echo>, List<Text>>()
  for listener in full.listeners {
    var echoes = List<Echo>()
    for at, echo in listener.echoes {
      ahead = listener.echoes[..at].count(
        other => other.source == echo.source and other.energy >= echo.energy
      )
        + listener.echoes[at..].count(
          other => other.source == echo.source and other.energy > echo.energy
        )
      if ahead < limit { echoes.push(echo) }
    }

    rows = echoes.map(echo => Echo { ..echo, via: none })
    names_by_rows.get_or_insert(rows, []).push(listener.name)
    listeners.push(Listener { ..listener, echoes })
  }

  Report { listeners, identical: names_by_rows.values().filter(names => names.size > 1) }
}

test "both reports read back as the full tables trimmed, on random scenes" with scenarios {
  with_tool(() => {
    for seed in 0..30 {
      input = random_scene(u64(seed)) + "clap me\n"
      limit = [1, 2, 3, 7, 25][seed % 5]
      options = "-b {seed % 9}" + if seed % 2 == 0 { " --paths" } else { "" }
      full = json.decode<Report>(run_command("{options} --json", input: input).stdout)
      expected = trimmed(full, limit)
      limited = "{options} --strongest {limit}"
      expect read_text_report(run_command(limited, input: input).stdout) == expected
      expect json.decode<Report>(run_command("{limited} --json", input: input).stdout) == expected
    }
  })
}

// Each point has a hard wall to its north, and only `a` has a curtain to its south.
test "tables are identical or alike by the rows that are listed" with scenarios {
  input = """
    wall -1 1 11 1 0.1
    wall 19 1 21 1 0.15
    wall -1 -1 1 -1 0.9
    clap me
    listener a 0 0
    listener b 10 0
    listener c 20 0
    """
  with_tool(() => {
    expect run_command("--alike 0,0,10", input: input).stdout
      .ends_with("\n\nno identical tables\nalike tables: b c\n")
    expect run_command("--alike 0,0,10 --strongest 2", input: input).stdout
      .ends_with("\n\nidentical tables: a b\nalike tables: a c\n")
  })
}

test "--strongest can lose an alike pair" with scenarios {
  input = """
    step 0.01
    clap me
    wall 0 0 0 900 0.1
    wall 201 0 201 900 0.1
    area p 99 450 101 450 1
    """
  with_tool(() => {
    expect run_command("--alike 96,5,20", input: input).stdout
      .ends_with("\nalike tables: p:100,450 p:101,450\n")
    expect run_command("--strongest 2 --alike 96,5,20", input: input).stdout
      .ends_with("\n\nno identical tables\nalike tables: p:99,450 p:100,450\n")
  })
}

test "a curtain on a wall deadens the next room too, and one a step in front doesn't"
    with scenarios {
  (y, next_room) = each((0, "1 path"), (1, "2 paths"))
  input = "wall 0 0 10 0 0.05\nwall 0 {y} 10 {y} 1\nclap me\nlistener a 5 3\nlistener b 5 -3"
  with_tool(() => {
    text = run_command("", input: input).stdout
    expect text.contains("a at (5, 3): 1 path\n") and text.contains("b at (5, -3): {next_room}\n")
  })
}
