// These tests run the real main on a simulated machine.
import json { Json }
import random
import server/scenarios { CommandResult, run_command, start_command }
import ./acoustics { Energy }
import ./bounces { Position }
import ./likeness_model

// The echo is a 3-4-5 triangle twice over: 10 steps of 3.43 m, which take a tenth of a second.
const cliff = """
  step 3.43
  wall -9 0 9 0 0.25
  source bell 0 4
  listener path 6 4
  listener tower 0 4
  listener cave 0 -4
  """

fn with_tool(steps: fn()) {
  scenarios.run(main, autostart: false, files: [("cliff", cliff)], steps)
}

fn prints(lines: Str) -> CommandResult { CommandResult { stdout: "{lines}\n" } }

test "prints a table for each listener, from a file or standard input" with scenarios {
  expected = """
    listener path at (6, 4): 2 paths
    source  delay  direction    energy
    bell     2880        270  1.000000
    bell     4800        217  0.750000

    listener tower at (0, 4): 2 paths
    source  delay  direction    energy
    bell        0       here  1.000000
    bell     3840        180  0.750000

    listener cave at (0, -4): 0 paths

    no identical tables
    """
  with_tool(() => {
    expect run_command("cliff") == prints(expected)
    expect run_command(each("", "-"), input: cliff) == prints(expected)
  })
}

test "the options set the bounces, the sample rate and the speed of sound" with scenarios {
  with_tool(() => {
    expect run_command("cliff --bounces 0").stdout.starts_with("listener path at (6, 4): 1 path\n")
    expect run_command("cliff --rate 44100").stdout.contains("bell     4410        217")
    expect run_command("cliff --speed 171.5").stdout.contains("bell     9600        217")
  })
}

test "listeners with identical tables are flagged" with scenarios {
  input = cliff + "\nlistener mine 1 -4\nlistener bench 6 4"
  with_tool(() => {
    expect run_command("", input: input).stdout
      .ends_with("\n\nidentical tables: path bench\nidentical tables (all silent): cave mine\n")
  })
}

test "every group is flagged whole, in both reports" with scenarios {
  input = cliff + "\nlistener mine 1 -4\nlistener bench 6 4\nlistener well 2 -4"
  with_tool(() => {
    expect run_command("", input: input).stdout.ends_with(
      "\n\nidentical tables: path bench\nidentical tables (all silent): cave mine well\n"
    )
    expect run_command("--json", input: input).stdout.lines().last()
      == `"identical":[["path","bench"],["cave","mine","well"]]}`
  })
}

test "the JSON has the settings that were asked for" with scenarios {
  with_tool(() => {
    expect run_command("cliff --json --rate 44100 --speed 171.5 -b 8").stdout
      .starts_with(`{"settings":{"step":3.430,"speed":171.500,"rate":44100,"bounces":8},`)
  })
}

test "prints the same as JSON" with scenarios {
  expected = [
    `{"settings":{"step":3.430,"speed":343.000,"rate":48000,"bounces":3},`,
    `"listeners":[`,
    `{"name":"path","x":6,"y":4,"echoes":[`
      + `{"source":"bell","delay":2880,"direction":270,"energy":1.000000},`
      + `{"source":"bell","delay":4800,"direction":217,"energy":0.750000}]},`,
    `{"name":"tower","x":0,"y":4,"echoes":[`
      + `{"source":"bell","delay":0,"direction":null,"energy":1.000000},`
      + `{"source":"bell","delay":3840,"direction":180,"energy":0.750000}]},`,
    `{"name":"cave","x":0,"y":-4,"echoes":[]},`,
    `{"name":"a\"b","x":1,"y":-4,"echoes":[]}`,
    `],`,
    `"identical":[["cave","a\"b"]]}`,
  ].join("\n")
  with_tool(() => {
    expect run_command("--json", input: cliff + "\nlistener a\"b 1 -4") == prints(expected)
  })
}

test "--paths lists the bounces in the order that the sound makes them" with scenarios {
  input = "wall 0 0 9 0 0.5\nwall 0 0 0 9 0.2\nsource bell 1 3\nlistener door 5 1"
  expected = """
    listener door at (5, 1): 4 paths
    source  delay  direction    energy  via
    bell      626        297  1.000000  direct
    bell      792        225  0.500000  (4, 0)
    bell      885        288  0.800000  (0, 2.667)
    bell     1009        236  0.400000  (0, 2.333) (3.5, 0)

    no identical tables
    """
  with_tool(() => {
    expect run_command("--paths", input: input) == prints(expected)
    expect run_command("--paths --json", input: input).stdout
      .contains(`"energy":0.400000,"via":[[0.000,2.333],[3.500,0.000]]}`)
  })
}

// The drum is listed first, though it's neither first by name nor the nearer to the east listener.
const two_sources = """
  wall -9 -2 9 -2 0.25
  source drum -6 -1
  source bell 1 2
  listener west -4 0
  listener east 4 0
  """

test "with several sources, each row has its own source and its own bounces" with scenarios {
  expected = """
    listener west at (-4, 0): 4 paths
    source  delay  direction    energy  via
    drum      313        243  1.000000  direct
    drum      505        214  0.750000  (-5.333, -2)
    bell      754         68  1.000000  direct
    bell     1093        140  0.750000  (-2.333, -2)

    listener east at (4, 0): 4 paths
    source  delay  direction    energy  via
    drum     1406        264  1.000000  direct
    drum     1461        253  0.750000  (-2.667, -2)
    bell      505        304  1.000000  direct
    bell      939        207  0.750000  (3, -2)

    no identical tables
    """
  with_tool(() => {
    expect run_command("--paths", input: two_sources) == prints(expected)
  })
}

test "with several sources, so does each row of the JSON" with scenarios {
  expected = [
    `{"settings":{"step":1.000,"speed":343.000,"rate":48000,"bounces":1},`,
    `"listeners":[`,
    `{"name":"west","x":-4,"y":0,"echoes":[`
      + `{"source":"drum","delay":313,"direction":243,"energy":1.000000,"via":[]},`
      + `{"source":"drum","delay":505,"direction":214,"energy":0.750000,"via":[[-5.333,-2.000]]},`
      + `{"source":"bell","delay":754,"direction":68,"energy":1.000000,"via":[]},`
      + `{"source":"bell","delay":1093,"direction":140,"energy":0.750000,"via":[[-2.333,-2.000]]}`
      + `]},`,
    `{"name":"east","x":4,"y":0,"echoes":[`
      + `{"source":"drum","delay":1406,"direction":264,"energy":1.000000,"via":[]},`
      + `{"source":"drum","delay":1461,"direction":253,"energy":0.750000,"via":[[-2.667,-2.000]]},`
      + `{"source":"bell","delay":505,"direction":304,"energy":1.000000,"via":[]},`
      + `{"source":"bell","delay":939,"direction":207,"energy":0.750000,"via":[[3.000,-2.000]]}`
      + `]}`,
    `],`,
    `"identical":[]}`,
  ].join("\n")
  with_tool(() => {
    expect run_command("--paths --json -b 1", input: two_sources) == prints(expected)
  })
}

// All that a report says, in the shape of the JSON.
data Report is Json { listeners: List<Listener>, identical: List<List<Text>> }
data Listener { name: Text, x: Int, y: Int, echoes: List<Echo> }

data Echo {
  source: Text,
  delay: Int,
  direction: Int?,
  energy: Energy,
  via: List<(Position, Position)>?,
}

// A room of any size with a screen in it. There are few spots to stand on, so places often share
// one, or a row or a column. Some are outside the room.
fn random_scene(seed: u64) -> Text {
  var rng = random.new(seed), text = ""
  scale = Int(10).pow(rng.below(6))
  for ends in [[-4, -4, 4, -4], [4, -4, 4, 4], [4, 4, -4, 4], [-4, 4, -4, -4], [0, 0, 0, 4]] {
    text.add("wall {ends.map(end => "{end * scale}").join(" ")} 0.{rng.below(100)}\n")
  }

  for (kind, count) in [("source", 1 + rng.below(3)), ("listener", 1 + rng.below(12))] {
    for i in 0..count {
      x = 2 * rng.below(6) - 5
      y = 2 * rng.below(4) - 3
      text.add("{kind} {kind}{i} {x * scale} {y * scale}\n")
    }
  }

  text
}

fn expected_report(input: Str, max_bounces: Bounces, has_paths: Bool) -> Report {
  plan = scene.parse(input)
  found = tables.build(plan, Timing { step: 1, speed: 343, rate: 48_000 }, max_bounces, has_paths)
  var listeners = List<Listener>(), names_by_rows = Map<List<tables.Row>, List<Text>>()
  for i, place in plan.listeners {
    var listener = Listener { name: place.name, x: place.point.x, y: place.point.y, echoes: [] }
    for at, row in found[i].rows {
      listener.echoes.push(Echo {
        source: "source{row.source}",
        delay: row.delay,
        direction: row.direction,
        energy: row.energy,
        via: found[i].paths.map(paths => paths[at].map(bounce => (bounce.x, bounce.y))),
      })
    }

    listeners.push(listener)
    names_by_rows.get_or_insert(found[i].rows, []).push(place.name)
  }

  Report { listeners, identical: names_by_rows.values().filter(names => names.size > 1) }
}

// Returns none if a line is of no known kind.
fn read_text_report(text: Str) -> Report? {
  var report = Report { listeners: [], identical: [] }, counts = List<Int>()
  for line in text.lines() {
    words = line.words().map(word => word.trim_chars(ascii_set("(,):")))
    match words {
      [] | ["source", "delay", "direction", "energy", ..] | ["no", "identical", "tables"] => {}
      ["identical", ..] =>
        report.identical.push((try line.cut(':').1).words().map(name => "{name}"))
      ["listener", name, "at", x, y, count, _] => {
        report.listeners.push(Listener { name, x: try x.to_int(), y: try y.to_int(), echoes: [] })
        counts.push(try count.to_int())
      }
      else => report.listeners[report.listeners.size - 1].echoes.push(try read_text_row(words))
    }
  }

  expect counts == report.listeners.map(listener => listener.echoes.size)
  report
}

fn read_text_row(words: [Str]) -> Echo? {
  [source, delay, direction, energy, ..] = words else return none
  var via = List<(Position, Position)>()
  if words[4..] is not ["direct"] {
    for pair in words[4..].chunks(2) {
      via.push((try Position.read(pair[0]), try Position.read(pair[1])))
    }
  }

  Echo {
    source,
    delay: try delay.to_int(),
    direction: if direction == "here" { none } else { try direction.to_int() },
    energy: try Energy.read(energy),
    via: if words.size > 4 { via } else { none },
  }
}

test "both reports read back as the whole of the tables, on random scenes" with scenarios {
  with_tool(() => {
    for seed in 0..36 {
      input = random_scene(u64(seed))
      max_bounces = seed % 9
      has_paths = seed % 2 == 0
      options = "-b {max_bounces}" + if has_paths { " --paths" } else { "" }
      expected = expected_report(input, max_bounces, has_paths)
      expect read_text_report(run_command(options, input: input).stdout) == expected
      expect json.decode<Report>(run_command("{options} --json", input: input).stdout) == expected
    }
  })
}

test "a mistake in the scene exits with 1, and any other with 2" with scenarios {
  with_tool(() => {
    expect run_command("", input: "\ndoor 1 2") == CommandResult {
      exit_code: 1,
      stderr: "echoes: line 2: expected step, wall, source, clap, listener or area\n",
    }

    expect run_command("x")
      == CommandResult { exit_code: 2, stderr: "echoes: \"x\": no such file or folder\n" }
    for option in ["--bounces 9", "--bounces -1", "--rate 0", "--speed 0", "--speed fast"] {
      expect run_command("cliff {option}") is CommandResult { exit_code: 2, stdout: "", .. }
    }
  })
}

test "a wall that's hidden in a comment is refused, with its line as LFs count it" with scenarios {
  (options, input, line_number) = each(
    ("", "# divider\rwall 3 0 3 9 0.1\nsource s 0 4\nlistener l 6 4\n", 1),
    ("", "source s 0 4\n# divider\u{2028}wall 3 0 3 9 0.1\nlistener l 6 4\n", 2),
    (
      "--json",
      "source s 0 4\r\nlistener l 6 4\r\nwall 0 9 6 9 0.1 # north\r\r  wall 3 0 3 9 0.1\r\n",
      3,
    ),
  )
  with_tool(() => {
    expect run_command(options, input: input) == CommandResult {
      exit_code: 1,
      stderr: "echoes: line {line_number}: this comment hides text after a line break that isn't LF\n",
    }
  })
}

test "a break that hides nothing is read as it always was" with scenarios {
  input = "# a yard\r\r\nwall 0 8 6 8 0.1 # north\r \t\nsource s\r0 4\r\nlistener l 6 4 # last\r"
  expected = """
    listener l at (6, 4): 2 paths
    source  delay  direction    energy
    s          60        270  1.000000
    s         100        323  0.900000

    no identical tables
    """
  with_tool(() => {
    expect run_command("-b 1 -r 3430", input: input) == prints(expected)
  })
}

test "a reader that goes away ends the tool with 141" with scenarios {
  with_tool(() => {
    process = start_command("cliff")
    process.close_output()
    expect process.wait_for_exit(1m) == 141
  })
}

test "a survey by clap flags the same spots in two like rooms" with scenarios {
  input = """
    clap me
    area room 8 1 0 1 1
    wall 0 0 8 0 0.1
    wall 0 3 8 3 0.1
    wall 0 0 0 3 0.2
    wall 4 0 4 3 0.2
    wall 8 0 8 3 0.2
    """
  expected = """
    listener room:1,1 at (1, 1): 5 paths
    source  delay  direction    energy
    me          0       here  1.000000
    me         20        180  0.900000
    me         20        270  0.800000
    me         40          0  0.900000
    me         60         90  0.800000

    listener room:2,1 at (2, 1): 5 paths
    source  delay  direction    energy
    me          0       here  1.000000
    me         20        180  0.900000
    me         40          0  0.900000
    me         40         90  0.800000
    me         40        270  0.800000

    listener room:3,1 at (3, 1): 5 paths
    source  delay  direction    energy
    me          0       here  1.000000
    me         20         90  0.800000
    me         20        180  0.900000
    me         40          0  0.900000
    me         60        270  0.800000

    listener room:5,1 at (5, 1): 5 paths
    source  delay  direction    energy
    me          0       here  1.000000
    me         20        180  0.900000
    me         20        270  0.800000
    me         40          0  0.900000
    me         60         90  0.800000

    listener room:6,1 at (6, 1): 5 paths
    source  delay  direction    energy
    me          0       here  1.000000
    me         20        180  0.900000
    me         40          0  0.900000
    me         40         90  0.800000
    me         40        270  0.800000

    listener room:7,1 at (7, 1): 5 paths
    source  delay  direction    energy
    me          0       here  1.000000
    me         20         90  0.800000
    me         20        180  0.900000
    me         40          0  0.900000
    me         60        270  0.800000

    identical tables: room:1,1 room:5,1
    identical tables: room:2,1 room:6,1
    identical tables: room:3,1 room:7,1
    """
  with_tool(() => {
    expect run_command("-b 1 -r 3430", input: input) == prints(expected)
  })
}

test "an area's points stand among the listeners, and hear what those would" with scenarios {
  input = """
    source bell 0 0
    listener gate 0 5
    area yard 2 4 -3 1 3
    area yard 7 0 7 0 5
    listener shed -3 0
    wall 0 4 1 4 0.5
    """
  expected = """
    listener gate at (0, 5): 0 paths

    listener yard:-3,1 at (-3, 1): 1 path
    source  delay  direction    energy
    bell       32        108  1.000000

    listener yard:0,1 at (0, 1): 1 path
    source  delay  direction    energy
    bell       10        180  1.000000

    listener yard:-3,4 at (-3, 4): 1 path
    source  delay  direction    energy
    bell       50        143  1.000000

    listener yard:7,0 at (7, 0): 1 path
    source  delay  direction    energy
    bell       70        270  1.000000

    listener shed at (-3, 0): 1 path
    source  delay  direction    energy
    bell       30         90  1.000000

    no identical tables
    """
  with_tool(() => {
    expect run_command("-b 0 -r 3430", input: input) == prints(expected)
  })
}

test "a clap's rows stand among those of other sources" with scenarios {
  input = """
    wall 0 -10 0 10 0.25
    source tap 3 4
    clap me
    source fan 6 0
    listener a 3 0
    area b 3 4 3 4 1
    """
  expected = [
    `{"settings":{"step":1.000,"speed":343.000,"rate":3430,"bounces":1},`,
    `"listeners":[`,
    `{"name":"a","x":3,"y":0,"echoes":[`
      + `{"source":"tap","delay":40,"direction":0,"energy":1.000000,"via":[]},`
      + `{"source":"tap","delay":72,"direction":304,"energy":0.750000,"via":[[0.000,2.000]]},`
      + `{"source":"me","delay":0,"direction":null,"energy":1.000000,"via":[]},`
      + `{"source":"me","delay":60,"direction":270,"energy":0.750000,"via":[[0.000,0.000]]},`
      + `{"source":"fan","delay":30,"direction":90,"energy":1.000000,"via":[]},`
      + `{"source":"fan","delay":90,"direction":270,"energy":0.750000,"via":[[0.000,0.000]]}]},`,
    `{"name":"b:3,4","x":3,"y":4,"echoes":[`
      + `{"source":"tap","delay":0,"direction":null,"energy":1.000000,"via":[]},`
      + `{"source":"tap","delay":60,"direction":270,"energy":0.750000,"via":[[0.000,4.000]]},`
      + `{"source":"me","delay":0,"direction":null,"energy":1.000000,"via":[]},`
      + `{"source":"me","delay":60,"direction":270,"energy":0.750000,"via":[[0.000,4.000]]},`
      + `{"source":"fan","delay":50,"direction":143,"energy":1.000000,"via":[]},`
      + `{"source":"fan","delay":98,"direction":246,"energy":0.750000,"via":[[0.000,2.667]]}]}`,
    `],`,
    `"identical":[]}`,
  ].join("\n")
  with_tool(() => {
    expect run_command("-b 1 -r 3430 --json --paths", input: input) == prints(expected)
  })
}

test "a mistake in an area exits with 1, and gives its line" with scenarios {
  (input, message) = each(
    (
      "clap me\nlistener hall:2,0 9 9\nwall 0 -1 0 1 0.1\narea hall 0 0 4 0 2\n",
      "line 4: a listening point here has the same name as one on an earlier line",
    ),
    (
      "clap me\narea small 1 1 2 2 1\narea world -1000000 -1000000 1000000 1000000 1\n",
      "line 3: a scene's areas may have 250,000 points in all",
    ),
  )
  with_tool(() => {
    expect run_command("", input: input)
      == CommandResult { exit_code: 1, stderr: "echoes: {message}\n" }
  })
}

test "alike tables are listed in pairs, with only the first of an identical group" with scenarios {
  input = """
    source s 0 0
    listener a 1 -30
    listener b -1 -32
    listener c -1 -34
    listener twin -1 -32
    listener d 2 -32
    listener e 3 -31
    """
  expected = """
    listener a at (1, -30): 1 path
    source  delay  direction    energy
    s          30        358  1.000000

    listener b at (-1, -32): 1 path
    source  delay  direction    energy
    s          32          2  1.000000

    listener c at (-1, -34): 1 path
    source  delay  direction    energy
    s          34          2  1.000000

    listener twin at (-1, -32): 1 path
    source  delay  direction    energy
    s          32          2  1.000000

    listener d at (2, -32): 1 path
    source  delay  direction    energy
    s          32        356  1.000000

    listener e at (3, -31): 1 path
    source  delay  direction    energy
    s          31        354  1.000000

    identical tables: b twin
    alike tables: a b
    alike tables: a d
    alike tables: a e
    alike tables: b c
    alike tables: d e
    """
  with_tool(() => {
    expect run_command("-b 0 -r 343 --alike 2,4,0", input: input) == prints(expected)
  })
}

test "rows are paired off in any order" with scenarios {
  input = """
    wall 0 -5 0 5 0.1
    wall 9 -5 9 5 0.1
    clap me
    area p 3 0 5 0 1
    """
  expected = """
    listener p:3,0 at (3, 0): 3 paths
    source  delay  direction    energy
    me          0       here  1.000000
    me          6        270  0.900000
    me         12         90  0.900000

    listener p:4,0 at (4, 0): 3 paths
    source  delay  direction    energy
    me          0       here  1.000000
    me          8        270  0.900000
    me         10         90  0.900000

    listener p:5,0 at (5, 0): 3 paths
    source  delay  direction    energy
    me          0       here  1.000000
    me          8         90  0.900000
    me         10        270  0.900000

    no identical tables
    alike tables: p:3,0 p:4,0
    alike tables: p:4,0 p:5,0
    """
  with_tool(() => {
    expect run_command("-b 1 -r 343 --alike 2,0,0", input: input) == prints(expected)
  })
}

test "the JSON has the alike pairs, and likeness doesn't chain" with scenarios {
  input = """
    wall 0 1 2 1 0.5
    wall 10 1 12 1 0.55
    wall 20 1 22 1 0.56
    wall 30 1 32 1 1
    clap me
    area p 1 0 31 0 10
    """
  expected = [
    `{"settings":{"step":1.000,"speed":343.000,"rate":343,"bounces":1},`,
    `"listeners":[`,
    `{"name":"p:1,0","x":1,"y":0,"echoes":[`
      + `{"source":"me","delay":0,"direction":null,"energy":1.000000},`
      + `{"source":"me","delay":2,"direction":0,"energy":0.500000}]},`,
    `{"name":"p:11,0","x":11,"y":0,"echoes":[`
      + `{"source":"me","delay":0,"direction":null,"energy":1.000000},`
      + `{"source":"me","delay":2,"direction":0,"energy":0.450000}]},`,
    `{"name":"p:21,0","x":21,"y":0,"echoes":[`
      + `{"source":"me","delay":0,"direction":null,"energy":1.000000},`
      + `{"source":"me","delay":2,"direction":0,"energy":0.440000}]},`,
    `{"name":"p:31,0","x":31,"y":0,"echoes":[`
      + `{"source":"me","delay":0,"direction":null,"energy":1.000000}]}`,
    `],`,
    `"identical":[],`,
    `"alike":[["p:1,0","p:11,0"],["p:11,0","p:21,0"]]}`,
  ].join("\n")
  with_tool(() => {
    expect run_command("-b 1 -r 343 --json --alike 0,0,10", input: input) == prints(expected)
  })
}

test "both reports say so if no tables are alike" with scenarios {
  with_tool(() => {
    expect run_command("cliff --alike 0,0,0").stdout
      == run_command("cliff").stdout + "no alike tables\n"
    expect run_command("cliff --alike 0,0,0 --json").stdout
      .ends_with("\n\"identical\":[],\n\"alike\":[]}\n")
  })
}

test "a bad --alike exits with 2" with scenarios {
  with_tool(() => {
    for value in ["", "96", "96,5", "96,5,20,1", "-1,5,20", "96,181,20", "96,5,0.2"] {
      expect run_command("cliff --alike {value}") is CommandResult { exit_code: 2, stdout: "", .. }
    }
  })
}

test "a field has the same pairs whether its clap comes first or last" with scenarios {
  sources = each("source bell 200 230\nclap me", "clap me\nsource bell 200 230")
  input = """
    {sources}
    wall 240 240 260 240 0.1
    wall 240 260 260 260 0.1
    wall 240 240 240 260 0.1
    wall 260 240 260 260 0.1
    area a 220 250 221 251 1
    area a 300 200 301 201 1
    """
  expected = """
    no identical tables
    alike tables: a:300,200 a:300,201
    alike tables: a:300,200 a:301,201
    alike tables: a:301,200 a:301,201
    """
  with_tool(() => {
    expect run_command("--alike 96,5,20", input: input).stdout.ends_with("\n\n{expected}\n")
  })
}

test "a hall's points are told apart, though their last rows are the same" with scenarios {
  input = """
    step 0.1
    clap me
    wall 0 0 501 0 0.1
    wall 0 501 501 501 0.1
    wall 0 0 0 501 0.2
    wall 501 0 501 501 0.2
    listener a 100 200
    listener b 103 203
    listener c 104 200
    listener d 100 204
    """
  with_tool(() => {
    text = run_command("-b 8 --strongest 16 --alike 96,5,20", input: input).stdout
    expect text.count("me      28044        180  0.656100\n\n") == 4
    expect text.ends_with("\n\nno identical tables\nalike tables: b c\nalike tables: b d\n")
  })
}

// Three rooms that are nearly the same, with a clap, and a fan in the first.
fn random_survey(edit rng: random.Rng) -> Text {
  var text = "step 0.1\nclap me\nsource fan 1 1\n"
  for west in [0, 10, 20] {
    east = west + 4 + rng.below(2)
    north = 3 + rng.below(2)
    for x in [west, east] { text.add("wall {x} 0 {x} {north} 0.{rng.below(2)}\n") }
    for y in [0, north] { text.add("wall {west} {y} {east} {y} 0.2\n") }
    text.add("area a\"b {west} 0 {east} {north} 1\n")
  }

  text
}

data Pairs is Json { alike: List<(Text, Text)> }

test "both reports list the pairs that a plain model finds, on random surveys" with scenarios {
  with_tool(() => {
    var rng = random.new(1), pair_count = 0
    for round in 0..24 {
      input = random_survey(edit rng)
      tolerance = Tolerance {
        samples: rng.below(80),
        degrees: rng.below(181),
        percent: rng.below(25),
      }

      plan = scene.parse(input)
      found = tables.build(plan, Timing { step: 0.1, speed: 343, rate: 48_000 }, 1)
      expected = likeness_model.pairs(found, tolerance)
        .map(((i, j)) => (copy plan.listeners[i].name, copy plan.listeners[j].name))
      pair_count += expected.size

      options = "-b 1 --alike {tolerance}" + if round % 2 == 0 { " --paths" } else { "" }
      text = run_command(options, input: input).stdout
      expect text.lines().filter(line => line.starts_with("alike")).join("\n")
        == expected.map(((a, b)) => "alike tables: {a} {b}").join("\n")
      expect json.decode<Pairs>(run_command("{options} --json", input: input).stdout).alike
        == expected
    }

    expect pair_count > 500
  })
}

// Each wall absorbs a different share.
const uneven_room = """
  wall 0 0 10 0 0.6
  wall 0 6 10 6 0.3
  wall 0 0 0 6 0.2
  wall 10 0 10 6 0.05
  """

test "--strongest lists the rows with the most energy, in their old order" with scenarios {
  input = uneven_room + "\nsource bell 5 2\nlistener a 2 2"
  expected = """
    listener a at (2, 2): 3 paths
    source  delay  direction    energy
    bell       30         90  1.000000
    bell       70        270  0.800000
    bell      130         90  0.950000

    no identical tables
    """
  with_tool(() => {
    expect run_command("-b 1 -r 3430 --strongest 3", input: input) == prints(expected)
  })
}

test "a clap's strongest rows keep their own bounces" with scenarios {
  input = uneven_room + "\nclap me\nlistener a 2 1"
  expected = """
    listener a at (2, 1): 5 paths
    source  delay  direction    energy  via
    me          0       here  1.000000  direct
    me         40        270  0.800000  (0, 1)
    me        160         90  0.950000  (10, 1)
    me        200         90  0.760000  (0, 1) (10, 1)
    me        200        270  0.760000  (10, 1) (0, 1)

    no identical tables
    """
  with_tool(() => {
    expect run_command("-b 2 -r 3430 --strongest 5 --paths", input: input) == prints(expected)
  })
}

test "each source has its own strongest rows, and the JSON has the setting" with scenarios {
  input = """
    wall 0 -10 0 10 0.5
    wall 9 -10 9 10 0.25
    source tap 3 4
    clap me
    source far 3 40
    listener a 3 0
    """
  expected = [
    `{"settings":{"step":1.000,"speed":343.000,"rate":3430,"bounces":1,"strongest":2},`,
    `"listeners":[`,
    `{"name":"a","x":3,"y":0,"echoes":[`
      + `{"source":"tap","delay":40,"direction":0,"energy":1.000000,"via":[]},`
      + `{"source":"tap","delay":126,"direction":72,"energy":0.750000,"via":[[9.000,2.000]]},`
      + `{"source":"me","delay":0,"direction":null,"energy":1.000000,"via":[]},`
      + `{"source":"me","delay":120,"direction":90,"energy":0.750000,"via":[[9.000,0.000]]},`
      + `{"source":"far","delay":400,"direction":0,"energy":1.000000,"via":[]}]}`,
    `],`,
    `"identical":[]}`,
  ].join("\n")
  with_tool(() => {
    expect run_command("-b 1 -r 3430 --strongest 2 --json --paths", input: input)
      == prints(expected)
  })
}

test "an echo is the strongest row where the direct sound is blocked" with scenarios {
  input = """
    wall -10 -3 10 -3 0.4
    wall -10 6 10 6 0.1
    wall 0 -1 0 1 0.2
    source s -4 0
    listener behind 4 0
    listener near -2 0
    listener outside -4 -9
    """
  expected = """
    listener behind at (4, 0): 1 path
    source  delay  direction    energy
    s         144        326  0.900000

    listener near at (-2, 0): 1 path
    source  delay  direction    energy
    s          20        270  1.000000

    listener outside at (-4, -9): 0 paths

    no identical tables
    """
  with_tool(() => {
    expect run_command("-b 1 -r 3430 --strongest 1", input: input) == prints(expected)
  })
}

test "an area's points drop a faint echo, though it comes first" with scenarios {
  input = """
    wall 0 -5 0 5 0.1
    wall 9 -5 9 5 0.1
    wall 0 1 9 1 0.7
    clap me
    area p 3 0 5 0 1
    """
  expected = """
    listener p:3,0 at (3, 0): 3 paths
    source  delay  direction    energy
    me          0       here  1.000000
    me          6        270  0.900000
    me         12         90  0.900000

    listener p:4,0 at (4, 0): 3 paths
    source  delay  direction    energy
    me          0       here  1.000000
    me          8        270  0.900000
    me         10         90  0.900000

    listener p:5,0 at (5, 0): 3 paths
    source  delay  direction    energy
    me          0       here  1.000000
    me          8         90  0.900000
    me         10        270  0.900000

    no identical tables
    """
  with_tool(() => {
    expect run_command("-b 1 -r 343 --strongest 3", input: input) == prints(expected)
  })
}

test "a source with fewer rows than the limit keeps them all" with scenarios {
  input = uneven_room + "\nsource bell 5 2\nlistener a 2 2"
  expected = [
    `{"settings":{"step":1.000,"speed":343.000,"rate":3430,"bounces":1,"strongest":1000000},`,
    `"listeners":[`,
    `{"name":"a","x":2,"y":2,"echoes":[`
      + `{"source":"bell","delay":30,"direction":90,"energy":1.000000},`
      + `{"source":"bell","delay":50,"direction":143,"energy":0.400000},`
      + `{"source":"bell","delay":70,"direction":270,"energy":0.800000},`
      + `{"source":"bell","delay":85,"direction":21,"energy":0.700000},`
      + `{"source":"bell","delay":130,"direction":90,"energy":0.950000}]}`,
    `],`,
    `"identical":[]}`,
  ].join("\n")
  with_tool(() => {
    expect run_command("-b 1 -r 3430 --strongest 1000000 --json", input: input) == prints(expected)
  })
}

test "a bad --strongest exits with 2, and is named" with scenarios {
  with_tool(() => {
    for value in ["0", "1000001", "", "-1", "2.5", "1e3", "all", "99999999999999999999"] {
      ran = run_command("--strongest {value}", input: "clap me\nlistener a 0 0\n")
      expect ran is CommandResult { exit_code: 2, stdout: "", .. }
      expect ran.stderr.contains("--strongest")
    }
  })
}

// Counts the rows that outrank each one, which is slow but needs no sorting.
fn trimmed(full: Report, limit: Int) -> Report {
  var listeners = List<Listener>(), names_by_rows = Map<List<Echo>, List<Text>>()
  for listener in full.listeners {
    var echoes = List<Echo>()
    for at, echo in listener.echoes {
      ahead = listener.echoes[..at].count(
        other => other.source == echo.source and other.energy >= echo.energy
      )
        + listener.echoes[at..].count(
          other => other.source == echo.source and other.energy > echo.energy
        )
      if ahead < limit { echoes.push(echo) }
    }

    rows = echoes.map(echo => Echo { ..echo, via: none })
    names_by_rows.get_or_insert(rows, []).push(listener.name)
    listeners.push(Listener { ..listener, echoes })
  }

  Report { listeners, identical: names_by_rows.values().filter(names => names.size > 1) }
}

test "both reports read back as the full tables trimmed, on random scenes" with scenarios {
  with_tool(() => {
    for seed in 0..30 {
      input = random_scene(u64(seed)) + "clap me\n"
      limit = [1, 2, 3, 7, 25][seed % 5]
      options = "-b {seed % 9}" + if seed % 2 == 0 { " --paths" } else { "" }
      full = json.decode<Report>(run_command("{options} --json", input: input).stdout)
      expected = trimmed(full, limit)
      limited = "{options} --strongest {limit}"
      expect read_text_report(run_command(limited, input: input).stdout) == expected
      expect json.decode<Report>(run_command("{limited} --json", input: input).stdout) == expected
    }
  })
}

// Each point has a hard wall to its north, and only `a` has a curtain to its south.
test "tables are identical or alike by the rows that are listed" with scenarios {
  input = """
    wall -1 1 11 1 0.1
    wall 19 1 21 1 0.15
    wall -1 -1 1 -1 0.9
    clap me
    listener a 0 0
    listener b 10 0
    listener c 20 0
    """
  with_tool(() => {
    expect run_command("--alike 0,0,10", input: input).stdout
      .ends_with("\n\nno identical tables\nalike tables: b c\n")
    expect run_command("--alike 0,0,10 --strongest 2", input: input).stdout
      .ends_with("\n\nidentical tables: a b\nalike tables: a c\n")
  })
}

test "--strongest can lose an alike pair" with scenarios {
  input = """
    step 0.01
    clap me
    wall 0 0 0 900 0.1
    wall 201 0 201 900 0.1
    area p 99 450 101 450 1
    """
  with_tool(() => {
    expect run_command("--alike 96,5,20", input: input).stdout
      .ends_with("\nalike tables: p:100,450 p:101,450\n")
    expect run_command("--strongest 2 --alike 96,5,20", input: input).stdout
      .ends_with("\n\nno identical tables\nalike tables: p:99,450 p:100,450\n")
  })
}

test "a curtain on a wall deadens the next room too, and one a step in front doesn't"
    with scenarios {
  (y, next_room) = each((0, "1 path"), (1, "2 paths"))
  input = "wall 0 0 10 0 0.05\nwall 0 {y} 10 {y} 1\nclap me\nlistener a 5 3\nlistener b 5 -3"
  with_tool(() => {
    text = run_command("", input: input).stdout
    expect text.contains("a at (5, 3): 1 path\n") and text.contains("b at (5, -3): {next_room}\n")
  })
}
