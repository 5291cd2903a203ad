// These tests run the real main on a simulated machine. So do those in end_to_end/, which has a
// file for each feature, and uses the helpers here.
import server/scenarios { CommandResult, run_command, start_command }

// The echo is a 3-4-5 triangle twice over: 10 steps of 3.43 m, which take a tenth of a second.
pub const cliff = """
  step 3.43
  wall -9 0 9 0 0.25
  source bell 0 4
  listener path 6 4
  listener tower 0 4
  listener cave 0 -4
  """

pub fn with_tool(steps: fn()) {
  scenarios.run(main, autostart: false, files: [("cliff", cliff)], steps)
}

pub fn prints(lines: Str) -> CommandResult { CommandResult { stdout: "{lines}\n" } }

test "prints a table for each listener, from a file or standard input" with scenarios {
  expected = """
    listener path at (6, 4): 2 paths
    source  delay  direction    energy
    bell     2880        270  1.000000
    bell     4800        217  0.750000

    listener tower at (0, 4): 2 paths
    source  delay  direction    energy
    bell        0       here  1.000000
    bell     3840        180  0.750000

    listener cave at (0, -4): 0 paths

    no identical tables
    """
  with_tool(() => {
    expect run_command("cliff") == prints(expected)
    expect run_command(each("", "-"), input: cliff) == prints(expected)
  })
}

test "the options set the bounces, the sample rate and the speed of sound" with scenarios {
  with_tool(() => {
    expect run_command("cliff --bounces 0").stdout.starts_with("listener path at (6, 4): 1 path\n")
    expect run_command("cliff --rate 44100").stdout.contains("bell     4410        217")
    expect run_command("cliff --speed 171.5").stdout.contains("bell     9600        217")
  })
}

test "listeners with identical tables are flagged" with scenarios {
  input = cliff + "\nlistener mine 1 -4\nlistener bench 6 4"
  with_tool(() => {
    expect run_command("", input: input).stdout
      .ends_with("\n\nidentical tables: path bench\nidentical tables (all silent): cave mine\n")
  })
}

test "every group is flagged whole, in both reports" with scenarios {
  input = cliff + "\nlistener mine 1 -4\nlistener bench 6 4\nlistener well 2 -4"
  with_tool(() => {
    expect run_command("", input: input).stdout.ends_with(
      "\n\nidentical tables: path bench\nidentical tables (all silent): cave mine well\n"
    )
    expect run_command("--json", input: input).stdout.lines().last()
      == `"identical":[["path","bench"],["cave","mine","well"]]}`
  })
}

test "a break that hides nothing is read as it always was" with scenarios {
  input = "# a yard\r\r\nwall 0 8 6 8 0.1 # north\r \t\nsource s\r0 4\r\nlistener l 6 4 # last\r"
  expected = """
    listener l at (6, 4): 2 paths
    source  delay  direction    energy
    s          60        270  1.000000
    s         100        323  0.900000

    no identical tables
    """
  with_tool(() => {
    expect run_command("-b 1 -r 3430", input: input) == prints(expected)
  })
}

test "a reader that goes away ends the tool with 141" with scenarios {
  with_tool(() => {
    process = start_command("cliff")
    process.close_output()
    expect process.wait_for_exit(1m) == 141
  })
}

test "a survey by clap flags the same spots in two like rooms" with scenarios {
  input = """
    clap me
    area room 8 1 0 1 1
    wall 0 0 8 0 0.1
    wall 0 3 8 3 0.1
    wall 0 0 0 3 0.2
    wall 4 0 4 3 0.2
    wall 8 0 8 3 0.2
    """
  expected = """
    listener room:1,1 at (1, 1): 5 paths
    source  delay  direction    energy
    me          0       here  1.000000
    me         20        180  0.900000
    me         20        270  0.800000
    me         40          0  0.900000
    me         60         90  0.800000

    listener room:2,1 at (2, 1): 5 paths
    source  delay  direction    energy
    me          0       here  1.000000
    me         20        180  0.900000
    me         40          0  0.900000
    me         40         90  0.800000
    me         40        270  0.800000

    listener room:3,1 at (3, 1): 5 paths
    source  delay  direction    energy
    me          0       here  1.000000
    me         20         90  0.800000
    me         20        180  0.900000
    me         40          0  0.900000
    me         60        270  0.800000

    listener room:5,1 at (5, 1): 5 paths
    source  delay  direction    energy
    me          0       here  1.000000
    me         20        180  0.900000
    me         20        270  0.800000
    me         40          0  0.900000
    me         60         90  0.800000

    listener room:6,1 at (6, 1): 5 paths
    source  delay  direction    energy
    me          0       here  1.000000
    me         20        180  0.900000
    me         40          0  0.900000
    me         40         90  0.800000
    me         40        270  0.800000

    listener room:7,1 at (7, 1): 5 paths
    source  delay  direction    energy
    me          0       here  1.000000
    me         20         90  0.800000
    me         20        180  0.900000
    me         40          0  0.900000
    me         60        270  0.800000

    identical tables: room:1,1 room:5,1
    identical tables: room:2,1 room:6,1
    identical tables: room:3,1 room:7,1
    """
  with_tool(() => {
    expect run_command("-b 1 -r 3430", input: input) == prints(expected)
  })
}

test "an area's points stand among the listeners, and hear what those would" with scenarios {
  input = """
    source bell 0 0
    listener gate 0 5
    area yard 2 4 -3 1 3
    area yard 7 0 7 0 5
    listener shed -3 0
    wall 0 4 1 4 0.5
    """
  expected = """
    listener gate at (0, 5): 0 paths

    listener yard:-3,1 at (-3, 1): 1 path
    source  delay  direction    energy
    bell       32        108  1.000000

    listener yard:0,1 at (0, 1): 1 path
    source  delay  direction    energy
    bell       10        180  1.000000

    listener yard:-3,4 at (-3, 4): 1 path
    source  delay  direction    energy
    bell       50        143  1.000000

    listener yard:7,0 at (7, 0): 1 path
    source  delay  direction    energy
    bell       70        270  1.000000

    listener shed at (-3, 0): 1 path
    source  delay  direction    energy
    bell       30         90  1.000000

    no identical tables
    """
  with_tool(() => {
    expect run_command("-b 0 -r 3430", input: input) == prints(expected)
  })
}

test "a clap's rows stand among those of other sources" with scenarios {
  input = """
    wall 0 -10 0 10 0.25
    source tap 3 4
    clap me
    source fan 6 0
    listener a 3 0
    area b 3 4 3 4 1
    """
  expected = [
    `{"settings":{"step":1.000,"speed":343.000,"rate":3430,"bounces":1},`,
    `"listeners":[`,
    `{"name":"a","x":3,"y":0,"echoes":[`
      + `{"source":"tap","delay":40,"direction":0,"energy":1.000000,"via":[]},`
      + `{"source":"tap","delay":72,"direction":304,"energy":0.750000,"via":[[0.000,2.000]]},`
      + `{"source":"me","delay":0,"direction":null,"energy":1.000000,"via":[]},`
      + `{"source":"me","delay":60,"direction":270,"energy":0.750000,"via":[[0.000,0.000]]},`
      + `{"source":"fan","delay":30,"direction":90,"energy":1.000000,"via":[]},`
      + `{"source":"fan","delay":90,"direction":270,"energy":0.750000,"via":[[0.000,0.000]]}]},`,
    `{"name":"b:3,4","x":3,"y":4,"echoes":[`
      + `{"source":"tap","delay":0,"direction":null,"energy":1.000000,"via":[]},`
      + `{"source":"tap","delay":60,"direction":270,"energy":0.750000,"via":[[0.000,4.000]]},`
      + `{"source":"me","delay":0,"direction":null,"energy":1.000000,"via":[]},`
      + `{"source":"me","delay":60,"direction":270,"energy":0.750000,"via":[[0.000,4.000]]},`
      + `{"source":"fan","delay":50,"direction":143,"energy":1.000000,"via":[]},`
      + `{"source":"fan","delay":98,"direction":246,"energy":0.750000,"via":[[0.000,2.667]]}]}`,
    `],`,
    `"identical":[]}`,
  ].join("\n")
  with_tool(() => {
    expect run_command("-b 1 -r 3430 --json --paths", input: input) == prints(expected)
  })
}

test "a curtain on a wall deadens the next room too, and one a step in front doesn't"
    with scenarios {
  (y, next_room) = each((0, "1 path"), (1, "2 paths"))
  input = "wall 0 0 10 0 0.05\nwall 0 {y} 10 {y} 1\nclap me\nlistener a 5 3\nlistener b 5 -3"
  with_tool(() => {
    text = run_command("", input: input).stdout
    expect text.contains("a at (5, 3): 1 path\n") and text.contains("b at (5, -3): {next_room}\n")
  })
}
