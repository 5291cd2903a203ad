// These tests run the real main on a simulated machine. So do those in end_to_end/, which has a
// file for each feature, and uses the helpers here.
import server/scenarios { CommandResult, run_command, start_command }

// The echo is a 3-4-5 triangle twice over: 10 steps of 3.43 m, which take a tenth of a second.
pub const cliff = """
  step 3.43
  wall -9 0 9 0 0.25
  source bell 0 4
  listener path 6 4
  listener tower 0 4
  listener cave 0 -4
  """

pub fn with_tool(steps: fn()) {
  scenarios.run(main, autostart: false, files: [("cliff", cliff)], steps)
}

pub fn prints(lines: Str) -> CommandResult { CommandResult { stdout: "{lines}\n" } }

test "prints a table for each listener, from a file or standard input" with scenarios {
  expected = """
    listener path at (6, 4): 2 paths
    source  delay  direction    energy
    bell     2880        270  1.000000
    bell     4800        217  0.750000

    listener tower at (0, 4): 2 paths
    source  delay  direction    energy
    bell        0       here  1.000000
    bell     3840        180  0.750000

    listener cave at (0, -4): 0 paths

    no identical tables
    """
  with_tool(() => {
    expect run_command("cliff") == prints(expected)
    expect run_command(each("", "-"), input: cliff) == prints(expected)
  })
}

test "the options set the bounces, the sample rate and the speed of sound" with scenarios {
  with_tool(() => {
    expect run_command("cliff --bounces 0").stdout.starts_with("listener path at (6, 4): 1 path\n")
    expect run_command("cliff --rate 44100").stdout.contains("bell     4410        217")
    expect run_command("cliff --speed 171.5").stdout.contains("bell     9600        217")
  })
}

test "a reader that goes away ends the tool with 141" with scenarios {
  with_tool(() => {
    process = start_command("cliff")
    process.close_output()
    expect process.wait_for_exit(1m) == 141
  })
}
