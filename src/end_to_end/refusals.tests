// What the command refuses, with its message and exit code.
import server/scenarios { CommandResult, run_command }
import ../main { with_tool }

test "a mistake in the scene exits with 1, and a missing file or a bad option with 2"
    with scenarios {
  with_tool(() => {
    expect run_command("", input: "\ndoor 1 2") == CommandResult {
      exit_code: 1,
      stderr: "echoes: line 2: expected step, wall, source, clap, listener or area\n",
    }

    expect run_command("x")
      == CommandResult { exit_code: 2, stderr: "echoes: \"x\": no such file or folder\n" }
    for option in ["--bounces 9", "--bounces -1", "--rate 0", "--speed 0", "--speed fast"] {
      expect run_command("cliff {option}") is CommandResult { exit_code: 2, stdout: "", .. }
    }
  })
}

test "a bad --alike exits with 2" with scenarios {
  with_tool(() => {
    for value in ["", "96", "96,5", "96,5,20,1", "-1,5,20", "96,181,20", "96,5,0.2"] {
      expect run_command("cliff --alike {value}") is CommandResult { exit_code: 2, stdout: "", .. }
    }
  })
}

test "a bad --strongest exits with 2, and is named" with scenarios {
  with_tool(() => {
    for value in ["0", "1000001", "", "-1", "2.5", "1e3", "all", "99999999999999999999"] {
      ran = run_command("--strongest {value}", input: "clap me\nlistener a 0 0\n")
      expect ran is CommandResult { exit_code: 2, stdout: "", .. }
      expect ran.stderr.contains("--strongest")
    }
  })
}

test "a mistake in an area exits with 1, and gives its line" with scenarios {
  (input, message) = each(
    (
      "clap me\nlistener hall:2,0 9 9\nwall 0 -1 0 1 0.1\narea hall 0 0 4 0 2\n",
      "line 4: a listening point here has the same name as one on an earlier line",
    ),
    (
      "clap me\narea small 1 1 2 2 1\narea world -1000000 -1000000 1000000 1000000 1\n",
      "line 3: a scene's areas may have 250,000 points in all",
    ),
  )
  with_tool(() => {
    expect run_command("", input: input)
      == CommandResult { exit_code: 1, stderr: "echoes: {message}\n" }
  })
}

test "a place on a wall that's given later exits with 1, and gives its own line" with scenarios {
  (input, message) = each(
    (
      "source s 2 0\nlistener l 5 5\narea a 1 0 3 0 1\nwall 0 0 4 0 0.1\n",
      "line 3: every point of this area is on a wall",
    ),
    (
      "listener l 4 0\nsource s 2 0\nwall 0 0 4 0 0.1\n",
      "line 2: this point is on a wall, so it's on neither side of it",
    ),
  )
  with_tool(() => {
    expect run_command("", input: input)
      == CommandResult { exit_code: 1, stderr: "echoes: {message}\n" }
  })
}

test "a wall that's hidden in a comment is refused, with its line as LFs count it" with scenarios {
  (options, input, line_number) = each(
    ("", "# divider\rwall 3 0 3 9 0.1\nsource s 0 4\nlistener l 6 4\n", 1),
    ("", "source s 0 4\n# divider\u{2028}wall 3 0 3 9 0.1\nlistener l 6 4\n", 2),
    (
      "--json",
      "source s 0 4\r\nlistener l 6 4\r\nwall 0 9 6 9 0.1 # north\r\r  wall 3 0 3 9 0.1\r\n",
      3,
    ),
  )
  with_tool(() => {
    expect run_command(options, input: input) == CommandResult {
      exit_code: 1,
      stderr: "echoes: line {line_number}: this comment hides text after a line break that isn't LF\n",
    }
  })
}
