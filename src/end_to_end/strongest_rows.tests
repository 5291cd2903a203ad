// The rows that --strongest keeps, and what that does to the points that are flagged.
import json
import server/scenarios { run_command }
import ../main { prints, with_tool }
import ./report_model { Report, random_scene, read_text_report, trimmed }

// Each wall absorbs a different share.
const uneven_room = """
  wall 0 0 10 0 0.6
  wall 0 6 10 6 0.3
  wall 0 0 0 6 0.2
  wall 10 0 10 6 0.05
  """

test "--strongest lists the rows with the most energy, in their old order" with scenarios {
  input = uneven_room + "\nsource bell 5 2\nlistener a 2 2"
  expected = """
    listener a at (2, 2): 3 paths
    source  delay  direction    energy
    bell       30         90  1.000000
    bell       70        270  0.800000
    bell      130         90  0.950000

    no identical tables
    """
  with_tool(() => {
    expect run_command("-b 1 -r 3430 --strongest 3", input: input) == prints(expected)
  })
}

test "a clap's strongest rows keep their own bounces" with scenarios {
  input = uneven_room + "\nclap me\nlistener a 2 1"
  expected = """
    listener a at (2, 1): 5 paths
    source  delay  direction    energy  via
    me          0       here  1.000000  direct
    me         40        270  0.800000  (0, 1)
    me        160         90  0.950000  (10, 1)
    me        200         90  0.760000  (0, 1) (10, 1)
    me        200        270  0.760000  (10, 1) (0, 1)

    no identical tables
    """
  with_tool(() => {
    expect run_command("-b 2 -r 3430 --strongest 5 --paths", input: input) == prints(expected)
  })
}

test "each source has its own strongest rows, and the JSON has the setting" with scenarios {
  input = """
    wall 0 -10 0 10 0.5
    wall 9 -10 9 10 0.25
    source tap 3 4
    clap me
    source far 3 40
    listener a 3 0
    """
  expected = [
    `{"settings":{"step":1.000,"speed":343.000,"rate":3430,"bounces":1,"strongest":2},`,
    `"listeners":[`,
    `{"name":"a","x":3,"y":0,"echoes":[`
      + `{"source":"tap","delay":40,"direction":0,"energy":1.000000,"via":[]},`
      + `{"source":"tap","delay":126,"direction":72,"energy":0.750000,"via":[[9.000,2.000]]},`
      + `{"source":"me","delay":0,"direction":null,"energy":1.000000,"via":[]},`
      + `{"source":"me","delay":120,"direction":90,"energy":0.750000,"via":[[9.000,0.000]]},`
      + `{"source":"far","delay":400,"direction":0,"energy":1.000000,"via":[]}]}`,
    `],`,
    `"identical":[]}`,
  ].join("\n")
  with_tool(() => {
    expect run_command("-b 1 -r 3430 --strongest 2 --json --paths", input: input)
      == prints(expected)
  })
}

test "an echo is the strongest row where the direct sound is blocked" with scenarios {
  input = """
    wall -10 -3 10 -3 0.4
    wall -10 6 10 6 0.1
    wall 0 -1 0 1 0.2
    source s -4 0
    listener behind 4 0
    listener near -2 0
    listener outside -4 -9
    """
  expected = """
    listener behind at (4, 0): 1 path
    source  delay  direction    energy
    s         144        326  0.900000

    listener near at (-2, 0): 1 path
    source  delay  direction    energy
    s          20        270  1.000000

    listener outside at (-4, -9): 0 paths

    no identical tables
    """
  with_tool(() => {
    expect run_command("-b 1 -r 3430 --strongest 1", input: input) == prints(expected)
  })
}

test "an area's points drop a faint echo, though it comes first" with scenarios {
  input = """
    wall 0 -5 0 5 0.1
    wall 9 -5 9 5 0.1
    wall 0 1 9 1 0.7
    clap me
    area p 3 0 5 0 1
    """
  expected = """
    listener p:3,0 at (3, 0): 3 paths
    source  delay  direction    energy
    me          0       here  1.000000
    me          6        270  0.900000
    me         12         90  0.900000

    listener p:4,0 at (4, 0): 3 paths
    source  delay  direction    energy
    me          0       here  1.000000
    me          8        270  0.900000
    me         10         90  0.900000

    listener p:5,0 at (5, 0): 3 paths
    source  delay  direction    energy
    me          0       here  1.000000
    me          8         90  0.900000
    me         10        270  0.900000

    no identical tables
    """
  with_tool(() => {
    expect run_command("-b 1 -r 343 --strongest 3", input: input) == prints(expected)
  })
}

test "a source with fewer rows than the limit keeps them all" with scenarios {
  input = uneven_room + "\nsource bell 5 2\nlistener a 2 2"
  expected = [
    `{"settings":{"step":1.000,"speed":343.000,"rate":3430,"bounces":1,"strongest":1000000},`,
    `"listeners":[`,
    `{"name":"a","x":2,"y":2,"echoes":[`
      + `{"source":"bell","delay":30,"direction":90,"energy":1.000000},`
      + `{"source":"bell","delay":50,"direction":143,"energy":0.400000},`
      + `{"source":"bell","delay":70,"direction":270,"energy":0.800000},`
      + `{"source":"bell","delay":85,"direction":21,"energy":0.700000},`
      + `{"source":"bell","delay":130,"direction":90,"energy":0.950000}]}`,
    `],`,
    `"identical":[]}`,
  ].join("\n")
  with_tool(() => {
    expect run_command("-b 1 -r 3430 --strongest 1000000 --json", input: input) == prints(expected)
  })
}

test "a tie goes to the earlier row, so a swap keeps the delays" with scenarios {
  input = """
    wall 0 0 7 0 0.1
    wall 0 5 7 5 0.1
    wall 0 0 0 5 0.1
    wall 7 0 7 5 0.1
    source a 1 1
    source b 5 3
    listener a 1 1
    listener b 5 3
    """
  expected = """
    listener a at (1, 1): 8 paths
    source  delay  direction    energy
    a           0       here  1.000000
    a          20        180  0.900000
    a          20        270  0.900000
    a          80          0  0.900000
    b          45         63  1.000000
    b          57        135  0.900000
    b          63        288  0.900000
    b          72         34  0.900000

    listener b at (5, 3): 8 paths
    source  delay  direction    energy
    a          45        243  1.000000
    a          57        225  0.900000
    a          63        252  0.900000
    a          72        326  0.900000
    b           0       here  1.000000
    b          40          0  0.900000
    b          40         90  0.900000
    b          60        180  0.900000

    no identical tables
    """
  with_tool(() => {
    expect run_command("-b 2 -r 3430 --strongest 4", input: input) == prints(expected)
  })
}

test "both reports read back as the full tables trimmed, on random scenes" with scenarios {
  with_tool(() => {
    for seed in 0..30 {
      input = random_scene(u64(seed)) + "clap me\n"
      limit = [1, 2, 3, 7, 25][seed % 5]
      options = "-b {seed % 9}" + if seed % 2 == 0 { " --paths" } else { "" }
      full = json.decode<Report>(run_command("{options} --json", input: input).stdout)
      expected = trimmed(full, limit)
      limited = "{options} --strongest {limit}"
      expect read_text_report(run_command(limited, input: input).stdout) == expected
      expect json.decode<Report>(run_command("{limited} --json", input: input).stdout) == expected
    }
  })
}

// Each point has a hard wall to its north, and only `a` has a curtain to its south.
test "tables are identical or alike by the rows that are listed" with scenarios {
  input = """
    wall -1 1 11 1 0.1
    wall 19 1 21 1 0.15
    wall -1 -1 1 -1 0.9
    clap me
    listener a 0 0
    listener b 10 0
    listener c 20 0
    """
  with_tool(() => {
    expect run_command("--alike 0,0,10", input: input).stdout
      .ends_with("\n\nno identical tables\nalike tables: b c\n")
    expect run_command("--alike 0,0,10 --strongest 2", input: input).stdout
      .ends_with("\n\nidentical tables: a b\nalike tables: a c\n")
  })
}

test "--strongest can lose an alike pair" with scenarios {
  input = """
    step 0.01
    clap me
    wall 0 0 0 900 0.1
    wall 201 0 201 900 0.1
    area p 99 450 101 450 1
    """
  with_tool(() => {
    expect run_command("--alike 96,5,20", input: input).stdout
      .ends_with("\nalike tables: p:100,450 p:101,450\n")
    expect run_command("--strongest 2 --alike 96,5,20", input: input).stdout
      .ends_with("\n\nno identical tables\nalike tables: p:99,450 p:100,450\n")
  })
}
