// What each kind of line in a scene does to the tables.
import server/scenarios { run_command, write_file }
import ../main { prints, with_tool }

test "a path into an inside corner is one row, off the walls of that corner alone" with scenarios {
  input = """
    wall 0 0 9 0 0.1
    wall 0 0 0 9 0.5
    wall -9 0 0 0 0.9
    wall 0 -9 0 0 1
    source s 3 4
    listener l 6 8
    """
  expected = """
    listener l at (6, 8): 4 paths
    source  delay  direction    energy  via
    s          50        217  1.000000  direct
    s          98        246  0.500000  (0, 5.333)
    s         124        194  0.900000  (4, 0)
    s         150        217  0.450000  (0, 0) (0, 0)

    no identical tables
    """
  with_tool(() => {
    expect run_command("-b 2 -r 3430 --paths", input: input) == prints(expected)
  })
}

test "a path that runs along a wall or touches its tip is dropped" with scenarios {
  input = """
    wall 4 0 6 0 0
    source s 0 0
    listener along 10 0
    listener above 10 1
    wall -3 4 -3 9 0.1
    listener tip -6 8
    """
  expected = """
    listener along at (10, 0): 0 paths

    listener above at (10, 1): 1 path
    source  delay  direction    energy
    s         100        264  1.000000

    listener tip at (-6, 8): 0 paths

    identical tables (all silent): along tip
    """
  with_tool(() => {
    expect run_command("-b 1 -r 3430", input: input) == prints(expected)
  })
}

test "a curtain on a wall deadens the next room too, and one a step in front doesn't"
    with scenarios {
  (y, next_room) = each((0, "1 path"), (1, "2 paths"))
  input = "wall 0 0 10 0 0.05\nwall 0 {y} 10 {y} 1\nclap me\nlistener a 5 3\nlistener b 5 -3"
  with_tool(() => {
    text = run_command("", input: input).stdout
    expect text.contains("a at (5, 3): 1 path\n") and text.contains("b at (5, -3): {next_room}\n")
  })
}

test "an energy is rounded up, so the faintest echoes are still listed" with scenarios {
  input = """
    wall 0 -1 0 1 0.99
    wall 3 -1 3 1 0.99
    clap me
    listener l 1 0
    """
  expected = """
    listener l at (1, 0): 9 paths
    source  delay  direction    energy
    me          0       here  1.000000
    me          2        270  0.010000
    me          4         90  0.010000
    me          6         90  0.000100
    me          6        270  0.000100
    me          8        270  0.000001
    me         10         90  0.000001
    me         12         90  0.000001
    me         12        270  0.000001

    no identical tables
    """
  with_tool(() => {
    expect run_command("-b 4 -r 343", input: input) == prints(expected)
  })
}

test "a clap's rows stand among those of other sources" with scenarios {
  input = """
    wall 0 -10 0 10 0.25
    source tap 3 4
    clap me
    source fan 6 0
    listener a 3 0
    area b 3 4 3 4 1
    """
  expected = [
    `{"settings":{"step":1.000,"speed":343.000,"rate":3430,"bounces":1},`,
    `"listeners":[`,
    `{"name":"a","x":3,"y":0,"echoes":[`
      + `{"source":"tap","delay":40,"direction":0,"energy":1.000000,"via":[]},`
      + `{"source":"tap","delay":72,"direction":304,"energy":0.750000,"via":[[0.000,2.000]]},`
      + `{"source":"me","delay":0,"direction":null,"energy":1.000000,"via":[]},`
      + `{"source":"me","delay":60,"direction":270,"energy":0.750000,"via":[[0.000,0.000]]},`
      + `{"source":"fan","delay":30,"direction":90,"energy":1.000000,"via":[]},`
      + `{"source":"fan","delay":90,"direction":270,"energy":0.750000,"via":[[0.000,0.000]]}]},`,
    `{"name":"b:3,4","x":3,"y":4,"echoes":[`
      + `{"source":"tap","delay":0,"direction":null,"energy":1.000000,"via":[]},`
      + `{"source":"tap","delay":60,"direction":270,"energy":0.750000,"via":[[0.000,4.000]]},`
      + `{"source":"me","delay":0,"direction":null,"energy":1.000000,"via":[]},`
      + `{"source":"me","delay":60,"direction":270,"energy":0.750000,"via":[[0.000,4.000]]},`
      + `{"source":"fan","delay":50,"direction":143,"energy":1.000000,"via":[]},`
      + `{"source":"fan","delay":98,"direction":246,"energy":0.750000,"via":[[0.000,2.667]]}]}`,
    `],`,
    `"identical":[]}`,
  ].join("\n")
  with_tool(() => {
    expect run_command("-b 1 -r 3430 --json --paths", input: input) == prints(expected)
  })
}

test "an area's points stand among the listeners, and hear what those would" with scenarios {
  input = """
    source bell 0 0
    listener gate 0 5
    area yard 2 4 -3 1 3
    area yard 7 0 7 0 5
    listener shed -3 0
    wall 0 4 1 4 0.5
    """
  expected = """
    listener gate at (0, 5): 0 paths

    listener yard:-3,1 at (-3, 1): 1 path
    source  delay  direction    energy
    bell       32        108  1.000000

    listener yard:0,1 at (0, 1): 1 path
    source  delay  direction    energy
    bell       10        180  1.000000

    listener yard:-3,4 at (-3, 4): 1 path
    source  delay  direction    energy
    bell       50        143  1.000000

    listener yard:7,0 at (7, 0): 1 path
    source  delay  direction    energy
    bell       70        270  1.000000

    listener shed at (-3, 0): 1 path
    source  delay  direction    energy
    bell       30         90  1.000000

    no identical tables
    """
  with_tool(() => {
    expect run_command("-b 0 -r 3430", input: input) == prints(expected)
  })
}

test "a file may have a byte-order mark, CR LFs and walls that overlap" with scenarios {
  yard = "\u{feff}step 0.5\r\nwall -9 0 9 0 0.1\r\nwall 1 0 2 0 0.6\r\n"
    + "source s 0 2\r\nlistener l 3 2\r\n"
  expected = """
    listener l at (3, 2): 2 paths
    source  delay  direction    energy  via
    s           2        270  1.000000  direct
    s           3        217  0.400000  (1.5, 0)

    no identical tables
    """
  with_tool(() => {
    write_file("yard.txt", yard)
    expect run_command("yard.txt -r 1 --speed 1 --paths") == prints(expected)
  })
}

test "a break that hides nothing is accepted, and a CR outside a comment is a space"
    with scenarios {
  input = "# a yard\r\r\nwall 0 8 6 8 0.1 # north\r \t\nsource s\r0 4\r\nlistener l 6 4 # last\r"
  expected = """
    listener l at (6, 4): 2 paths
    source  delay  direction    energy
    s          60        270  1.000000
    s         100        323  0.900000

    no identical tables
    """
  with_tool(() => {
    expect run_command("-b 1 -r 3430", input: input) == prints(expected)
  })
}
