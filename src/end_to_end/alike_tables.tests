// The pairs that --alike lists.
import json { Json }
import random
import server/scenarios { run_command }
import ../acoustics { Timing }
import ../likeness_model
import ../main { prints, with_tool }
import ../scene
import ../tables
import ../tolerances { Tolerance }

test "alike tables are listed in pairs, with only the first of an identical group" with scenarios {
  input = """
    source s 0 0
    listener a 1 -30
    listener b -1 -32
    listener c -1 -34
    listener twin -1 -32
    listener d 2 -32
    listener e 3 -31
    """
  expected = """
    listener a at (1, -30): 1 path
    source  delay  direction    energy
    s          30        358  1.000000

    listener b at (-1, -32): 1 path
    source  delay  direction    energy
    s          32          2  1.000000

    listener c at (-1, -34): 1 path
    source  delay  direction    energy
    s          34          2  1.000000

    listener twin at (-1, -32): 1 path
    source  delay  direction    energy
    s          32          2  1.000000

    listener d at (2, -32): 1 path
    source  delay  direction    energy
    s          32        356  1.000000

    listener e at (3, -31): 1 path
    source  delay  direction    energy
    s          31        354  1.000000

    identical tables: b twin
    alike tables: a b
    alike tables: a d
    alike tables: a e
    alike tables: b c
    alike tables: d e
    """
  with_tool(() => {
    expect run_command("-b 0 -r 343 --alike 2,4,0", input: input) == prints(expected)
  })
}

test "the rows of alike tables are paired off in any order" with scenarios {
  input = """
    wall 0 -5 0 5 0.1
    wall 9 -5 9 5 0.1
    clap me
    area p 3 0 5 0 1
    """
  expected = """
    listener p:3,0 at (3, 0): 3 paths
    source  delay  direction    energy
    me          0       here  1.000000
    me          6        270  0.900000
    me         12         90  0.900000

    listener p:4,0 at (4, 0): 3 paths
    source  delay  direction    energy
    me          0       here  1.000000
    me          8        270  0.900000
    me         10         90  0.900000

    listener p:5,0 at (5, 0): 3 paths
    source  delay  direction    energy
    me          0       here  1.000000
    me          8         90  0.900000
    me         10        270  0.900000

    no identical tables
    alike tables: p:3,0 p:4,0
    alike tables: p:4,0 p:5,0
    """
  with_tool(() => {
    expect run_command("-b 1 -r 343 --alike 2,0,0", input: input) == prints(expected)
  })
}

test "the JSON has the alike pairs, and likeness doesn't chain" with scenarios {
  input = """
    wall 0 1 2 1 0.5
    wall 10 1 12 1 0.55
    wall 20 1 22 1 0.56
    wall 30 1 32 1 1
    clap me
    area p 1 0 31 0 10
    """
  expected = [
    `{"settings":{"step":1.000,"speed":343.000,"rate":343,"bounces":1},`,
    `"listeners":[`,
    `{"name":"p:1,0","x":1,"y":0,"echoes":[`
      + `{"source":"me","delay":0,"direction":null,"energy":1.000000},`
      + `{"source":"me","delay":2,"direction":0,"energy":0.500000}]},`,
    `{"name":"p:11,0","x":11,"y":0,"echoes":[`
      + `{"source":"me","delay":0,"direction":null,"energy":1.000000},`
      + `{"source":"me","delay":2,"direction":0,"energy":0.450000}]},`,
    `{"name":"p:21,0","x":21,"y":0,"echoes":[`
      + `{"source":"me","delay":0,"direction":null,"energy":1.000000},`
      + `{"source":"me","delay":2,"direction":0,"energy":0.440000}]},`,
    `{"name":"p:31,0","x":31,"y":0,"echoes":[`
      + `{"source":"me","delay":0,"direction":null,"energy":1.000000}]}`,
    `],`,
    `"identical":[],`,
    `"alike":[["p:1,0","p:11,0"],["p:11,0","p:21,0"]]}`,
  ].join("\n")
  with_tool(() => {
    expect run_command("-b 1 -r 343 --json --alike 0,0,10", input: input) == prints(expected)
  })
}

test "the JSON has bounces, identical groups and alike pairs together" with scenarios {
  input = """
    wall -1 1 11 1 0.1
    wall 19 1 21 1 0.15
    clap me
    listener c"1 20 0
    listener a 0 0
    listener b 10 0
    listener far 40 0
    listener farther 50 0
    """
  expected = [
    `{"settings":{"step":1.000,"speed":343.000,"rate":343,"bounces":1},`,
    `"listeners":[`,
    `{"name":"c\"1","x":20,"y":0,"echoes":[`
      + `{"source":"me","delay":0,"direction":null,"energy":1.000000,"via":[]},`
      + `{"source":"me","delay":2,"direction":0,"energy":0.850000,"via":[[20.000,1.000]]}]},`,
    `{"name":"a","x":0,"y":0,"echoes":[`
      + `{"source":"me","delay":0,"direction":null,"energy":1.000000,"via":[]},`
      + `{"source":"me","delay":2,"direction":0,"energy":0.900000,"via":[[0.000,1.000]]}]},`,
    `{"name":"b","x":10,"y":0,"echoes":[`
      + `{"source":"me","delay":0,"direction":null,"energy":1.000000,"via":[]},`
      + `{"source":"me","delay":2,"direction":0,"energy":0.900000,"via":[[10.000,1.000]]}]},`,
    `{"name":"far","x":40,"y":0,"echoes":[`
      + `{"source":"me","delay":0,"direction":null,"energy":1.000000,"via":[]}]},`,
    `{"name":"farther","x":50,"y":0,"echoes":[`
      + `{"source":"me","delay":0,"direction":null,"energy":1.000000,"via":[]}]}`,
    `],`,
    `"identical":[["a","b"],["far","farther"]],`,
    `"alike":[["c\"1","a"]]}`,
  ].join("\n")
  with_tool(() => {
    expect run_command("-b 1 -r 343 --json --paths --alike 0,0,10", input: input)
      == prints(expected)
  })
}

test "both reports say so if no tables are alike" with scenarios {
  with_tool(() => {
    expect run_command("cliff --alike 0,0,0").stdout
      == run_command("cliff").stdout + "no alike tables\n"
    expect run_command("cliff --alike 0,0,0 --json").stdout
      .ends_with("\n\"identical\":[],\n\"alike\":[]}\n")
  })
}

test "a field has the same pairs whether its clap comes first or last" with scenarios {
  sources = each("source bell 200 230\nclap me", "clap me\nsource bell 200 230")
  input = """
    {sources}
    wall 240 240 260 240 0.1
    wall 240 260 260 260 0.1
    wall 240 240 240 260 0.1
    wall 260 240 260 260 0.1
    area a 220 250 221 251 1
    area a 300 200 301 201 1
    """
  expected = """
    no identical tables
    alike tables: a:300,200 a:300,201
    alike tables: a:300,200 a:301,201
    alike tables: a:301,200 a:301,201
    """
  with_tool(() => {
    expect run_command("--alike 96,5,20", input: input).stdout.ends_with("\n\n{expected}\n")
  })
}

test "a hall's points are told apart, though one echo is the same at all of them" with scenarios {
  input = """
    step 0.1
    clap me
    wall 0 0 501 0 0.1
    wall 0 501 501 501 0.1
    wall 0 0 0 501 0.2
    wall 501 0 501 501 0.2
    listener a 100 200
    listener b 103 203
    listener c 104 200
    listener d 100 204
    """
  with_tool(() => {
    text = run_command("-b 8 --strongest 16 --alike 96,5,20", input: input).stdout
    expect text.count("me      28044        180  0.656100\n\n") == 4
    expect text.ends_with("\n\nno identical tables\nalike tables: b c\nalike tables: b d\n")
  })
}

// Three rooms that are nearly the same, with a clap, and a fan in the first.
fn random_survey(edit rng: random.Rng) -> Text {
  var text = "step 0.1\nclap me\nsource fan 1 1\n"
  for west in [0, 10, 20] {
    east = west + 4 + rng.below(2)
    north = 3 + rng.below(2)
    for x in [west, east] { text.add("wall {x} 0 {x} {north} 0.{rng.below(2)}\n") }
    for y in [0, north] { text.add("wall {west} {y} {east} {y} 0.2\n") }
    text.add("area a\"b {west} 0 {east} {north} 1\n")
  }

  text
}

data Pairs is Json { alike: List<(Text, Text)> }

test "both reports list the pairs that a plain model finds, on random surveys" with scenarios {
  with_tool(() => {
    var rng = random.new(1), pair_count = 0
    for round in 0..24 {
      input = random_survey(edit rng)
      tolerance = Tolerance {
        samples: rng.below(80),
        degrees: rng.below(181),
        percent: rng.below(25),
      }

      plan = scene.parse(input)
      found = tables.build(plan, Timing { step: 0.1, speed: 343, rate: 48_000 }, 1)
      expected = likeness_model.pairs(found, tolerance)
        .map(((i, j)) => (copy plan.listeners[i].name, copy plan.listeners[j].name))
      pair_count += expected.size

      options = "-b 1 --alike {tolerance}" + if round % 2 == 0 { " --paths" } else { "" }
      text = run_command(options, input: input).stdout
      expect text.lines().filter(line => line.starts_with("alike")).join("\n")
        == expected.map(((a, b)) => "alike tables: {a} {b}").join("\n")
      expect json.decode<Pairs>(run_command("{options} --json", input: input).stdout).alike
        == expected
    }

    expect pair_count > 500
  })
}
