// What the text and the JSON say of each table.
import json
import server/scenarios { run_command }
import ../main { cliff, prints, with_tool }
import ./report_model { Report, expected_report, random_scene, read_text_report }

test "--json prints the settings, the tables and the identical groups" with scenarios {
  expected = [
    `{"settings":{"step":3.430,"speed":343.000,"rate":48000,"bounces":3},`,
    `"listeners":[`,
    `{"name":"path","x":6,"y":4,"echoes":[`
      + `{"source":"bell","delay":2880,"direction":270,"energy":1.000000},`
      + `{"source":"bell","delay":4800,"direction":217,"energy":0.750000}]},`,
    `{"name":"tower","x":0,"y":4,"echoes":[`
      + `{"source":"bell","delay":0,"direction":null,"energy":1.000000},`
      + `{"source":"bell","delay":3840,"direction":180,"energy":0.750000}]},`,
    `{"name":"cave","x":0,"y":-4,"echoes":[]},`,
    `{"name":"a\"b","x":1,"y":-4,"echoes":[]}`,
    `],`,
    `"identical":[["cave","a\"b"]]}`,
  ].join("\n")
  with_tool(() => {
    expect run_command("--json", input: cliff + "\nlistener a\"b 1 -4") == prints(expected)
  })
}

test "the JSON has the settings that were asked for" with scenarios {
  with_tool(() => {
    expect run_command("cliff --json --rate 44100 --speed 171.5 -b 8").stdout
      .starts_with(`{"settings":{"step":3.430,"speed":171.500,"rate":44100,"bounces":8},`)
  })
}

test "--paths lists the bounces in the order that the sound makes them" with scenarios {
  input = "wall 0 0 9 0 0.5\nwall 0 0 0 9 0.2\nsource bell 1 3\nlistener door 5 1"
  expected = """
    listener door at (5, 1): 4 paths
    source  delay  direction    energy  via
    bell      626        297  1.000000  direct
    bell      792        225  0.500000  (4, 0)
    bell      885        288  0.800000  (0, 2.667)
    bell     1009        236  0.400000  (0, 2.333) (3.5, 0)

    no identical tables
    """
  with_tool(() => {
    expect run_command("--paths", input: input) == prints(expected)
    expect run_command("--paths --json", input: input).stdout
      .contains(`"energy":0.400000,"via":[[0.000,2.333],[3.500,0.000]]}`)
  })
}

// The drum is listed first, though it's neither first by name nor the nearer to the east listener.
const two_sources = """
  wall -9 -2 9 -2 0.25
  source drum -6 -1
  source bell 1 2
  listener west -4 0
  listener east 4 0
  """

test "each row of the text has its own source and its own bounces" with scenarios {
  expected = """
    listener west at (-4, 0): 4 paths
    source  delay  direction    energy  via
    drum      313        243  1.000000  direct
    drum      505        214  0.750000  (-5.333, -2)
    bell      754         68  1.000000  direct
    bell     1093        140  0.750000  (-2.333, -2)

    listener east at (4, 0): 4 paths
    source  delay  direction    energy  via
    drum     1406        264  1.000000  direct
    drum     1461        253  0.750000  (-2.667, -2)
    bell      505        304  1.000000  direct
    bell      939        207  0.750000  (3, -2)

    no identical tables
    """
  with_tool(() => {
    expect run_command("--paths", input: two_sources) == prints(expected)
  })
}

test "each row of the JSON has its own source and its own bounces" with scenarios {
  expected = [
    `{"settings":{"step":1.000,"speed":343.000,"rate":48000,"bounces":1},`,
    `"listeners":[`,
    `{"name":"west","x":-4,"y":0,"echoes":[`
      + `{"source":"drum","delay":313,"direction":243,"energy":1.000000,"via":[]},`
      + `{"source":"drum","delay":505,"direction":214,"energy":0.750000,"via":[[-5.333,-2.000]]},`
      + `{"source":"bell","delay":754,"direction":68,"energy":1.000000,"via":[]},`
      + `{"source":"bell","delay":1093,"direction":140,"energy":0.750000,"via":[[-2.333,-2.000]]}`
      + `]},`,
    `{"name":"east","x":4,"y":0,"echoes":[`
      + `{"source":"drum","delay":1406,"direction":264,"energy":1.000000,"via":[]},`
      + `{"source":"drum","delay":1461,"direction":253,"energy":0.750000,"via":[[-2.667,-2.000]]},`
      + `{"source":"bell","delay":505,"direction":304,"energy":1.000000,"via":[]},`
      + `{"source":"bell","delay":939,"direction":207,"energy":0.750000,"via":[[3.000,-2.000]]}`
      + `]}`,
    `],`,
    `"identical":[]}`,
  ].join("\n")
  with_tool(() => {
    expect run_command("--paths --json -b 1", input: two_sources) == prints(expected)
  })
}

test "both reports read back as the whole of the tables, on random scenes" with scenarios {
  with_tool(() => {
    for seed in 0..36 {
      input = random_scene(u64(seed))
      max_bounces = seed % 9
      has_paths = seed % 2 == 0
      options = "-b {max_bounces}" + if has_paths { " --paths" } else { "" }
      expected = expected_report(input, max_bounces, has_paths)
      expect read_text_report(run_command(options, input: input).stdout) == expected
      expect json.decode<Report>(run_command("{options} --json", input: input).stdout) == expected
    }
  })
}
