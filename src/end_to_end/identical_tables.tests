// The groups of points that are flagged as identical.
import server/scenarios { run_command }
import ../main { cliff, prints, with_tool }

test "every group of identical tables is flagged whole, in both reports" with scenarios {
  input = cliff + "\nlistener mine 1 -4\nlistener bench 6 4\nlistener well 2 -4"
  with_tool(() => {
    expect run_command("", input: input).stdout.ends_with(
      "\n\nidentical tables: path bench\nidentical tables (all silent): cave mine well\n"
    )
    expect run_command("--json", input: input).stdout.lines().last()
      == `"identical":[["path","bench"],["cave","mine","well"]]}`
  })
}

test "a survey by clap flags the same spots in two like rooms" with scenarios {
  input = """
    clap me
    area room 8 1 0 1 1
    wall 0 0 8 0 0.1
    wall 0 3 8 3 0.1
    wall 0 0 0 3 0.2
    wall 4 0 4 3 0.2
    wall 8 0 8 3 0.2
    """
  expected = """
    listener room:1,1 at (1, 1): 5 paths
    source  delay  direction    energy
    me          0       here  1.000000
    me         20        180  0.900000
    me         20        270  0.800000
    me         40          0  0.900000
    me         60         90  0.800000

    listener room:2,1 at (2, 1): 5 paths
    source  delay  direction    energy
    me          0       here  1.000000
    me         20        180  0.900000
    me         40          0  0.900000
    me         40         90  0.800000
    me         40        270  0.800000

    listener room:3,1 at (3, 1): 5 paths
    source  delay  direction    energy
    me          0       here  1.000000
    me         20         90  0.800000
    me         20        180  0.900000
    me         40          0  0.900000
    me         60        270  0.800000

    listener room:5,1 at (5, 1): 5 paths
    source  delay  direction    energy
    me          0       here  1.000000
    me         20        180  0.900000
    me         20        270  0.800000
    me         40          0  0.900000
    me         60         90  0.800000

    listener room:6,1 at (6, 1): 5 paths
    source  delay  direction    energy
    me          0       here  1.000000
    me         20        180  0.900000
    me         40          0  0.900000
    me         40         90  0.800000
    me         40        270  0.800000

    listener room:7,1 at (7, 1): 5 paths
    source  delay  direction    energy
    me          0       here  1.000000
    me         20         90  0.800000
    me         20        180  0.900000
    me         40          0  0.900000
    me         60        270  0.800000

    identical tables: room:1,1 room:5,1
    identical tables: room:2,1 room:6,1
    identical tables: room:3,1 room:7,1
    """
  with_tool(() => {
    expect run_command("-b 1 -r 3430", input: input) == prints(expected)
  })
}
