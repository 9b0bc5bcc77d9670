// These tests run the real main on a simulated machine.
import server/scenarios { CommandResult, run_command, start_command, write_file }
import ./dives
import ./wording { legend }

fn with_tool(scene: fn()) {
  scenarios.run(main, autostart: false, files: [("may", "1AA.\n.A?.\n...2\n")], scene)
}

test "reports on two surveys" with scenarios {
  with_tool(() => {
    write_file("june", "2B..\n.AA.\n..A1\n")
    expect run_command("may june") == CommandResult {
      stdout: """
        Surveys
          1  may
          2  june  turned 180 degrees clockwise to fit

        {legend}

        Cover from survey 1 to survey 2, in the 9 squares visible in both
          1  1A-.
          2  .A?.
          3  ..+2

          type  old  gained  lost  new
          A       3       0     1    2
          B       0       1     0    1
          all     3       1     1    3

        Colony A1, found at row 1, column 2
          survey  size  gained  lost  hidden  revealed
               1     3       0     0       0         3  first seen
               2     3       0     1       0         1  shrank by 1

        Colony B1, found at row 3, column 3
          survey  size  gained  lost  hidden  revealed
               2     1       1     0       0         0  new

        """,
    }
  })
}

test "every word of a random reef's report matches a plain version" (seed: u64) with scenarios {
  series = dives.random_dives(seed, 3)
  option = each("", "--growth")
  with_tool(() => {
    for index, dive in series { write_file("map{index}", dive.file()) }
    names: List<Text> = List.filled_by(series.size, index => "map{index}")
    outcome = run_command("{option} {names.join(" ")}")
    expect outcome.exit_code == 0 and outcome.stderr == ""

    lines = outcome.stdout.lines().filter(line => not line.is_empty())
    expect lines.map(line => line.words().list().join(" "))
      == wording.report_lines(series, shows_growth: option != "")
  })
}

test "one map needs no pins, and may have no coral" with scenarios {
  with_tool(() => {
    write_file("bare", "..\n.?\n")
    expect run_command("bare")
      == CommandResult { stdout: "Surveys\n  1  bare\n\nNo coral was seen.\n" }
  })
}

test "maps that can't be aligned end the run with 1" with scenarios {
  with_tool(() => {
    write_file("june", "1AA.\n.A?.\n....\n")
    expect run_command("may june") == CommandResult {
      exit_code: 1,
      stderr: "coralmap: can't align june with may: they share 1 pin, and need at least 2\n",
    }
  })
}

const stray_pin_3 = "pin 3 doesn't agree with the others. Check the maps for a skipped or repeated row or column. If the pin has moved, write ? in its place"

test "a refusal names the map, and says what's wrong with the pins" with scenarios {
  (map, reason) = each(
    ("2.1\n...\n..3", "the pins would only fit if one map were a mirror image"),
    ("1.2\n3..", stray_pin_3),
    ("12", "no turn or shift puts the pins on each other"),
  )
  with_tool(() => {
    for name in ["june", "july"] { write_file(name, "1.2\n...\n3..") }
    write_file("august", map)
    expect run_command("june july august") == CommandResult {
      exit_code: 1,
      stderr: "coralmap: can't align august with the maps before it: {reason}\n",
    }
  })
}

test "a bad map ends the run with 1, and prints no report" with scenarios {
  with_tool(() => {
    write_file("june", ['A', 0xff])
    expect run_command("may june") == CommandResult {
      exit_code: 1,
      stderr: "coralmap: june: line 1, column 2: U+FFFD isn't a letter, a pin's digit, '.' or '?'\n",
    }
  })
}

test "a missing file or a wrong command line ends the run with 2" with scenarios {
  with_tool(() => {
    expect run_command("may june")
      == CommandResult { exit_code: 2, stderr: "coralmap: june: no such file or folder\n" }
    expect run_command("").exit_code == 2
    expect run_command("--help").stdout.contains("oldest first")
  })
}

test "a reader that goes away ends the tool with 141" with scenarios {
  with_tool(() => {
    process = start_command("may")
    process.close_output()
    expect process.wait_for_exit(1m) == 141
  })
}

const example_maps = embed "../examples/"
const example_report: [u8] = embed "../test/example-report.txt"

test "the example in README.md" with scenarios {
  with_tool(() => {
    for (name, contents) in example_maps { write_file("examples/{name}", contents) }
    expect run_command("examples/2024.txt examples/2025.txt examples/2026.txt")
      == CommandResult { stdout: example_report.utf8_lossy() }
  })
}

// Runs the tool on maps that have / between their rows, in files named s1.txt, s2.txt and so on.
fn run_on(options: Str, maps: [Str]) -> CommandResult {
  names: List<Text> = List.filled_by(maps.size, index => "s{index + 1}.txt")
  for index, map in maps { write_file(names[index], "{map.replace("/", "\n")}\n") }
  run_command("{options} {names.join(" ")}")
}

// Expects the tool to succeed on those maps, and to print just this.
fn expect_output(options: Str, maps: [Str], stdout: Str) {
  with_tool(() => { expect run_on(options, maps) == CommandResult { stdout } })
}

test "silt alone doesn't break up a colony or rename it" with scenarios {
  expect_output("", ["12AAAAAAAA", "12AA?A????", "12AAAAAAAA"], """
    Surveys
      1  s1.txt
      2  s2.txt
      3  s3.txt

    {legend}

    Cover from survey 1 to survey 2, in the 3 squares visible in both
      1  12AA?A????

      type  old  gained  lost  new
      A       3       0     0    3
      all     3       0     0    3

    Cover from survey 2 to survey 3, in the 3 squares visible in both
      1  12AA?A????

      type  old  gained  lost  new
      A       3       0     0    3
      all     3       0     0    3

    Colony A1, found at row 1, column 3
      survey  size  gained  lost  hidden  revealed
           1     8       0     0       0         8  first seen
           2     3       0     0       5         0  no change seen
           3     8       0     0       0         5  no change seen

    """)
}

test "a split under silt is told once the gap is seen" with scenarios {
  expect_output("", ["12AAA", "12A?A", "12A.A"], """
    Surveys
      1  s1.txt
      2  s2.txt
      3  s3.txt

    {legend}

    Cover from survey 1 to survey 2, in the 2 squares visible in both
      1  12A?A

      type  old  gained  lost  new
      A       2       0     0    2
      all     2       0     0    2

    Cover from survey 2 to survey 3, in the 2 squares visible in both
      1  12A?A

      type  old  gained  lost  new
      A       2       0     0    2
      all     2       0     0    2

    Colony A1, found at row 1, column 3
      survey  size  gained  lost  hidden  revealed
           1     3       0     0       0         3  first seen
           2     2       0     0       1         0  no change seen
           3     1       0     0       0         0  lost 1 while hidden; split off A2

    Colony A2, found at row 1, column 5
      survey  size  gained  lost  hidden  revealed
           3     1       0     0       0         0  split from A1

    """)
}

test "patches that are joined under silt split off as one part" with scenarios {
  expect_output("", ["12AAAAAAAAA", "12AA?AA.AAA"], """
    Surveys
      1  s1.txt
      2  s2.txt

    {legend}

    Cover from survey 1 to survey 2, in the 8 squares visible in both
      1  12AA?AA-AAA

      type  old  gained  lost  new
      A       8       0     1    7
      all     8       0     1    7

    Colony A1, found at row 1, column 3
      survey  size  gained  lost  hidden  revealed
           1     9       0     0       0         9  first seen
           2     4       0     1       1         0  shrank by 1; split off A2

    Colony A2, found at row 1, column 9
      survey  size  gained  lost  hidden  revealed
           2     3       0     0       0         0  split from A1

    """)
}

test "joins chain through the ground of different colonies" with scenarios {
  expect_output("", ["12AAAA.AAA", "12A?AAAA?A"], """
    Surveys
      1  s1.txt
      2  s2.txt

    {legend}

    Cover from survey 1 to survey 2, in the 6 squares visible in both
      1  12A?AA+A?A

      type  old  gained  lost  new
      A       5       1     0    6
      all     5       1     0    6

    Colony A1, found at row 1, column 3
      survey  size  gained  lost  hidden  revealed
           1     4       0     0       0         4  first seen
           2     6       1     0       1         0  grew by 1; merged with A2

    Colony A2, found at row 1, column 8
      survey  size  gained  lost  hidden  revealed
           1     3       0     0       0         3  first seen
           2     0       0     0       1         0  merged into A1

    """)
}

test "unreadable squares that a colony didn't hold join nothing" with scenarios {
  expect_output("", ["12AAA..BBB./...........", "12A.A.B???B/..???......"], """
    Surveys
      1  s1.txt
      2  s2.txt

    {legend}

    Cover from survey 1 to survey 2, in the 14 squares visible in both
      1  12A-A.+???+
      2  ..???......

      type  old  gained  lost  new
      A       3       0     1    2
      B       0       2     0    2
      all     3       2     1    4

    Colony A1, found at row 1, column 3
      survey  size  gained  lost  hidden  revealed
           1     3       0     0       0         3  first seen
           2     1       0     1       0         0  shrank by 1; may have split off A2

    Colony A2, found at row 1, column 5
      survey  size  gained  lost  hidden  revealed
           2     1       0     0       0         0  may have split from A1

    Colony B1, found at row 1, column 8
      survey  size  gained  lost  hidden  revealed
           1     3       0     0       0         3  first seen
           2     0       0     0       3         0  out of sight

    Colony B2, found at row 1, column 7
      survey  size  gained  lost  hidden  revealed
           2     1       1     0       0         0  new

    Colony B3, found at row 1, column 11
      survey  size  gained  lost  hidden  revealed
           2     1       1     0       0         0  new

    """)
}

test "a pin that silt hid in the survey before still places a map" with scenarios {
  expect_output("", ["1...2/.AA../3...4", "1...2/.AA../?...?", "4...3/.AAA./?...?"], """
    Surveys
      1  s1.txt
      2  s2.txt
      3  s3.txt  turned 180 degrees clockwise to fit

    {legend}

    Cover from survey 1 to survey 2, in the 11 squares visible in both
      1  1...2
      2  .AA..
      3  ?...?

      type  old  gained  lost  new
      A       2       0     0    2
      all     2       0     0    2

    Cover from survey 2 to survey 3, in the 11 squares visible in both
      1  ?...?
      2  .AA+.
      3  3...4

      type  old  gained  lost  new
      A       2       1     0    3
      all     2       1     0    3

    Colony A1, found at row 2, column 2
      survey  size  gained  lost  hidden  revealed
           1     2       0     0       0         2  first seen
           2     2       0     0       0         0  no change seen
           3     3       1     0       0         0  grew by 1

    """)
}

test "pins that silt hid in the survey before still catch a map that's wrong" with scenarios {
  (second, third, reason) = each(
    (
      "1...2/.AA../?...?",
      "2...1/..AA./4...3",
      "the pins would only fit if one map were a mirror image",
    ),
    ("1...2/.AA../?...4", "1...2/.AA../..3.4", stray_pin_3),
  )
  with_tool(() => {
    expect run_on("", ["1...2/.AA../3...4", second, third]) == CommandResult {
      exit_code: 1,
      stderr: "coralmap: can't align s3.txt with the maps before it: {reason}\n",
    }
  })
}

test "a skipped row isn't just blamed on a pin" with scenarios {
  with_tool(() => {
    expect run_on("", ["1..2/..../AA../..../3...", "1..2/AA../..../3..."]) == CommandResult {
      exit_code: 1,
      stderr: "coralmap: can't align s2.txt with s1.txt: {stray_pin_3}\n",
    }
  })
}

test "the summary counts a loss under silt" with scenarios {
  expect_output("--summary", ["12AAAA", "12????", "12A..."], """
    Surveys
      1  s1.txt
      2  s2.txt
      3  s3.txt

    Cover of A
      survey  readable  seen  percent  unseen  found  gained  lost  late-gain  late-loss
           1         4     4    100.0       0      4       0     0          0          0
           2         0     0        -       4      0       0     0          0          0
           3         4     1     25.0       0      0       0     0          0          3

    Colonies of A
      survey  seen  unseen  found  recruited  split  merged  died
           1     1       0      1          0      0       0     0
           2     0       1      0          0      0       0     0
           3     1       0      0          0      0       0     0

    Cover of all types
      survey  readable  seen  percent  unseen  found  gained  lost  late-gain  late-loss
           1         4     4    100.0       0      4       0     0          0          0
           2         0     0        -       4      0       0     0          0          0
           3         4     1     25.0       0      0       0     0          0          3

    Colonies of all types
      survey  seen  unseen  found  recruited  split  merged  died
           1     1       0      1          0      0       0     0
           2     0       1      0          0      0       0     0
           3     1       0      0          0      0       0     0

    Fate of the colonies of survey 1
      type  colonies  survived  unknown  died
      A            1         1        0     0
      all          1         1        0     0

    """)
}

test "the summary has tables for each type, whichever way a diver faced" with scenarios {
  expect_output(
    "--summary",
    ["1AA.b2/.AA.b./....??", "..1/A?A/.?A/.../b../b.2", "1A...2/.bAA../.A..b."],
    """
      Surveys
        1  s1.txt
        2  s2.txt  turned 270 degrees clockwise to fit
        3  s3.txt

      Cover of A
        survey  readable  seen  percent  unseen  found  gained  lost  late-gain  late-loss
             1        14     4     28.6       0      4       0     0          0          0
             2        14     3     21.4       2      0       1     0          0          0
             3        16     4     25.0       0      0       1     1          0          1

      Colonies of A
        survey  seen  unseen  found  recruited  split  merged  died
             1     1       0      1          0      0       0     0
             2     2       0      0          1      0       0     0
             3     3       0      0          0      1       0     0

      Cover of b
        survey  readable  seen  percent  unseen  found  gained  lost  late-gain  late-loss
             1        14     2     14.3       0      2       0     0          0          0
             2        14     2     14.3       0      2       0     2          0          0
             3        16     2     12.5       0      0       0     1          1          0

      Colonies of b
        survey  seen  unseen  found  recruited  split  merged  died
             1     1       0      1          0      0       0     0
             2     1       0      1          0      0       0     1
             3     2       0      0          1      0       0     0

      Cover of all types
        survey  readable  seen  percent  unseen  found  gained  lost  late-gain  late-loss
             1        14     6     42.9       0      6       0     0          0          0
             2        14     5     35.7       2      2       1     2          0          0
             3        16     6     37.5       0      0       1     2          1          1

      Colonies of all types
        survey  seen  unseen  found  recruited  split  merged  died
             1     2       0      2          0      0       0     0
             2     3       0      1          1      0       0     1
             3     5       0      0          1      1       0     0

      Fate of the colonies of survey 1
        type  colonies  survived  unknown  died
        A            1         1        0     0
        b            1         0        0     1
        all          2         1        0     1

      """,
  )
}

test "a colony that settled under silt is a recruit" with scenarios {
  expect_output("--summary", ["12...?..?", "12.????.?", "12A.A.AAA"], """
    Surveys
      1  s1.txt
      2  s2.txt
      3  s3.txt

    Cover of A
      survey  readable  seen  percent  unseen  found  gained  lost  late-gain  late-loss
           1         5     0      0.0       0      0       0     0          0          0
           2         2     0      0.0       0      0       0     0          0          0
           3         7     5     71.4       0      1       2     0          2          0

    Colonies of A
      survey  seen  unseen  found  recruited  split  merged  died
           1     0       0      0          0      0       0     0
           2     0       0      0          0      0       0     0
           3     3       0      1          2      0       0     0

    Cover of all types
      survey  readable  seen  percent  unseen  found  gained  lost  late-gain  late-loss
           1         5     0      0.0       0      0       0     0          0          0
           2         2     0      0.0       0      0       0     0          0          0
           3         7     5     71.4       0      1       2     0          2          0

    Colonies of all types
      survey  seen  unseen  found  recruited  split  merged  died
           1     0       0      0          0      0       0     0
           2     0       0      0          0      0       0     0
           3     3       0      1          2      0       0     0

    Fate of the colonies of survey 1
      type  colonies  survived  unknown  died
      A            0         0        0     0
      all          0         0        0     0

    """)
}

test "a colony survives through a split and a merge" with scenarios {
  expect_output("--summary", ["12AAAA.A", "12AA.A.A", "12AA.AAA", "12...AAA"], """
    Surveys
      1  s1.txt
      2  s2.txt
      3  s3.txt
      4  s4.txt

    Cover of A
      survey  readable  seen  percent  unseen  found  gained  lost  late-gain  late-loss
           1         6     5     83.3       0      5       0     0          0          0
           2         6     4     66.7       0      0       0     1          0          0
           3         6     5     83.3       0      0       1     0          0          0
           4         6     3     50.0       0      0       0     2          0          0

    Colonies of A
      survey  seen  unseen  found  recruited  split  merged  died
           1     2       0      2          0      0       0     0
           2     3       0      0          0      1       0     0
           3     2       0      0          0      0       1     0
           4     1       0      0          0      0       0     1

    Cover of all types
      survey  readable  seen  percent  unseen  found  gained  lost  late-gain  late-loss
           1         6     5     83.3       0      5       0     0          0          0
           2         6     4     66.7       0      0       0     1          0          0
           3         6     5     83.3       0      0       1     0          0          0
           4         6     3     50.0       0      0       0     2          0          0

    Colonies of all types
      survey  seen  unseen  found  recruited  split  merged  died
           1     2       0      2          0      0       0     0
           2     3       0      0          0      1       0     0
           3     2       0      0          0      0       1     0
           4     1       0      0          0      0       0     1

    Fate of the colonies of survey 1
      type  colonies  survived  unknown  died
      A            2         2        0     0
      all          2         2        0     0

    """)
}

test "the summary tells the three fates apart" with scenarios {
  expect_output("--summary", ["12AAA.A.BB.C", "12AAAAA.B?.?", "12A...?..?.."], """
    Surveys
      1  s1.txt
      2  s2.txt
      3  s3.txt

    Cover of A
      survey  readable  seen  percent  unseen  found  gained  lost  late-gain  late-loss
           1        10     4     40.0       0      4       0     0          0          0
           2         8     5     62.5       0      0       1     0          0          0
           3         8     1     12.5       1      0       0     3          0          0

    Colonies of A
      survey  seen  unseen  found  recruited  split  merged  died
           1     2       0      2          0      0       0     0
           2     1       0      0          0      0       1     0
           3     1       0      0          0      0       0     0

    Cover of B
      survey  readable  seen  percent  unseen  found  gained  lost  late-gain  late-loss
           1        10     2     20.0       0      2       0     0          0          0
           2         8     1     12.5       1      0       0     0          0          0
           3         8     0      0.0       1      0       0     1          0          0

    Colonies of B
      survey  seen  unseen  found  recruited  split  merged  died
           1     1       0      1          0      0       0     0
           2     1       0      0          0      0       0     0
           3     0       1      0          0      0       0     0

    Cover of C
      survey  readable  seen  percent  unseen  found  gained  lost  late-gain  late-loss
           1        10     1     10.0       0      1       0     0          0          0
           2         8     0      0.0       1      0       0     0          0          0
           3         8     0      0.0       0      0       0     0          0          1

    Colonies of C
      survey  seen  unseen  found  recruited  split  merged  died
           1     1       0      1          0      0       0     0
           2     0       1      0          0      0       0     0
           3     0       0      0          0      0       0     1

    Cover of all types
      survey  readable  seen  percent  unseen  found  gained  lost  late-gain  late-loss
           1        10     7     70.0       0      7       0     0          0          0
           2         8     6     75.0       2      0       1     0          0          0
           3         8     1     12.5       2      0       0     4          0          1

    Colonies of all types
      survey  seen  unseen  found  recruited  split  merged  died
           1     4       0      4          0      0       0     0
           2     2       1      0          0      0       1     0
           3     1       1      0          0      0       0     1

    Fate of the colonies of survey 1
      type  colonies  survived  unknown  died
      A            2         2        0     0
      B            1         0        1     0
      C            1         0        0     1
      all          4         2        1     1

    """)
}

test "a line takes one step in each survey" with scenarios {
  expect_output("--summary", ["12AAAAAA.A", "12A.AAAAAA", "12A......."], """
    Surveys
      1  s1.txt
      2  s2.txt
      3  s3.txt

    Cover of A
      survey  readable  seen  percent  unseen  found  gained  lost  late-gain  late-loss
           1         8     7     87.5       0      7       0     0          0          0
           2         8     7     87.5       0      0       1     1          0          0
           3         8     1     12.5       0      0       0     6          0          0

    Colonies of A
      survey  seen  unseen  found  recruited  split  merged  died
           1     2       0      2          0      0       0     0
           2     2       0      0          0      1       1     0
           3     1       0      0          0      0       0     1

    Cover of all types
      survey  readable  seen  percent  unseen  found  gained  lost  late-gain  late-loss
           1         8     7     87.5       0      7       0     0          0          0
           2         8     7     87.5       0      0       1     1          0          0
           3         8     1     12.5       0      0       0     6          0          0

    Colonies of all types
      survey  seen  unseen  found  recruited  split  merged  died
           1     2       0      2          0      0       0     0
           2     2       0      0          0      1       1     0
           3     1       0      0          0      0       0     1

    Fate of the colonies of survey 1
      type  colonies  survived  unknown  died
      A            2         1        0     1
      all          2         1        0     1

    """)
}

test "one map has a summary, and half a tenth of a percent rounds up" with scenarios {
  expect_output("--summary", ["1A......./2........"], """
    Surveys
      1  s1.txt

    Cover of A
      survey  readable  seen  percent  unseen  found  gained  lost  late-gain  late-loss
           1        16     1      6.3       0      1       0     0          0          0

    Colonies of A
      survey  seen  unseen  found  recruited  split  merged  died
           1     1       0      1          0      0       0     0

    Cover of all types
      survey  readable  seen  percent  unseen  found  gained  lost  late-gain  late-loss
           1        16     1      6.3       0      1       0     0          0          0

    Colonies of all types
      survey  seen  unseen  found  recruited  split  merged  died
           1     1       0      1          0      0       0     0

    Fate of the colonies of survey 1
      type  colonies  survived  unknown  died
      A            1         1        0     0
      all          1         1        0     0

    """)
}

test "a summary with no coral still has its totals" with scenarios {
  expect_output("--summary", ["12..", "12.?"], """
    Surveys
      1  s1.txt
      2  s2.txt

    Cover of all types
      survey  readable  seen  percent  unseen  found  gained  lost  late-gain  late-loss
           1         2     0      0.0       0      0       0     0          0          0
           2         1     0      0.0       0      0       0     0          0          0

    Colonies of all types
      survey  seen  unseen  found  recruited  split  merged  died
           1     0       0      0          0      0       0     0
           2     0       0      0          0      0       0     0

    Fate of the colonies of survey 1
      type  colonies  survived  unknown  died
      all          0         0        0     0

    """)
}

test "a refusal is the same with --summary" with scenarios {
  (files, exit_code) = each(("may uneven", 1), ("may unpinned", 1), ("may missing", 2), ("", 2))
  with_tool(() => {
    write_file("uneven", "AA\nA\n")
    write_file("unpinned", "AA\n")
    refusal = run_command("--summary {files}")
    expect refusal.exit_code == exit_code and refusal == run_command(files)
  })
}

test "--growth ends a history with its overall line, in plain digits" with scenarios {
  with_tool(() => {
    outcome = run_on("--growth", ["12A{".".repeat(1200)}", "12A{"A".repeat(1200)}"])
    expect outcome.stdout.ends_with("  grew by 1200\n  overall: grew by 1200 (120000%)\n")
    expect run_command("--help").stdout.contains("--growth")
  })
}

test "overall growth compares the last size with the first" with scenarios {
  expect_output("--growth", ["12AA...", "12AAA..", "12AAAAA"], """
    Surveys
      1  s1.txt
      2  s2.txt
      3  s3.txt

    {legend}

    Cover from survey 1 to survey 2, in the 5 squares visible in both
      1  12AA+..

      type  old  gained  lost  new
      A       2       1     0    3
      all     2       1     0    3

    Cover from survey 2 to survey 3, in the 5 squares visible in both
      1  12AAA++

      type  old  gained  lost  new
      A       3       2     0    5
      all     3       2     0    5

    Colony A1, found at row 1, column 3
      survey  size  gained  lost  hidden  revealed
           1     2       0     0       0         2  first seen
           2     3       1     0       0         0  grew by 1
           3     5       2     0       0         0  grew by 2
      overall: grew by 3 (150%)

    """)
}

test "overall growth is rounded to a whole percent, halves up" with scenarios {
  expect_output("--growth", ["12AAAAAAAA./..BBB.CCC..", "12AAAAAAA../..BBBBC...."], """
    Surveys
      1  s1.txt
      2  s2.txt

    {legend}

    Cover from survey 1 to survey 2, in the 20 squares visible in both
      1  12AAAAAAA-.
      2  ..BBB+C--..

      type  old  gained  lost  new
      A       8       0     1    7
      B       3       1     0    4
      C       3       0     2    1
      all    14       1     3   12

    Colony A1, found at row 1, column 3
      survey  size  gained  lost  hidden  revealed
           1     8       0     0       0         8  first seen
           2     7       0     1       0         0  shrank by 1
      overall: shrank by 1 (13%)

    Colony B1, found at row 2, column 3
      survey  size  gained  lost  hidden  revealed
           1     3       0     0       0         3  first seen
           2     4       1     0       0         0  grew by 1
      overall: grew by 1 (33%)

    Colony C1, found at row 2, column 7
      survey  size  gained  lost  hidden  revealed
           1     3       0     0       0         3  first seen
           2     1       0     2       0         0  shrank by 2
      overall: shrank by 2 (67%)

    """)
}

test "a colony that ends at its first size has no change overall" with scenarios {
  expect_output("--growth", ["12AA...B", "12AAAA.B", "12..AA.B"], """
    Surveys
      1  s1.txt
      2  s2.txt
      3  s3.txt

    {legend}

    Cover from survey 1 to survey 2, in the 6 squares visible in both
      1  12AA++.B

      type  old  gained  lost  new
      A       2       2     0    4
      B       1       0     0    1
      all     3       2     0    5

    Cover from survey 2 to survey 3, in the 6 squares visible in both
      1  12--AA.B

      type  old  gained  lost  new
      A       4       0     2    2
      B       1       0     0    1
      all     5       0     2    3

    Colony A1, found at row 1, column 3
      survey  size  gained  lost  hidden  revealed
           1     2       0     0       0         2  first seen
           2     4       2     0       0         0  grew by 2
           3     2       0     2       0         0  shrank by 2
      overall: no change

    Colony B1, found at row 1, column 8
      survey  size  gained  lost  hidden  revealed
           1     1       0     0       0         1  first seen
           2     1       0     0       0         0  no change seen
           3     1       0     0       0         0  no change seen
      overall: no change

    """)
}

test "overall growth runs from a colony's own first survey to its last" with scenarios {
  expect_output("--growth", ["12AAA....", "12AAAA.B.", "12.....BB", "12A....BB"], """
    Surveys
      1  s1.txt
      2  s2.txt
      3  s3.txt
      4  s4.txt

    {legend}

    Cover from survey 1 to survey 2, in the 7 squares visible in both
      1  12AAA+.+.

      type  old  gained  lost  new
      A       3       1     0    4
      B       0       1     0    1
      all     3       2     0    5

    Cover from survey 2 to survey 3, in the 7 squares visible in both
      1  12----.B+

      type  old  gained  lost  new
      A       4       0     4    0
      B       1       1     0    2
      all     5       1     4    2

    Cover from survey 3 to survey 4, in the 7 squares visible in both
      1  12+....BB

      type  old  gained  lost  new
      A       0       1     0    1
      B       2       0     0    2
      all     2       1     0    3

    Colony A1, found at row 1, column 3
      survey  size  gained  lost  hidden  revealed
           1     3       0     0       0         3  first seen
           2     4       1     0       0         0  grew by 1
           3     0       0     4       0         0  disappeared
      overall: shrank by 3 (100%)

    Colony A2, found at row 1, column 3
      survey  size  gained  lost  hidden  revealed
           4     1       1     0       0         0  new
      overall: not known

    Colony B1, found at row 1, column 8
      survey  size  gained  lost  hidden  revealed
           2     1       1     0       0         0  new
           3     2       1     0       0         0  grew by 1
           4     2       0     0       0         0  no change seen
      overall: grew by 1 (100%)

    """)
}

test "overall growth isn't known after a split or a merge" with scenarios {
  expect_output("--growth", ["12AAAA.BB.B.C.", "12AA.A.BBBB.C.", "12AA.AABBBB.CC"], """
    Surveys
      1  s1.txt
      2  s2.txt
      3  s3.txt

    {legend}

    Cover from survey 1 to survey 2, in the 12 squares visible in both
      1  12AA-A.BB+B.C.

      type  old  gained  lost  new
      A       4       0     1    3
      B       3       1     0    4
      C       1       0     0    1
      all     8       1     1    8

    Cover from survey 2 to survey 3, in the 12 squares visible in both
      1  12AA.A+BBBB.C+

      type  old  gained  lost  new
      A       3       1     0    4
      B       4       0     0    4
      C       1       1     0    2
      all     8       2     0   10

    Colony A1, found at row 1, column 3
      survey  size  gained  lost  hidden  revealed
           1     4       0     0       0         4  first seen
           2     2       0     1       0         0  shrank by 1; split off A2
           3     2       0     0       0         0  no change seen
      overall: not known

    Colony A2, found at row 1, column 6
      survey  size  gained  lost  hidden  revealed
           2     1       0     0       0         0  split from A1
           3     2       1     0       0         0  grew by 1
      overall: not known

    Colony B1, found at row 1, column 8
      survey  size  gained  lost  hidden  revealed
           1     2       0     0       0         2  first seen
           2     4       1     0       0         0  grew by 1; merged with B2
           3     4       0     0       0         0  no change seen
      overall: not known

    Colony B2, found at row 1, column 11
      survey  size  gained  lost  hidden  revealed
           1     1       0     0       0         1  first seen
           2     0       0     0       0         0  merged into B1
      overall: not known

    Colony C1, found at row 1, column 13
      survey  size  gained  lost  hidden  revealed
           1     1       0     0       0         1  first seen
           2     1       0     0       0         0  no change seen
           3     2       1     0       0         0  grew by 1
      overall: grew by 1 (100%)

    """)
}

test "overall growth is measured whichever way a diver faced" with scenarios {
  expect_output("--growth", ["1..2/.A../....", "..1/AA./AA./..2"], """
    Surveys
      1  s1.txt
      2  s2.txt  turned 270 degrees clockwise to fit

    {legend}

    Cover from survey 1 to survey 2, in the 10 squares visible in both
      1  1..2
      2  .A+.
      3  .++.

      type  old  gained  lost  new
      A       1       3     0    4
      all     1       3     0    4

    Colony A1, found at row 2, column 2
      survey  size  gained  lost  hidden  revealed
           1     1       0     0       0         1  first seen
           2     4       3     0       0         0  grew by 3
      overall: grew by 3 (300%)

    """)
}

test "one map gives no overall growth" with scenarios {
  expect_output("--growth", ["AA.B"], """
    Surveys
      1  s1.txt

    Colony A1, found at row 1, column 1
      survey  size  gained  lost  hidden  revealed
           1     2       0     0       0         2  first seen
      overall: not known

    Colony B1, found at row 1, column 4
      survey  size  gained  lost  hidden  revealed
           1     1       0     0       0         1  first seen
      overall: not known

    """)
}

test "--growth changes nothing in a summary" with scenarios {
  expect_output("--summary --growth", ["12AA.", "12AAA"], """
    Surveys
      1  s1.txt
      2  s2.txt

    Cover of A
      survey  readable  seen  percent  unseen  found  gained  lost  late-gain  late-loss
           1         3     2     66.7       0      2       0     0          0          0
           2         3     3    100.0       0      0       1     0          0          0

    Colonies of A
      survey  seen  unseen  found  recruited  split  merged  died
           1     1       0      1          0      0       0     0
           2     1       0      0          0      0       0     0

    Cover of all types
      survey  readable  seen  percent  unseen  found  gained  lost  late-gain  late-loss
           1         3     2     66.7       0      2       0     0          0          0
           2         3     3    100.0       0      0       1     0          0          0

    Colonies of all types
      survey  seen  unseen  found  recruited  split  merged  died
           1     1       0      1          0      0       0     0
           2     1       0      0          0      0       0     0

    Fate of the colonies of survey 1
      type  colonies  survived  unknown  died
      A            1         1        0     0
      all          1         1        0     0

    """)
}

test "a history tells of a loss under silt" with scenarios {
  expect_output("", ["12AAAA", "12????", "12A..."], """
    Surveys
      1  s1.txt
      2  s2.txt
      3  s3.txt

    {legend}

    Cover from survey 1 to survey 2, in the 0 squares visible in both
      1  12????

      type  old  gained  lost  new
      A       0       0     0    0
      all     0       0     0    0

    Cover from survey 2 to survey 3, in the 0 squares visible in both
      1  12????

      type  old  gained  lost  new
      A       0       0     0    0
      all     0       0     0    0

    Colony A1, found at row 1, column 3
      survey  size  gained  lost  hidden  revealed
           1     4       0     0       0         4  first seen
           2     0       0     0       4         0  out of sight
           3     1       0     0       0         1  lost 3 while hidden

    """)
}

test "first and last rows tell of changes under silt too" with scenarios {
  expect_output("", ["12.AA..BB.CC..", "12?A?..??.????", "12AA.A.C..?.DD"], """
    Surveys
      1  s1.txt
      2  s2.txt
      3  s3.txt

    {legend}

    Cover from survey 1 to survey 2, in the 4 squares visible in both
      1  12?A?..??.????

      type  old  gained  lost  new
      A       1       0     0    1
      B       0       0     0    0
      C       0       0     0    0
      all     1       0     0    1

    Cover from survey 2 to survey 3, in the 4 squares visible in both
      1  12?A?+.??.????

      type  old  gained  lost  new
      A       1       1     0    2
      C       0       0     0    0
      D       0       0     0    0
      all     1       1     0    2

    Colony A1, found at row 1, column 4
      survey  size  gained  lost  hidden  revealed
           1     2       0     0       0         2  first seen
           2     1       0     0       1         0  no change seen
           3     2       0     0       0         1  gained 1 while hidden; lost 1 while hidden

    Colony A2, found at row 1, column 6
      survey  size  gained  lost  hidden  revealed
           3     1       1     0       0         0  new

    Colony B1, found at row 1, column 8
      survey  size  gained  lost  hidden  revealed
           1     2       0     0       0         2  first seen
           2     0       0     0       2         0  out of sight
           3     0       0     0       0         0  disappeared; lost 2 while hidden

    Colony C1, found at row 1, column 11
      survey  size  gained  lost  hidden  revealed
           1     2       0     0       0         2  first seen
           2     0       0     0       2         0  out of sight
           3     0       0     0       0         0  out of sight; lost 1 while hidden

    Colony C2, found at row 1, column 8
      survey  size  gained  lost  hidden  revealed
           3     1       0     0       0         1  first seen; gained 1 while hidden

    Colony D1, found at row 1, column 13
      survey  size  gained  lost  hidden  revealed
           3     2       0     0       0         2  first seen; gained 2 while hidden

    """)
}

test "changes under silt come before a merge" with scenarios {
  expect_output("", ["12AAA.AA.", "12AAA?A?.", "12AAAAA.."], """
    Surveys
      1  s1.txt
      2  s2.txt
      3  s3.txt

    {legend}

    Cover from survey 1 to survey 2, in the 5 squares visible in both
      1  12AAA?A?.

      type  old  gained  lost  new
      A       4       0     0    4
      all     4       0     0    4

    Cover from survey 2 to survey 3, in the 5 squares visible in both
      1  12AAA?A?.

      type  old  gained  lost  new
      A       4       0     0    4
      all     4       0     0    4

    Colony A1, found at row 1, column 3
      survey  size  gained  lost  hidden  revealed
           1     3       0     0       0         3  first seen
           2     3       0     0       0         0  no change seen
           3     5       0     0       0         1  gained 1 while hidden; may have merged with A2

    Colony A2, found at row 1, column 7
      survey  size  gained  lost  hidden  revealed
           1     2       0     0       0         2  first seen
           2     1       0     0       1         0  no change seen
           3     0       0     0       0         0  lost 1 while hidden; may have merged into A1

    """)
}

test "overall growth isn't known if silt hid part of a colony at either end" with scenarios {
  expect_output(
    "--growth",
    ["12.A???.BB?.CCCC.D?", "12.AAAA.BBB.????.DD", "12AA???.?B..C......"],
    """
      Surveys
        1  s1.txt
        2  s2.txt
        3  s3.txt

      {legend}

      Cover from survey 1 to survey 2, in the 8 squares visible in both
        1  12.A???.BB?.????.D?

        type  old  gained  lost  new
        A       1       0     0    1
        B       2       0     0    2
        C       0       0     0    0
        D       1       0     0    1
        all     4       0     0    4

      Cover from survey 2 to survey 3, in the 9 squares visible in both
        1  12+A???.?B-.????.--

        type  old  gained  lost  new
        A       1       1     0    2
        B       2       0     1    1
        C       0       0     0    0
        D       2       0     2    0
        all     5       1     3    3

      Colony A1, found at row 1, column 4
        survey  size  gained  lost  hidden  revealed
             1     1       0     0       0         1  first seen
             2     4       0     0       0         3  no change seen
             3     2       1     0       3         0  grew by 1
        overall: not known

      Colony B1, found at row 1, column 9
        survey  size  gained  lost  hidden  revealed
             1     2       0     0       0         2  first seen
             2     3       0     0       0         1  no change seen
             3     1       0     1       1         0  shrank by 1
        overall: not known

      Colony C1, found at row 1, column 13
        survey  size  gained  lost  hidden  revealed
             1     4       0     0       0         4  first seen
             2     0       0     0       4         0  out of sight
             3     1       0     0       0         1  lost 3 while hidden
        overall: shrank by 3 (75%)

      Colony D1, found at row 1, column 18
        survey  size  gained  lost  hidden  revealed
             1     1       0     0       0         1  first seen
             2     2       0     0       0         1  no change seen
             3     0       0     2       0         0  disappeared
        overall: shrank by 1 (100%)

      """,
  )
}

test "a later, wider map leaves a sure split or merge as it was" with scenarios {
  expect_output("", ["12AAA.B.B", "12A.A.BBB", "12A.A.BBB/........."], """
    Surveys
      1  s1.txt
      2  s2.txt
      3  s3.txt

    {legend}

    Cover from survey 1 to survey 2, in the 7 squares visible in both
      1  12A-A.B+B
      2  ?????????

      type  old  gained  lost  new
      A       3       0     1    2
      B       2       1     0    3
      all     5       1     1    5

    Cover from survey 2 to survey 3, in the 7 squares visible in both
      1  12A.A.BBB
      2  ?????????

      type  old  gained  lost  new
      A       2       0     0    2
      B       3       0     0    3
      all     5       0     0    5

    Colony A1, found at row 1, column 3
      survey  size  gained  lost  hidden  revealed
           1     3       0     0       0         3  first seen
           2     1       0     1       0         0  shrank by 1; split off A2
           3     1       0     0       0         0  no change seen

    Colony A2, found at row 1, column 5
      survey  size  gained  lost  hidden  revealed
           2     1       0     0       0         0  split from A1
           3     1       0     0       0         0  no change seen

    Colony B1, found at row 1, column 7
      survey  size  gained  lost  hidden  revealed
           1     1       0     0       0         1  first seen
           2     3       1     0       0         0  grew by 1; merged with B2
           3     3       0     0       0         0  no change seen

    Colony B2, found at row 1, column 9
      survey  size  gained  lost  hidden  revealed
           1     1       0     0       0         1  first seen
           2     0       0     0       0         0  merged into B1

    """)
}

test "a row's own map can bring in ground that joins parts" with scenarios {
  expect_output("", ["12AAA.B.B", "12A.A.BBB/..???...."], """
    Surveys
      1  s1.txt
      2  s2.txt

    {legend}

    Cover from survey 1 to survey 2, in the 7 squares visible in both
      1  12A-A.B+B
      2  ?????????

      type  old  gained  lost  new
      A       3       0     1    2
      B       2       1     0    3
      all     5       1     1    5

    Colony A1, found at row 1, column 3
      survey  size  gained  lost  hidden  revealed
           1     3       0     0       0         3  first seen
           2     1       0     1       0         0  shrank by 1; may have split off A2

    Colony A2, found at row 1, column 5
      survey  size  gained  lost  hidden  revealed
           2     1       0     0       0         0  may have split from A1

    Colony B1, found at row 1, column 7
      survey  size  gained  lost  hidden  revealed
           1     1       0     0       0         1  first seen
           2     3       1     0       0         0  grew by 1; may have merged with B2

    Colony B2, found at row 1, column 9
      survey  size  gained  lost  hidden  revealed
           1     1       0     0       0         1  first seen
           2     0       0     0       0         0  may have merged into B1

    """)
}

test "only a colony that disappeared has shrunk by 100%" with scenarios {
  (sand, lost) = (".".repeat(199), "-".repeat(199))
  expect_output("--growth", ["12{"A".repeat(200)}/..{"B".repeat(200)}", "12A{sand}/...{sand}"], """
    Surveys
      1  s1.txt
      2  s2.txt

    {legend}

    Cover from survey 1 to survey 2, in the 402 squares visible in both
      1  12A{lost}
      2  ..-{lost}

      type  old  gained  lost  new
      A     200       0   199    1
      B     200       0   200    0
      all   400       0   399    1

    Colony A1, found at row 1, column 3
      survey  size  gained  lost  hidden  revealed
           1   200       0     0       0       200  first seen
           2     1       0   199       0         0  shrank by 199
      overall: shrank by 199 (99%)

    Colony B1, found at row 2, column 3
      survey  size  gained  lost  hidden  revealed
           1   200       0     0       0       200  first seen
           2     0       0   200       0         0  disappeared
      overall: shrank by 200 (100%)

    """)
}
