// Tests the full report, as the command prints it. main_silt.tests has more on unreadable squares.
import server/scenarios { CommandResult, run_command, write_file }
import ./dives
import ./printed
import ./tool { expect_output, with_tool }
import ./report_model { legend }

test "reports on two surveys" with scenarios {
  with_tool(() => {
    write_file("june", "2B..\n.AA.\n..A1\n")
    expect run_command("may june") == CommandResult {
      stdout: """
        Surveys
          1  may
          2  june  turned 180 degrees clockwise to fit

        {legend}

        Cover from survey 1 to survey 2, in the 9 squares visible in both
          1  1A-.
          2  .A?.
          3  ..+2

          type  old  gained  lost  new
          A       3       0     1    2
          B       0       1     0    1
          all     3       1     1    3

        Colony A1, found at row 1, column 2
          survey  size  gained  lost  hidden  revealed
               1     3       0     0       0         3  first seen
               2     3       0     1       0         1  shrank by 1

        Colony B1, found at row 3, column 3
          survey  size  gained  lost  hidden  revealed
               2     1       1     0       0         0  new

        """,
    }
  })
}

test "one map needs no pins, and may have no coral" with scenarios {
  with_tool(() => {
    write_file("bare", "..\n.?\n")
    expect run_command("bare")
      == CommandResult { stdout: "Surveys\n  1  bare\n\nNo coral was seen.\n" }
  })
}

test "maps with comments, an editor's marks and no coral are still compared" with scenarios {
  expect_output("", ["\u{feff}# May\r/\r/12.? \r", "#/12.."], """
    Surveys
      1  s1.txt
      2  s2.txt

    {legend}

    Cover from survey 1 to survey 2, in the 1 square visible in both
      1  12.?

      type  old  gained  lost  new
      all     0       0     0    0

    No coral was seen.

    """)
}

test "a pin that silt hid in the survey before still places a map" with scenarios {
  expect_output("", ["1...2/.AA../3...4", "1...2/.AA../?...?", "4...3/.AAA./?...?"], """
    Surveys
      1  s1.txt
      2  s2.txt
      3  s3.txt  turned 180 degrees clockwise to fit

    {legend}

    Cover from survey 1 to survey 2, in the 11 squares visible in both
      1  1...2
      2  .AA..
      3  ?...?

      type  old  gained  lost  new
      A       2       0     0    2
      all     2       0     0    2

    Cover from survey 2 to survey 3, in the 11 squares visible in both
      1  ?...?
      2  .AA+.
      3  3...4

      type  old  gained  lost  new
      A       2       1     0    3
      all     2       1     0    3

    Colony A1, found at row 2, column 2
      survey  size  gained  lost  hidden  revealed
           1     2       0     0       0         2  first seen
           2     2       0     0       0         0  no change seen
           3     3       1     0       0         0  grew by 1

    """)
}

test "rows and columns above and left of the first map count down from 0" with scenarios {
  expect_output("", ["12AA.B", "C......./.C....../..12.AAb"], """
    Surveys
      1  s1.txt
      2  s2.txt

    {legend}

    Cover from survey 1 to survey 2, in the 4 squares visible in both
      -1  ????????
       0  ????????
       1  ??12-A+*

      type  old  gained  lost  new
      A       2       1     1    2
      B       1       0     1    0
      C       0       0     0    0
      b       0       1     0    1
      all     3       2     2    3

    Colony A1, found at row 1, column 3
      survey  size  gained  lost  hidden  revealed
           1     2       0     0       0         2  first seen
           2     2       1     1       0         0  gained as much as it lost

    Colony B1, found at row 1, column 6
      survey  size  gained  lost  hidden  revealed
           1     1       0     0       0         1  first seen
           2     0       0     1       0         0  disappeared

    Colony C1, found at row -1, column -1
      survey  size  gained  lost  hidden  revealed
           2     1       0     0       0         1  first seen

    Colony C2, found at row 0, column 0
      survey  size  gained  lost  hidden  revealed
           2     1       0     0       0         1  first seen

    Colony b1, found at row 1, column 6
      survey  size  gained  lost  hidden  revealed
           2     1       1     0       0         0  new

    """)
}

test "a later, wider map leaves a sure split or merge as it was" with scenarios {
  expect_output("", ["12AAA.B.B", "12A.A.BBB", "12A.A.BBB/........."], """
    Surveys
      1  s1.txt
      2  s2.txt
      3  s3.txt

    {legend}

    Cover from survey 1 to survey 2, in the 7 squares visible in both
      1  12A-A.B+B
      2  ?????????

      type  old  gained  lost  new
      A       3       0     1    2
      B       2       1     0    3
      all     5       1     1    5

    Cover from survey 2 to survey 3, in the 7 squares visible in both
      1  12A.A.BBB
      2  ?????????

      type  old  gained  lost  new
      A       2       0     0    2
      B       3       0     0    3
      all     5       0     0    5

    Colony A1, found at row 1, column 3
      survey  size  gained  lost  hidden  revealed
           1     3       0     0       0         3  first seen
           2     1       0     1       0         0  shrank by 1; split off A2
           3     1       0     0       0         0  no change seen

    Colony A2, found at row 1, column 5
      survey  size  gained  lost  hidden  revealed
           2     1       0     0       0         0  split from A1
           3     1       0     0       0         0  no change seen

    Colony B1, found at row 1, column 7
      survey  size  gained  lost  hidden  revealed
           1     1       0     0       0         1  first seen
           2     3       1     0       0         0  grew by 1; merged with B2
           3     3       0     0       0         0  no change seen

    Colony B2, found at row 1, column 9
      survey  size  gained  lost  hidden  revealed
           1     1       0     0       0         1  first seen
           2     0       0     0       0         0  merged into B1

    """)
}

test "a row's own map can bring in ground that joins parts" with scenarios {
  expect_output("", ["12AAA.B.B", "12A.A.BBB/..???...."], """
    Surveys
      1  s1.txt
      2  s2.txt

    {legend}

    Cover from survey 1 to survey 2, in the 7 squares visible in both
      1  12A-A.B+B
      2  ?????????

      type  old  gained  lost  new
      A       3       0     1    2
      B       2       1     0    3
      all     5       1     1    5

    Colony A1, found at row 1, column 3
      survey  size  gained  lost  hidden  revealed
           1     3       0     0       0         3  first seen
           2     1       0     1       0         0  shrank by 1; may have split off A2

    Colony A2, found at row 1, column 5
      survey  size  gained  lost  hidden  revealed
           2     1       0     0       0         0  may have split from A1

    Colony B1, found at row 1, column 7
      survey  size  gained  lost  hidden  revealed
           1     1       0     0       0         1  first seen
           2     3       1     0       0         0  grew by 1; may have merged with B2

    Colony B2, found at row 1, column 9
      survey  size  gained  lost  hidden  revealed
           1     1       0     0       0         1  first seen
           2     0       0     0       0         0  may have merged into B1

    """)
}

test "a later size widens a history's column, and changes no earlier number" with scenarios {
  (coral, unreadable) = ("A".repeat(9999), "?".repeat(9999))
  expect_output("", ["12A", "12A{coral}"], """
    Surveys
      1  s1.txt
      2  s2.txt

    {legend}

    Cover from survey 1 to survey 2, in the 1 square visible in both
      1  12A{unreadable}

      type  old  gained  lost  new
      A       1       0     0    1
      all     1       0     0    1

    Colony A1, found at row 1, column 3
      survey   size  gained  lost  hidden  revealed
           1      1       0     0       0         1  first seen
           2  10000       0     0       0      9999  no change seen

    """)
}

test "every word of a random reef's report matches a plain version" (seed: u64) with scenarios {
  series = dives.random_dives(seed, 3)
  option = each("", "--growth")
  with_tool(() => {
    for index, dive in series { write_file("map{index}", dive.file()) }
    names: List<Text> = List.filled_by(series.size, index => "map{index}")
    outcome = run_command("{option} {names.join(" ")}")
    expect outcome.exit_code == 0 and outcome.stderr == ""
    expect printed.plain_lines(outcome.stdout)
      == report_model.report_lines(series, shows_growth: option != "")
  })
}
