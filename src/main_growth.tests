// Tests what the command prints with --growth.
import server/scenarios { run_command }
import ./tool { expect_output, run_on, with_tool }
import ./report_model { legend }

test "--growth ends a history with its overall line, in plain digits" with scenarios {
  with_tool(() => {
    outcome = run_on("--growth", ["12A{".".repeat(1200)}", "12A{"A".repeat(1200)}"])
    expect outcome.stdout.ends_with("  grew by 1200\n  overall: grew by 1200 (120000%)\n")
    expect run_command("--help").stdout.contains("--growth")
  })
}

test "overall growth compares the last size with the first" with scenarios {
  expect_output("--growth", ["12AA...", "12AAA..", "12AAAAA"], """
    Surveys
      1  s1.txt
      2  s2.txt
      3  s3.txt

    {legend}

    Cover from survey 1 to survey 2, in the 5 squares visible in both
      1  12AA+..

      type  old  gained  lost  new
      A       2       1     0    3
      all     2       1     0    3

    Cover from survey 2 to survey 3, in the 5 squares visible in both
      1  12AAA++

      type  old  gained  lost  new
      A       3       2     0    5
      all     3       2     0    5

    Colony A1, found at row 1, column 3
      survey  size  gained  lost  hidden  revealed
           1     2       0     0       0         2  first seen
           2     3       1     0       0         0  grew by 1
           3     5       2     0       0         0  grew by 2
      overall: grew by 3 (150%)

    """)
}

test "a colony that ends at its first size has no change overall" with scenarios {
  expect_output("--growth", ["12AA...B", "12AAAA.B", "12..AA.B"], """
    Surveys
      1  s1.txt
      2  s2.txt
      3  s3.txt

    {legend}

    Cover from survey 1 to survey 2, in the 6 squares visible in both
      1  12AA++.B

      type  old  gained  lost  new
      A       2       2     0    4
      B       1       0     0    1
      all     3       2     0    5

    Cover from survey 2 to survey 3, in the 6 squares visible in both
      1  12--AA.B

      type  old  gained  lost  new
      A       4       0     2    2
      B       1       0     0    1
      all     5       0     2    3

    Colony A1, found at row 1, column 3
      survey  size  gained  lost  hidden  revealed
           1     2       0     0       0         2  first seen
           2     4       2     0       0         0  grew by 2
           3     2       0     2       0         0  shrank by 2
      overall: no change

    Colony B1, found at row 1, column 8
      survey  size  gained  lost  hidden  revealed
           1     1       0     0       0         1  first seen
           2     1       0     0       0         0  no change seen
           3     1       0     0       0         0  no change seen
      overall: no change

    """)
}

test "overall growth runs from a colony's own first survey to its last" with scenarios {
  expect_output("--growth", ["12AAA....", "12AAAA.B.", "12.....BB", "12A....BB"], """
    Surveys
      1  s1.txt
      2  s2.txt
      3  s3.txt
      4  s4.txt

    {legend}

    Cover from survey 1 to survey 2, in the 7 squares visible in both
      1  12AAA+.+.

      type  old  gained  lost  new
      A       3       1     0    4
      B       0       1     0    1
      all     3       2     0    5

    Cover from survey 2 to survey 3, in the 7 squares visible in both
      1  12----.B+

      type  old  gained  lost  new
      A       4       0     4    0
      B       1       1     0    2
      all     5       1     4    2

    Cover from survey 3 to survey 4, in the 7 squares visible in both
      1  12+....BB

      type  old  gained  lost  new
      A       0       1     0    1
      B       2       0     0    2
      all     2       1     0    3

    Colony A1, found at row 1, column 3
      survey  size  gained  lost  hidden  revealed
           1     3       0     0       0         3  first seen
           2     4       1     0       0         0  grew by 1
           3     0       0     4       0         0  disappeared
      overall: shrank by 3 (100%)

    Colony A2, found at row 1, column 3
      survey  size  gained  lost  hidden  revealed
           4     1       1     0       0         0  new
      overall: not known

    Colony B1, found at row 1, column 8
      survey  size  gained  lost  hidden  revealed
           2     1       1     0       0         0  new
           3     2       1     0       0         0  grew by 1
           4     2       0     0       0         0  no change seen
      overall: grew by 1 (100%)

    """)
}

test "overall growth is measured whichever way a diver faced" with scenarios {
  expect_output("--growth", ["1..2/.A../....", "..1/AA./AA./..2"], """
    Surveys
      1  s1.txt
      2  s2.txt  turned 270 degrees clockwise to fit

    {legend}

    Cover from survey 1 to survey 2, in the 10 squares visible in both
      1  1..2
      2  .A+.
      3  .++.

      type  old  gained  lost  new
      A       1       3     0    4
      all     1       3     0    4

    Colony A1, found at row 2, column 2
      survey  size  gained  lost  hidden  revealed
           1     1       0     0       0         1  first seen
           2     4       3     0       0         0  grew by 3
      overall: grew by 3 (300%)

    """)
}

test "overall growth is rounded to a whole percent, halves up" with scenarios {
  expect_output("--growth", ["12AAAAAAAA./..BBB.CCC..", "12AAAAAAA../..BBBBC...."], """
    Surveys
      1  s1.txt
      2  s2.txt

    {legend}

    Cover from survey 1 to survey 2, in the 20 squares visible in both
      1  12AAAAAAA-.
      2  ..BBB+C--..

      type  old  gained  lost  new
      A       8       0     1    7
      B       3       1     0    4
      C       3       0     2    1
      all    14       1     3   12

    Colony A1, found at row 1, column 3
      survey  size  gained  lost  hidden  revealed
           1     8       0     0       0         8  first seen
           2     7       0     1       0         0  shrank by 1
      overall: shrank by 1 (13%)

    Colony B1, found at row 2, column 3
      survey  size  gained  lost  hidden  revealed
           1     3       0     0       0         3  first seen
           2     4       1     0       0         0  grew by 1
      overall: grew by 1 (33%)

    Colony C1, found at row 2, column 7
      survey  size  gained  lost  hidden  revealed
           1     3       0     0       0         3  first seen
           2     1       0     2       0         0  shrank by 2
      overall: shrank by 2 (67%)

    """)
}

test "a change of less than half a percent is still given" with scenarios {
  coral = "A".repeat(201)
  expect_output("--growth", ["12{coral}.", "12{coral}A"], """
    Surveys
      1  s1.txt
      2  s2.txt

    {legend}

    Cover from survey 1 to survey 2, in the 202 squares visible in both
      1  12{coral}+

      type  old  gained  lost  new
      A     201       1     0  202
      all   201       1     0  202

    Colony A1, found at row 1, column 3
      survey  size  gained  lost  hidden  revealed
           1   201       0     0       0       201  first seen
           2   202       1     0       0         0  grew by 1
      overall: grew by 1 (0%)

    """)
}

test "only a colony that disappeared has shrunk by 100%" with scenarios {
  (sand, lost) = (".".repeat(199), "-".repeat(199))
  expect_output("--growth", ["12{"A".repeat(200)}/..{"B".repeat(200)}", "12A{sand}/...{sand}"], """
    Surveys
      1  s1.txt
      2  s2.txt

    {legend}

    Cover from survey 1 to survey 2, in the 402 squares visible in both
      1  12A{lost}
      2  ..-{lost}

      type  old  gained  lost  new
      A     200       0   199    1
      B     200       0   200    0
      all   400       0   399    1

    Colony A1, found at row 1, column 3
      survey  size  gained  lost  hidden  revealed
           1   200       0     0       0       200  first seen
           2     1       0   199       0         0  shrank by 199
      overall: shrank by 199 (99%)

    Colony B1, found at row 2, column 3
      survey  size  gained  lost  hidden  revealed
           1   200       0     0       0       200  first seen
           2     0       0   200       0         0  disappeared
      overall: shrank by 200 (100%)

    """)
}

test "one map gives no overall growth" with scenarios {
  expect_output("--growth", ["AA.B"], """
    Surveys
      1  s1.txt

    Colony A1, found at row 1, column 1
      survey  size  gained  lost  hidden  revealed
           1     2       0     0       0         2  first seen
      overall: not known

    Colony B1, found at row 1, column 4
      survey  size  gained  lost  hidden  revealed
           1     1       0     0       0         1  first seen
      overall: not known

    """)
}

test "overall growth isn't known after a split or a merge" with scenarios {
  expect_output("--growth", ["12AAAA.BB.B.C.", "12AA.A.BBBB.C.", "12AA.AABBBB.CC"], """
    Surveys
      1  s1.txt
      2  s2.txt
      3  s3.txt

    {legend}

    Cover from survey 1 to survey 2, in the 12 squares visible in both
      1  12AA-A.BB+B.C.

      type  old  gained  lost  new
      A       4       0     1    3
      B       3       1     0    4
      C       1       0     0    1
      all     8       1     1    8

    Cover from survey 2 to survey 3, in the 12 squares visible in both
      1  12AA.A+BBBB.C+

      type  old  gained  lost  new
      A       3       1     0    4
      B       4       0     0    4
      C       1       1     0    2
      all     8       2     0   10

    Colony A1, found at row 1, column 3
      survey  size  gained  lost  hidden  revealed
           1     4       0     0       0         4  first seen
           2     2       0     1       0         0  shrank by 1; split off A2
           3     2       0     0       0         0  no change seen
      overall: not known

    Colony A2, found at row 1, column 6
      survey  size  gained  lost  hidden  revealed
           2     1       0     0       0         0  split from A1
           3     2       1     0       0         0  grew by 1
      overall: not known

    Colony B1, found at row 1, column 8
      survey  size  gained  lost  hidden  revealed
           1     2       0     0       0         2  first seen
           2     4       1     0       0         0  grew by 1; merged with B2
           3     4       0     0       0         0  no change seen
      overall: not known

    Colony B2, found at row 1, column 11
      survey  size  gained  lost  hidden  revealed
           1     1       0     0       0         1  first seen
           2     0       0     0       0         0  merged into B1
      overall: not known

    Colony C1, found at row 1, column 13
      survey  size  gained  lost  hidden  revealed
           1     1       0     0       0         1  first seen
           2     1       0     0       0         0  no change seen
           3     2       1     0       0         0  grew by 1
      overall: grew by 1 (100%)

    """)
}

test "overall growth isn't known after a part passes between colonies" with scenarios {
  expect_output("--growth", ["12AAAA.AA", "12AA.AAAA"], """
    Surveys
      1  s1.txt
      2  s2.txt

    {legend}

    Cover from survey 1 to survey 2, in the 7 squares visible in both
      1  12AA-A+AA

      type  old  gained  lost  new
      A       6       1     1    6
      all     6       1     1    6

    Colony A1, found at row 1, column 3
      survey  size  gained  lost  hidden  revealed
           1     4       0     0       0         4  first seen
           2     2       0     1       0         0  shrank by 1; passed a part to A2
      overall: not known

    Colony A2, found at row 1, column 8
      survey  size  gained  lost  hidden  revealed
           1     2       0     0       0         2  first seen
           2     4       1     0       0         0  grew by 1; joined a part of A1
      overall: not known

    """)
}

test "overall growth isn't known if silt hid part of a colony at either end" with scenarios {
  expect_output(
    "--growth",
    ["12.A???.BB?.CCCC.D?", "12.AAAA.BBB.????.DD", "12AA???.?B..C......"],
    """
      Surveys
        1  s1.txt
        2  s2.txt
        3  s3.txt

      {legend}

      Cover from survey 1 to survey 2, in the 8 squares visible in both
        1  12.A???.BB?.????.D?

        type  old  gained  lost  new
        A       1       0     0    1
        B       2       0     0    2
        C       0       0     0    0
        D       1       0     0    1
        all     4       0     0    4

      Cover from survey 2 to survey 3, in the 9 squares visible in both
        1  12+A???.?B-.????.--

        type  old  gained  lost  new
        A       1       1     0    2
        B       2       0     1    1
        C       0       0     0    0
        D       2       0     2    0
        all     5       1     3    3

      Colony A1, found at row 1, column 4
        survey  size  gained  lost  hidden  revealed
             1     1       0     0       0         1  first seen
             2     4       0     0       0         3  no change seen
             3     2       1     0       3         0  grew by 1
        overall: not known

      Colony B1, found at row 1, column 9
        survey  size  gained  lost  hidden  revealed
             1     2       0     0       0         2  first seen
             2     3       0     0       0         1  no change seen
             3     1       0     1       1         0  shrank by 1
        overall: not known

      Colony C1, found at row 1, column 13
        survey  size  gained  lost  hidden  revealed
             1     4       0     0       0         4  first seen
             2     0       0     0       4         0  out of sight
             3     1       0     0       0         1  lost 3 while hidden
        overall: shrank by 3 (75%)

      Colony D1, found at row 1, column 18
        survey  size  gained  lost  hidden  revealed
             1     1       0     0       0         1  first seen
             2     2       0     0       0         1  no change seen
             3     0       0     2       0         0  disappeared
        overall: shrank by 1 (100%)

      """,
  )
}

test "a colony with a pin on its ground can't die, and has no overall growth" with scenarios {
  expect_output("--growth", ["12AA.BB.", "12A3.B4.", "12.3.B4."], """
    Surveys
      1  s1.txt
      2  s2.txt
      3  s3.txt

    {legend}

    Cover from survey 1 to survey 2, in the 4 squares visible in both
      1  12A3.B4.

      type  old  gained  lost  new
      A       1       0     0    1
      B       1       0     0    1
      all     2       0     0    2

    Cover from survey 2 to survey 3, in the 4 squares visible in both
      1  12-3.B4.

      type  old  gained  lost  new
      A       1       0     1    0
      B       1       0     0    1
      all     2       0     1    1

    Colony A1, found at row 1, column 3
      survey  size  gained  lost  hidden  revealed
           1     2       0     0       0         2  first seen
           2     1       0     0       1         0  no change seen
           3     0       0     1       0         0  out of sight
      overall: not known

    Colony B1, found at row 1, column 6
      survey  size  gained  lost  hidden  revealed
           1     2       0     0       0         2  first seen
           2     1       0     0       1         0  no change seen
           3     1       0     0       0         0  no change seen
      overall: not known

    """)
}
