// Tests what the full report says of colonies that silt has hidden.
import server/scenarios
import ./tool { expect_output }
import ./report_model { legend }

test "silt alone doesn't break up a colony or rename it" with scenarios {
  expect_output("", ["12AAAAAAAA", "12AA?A????", "12AAAAAAAA"], """
    Surveys
      1  s1.txt
      2  s2.txt
      3  s3.txt

    {legend}

    Cover from survey 1 to survey 2, in the 3 squares visible in both
      1  12AA?A????

      type  old  gained  lost  new
      A       3       0     0    3
      all     3       0     0    3

    Cover from survey 2 to survey 3, in the 3 squares visible in both
      1  12AA?A????

      type  old  gained  lost  new
      A       3       0     0    3
      all     3       0     0    3

    Colony A1, found at row 1, column 3
      survey  size  gained  lost  hidden  revealed
           1     8       0     0       0         8  first seen
           2     3       0     0       5         0  no change seen
           3     8       0     0       0         5  no change seen

    """)
}

test "a split under silt is told once the gap is seen" with scenarios {
  expect_output("", ["12AAA", "12A?A", "12A.A"], """
    Surveys
      1  s1.txt
      2  s2.txt
      3  s3.txt

    {legend}

    Cover from survey 1 to survey 2, in the 2 squares visible in both
      1  12A?A

      type  old  gained  lost  new
      A       2       0     0    2
      all     2       0     0    2

    Cover from survey 2 to survey 3, in the 2 squares visible in both
      1  12A?A

      type  old  gained  lost  new
      A       2       0     0    2
      all     2       0     0    2

    Colony A1, found at row 1, column 3
      survey  size  gained  lost  hidden  revealed
           1     3       0     0       0         3  first seen
           2     2       0     0       1         0  no change seen
           3     1       0     0       0         0  lost 1 while hidden; split off A2

    Colony A2, found at row 1, column 5
      survey  size  gained  lost  hidden  revealed
           3     1       0     0       0         0  split from A1

    """)
}

test "patches that are joined under silt split off as one part" with scenarios {
  expect_output("", ["12AAAAAAAAA", "12AA?AA.AAA"], """
    Surveys
      1  s1.txt
      2  s2.txt

    {legend}

    Cover from survey 1 to survey 2, in the 8 squares visible in both
      1  12AA?AA-AAA

      type  old  gained  lost  new
      A       8       0     1    7
      all     8       0     1    7

    Colony A1, found at row 1, column 3
      survey  size  gained  lost  hidden  revealed
           1     9       0     0       0         9  first seen
           2     4       0     1       1         0  shrank by 1; split off A2

    Colony A2, found at row 1, column 9
      survey  size  gained  lost  hidden  revealed
           2     3       0     0       0         0  split from A1

    """)
}

test "squares that are still hidden don't count toward the overlap that keeps a name"
    with scenarios {
  expect_output("", ["12AAAAAAAA", "12A????.AA", "12AAAAA.AA"], """
    Surveys
      1  s1.txt
      2  s2.txt
      3  s3.txt

    {legend}

    Cover from survey 1 to survey 2, in the 4 squares visible in both
      1  12A????-AA

      type  old  gained  lost  new
      A       4       0     1    3
      all     4       0     1    3

    Cover from survey 2 to survey 3, in the 4 squares visible in both
      1  12A????.AA

      type  old  gained  lost  new
      A       3       0     0    3
      all     3       0     0    3

    Colony A1, found at row 1, column 3
      survey  size  gained  lost  hidden  revealed
           1     8       0     0       0         8  first seen
           2     2       0     1       4         0  shrank by 1; split off A2
           3     2       0     0       0         0  no change seen

    Colony A2, found at row 1, column 3
      survey  size  gained  lost  hidden  revealed
           2     1       0     0       0         0  split from A1
           3     5       0     0       0         4  no change seen

    """)
}

test "joins chain through the ground of different colonies" with scenarios {
  expect_output("", ["12AAAA.AAA", "12A?AAAA?A"], """
    Surveys
      1  s1.txt
      2  s2.txt

    {legend}

    Cover from survey 1 to survey 2, in the 6 squares visible in both
      1  12A?AA+A?A

      type  old  gained  lost  new
      A       5       1     0    6
      all     5       1     0    6

    Colony A1, found at row 1, column 3
      survey  size  gained  lost  hidden  revealed
           1     4       0     0       0         4  first seen
           2     6       1     0       1         0  grew by 1; merged with A2

    Colony A2, found at row 1, column 8
      survey  size  gained  lost  hidden  revealed
           1     3       0     0       0         3  first seen
           2     0       0     0       1         0  merged into A1

    """)
}

test "unreadable squares that a colony didn't hold join nothing" with scenarios {
  expect_output("", ["12AAA..BBB./...........", "12A.A.B???B/..???......"], """
    Surveys
      1  s1.txt
      2  s2.txt

    {legend}

    Cover from survey 1 to survey 2, in the 14 squares visible in both
      1  12A-A.+???+
      2  ..???......

      type  old  gained  lost  new
      A       3       0     1    2
      B       0       2     0    2
      all     3       2     1    4

    Colony A1, found at row 1, column 3
      survey  size  gained  lost  hidden  revealed
           1     3       0     0       0         3  first seen
           2     1       0     1       0         0  shrank by 1; may have split off A2

    Colony A2, found at row 1, column 5
      survey  size  gained  lost  hidden  revealed
           2     1       0     0       0         0  may have split from A1

    Colony B1, found at row 1, column 8
      survey  size  gained  lost  hidden  revealed
           1     3       0     0       0         3  first seen
           2     0       0     0       3         0  out of sight

    Colony B2, found at row 1, column 7
      survey  size  gained  lost  hidden  revealed
           2     1       1     0       0         0  new

    Colony B3, found at row 1, column 11
      survey  size  gained  lost  hidden  revealed
           2     1       1     0       0         0  new

    """)
}

test "a history tells of a loss under silt" with scenarios {
  expect_output("", ["12AAAA", "12????", "12A..."], """
    Surveys
      1  s1.txt
      2  s2.txt
      3  s3.txt

    {legend}

    Cover from survey 1 to survey 2, in the 0 squares visible in both
      1  12????

      type  old  gained  lost  new
      A       0       0     0    0
      all     0       0     0    0

    Cover from survey 2 to survey 3, in the 0 squares visible in both
      1  12????

      type  old  gained  lost  new
      A       0       0     0    0
      all     0       0     0    0

    Colony A1, found at row 1, column 3
      survey  size  gained  lost  hidden  revealed
           1     4       0     0       0         4  first seen
           2     0       0     0       4         0  out of sight
           3     1       0     0       0         1  lost 3 while hidden

    """)
}

test "first and last rows tell of changes under silt too" with scenarios {
  expect_output("", ["12.AA..BB.CC..", "12?A?..??.????", "12AA.A.C..?.DD"], """
    Surveys
      1  s1.txt
      2  s2.txt
      3  s3.txt

    {legend}

    Cover from survey 1 to survey 2, in the 4 squares visible in both
      1  12?A?..??.????

      type  old  gained  lost  new
      A       1       0     0    1
      B       0       0     0    0
      C       0       0     0    0
      all     1       0     0    1

    Cover from survey 2 to survey 3, in the 4 squares visible in both
      1  12?A?+.??.????

      type  old  gained  lost  new
      A       1       1     0    2
      C       0       0     0    0
      D       0       0     0    0
      all     1       1     0    2

    Colony A1, found at row 1, column 4
      survey  size  gained  lost  hidden  revealed
           1     2       0     0       0         2  first seen
           2     1       0     0       1         0  no change seen
           3     2       0     0       0         1  gained 1 while hidden; lost 1 while hidden

    Colony A2, found at row 1, column 6
      survey  size  gained  lost  hidden  revealed
           3     1       1     0       0         0  new

    Colony B1, found at row 1, column 8
      survey  size  gained  lost  hidden  revealed
           1     2       0     0       0         2  first seen
           2     0       0     0       2         0  out of sight
           3     0       0     0       0         0  disappeared; lost 2 while hidden

    Colony C1, found at row 1, column 11
      survey  size  gained  lost  hidden  revealed
           1     2       0     0       0         2  first seen
           2     0       0     0       2         0  out of sight
           3     0       0     0       0         0  out of sight; lost 1 while hidden

    Colony C2, found at row 1, column 8
      survey  size  gained  lost  hidden  revealed
           3     1       0     0       0         1  first seen; gained 1 while hidden

    Colony D1, found at row 1, column 13
      survey  size  gained  lost  hidden  revealed
           3     2       0     0       0         2  first seen; gained 2 while hidden

    """)
}

test "changes under silt come before a merge" with scenarios {
  expect_output("", ["12AAA.AA.", "12AAA?A?.", "12AAAAA.."], """
    Surveys
      1  s1.txt
      2  s2.txt
      3  s3.txt

    {legend}

    Cover from survey 1 to survey 2, in the 5 squares visible in both
      1  12AAA?A?.

      type  old  gained  lost  new
      A       4       0     0    4
      all     4       0     0    4

    Cover from survey 2 to survey 3, in the 5 squares visible in both
      1  12AAA?A?.

      type  old  gained  lost  new
      A       4       0     0    4
      all     4       0     0    4

    Colony A1, found at row 1, column 3
      survey  size  gained  lost  hidden  revealed
           1     3       0     0       0         3  first seen
           2     3       0     0       0         0  no change seen
           3     5       0     0       0         1  gained 1 while hidden; may have merged with A2

    Colony A2, found at row 1, column 7
      survey  size  gained  lost  hidden  revealed
           1     2       0     0       0         2  first seen
           2     1       0     0       1         0  no change seen
           3     0       0     0       0         0  lost 1 while hidden; may have merged into A1

    """)
}
