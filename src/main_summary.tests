// Tests what the command prints with --summary.
import server/scenarios
import ./tool { expect_output }

test "the summary has tables for each type, whichever way a diver faced" with scenarios {
  expect_output(
    "--summary",
    ["1AA.b2/.AA.b./....??", "..1/A?A/.?A/.../b../b.2", "1A...2/.bAA../.A..b."],
    """
      Surveys
        1  s1.txt
        2  s2.txt  turned 270 degrees clockwise to fit
        3  s3.txt

      Cover of A
        survey  readable  seen  percent  unseen  found  gained  lost  late-gain  late-loss
             1        14     4     28.6       0      4       0     0          0          0
             2        14     3     21.4       2      0       1     0          0          0
             3        16     4     25.0       0      0       1     1          0          1

      Colonies of A
        survey  seen  unseen  found  recruited  split  merged  died
             1     1       0      1          0      0       0     0
             2     2       0      0          1      0       0     0
             3     3       0      0          0      1       0     0

      Cover of b
        survey  readable  seen  percent  unseen  found  gained  lost  late-gain  late-loss
             1        14     2     14.3       0      2       0     0          0          0
             2        14     2     14.3       0      2       0     2          0          0
             3        16     2     12.5       0      0       0     1          1          0

      Colonies of b
        survey  seen  unseen  found  recruited  split  merged  died
             1     1       0      1          0      0       0     0
             2     1       0      1          0      0       0     1
             3     2       0      0          1      0       0     0

      Cover of all types
        survey  readable  seen  percent  unseen  found  gained  lost  late-gain  late-loss
             1        14     6     42.9       0      6       0     0          0          0
             2        14     5     35.7       2      2       1     2          0          0
             3        16     6     37.5       0      0       1     2          1          1

      Colonies of all types
        survey  seen  unseen  found  recruited  split  merged  died
             1     2       0      2          0      0       0     0
             2     3       0      1          1      0       0     1
             3     5       0      0          1      1       0     0

      Fate of the colonies of survey 1
        type  colonies  survived  unknown  died
        A            1         1        0     0
        b            1         0        0     1
        all          2         1        0     1

      """,
  )
}

test "one map has a summary, and half a tenth of a percent rounds up" with scenarios {
  expect_output("--summary", ["1A......./2........"], """
    Surveys
      1  s1.txt

    Cover of A
      survey  readable  seen  percent  unseen  found  gained  lost  late-gain  late-loss
           1        16     1      6.3       0      1       0     0          0          0

    Colonies of A
      survey  seen  unseen  found  recruited  split  merged  died
           1     1       0      1          0      0       0     0

    Cover of all types
      survey  readable  seen  percent  unseen  found  gained  lost  late-gain  late-loss
           1        16     1      6.3       0      1       0     0          0          0

    Colonies of all types
      survey  seen  unseen  found  recruited  split  merged  died
           1     1       0      1          0      0       0     0

    Fate of the colonies of survey 1
      type  colonies  survived  unknown  died
      A            1         1        0     0
      all          1         1        0     0

    """)
}

test "a summary with no coral still has its totals" with scenarios {
  expect_output("--summary", ["12..", "12.?"], """
    Surveys
      1  s1.txt
      2  s2.txt

    Cover of all types
      survey  readable  seen  percent  unseen  found  gained  lost  late-gain  late-loss
           1         2     0      0.0       0      0       0     0          0          0
           2         1     0      0.0       0      0       0     0          0          0

    Colonies of all types
      survey  seen  unseen  found  recruited  split  merged  died
           1     0       0      0          0      0       0     0
           2     0       0      0          0      0       0     0

    Fate of the colonies of survey 1
      type  colonies  survived  unknown  died
      all          0         0        0     0

    """)
}

test "the summary counts a loss under silt" with scenarios {
  expect_output("--summary", ["12AAAA", "12????", "12A..."], """
    Surveys
      1  s1.txt
      2  s2.txt
      3  s3.txt

    Cover of A
      survey  readable  seen  percent  unseen  found  gained  lost  late-gain  late-loss
           1         4     4    100.0       0      4       0     0          0          0
           2         0     0        -       4      0       0     0          0          0
           3         4     1     25.0       0      0       0     0          0          3

    Colonies of A
      survey  seen  unseen  found  recruited  split  merged  died
           1     1       0      1          0      0       0     0
           2     0       1      0          0      0       0     0
           3     1       0      0          0      0       0     0

    Cover of all types
      survey  readable  seen  percent  unseen  found  gained  lost  late-gain  late-loss
           1         4     4    100.0       0      4       0     0          0          0
           2         0     0        -       4      0       0     0          0          0
           3         4     1     25.0       0      0       0     0          0          3

    Colonies of all types
      survey  seen  unseen  found  recruited  split  merged  died
           1     1       0      1          0      0       0     0
           2     0       1      0          0      0       0     0
           3     1       0      0          0      0       0     0

    Fate of the colonies of survey 1
      type  colonies  survived  unknown  died
      A            1         1        0     0
      all          1         1        0     0

    """)
}

test "a colony that settled under silt is a recruit" with scenarios {
  expect_output("--summary", ["12...?..?", "12.????.?", "12A.A.AAA"], """
    Surveys
      1  s1.txt
      2  s2.txt
      3  s3.txt

    Cover of A
      survey  readable  seen  percent  unseen  found  gained  lost  late-gain  late-loss
           1         5     0      0.0       0      0       0     0          0          0
           2         2     0      0.0       0      0       0     0          0          0
           3         7     5     71.4       0      1       2     0          2          0

    Colonies of A
      survey  seen  unseen  found  recruited  split  merged  died
           1     0       0      0          0      0       0     0
           2     0       0      0          0      0       0     0
           3     3       0      1          2      0       0     0

    Cover of all types
      survey  readable  seen  percent  unseen  found  gained  lost  late-gain  late-loss
           1         5     0      0.0       0      0       0     0          0          0
           2         2     0      0.0       0      0       0     0          0          0
           3         7     5     71.4       0      1       2     0          2          0

    Colonies of all types
      survey  seen  unseen  found  recruited  split  merged  died
           1     0       0      0          0      0       0     0
           2     0       0      0          0      0       0     0
           3     3       0      1          2      0       0     0

    Fate of the colonies of survey 1
      type  colonies  survived  unknown  died
      A            0         0        0     0
      all          0         0        0     0

    """)
}

test "the summary tells the three fates apart" with scenarios {
  expect_output("--summary", ["12AAA.A.BB.C", "12AAAAA.B?.?", "12A...?..?.."], """
    Surveys
      1  s1.txt
      2  s2.txt
      3  s3.txt

    Cover of A
      survey  readable  seen  percent  unseen  found  gained  lost  late-gain  late-loss
           1        10     4     40.0       0      4       0     0          0          0
           2         8     5     62.5       0      0       1     0          0          0
           3         8     1     12.5       1      0       0     3          0          0

    Colonies of A
      survey  seen  unseen  found  recruited  split  merged  died
           1     2       0      2          0      0       0     0
           2     1       0      0          0      0       1     0
           3     1       0      0          0      0       0     0

    Cover of B
      survey  readable  seen  percent  unseen  found  gained  lost  late-gain  late-loss
           1        10     2     20.0       0      2       0     0          0          0
           2         8     1     12.5       1      0       0     0          0          0
           3         8     0      0.0       1      0       0     1          0          0

    Colonies of B
      survey  seen  unseen  found  recruited  split  merged  died
           1     1       0      1          0      0       0     0
           2     1       0      0          0      0       0     0
           3     0       1      0          0      0       0     0

    Cover of C
      survey  readable  seen  percent  unseen  found  gained  lost  late-gain  late-loss
           1        10     1     10.0       0      1       0     0          0          0
           2         8     0      0.0       1      0       0     0          0          0
           3         8     0      0.0       0      0       0     0          0          1

    Colonies of C
      survey  seen  unseen  found  recruited  split  merged  died
           1     1       0      1          0      0       0     0
           2     0       1      0          0      0       0     0
           3     0       0      0          0      0       0     1

    Cover of all types
      survey  readable  seen  percent  unseen  found  gained  lost  late-gain  late-loss
           1        10     7     70.0       0      7       0     0          0          0
           2         8     6     75.0       2      0       1     0          0          0
           3         8     1     12.5       2      0       0     4          0          1

    Colonies of all types
      survey  seen  unseen  found  recruited  split  merged  died
           1     4       0      4          0      0       0     0
           2     2       1      0          0      0       1     0
           3     1       1      0          0      0       0     1

    Fate of the colonies of survey 1
      type  colonies  survived  unknown  died
      A            2         2        0     0
      B            1         0        1     0
      C            1         0        0     1
      all          4         2        1     1

    """)
}

test "a colony survives through a split and a merge" with scenarios {
  expect_output("--summary", ["12AAAA.A", "12AA.A.A", "12AA.AAA", "12...AAA"], """
    Surveys
      1  s1.txt
      2  s2.txt
      3  s3.txt
      4  s4.txt

    Cover of A
      survey  readable  seen  percent  unseen  found  gained  lost  late-gain  late-loss
           1         6     5     83.3       0      5       0     0          0          0
           2         6     4     66.7       0      0       0     1          0          0
           3         6     5     83.3       0      0       1     0          0          0
           4         6     3     50.0       0      0       0     2          0          0

    Colonies of A
      survey  seen  unseen  found  recruited  split  merged  died
           1     2       0      2          0      0       0     0
           2     3       0      0          0      1       0     0
           3     2       0      0          0      0       1     0
           4     1       0      0          0      0       0     1

    Cover of all types
      survey  readable  seen  percent  unseen  found  gained  lost  late-gain  late-loss
           1         6     5     83.3       0      5       0     0          0          0
           2         6     4     66.7       0      0       0     1          0          0
           3         6     5     83.3       0      0       1     0          0          0
           4         6     3     50.0       0      0       0     2          0          0

    Colonies of all types
      survey  seen  unseen  found  recruited  split  merged  died
           1     2       0      2          0      0       0     0
           2     3       0      0          0      1       0     0
           3     2       0      0          0      0       1     0
           4     1       0      0          0      0       0     1

    Fate of the colonies of survey 1
      type  colonies  survived  unknown  died
      A            2         2        0     0
      all          2         2        0     0

    """)
}

test "a line takes one step in each survey" with scenarios {
  expect_output("--summary", ["12AAAAAA.A", "12A.AAAAAA", "12A......."], """
    Surveys
      1  s1.txt
      2  s2.txt
      3  s3.txt

    Cover of A
      survey  readable  seen  percent  unseen  found  gained  lost  late-gain  late-loss
           1         8     7     87.5       0      7       0     0          0          0
           2         8     7     87.5       0      0       1     1          0          0
           3         8     1     12.5       0      0       0     6          0          0

    Colonies of A
      survey  seen  unseen  found  recruited  split  merged  died
           1     2       0      2          0      0       0     0
           2     2       0      0          0      1       1     0
           3     1       0      0          0      0       0     1

    Cover of all types
      survey  readable  seen  percent  unseen  found  gained  lost  late-gain  late-loss
           1         8     7     87.5       0      7       0     0          0          0
           2         8     7     87.5       0      0       1     1          0          0
           3         8     1     12.5       0      0       0     6          0          0

    Colonies of all types
      survey  seen  unseen  found  recruited  split  merged  died
           1     2       0      2          0      0       0     0
           2     2       0      0          0      1       1     0
           3     1       0      0          0      0       0     1

    Fate of the colonies of survey 1
      type  colonies  survived  unknown  died
      A            2         1        0     1
      all          2         1        0     1

    """)
}

test "--growth changes nothing in a summary" with scenarios {
  expect_output("--summary --growth", ["12AA.", "12AAA"], """
    Surveys
      1  s1.txt
      2  s2.txt

    Cover of A
      survey  readable  seen  percent  unseen  found  gained  lost  late-gain  late-loss
           1         3     2     66.7       0      2       0     0          0          0
           2         3     3    100.0       0      0       1     0          0          0

    Colonies of A
      survey  seen  unseen  found  recruited  split  merged  died
           1     1       0      1          0      0       0     0
           2     1       0      0          0      0       0     0

    Cover of all types
      survey  readable  seen  percent  unseen  found  gained  lost  late-gain  late-loss
           1         3     2     66.7       0      2       0     0          0          0
           2         3     3    100.0       0      0       1     0          0          0

    Colonies of all types
      survey  seen  unseen  found  recruited  split  merged  died
           1     1       0      1          0      0       0     0
           2     1       0      0          0      0       0     0

    Fate of the colonies of survey 1
      type  colonies  survived  unknown  died
      A            1         1        0     0
      all          1         1        0     0

    """)
}
