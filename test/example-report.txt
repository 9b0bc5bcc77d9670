Surveys
  1  examples/2024.txt
  2  examples/2025.txt  turned 270 degrees clockwise to fit
  3  examples/2026.txt  turned 180 degrees clockwise to fit

In the maps, + is gained, - is lost, * changed from one type to another, and ? wasn't visible in
both surveys. Letters and sand (.) are unchanged, and digits are pins.

Cover from survey 1 to survey 2, in the 52 squares visible in both
  1  1......2
  2  .AA-AA+.
  3  .AA-AA+.
  4  ......-.
  5  BB+BB...
  6  BB.BB???
  7  .....???
  8  3....???

  type  old  gained  lost  new
  A      10       2     2   10
  B       8       1     0    9
  P       1       0     1    0
  all    19       3     3   19

Cover from survey 2 to survey 3, in the 52 squares visible in both
  1  1......2
  2  .AA.AAA.
  3  .A-.AAA.
  4  .....+..
  5  BBBBB...
  6  BB+B*???
  7  ....+???
  8  3....???

  type  old  gained  lost  new
  A      10       1     1   10
  B       9       1     1    9
  P       0       2     0    2
  all    19       4     2   21

Colony A1, found at row 2, column 2
  survey  size  gained  lost  hidden  revealed
       1    10       0     0       0        10  first seen
       2     4       0     2       0         0  shrank by 2; split off A2
       3     3       0     1       0         0  shrank by 1

Colony A2, found at row 2, column 5
  survey  size  gained  lost  hidden  revealed
       2     6       2     0       0         0  split from A1
       3     7       1     0       0         0  grew by 1

Colony B1, found at row 5, column 1
  survey  size  gained  lost  hidden  revealed
       1     4       0     0       0         4  first seen
       2     9       1     0       0         0  grew by 1; merged with B2
       3     9       1     1       0         0  gained as much as it lost

Colony B2, found at row 5, column 4
  survey  size  gained  lost  hidden  revealed
       1     4       0     0       0         4  first seen
       2     0       0     0       0         0  merged into B1

Colony P1, found at row 4, column 7
  survey  size  gained  lost  hidden  revealed
       1     1       0     0       0         1  first seen
       2     0       0     1       0         0  disappeared

Colony P2, found at row 6, column 7
  survey  size  gained  lost  hidden  revealed
       1     2       0     0       0         2  first seen
       2     0       0     0       2         0  out of sight
       3     5       2     0       0         3  grew by 2; gained 1 while hidden
