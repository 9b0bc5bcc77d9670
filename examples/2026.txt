# Facing south.
.......3
.PPP....
.P.PBBBB
...BBBBB
..A.....
.AAA..A.
.AAA.AA.
2......1
