# Facing north. A is staghorn, B is brain coral and P is finger coral.
1......2
.AAAAA..
.AAAAA..
......P.
BB.BB...
BB.BB.P.
......P.
3.......
