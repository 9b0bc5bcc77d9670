# Facing west. Silt over the south-east corner.
3.BB...1
..BB.AA.
...B.AA.
..BB....
..BB.AA.
???..AA.
???..AA.
???....2
