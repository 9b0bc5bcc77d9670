# Reviews

## 2027-01-07, of 9ac95fd

**No bug found.**

### What was tried
- The 24 given cases, which match byte for byte.
- 6,000 random series, against a separate model of the rules in README.md and NOTES.md. They had up
  to 12 surveys of up to 18 by 18 squares, with turns, partial maps, silt, and hidden or new pins.
  Every figure and event agreed, in the report, with `--growth` and in the summary.
- Moved, swapped and mirrored pins; odd line ends, encodings and file names; an empty file, one cut
  short, and the same map twice; links, pipes, a report given as a map, and a full or closed output.
- Six series of large maps, with up to a million squares and 52 types. Each took 10 s at most.
- Long series of a 30 by 30 reef that's redrawn each time. 1,000 surveys took 2 s, but 3,650 took
  34 s. Time grows much faster than the series does, though only at lengths that divers won't reach.

### For the owner to decide
These were all seen, and none breaks a written rule, but each could mislead a user. To run a one-row
map, put `12` before it. A `/` starts a new row.

1. **With only two shared pins, a diver's slip gives false losses, with no warning.** Follow
   `1AA./..../..../...2` with the same map with its digits swapped, or with its mirror image
   `1.../A.../A.../...2`. A1 has `disappeared`, and A2 is `new`. Should a map that only two pins place
   get a warning?
2. **A skipped row beyond the pins goes unnoticed.** In `1..2/AA../..../..BB`, `1..2/..../..BB`, A1
   has `disappeared` and B2 is `new`. A file cut short at the end of a row passes too, as unreadable
   ground. Should the report say when a map's size changes?
3. **Silt can inflate an overall percentage.** `.A???`, `.AAAA`, `AA???` says `grew by 1 (100%)` of a
   colony that was seen with four squares. The same reef without silt says 25%. And `AA?`, `AAA`,
   `AA.` is `not known`, but with one more square hidden, `AA?`, `AAA`, `?A.` says
   `shrank by 1 (50%)`. Should those be `not known` too?
4. **One hidden square can withhold plain growth.** `AAAA....`, `?AAAAAAA` has a row that
   `grew by 4`, and then `overall: not known`. The ticket's subtraction gives `grew by 3 (75%)`. This
   is the open question in NOTES.md.
5. **A loss under silt is in no row of the full report.** `AAAA`, `????`, `A...` ends with
   `no change seen`, and nothing lost. Only `--growth` and `--summary` count the three squares.
6. **A colony can't die while a pin stands on its ground.** `AA`, `A3`, `.3` stays `out of sight`,
   and its fate is `unknown`.
7. **A word as wide as the map is read as coral,** even after a blank line. `1..2/AA..//John` has
   colonies J1, h1, n1 and o1. Likewise a diver who writes `a` for `A` ends each colony of A, and
   starts a new one.

The four limits in README.md are as it describes them. The owner has already accepted the last three.
The first can overstate recruits: in `A..`, `A?A`, `AAA`, what may be A1's own growth is a `new` colony.

## 2027-01-07, second review, of 5900830

**No bug found.**

### What was tried
The first review compared the program with a model of its rules. This one compared runs with each
other, to see what else an answer depends on.

- 5,000 random series of up to 6 surveys, each changed in ways that should matter little or not at
  all. The answers held when later surveys were dropped, one was repeated, a wholly silted one was put
  in, or another type was removed. Reversing a series swapped its gains and losses. The histories
  added up to the summary. A wider map, and turning the first map, gave gaps 2 and 6 below.
- The closed tickets in the history, read against the code, and what follows from taking a refusal's
  advice.
- Options that were repeated, misspelled, given a value, or put among the files, and `-` and `--`.
- Two maps in one file, Unicode line separators, a map replaced during 200 runs, and a slow reader on
  a non-blocking pipe.
- Shapes meant to slow it, at a million squares: crossed stripes, and a colony in 125,000 hidden scraps
  that merges with as many others. Also a row of 4 million squares, and a column of 2 million rows.
  Each took under a second. 40 silted surveys of 500 by 500 took 5 s and 680 MB.

### For the owner to decide
These were all seen, and each could mislead a user, though none clearly breaks a written rule. The
worst come first, and maps are written as above.

1. **One hidden square can turn a survivor into a death.** `A..`, `AA.`, `.A.` is one colony, which
   `survived`. With `?A.` as the second map, A1 has `disappeared`, its fate is `died`, and A2 is a
   recruit. Nothing is hedged, and no later merge puts it right. README.md's first limit warns of the
   extra recruit, but not of the death. Should that fate be `unknown`, or the limit say so?
2. **A later, wider map rewrites earlier rows.** `AAA`, `A?A`, `A.A` has the certain split in survey 3
   that the owner asked for. Add a fourth map with a row of sand below, `12A.A/.....`, and survey 3
   says `may have split`. Merges do the same. Ground past the edge counts as a possible join only
   once some map reaches it, even a later one. No count changes. README.md says that a `may have` is
   never revised by another survey, but here another survey creates one. Should a row depend only on
   the surveys up to it?
3. **A refusal's advice can lead to false losses.** A diver skips a row of `1..2/..../AA../..../3...`,
   and writes `1..2/AA../..../3...`. That's rightly refused, with `pin 3 doesn't agree with the
   others. If it has moved, write ? in its place`. With the `?`, it's accepted: A1 has `disappeared`,
   and A2 is `new`. Should the message also suggest counting the rows and columns?
4. **Four corner pins don't catch a diver who numbers them from their own top left.** The reef
   `1..2/AA../..../4..3`, drawn from the far side as `1..2/..../..AA/4..3`, is accepted unturned. A1 has
   `disappeared`, and A2 is `new`. README.md warns of swapped digits only for two pins. Should it
   advise placing the pins unevenly?
5. **Silt can give the name to the smaller part of a split.** In `AAAAAAAA`, `A????.AA`, A1 is the part
   on the right, with 2 squares, and A2 gets the other 5, of which 4 are hidden. In clear water, the
   left part is A1. Tests show that this is meant. But NOTES.md says that overlaps count "a colony's
   hidden squares", and they count only those that are seen again. Which should change?
6. **The way that the first diver faced can change the summary's counts.** `AAAAA.A`, `AA.AAAA` has 0
   `split` and 0 `merged`. Draw the first map from the far side, as `A.AAAAA21`, and it has 1 of each,
   since ties go by reading order. The colony tables changed in 35 of the 5,000 series, and cover and
   fates in none. Should a part that passes between two colonies count as a split and a merge?
7. **`(100%)` doesn't always mean death.** A colony that goes from 200 squares to 1 says
   `shrank by 199 (100%)`, as the ticket's rounding requires. Anyone who counts deaths by `(100%)` would
   include it. Should README.md say so?
