# Reviews

## 2027-01-07, of 9ac95fd

**No bug found.**

### What was tried
- The 24 given cases, which match byte for byte.
- 6,000 random series, against a separate model of the rules in README.md and NOTES.md. They had up
  to 12 surveys of up to 18 by 18 squares, with turns, partial maps, silt, and hidden or new pins.
  Every figure and event agreed, in the report, with `--growth` and in the summary.
- Moved, swapped and mirrored pins; odd line ends, encodings and file names; an empty file, one cut
  short, and the same map twice; links, pipes, a report given as a map, and a full or closed output.
- Six series of large maps, with up to a million squares and 52 types. Each took 10 s at most.
- Long series of a 30 by 30 reef that's redrawn each time. 1,000 surveys took 2 s, but 3,650 took
  34 s. Time grows much faster than the series does, though only at lengths that divers won't reach.

### For the owner to decide
These were all seen, and none breaks a written rule, but each could mislead a user. To run a one-row
map, put `12` before it. A `/` starts a new row.

1. **With only two shared pins, a diver's slip gives false losses, with no warning.** Follow
   `1AA./..../..../...2` with the same map with its digits swapped, or with its mirror image
   `1.../A.../A.../...2`. A1 has `disappeared`, and A2 is `new`. Should a map that only two pins place
   get a warning?
2. **A skipped row beyond the pins goes unnoticed.** In `1..2/AA../..../..BB`, `1..2/..../..BB`, A1
   has `disappeared` and B2 is `new`. A file cut short at the end of a row passes too, as unreadable
   ground. Should the report say when a map's size changes?
3. **Silt can inflate an overall percentage.** `.A???`, `.AAAA`, `AA???` says `grew by 1 (100%)` of a
   colony that was seen with four squares. The same reef without silt says 25%. And `AA?`, `AAA`,
   `AA.` is `not known`, but with one more square hidden, `AA?`, `AAA`, `?A.` says
   `shrank by 1 (50%)`. Should those be `not known` too?
4. **One hidden square can withhold plain growth.** `AAAA....`, `?AAAAAAA` has a row that
   `grew by 4`, and then `overall: not known`. The ticket's subtraction gives `grew by 3 (75%)`. This
   is the open question in NOTES.md.
5. **A loss under silt is in no row of the full report.** `AAAA`, `????`, `A...` ends with
   `no change seen`, and nothing lost. Only `--growth` and `--summary` count the three squares.
6. **A colony can't die while a pin stands on its ground.** `AA`, `A3`, `.3` stays `out of sight`,
   and its fate is `unknown`.
7. **A word as wide as the map is read as coral,** even after a blank line. `1..2/AA..//John` has
   colonies J1, h1, n1 and o1. Likewise a diver who writes `a` for `A` ends each colony of A, and
   starts a new one.

The four limits in README.md are as it describes them. The owner has already accepted the last three.
The first can overstate recruits: in `A..`, `A?A`, `AAA`, what may be A1's own growth is a `new` colony.
